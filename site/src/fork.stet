// Joins the work that a tab couldn't save to what other tabs have saved meanwhile.
import ./cards { Mark }
import ./homemade { my_cave_id }
import ./layout { Layout, Spot }
import ./my_cave { MyCave }
import ./plan { Plan }
import ./progress { Progress }
import ./tasting { Stars }

// This tab's version and the saved one both began as `base`.
pub data Fork { base: Progress, own: Progress, saved: Progress }

// The puzzle's routine and its chalk are each as saved, if another tab changed them.
spec fn Fork.spares_theirs(self, id: Str, plans: Map<Text, Plan>) -> Bool {
  theirs = @saved.plans.get(id) else return true
  plan = plans.get(id) else return false
  was = @base.plan_in(id)
  (theirs.routine == was.routine or plan.routine == theirs.routine)
    and (theirs.chalk == was.chalk or plan.chalk == theirs.chalk)
}

// They're each this tab's, if it alone changed them. My cave's chalk also depends on its shelves.
spec fn Fork.keeps_own(self, id: Str, plans: Map<Text, Plan>) -> Bool {
  own = @own.plans.get(id) else return true
  was = @base.plan_in(id)
  if own == was { return true }
  plan = plans.get(id) else return false
  theirs = @saved.plans.get(id) else was
  (theirs.routine != was.routine or plan.routine == own.routine)
    and (theirs.chalk != was.chalk or plan.chalk == own.chalk or id == my_cave_id)
}

// Whether My cave is in the same edition in both.
spec fn has_same_edition(one: Progress, other: Progress) -> Bool {
  one.edition_of(my_cave_id) == other.edition_of(my_cave_id)
}

// Where both changed the same routine, chalk or design, the saved one wins.
pub fn Fork.joined(self) -> Progress {
  // No routine, chalk, design, stars or solution that another tab has saved is written over.
  claim every id: Text { @spares_theirs(id, result.plans) }
  claim @saved.design == @base.design or result.design == @saved.design
  claim every id: Text {
    @saved.stars_in(id) == @base.stars_in(id) or result.stars_in(id) >= @saved.stars_in(id)
  }

  claim if @saved.solution != @base.solution and @saved.solution is some(theirs) {
    result.solution is some(best)
      and (best == theirs or best.routine.lines.size < theirs.routine.lines.size)
  }

  // A solution never ends up with a design that it wasn't for.
  claim result.solution is none
    or (result.solution == @saved.solution and has_same_edition(result, @saved))
    or (result.solution == @own.solution and has_same_edition(result, @own))

  // This tab's work is kept. In My cave, that's claimed only of its cards.
  claim every id: Text { @keeps_own(id, result.plans) }
  claim every id: Text { id == my_cave_id or result.stars_in(id) >= @own.stars_in(id) }

  mine = @joined_my_cave()
  Progress {
    ..@saved,
    last_opened: pick(@base.last_opened, @own.last_opened, @saved.last_opened),
    plans: @joined_plans(mine.design.layout),
    stars: @best_stars(),
    has_lost_work: pick(@base.has_lost_work, @own.has_lost_work, @saved.has_lost_work),
    last_link: pick(@base.last_link, @own.last_link, @saved.last_link),
  }.with_my_cave(mine)
}

fn pick<T: Equal + Copy>(base: T, own: T, saved: T) -> T {
  if saved == base { own } else { saved }
}

fn Fork.best_stars(self) -> Map<Text, Stars> {
  var best = @saved.stars
  for id, stars in @own.stars { best[id] = max(stars, best.get(id) else 0) }
  best
}

// Of two editions, one is kept whole. Within one edition, only the title can clash.
fn Fork.joined_my_cave(self) -> MyCave {
  (own, saved) = (@own.my_cave(), @saved.my_cave())
  kept = if @can_keep_design() { own } else { saved }
  if own.edition() != saved.edition() { return kept }
  MyCave { ..saved.with_best_of(own), design: kept.design }
}

// A redesign gives way to any stars, solution or chalk of another tab's that it would clear.
fn Fork.can_keep_design(self) -> Bool {
  (base, own, saved) = (@base.my_cave(), @own.my_cave(), @saved.my_cave())
  if saved.design != base.design or saved.redesigns != base.redesigns { return false }
  if own.edition() == base.edition() { return true }

  chalk = my_chalk(@saved)
  saved.has_same_earnings(base)
    and (chalk == my_chalk(@base) or chalk.all((spot, _) => own.design.layout.has_shelf(spot)))
}

fn my_chalk(version: Progress) -> Map<Spot, Mark> { version.plan_in(my_cave_id).chalk }

// `shape` is the layout that My cave ends up with.
fn Fork.joined_plans(self, shape: Layout) -> Map<Text, Plan> {
  claim every id: Text { @spares_theirs(id, result) and @keeps_own(id, result) }

  var plans = @saved.plans
  for id, own in @own.plans {
    invariant every other: Text { @spares_theirs(other, plans) }
    invariant every other: Text {
      if _rest.has(other) {
        plans.get(other) == @saved.plans.get(other)
      } else {
        @keeps_own(other, plans)
      }
    }

    if own != @base.plan_in(id) { plans[id] = @joined_plan(id, own, shape) }
  }

  plans
}

fn Fork.joined_plan(self, id: Str, own: Plan, shape: Layout) -> Plan {
  was = @base.plan_in(id)
  theirs = @saved.plans.get(id) else was
  chalk = if id == my_cave_id { @own_chalk_on(shape) } else { own.chalk }
  Plan {
    routine: pick(was.routine, own.routine, theirs.routine),
    chalk: pick(was.chalk, chalk, theirs.chalk),
  }
}

// This tab's chalk in My cave. If its redesign is dropped, the shelves that it removed come back
// with their chalk.
fn Fork.own_chalk_on(self, shape: Layout) -> Map<Spot, Mark> {
  var chalk = my_chalk(@own)
  for spot, mark in my_chalk(@base) {
    if not @own.design.layout.has_shelf(spot) { chalk[spot] = mark }
  }

  chalk.retain((spot, _) => shape.has_shelf(spot))
  chalk
}

// Whether any edit, tasting or design of this tab's is missing from `joined`.
pub fn Fork.is_work_dropped(self, joined: Progress) -> Bool {
  // The better stars are always kept, so a tasting is dropped only with the edition that it was in.
  mine = @own.my_cave()
  (mine.has_earned_since(@base.my_cave()) and joined.my_cave().edition() != mine.edition())
    or is_dropped(@base.design, @own.design, joined.design)
    or @own.plans.any((id, own) => {
      (was, now) = (@base.plan_in(id), joined.plan_in(id))
      is_dropped(was.routine, own.routine, now.routine)
        or (was.chalk.keys() + own.chalk.keys()).any(
          spot => is_dropped(was.chalk.get(spot), own.chalk.get(spot), now.chalk.get(spot))
        )
    })
}

fn is_dropped<T: Equal>(base: T, own: T, joined: T) -> Bool { own != base and joined != own }
