// Joins the work that a tab couldn't save to what other tabs have saved meanwhile.
import ./almanac { seasons }
import ./homemade { my_cave_id }
import ./layout { Layout }
import ./plan { Plan }
import ./progress { Progress }
import ./tasting { Stars }

// This tab's version and the saved one both began as `base`.
pub data Fork { base: Progress, own: Progress, saved: Progress }

// The cave's routine and its chalk are each as saved, if another tab changed them.
spec fn Fork.spares_theirs(self, id: Str, plans: Map<Text, Plan>) -> Bool {
  theirs = @saved.plans.get(id) else return true
  plan = plans.get(id) else return false
  was = plan_in(@base, id)
  (theirs.routine == was.routine or plan.routine == theirs.routine)
    and (theirs.chalk == was.chalk or plan.chalk == theirs.chalk)
}

// They're each this tab's, if it alone changed them. My cave's chalk also depends on its shelves.
spec fn Fork.keeps_own(self, id: Str, plans: Map<Text, Plan>) -> Bool {
  own = @own.plans.get(id) else return true
  was = plan_in(@base, id)
  if own == was { return true }
  plan = plans.get(id) else return false
  theirs = @saved.plans.get(id) else was
  (theirs.routine != was.routine or plan.routine == own.routine)
    and (theirs.chalk != was.chalk or plan.chalk == own.chalk or id == my_cave_id)
}

// Where both changed the same routine, chalk or design, the saved one wins.
pub fn Fork.joined(self) -> Progress {
  // No routine, chalk, design, stars or solution that another tab has saved is written over.
  claim every id: Text { @spares_theirs(id, result.plans) }
  claim @saved.design == @base.design or result.design == @saved.design
  claim every id: Text {
    @saved.stars_in(id) == @base.stars_in(id) or result.stars_in(id) >= @saved.stars_in(id)
  }

  claim if @saved.solution != @base.solution and @saved.solution is some(theirs) {
    result.solution is some(best)
      and (best == theirs or best.routine.lines.size < theirs.routine.lines.size)
  }

  // A solution never ends up with a cave that it wasn't for.
  claim result.solution is none
    or (result.solution == @saved.solution and has_same_cave(result, @saved))
    or (result.solution == @own.solution and has_same_cave(result, @own))

  // This tab's work is kept. In My cave, that's claimed only of its cards.
  claim every id: Text { @keeps_own(id, result.plans) }
  claim every id: Text { id == my_cave_id or result.stars_in(id) >= @own.stars_in(id) }

  var joined = Progress {
    ..@saved,
    last_opened: pick(@base.last_opened, @own.last_opened, @saved.last_opened),
    has_lost_work: pick(@base.has_lost_work, @own.has_lost_work, @saved.has_lost_work),
    last_link: pick(@base.last_link, @own.last_link, @saved.last_link),
  }

  if @can_keep_design() {
    joined.design = @own.design
    joined.redesigns = @own.redesigns
    if not has_same_cave(@own, @base) {
      joined.solution = none
      _ = joined.stars.swap_remove(my_cave_id)
    }
  }

  joined.plans = @joined_plans(joined.design.layout)
  is_own_cave = has_same_cave(joined, @own)
  for id, stars in @own.stars {
    if id != my_cave_id or is_own_cave { joined.stars[id] = max(stars, joined.stars_in(id)) }
  }

  if is_own_cave and @own.solution is some(plan) and joined.is_new_best(plan) {
    joined.solution = plan
  }

  joined
}

fn pick<T: Equal + Copy>(base: T, own: T, saved: T) -> T {
  if saved == base { own } else { saved }
}

fn plan_in(version: Progress, id: Str) -> Plan {
  version.plans.get(id) else seasons.first_where(it => it.id == id)?.starter else Plan {}
}

// Whether My cave is in the same edition in both.
fn has_same_cave(one: Progress, other: Progress) -> Bool {
  one.edition_of(my_cave_id) == other.edition_of(my_cave_id)
}

fn tastings_in(version: Progress) -> (Stars, Plan?) {
  (version.stars_in(my_cave_id), version.solution)
}

// A redesign gives way to any stars, solution or chalk of another tab's that it would clear.
fn Fork.can_keep_design(self) -> Bool {
  if @saved.design != @base.design or @saved.redesigns != @base.redesigns { return false }
  if has_same_cave(@own, @base) { return true }

  chalk = plan_in(@saved, my_cave_id).chalk
  tastings_in(@saved) == tastings_in(@base)
    and (chalk == plan_in(@base, my_cave_id).chalk
      or chalk.all((spot, _) => @own.design.layout.has_shelf(spot)))
}

// `shape` is the layout that My cave ends up with.
fn Fork.joined_plans(self, shape: Layout) -> Map<Text, Plan> {
  claim every id: Text { @spares_theirs(id, result) and @keeps_own(id, result) }

  var plans = @saved.plans
  for id, own in @own.plans {
    invariant every other: Text { @spares_theirs(other, plans) }
    invariant every other: Text {
      if _rest.has(other) {
        plans.get(other) == @saved.plans.get(other)
      } else {
        @keeps_own(other, plans)
      }
    }

    if own != plan_in(@base, id) { plans[id] = @joined_plan(id, own, shape) }
  }

  plans
}

fn Fork.joined_plan(self, id: Str, take own: Plan, shape: Layout) -> Plan {
  was = plan_in(@base, id)
  if id == my_cave_id {
    // If this tab's redesign is dropped, the shelves that it removed come back with their chalk.
    for spot, mark in was.chalk {
      if not @own.design.layout.has_shelf(spot) { own.chalk[spot] = mark }
    }

    own.wipe_chalk_outside(shape)
  }

  theirs = @saved.plans.get(id) else was
  Plan {
    routine: pick(was.routine, own.routine, theirs.routine),
    chalk: pick(was.chalk, own.chalk, theirs.chalk),
  }
}

// Whether any edit, tasting or design of this tab's is missing from `joined`.
pub fn Fork.is_work_dropped(self, joined: Progress) -> Bool {
  has_tasted = @own.stars_in(my_cave_id) > 0
    and (tastings_in(@own) != tastings_in(@base) or not has_same_cave(@own, @base))

  (has_tasted and not has_same_cave(joined, @own))
    or is_dropped(@base.design, @own.design, joined.design)
    or @own.plans.any((id, own) => {
      (was, now) = (plan_in(@base, id), plan_in(joined, id))
      is_dropped(was.routine, own.routine, now.routine)
        or (was.chalk.keys() + own.chalk.keys()).any(
          spot => is_dropped(was.chalk.get(spot), own.chalk.get(spot), now.chalk.get(spot))
        )
    })
}

fn is_dropped<T: Equal>(base: T, own: T, joined: T) -> Bool { own != base and joined != own }
