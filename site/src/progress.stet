// All that's saved, and the changes that play makes to it.
import json { Json }
import ./almanac { seasons }
import ./design { Design, Sketch, first_design }
import ./homemade { my_cave_id }
import ./layout { Spot }
import ./my_cave { Edition, MyCave }
import ./plan { Plan }
import ./tasting { Stars }

// Puzzles are known by their ids.
pub data Progress {
  last_opened: Text = "",
  plans: Map<Text, Plan> = Map(),
  stars: Map<Text, Stars> = Map(),
  // This is saved, so that the notice outlasts the damaged text until it's dismissed.
  has_lost_work: Bool = false,
  // These three, and its entry in `stars`, are `my_cave()`.
  design: Design = first_design,
  solution: Plan? = none,
  redesigns: u32 = 0,
  // The code of the link that Guest shows.
  last_link: Text? = none,
}

pub Progress is Json

// This stands for Guest in `last_opened`, since its puzzle's id changes with each link.
pub const guest_tab = "guest"

pub fn Progress.stars_in(self, id: Str) -> Stars { @stars.get(id) else 0 }

// Until the player changes it, a plan is its season's starting one. My cave and Guest start empty.
pub fn Progress.plan_in(self, id: Str) -> Plan {
  @plans.get(id) else seasons.first_where(it => it.id == id)?.starter else Plan {}
}

pub fn Progress.my_cave(self) -> MyCave {
  stars = @stars.get(my_cave_id)
  MyCave { design: @design, redesigns: @redesigns, solution: @solution, stars }
}

pub fn Progress.with_my_cave(take self, take mine: MyCave) -> Progress {
  MyCave { design, redesigns, solution, stars } = take mine
  if stars is some(earned) {
    @stars[my_cave_id] = earned
  } else {
    _ = @stars.swap_remove(my_cave_id)
  }

  Progress { ..self, design, redesigns, solution }
}

// Only My cave can lose a shelf.
pub fn Progress.wipe_stray_chalk(edit self) {
  if edit @plans.get(my_cave_id) is some(plan) { plan.wipe_chalk_outside(@design.layout) }
}

// No puzzle's plan or stars have changed, unless it's this one.
spec fn spares_all_but(id: Str, before: Progress, after: Progress) -> Bool {
  every other: Text {
    other == id
      or (after.plans.get(other) == before.plans.get(other)
        and after.stars.get(other) == before.stars.get(other))
  }
}

pub fn Progress.open_link(edit self, code: Str) {
  claim identical(self, Progress { ..old self, last_link: @last_link, last_opened: @last_opened })

  @last_link = code
  @last_opened = guest_tab
}

pub fn Progress.edition_of(self, id: Str) -> Edition {
  if id == my_cave_id { @my_cave().edition() } else { Edition { id } }
}

// A change was dropped, since another tab had changed its puzzle first.
pub data Outrun {}

// A tab may not have heard what another saved. If the edition or the plan is no longer the one that
// was shown, the change is dropped, unless the other tab made the same one.
pub fn Progress.replace_plan(edit self, edition: Edition, shown: Plan, new_plan: Plan) {
  claim spares_all_but(edition.id, old self, self)
  claim if (old self).edition_of(edition.id) != edition { identical(self, old self) }
  claim succeeds == (@plans.get(edition.id) == new_plan)

  id = edition.id
  if @edition_of(id) == edition and (@plans.get(id) else shown) == shown {
    @plans[id] = new_plan
  } else if @plans.get(id) != new_plan {
    fail Outrun {}
  }
}

pub fn Progress.record_tasting(edit self, edition: Edition, plan: Plan, stars: Stars) {
  claim spares_all_but(edition.id, old self, self)
  claim if (old self).edition_of(edition.id) != edition { identical(self, old self) }
  claim succeeds == ((old self).edition_of(edition.id) == edition)
  claim if succeeds { @stars.get(edition.id) is some(best) and best >= stars }

  // Only a tasting in My cave changes its solution, and par never goes up.
  claim @solution == old @solution or (edition.id == my_cave_id and @solution == plan)
  claim if old @solution is some(best) and best.routine.lines.size <= plan.routine.lines.size {
    @solution == best
  }

  id = edition.id
  if @edition_of(id) != edition { fail Outrun {} }
  @stars[id] = max(stars, @stars_in(id))
  if id == my_cave_id and @my_cave().is_new_best(plan) { @solution = plan }
}

pub fn Progress.redesign(edit self, design: Design) {
  claim spares_all_but(my_cave_id, old self, self) and @last_link == old @last_link
  claim @design == design

  spec is_only_renamed = design == Sketch { ..old @design, title: design.title }
  claim if is_only_renamed {
    identical(self, Progress { ..old self, design })
  } else {
    @solution is none and not @stars.has(my_cave_id) and @redesigns != old @redesigns
  }

  // All cards stay, and so does the chalk on every shelf that does.
  claim if not is_only_renamed and (old @plans).get(my_cave_id) is some(was) {
    @plans.get(my_cave_id) is some(now) and now.routine == was.routine and every spot: Spot {
      now.chalk.get(spot) == if design.layout.has_shelf(spot) { was.chalk.get(spot) } else { none }
    }
  }

  if design.untitled() == @design.untitled() {
    @design = design
    return
  }

  // Counts are only ever compared for equality, so this one may wrap.
  self = @with_my_cave(MyCave { design, redesigns: @redesigns +% 1 })
  @wipe_stray_chalk()
}
