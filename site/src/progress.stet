// All that's saved, and how it's read back.
import json { Json }
import ./design { Design, Sketch, first_design }
import ./editing
import ./homemade { my_cave_id }
import ./layout { Spot }
import ./link
import ./plan { Plan }
import ./tasting { Stars }

// Seasons are known by their ids.
pub data Progress {
  last_opened: Text = "",
  plans: Map<Text, Plan> = Map(),
  stars: Map<Text, Stars> = Map(),
  // This is saved, so that the notice outlasts the damaged text until it's dismissed.
  has_lost_work: Bool = false,
  // These three are My cave's.
  design: Design = first_design,
  solution: Plan? = none,
  redesigns: u32 = 0,
  // The code of the link that Guest shows.
  last_link: Text? = none,
}

pub Progress is Json

// This stands for Guest in `last_opened`, since its cave's id changes with each link.
pub const guest_tab = "guest"

pub fn Progress.stars_in(self, id: Str) -> Stars { @stars.get(id) else 0 }

// No cave's plan or stars have changed, unless it's this one.
spec fn spares_all_but(id: Str, before: Progress, after: Progress) -> Bool {
  every other: Text {
    other == id
      or (after.plans.get(other) == before.plans.get(other)
        and after.stars.get(other) == before.stars.get(other))
  }
}

pub fn Progress.open_link(edit self, code: Str) {
  claim identical(self, Progress { ..old self, last_link: @last_link, last_opened: @last_opened })

  @last_link = code
  @last_opened = guest_tab
}

// A cave as it is between two redesigns. An edit, a tasting, a practice and Undo each belong to one
// edition. The count tells of a design that was changed and then changed back.
pub data Edition { id: Text, redesigns: u32 = 0, plot: Sketch? = none }

pub fn Progress.edition_of(self, id: Str) -> Edition {
  if id != my_cave_id { return Edition { id } }
  Edition { id, redesigns: @redesigns, plot: @design.untitled() }
}

// A change was dropped, since another tab had changed its cave first.
pub data Outrun {}

// A tab may not have heard what another saved. If the cave or its plan is no longer the one that
// was shown, the change is dropped, unless the other tab made the same one.
pub fn Progress.replace_plan(edit self, edition: Edition, shown: Plan, new_plan: Plan) {
  claim spares_all_but(edition.id, old self, self)
  claim if (old self).edition_of(edition.id) != edition { identical(self, old self) }
  claim succeeds == (@plans.get(edition.id) == new_plan)

  id = edition.id
  if @edition_of(id) == edition and (@plans.get(id) else shown) == shown {
    @plans[id] = new_plan
  } else if @plans.get(id) != new_plan {
    fail Outrun {}
  }
}

pub fn Progress.record_tasting(edit self, edition: Edition, plan: Plan, stars: Stars) {
  claim spares_all_but(edition.id, old self, self)
  claim if (old self).edition_of(edition.id) != edition { identical(self, old self) }
  claim succeeds == ((old self).edition_of(edition.id) == edition)
  claim if succeeds { @stars.get(edition.id) is some(best) and best >= stars }

  // Only a tasting in My cave changes its solution, and par never goes up.
  claim @solution == old @solution or (edition.id == my_cave_id and @solution == plan)
  claim if old @solution is some(best) and best.routine.lines.size <= plan.routine.lines.size {
    @solution == best
  }

  id = edition.id
  if @edition_of(id) != edition { fail Outrun {} }
  @stars[id] = max(stars, @stars_in(id))
  if id == my_cave_id and @is_new_best(plan) { @solution = plan }
}

pub fn Progress.is_new_best(self, plan: Plan) -> Bool {
  if @solution is some(best) and best.routine.lines.size <= plan.routine.lines.size { return false }
  homemade.my_cave(@design, plan).solution is not none
}

pub fn Progress.redesign(edit self, plot: Design) {
  claim spares_all_but(my_cave_id, old self, self) and @last_link == old @last_link
  claim @design == plot

  spec is_only_renamed = plot == Sketch { ..old @design, title: plot.title }
  claim if is_only_renamed {
    identical(self, Progress { ..old self, design: plot })
  } else {
    @solution is none and not @stars.has(my_cave_id) and @redesigns != old @redesigns
  }

  // All cards stay, and so does the chalk on every shelf that does.
  claim if not is_only_renamed and (old @plans).get(my_cave_id) is some(was) {
    @plans.get(my_cave_id) is some(now) and now.routine == was.routine and every spot: Spot {
      now.chalk.get(spot) == if plot.layout.has_shelf(spot) { was.chalk.get(spot) } else { none }
    }
  }

  is_new_cave = plot.untitled() != @design.untitled()
  @design = plot
  if not is_new_cave { return }

  @solution = none
  _ = @stars.swap_remove(my_cave_id)
  if edit @plans.get(my_cave_id) is some(plan) { plan.wipe_chalk_outside(plot.layout) }

  // Counts are only ever compared for equality, so this one may wrap.
  @redesigns = @redesigns +% 1
}

// A save may have been written by hand, or by another version of the page. An entry that can't be
// read is left out, and the slot keeps a copy of the text before it saves over it.
pub fn read_progress(text: Str) -> Progress? {
  var found = json.decode_strict<Progress>(text) catch json.Error(_) {
    readable = json.try_decode<Progress>(text) else try salvage(text)

    // The slot may not notice that a short text has been lost, unless it's told so.
    if readable == Progress {} { return none }
    Progress { ..readable, has_lost_work: true }
  }

  for _, edit saved in found.plans { editing.mend_ids(edit saved.routine) }
  found.mend_homemade_caves()
  found
}

// A solution or a link that can be read, but doesn't work, is as good as lost.
fn Progress.mend_homemade_caves(edit self) {
  if edit @plans.get(my_cave_id) is some(plan) { plan.wipe_chalk_outside(@design.layout) }
  if edit @solution is some(plan) { editing.mend_ids(edit plan.routine) }
  if @solution is not none and homemade.my_cave(@design, copy @solution).solution is none {
    @solution = none
    @has_lost_work = true
  }

  if @last_link is some(code) and link.try_read(code) is none {
    @last_link = none
    @has_lost_work = true
  }
}

fn salvage(text: Str) -> Progress? {
  saved = json.parse(text) catch json.Error(_) { return none }
  var found = Progress {
    last_opened: saved.at("last_opened").as_text() else "",
    plans: readable_entries<Plan>(saved.at("plans")),
    stars: readable_entries<Stars>(saved.at("stars")),
    redesigns: json.try_decode<u32>(saved.at("redesigns").json()) else 0,
    last_link: saved.at("last_link").as_text(),
  }

  // My cave's solution and stars mean nothing without the design that they were for.
  if json.try_decode<Design>(saved.at("design").json()) is some(plot) {
    found.design = plot
    found.solution = json.try_decode<Plan>(saved.at("solution").json())
  } else {
    _ = found.stars.swap_remove(my_cave_id)
  }

  found
}

fn readable_entries<T: Json + Owned>(object: json.Node) -> Map<Text, T> {
  var entries = Map<Text, T>()
  members = object.as_object() else return entries
  for member in members {
    if json.try_decode<T>(member.value.json()) is some(entry) { entries[member.name] = entry }
  }

  entries
}
