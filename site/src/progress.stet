// All that's saved, and how it's read back.
import json { Json }
import ./design { Design, first_design }
import ./editing
import ./homemade { my_cave_id }
import ./plan { Plan }
import ./tasting { Stars }

// Seasons are known by their ids.
pub data Progress {
  last_opened: Text = "",
  plans: Map<Text, Plan> = Map(),
  stars: Map<Text, Stars> = Map(),
  // This is saved, so that the notice outlasts the damaged text until it's dismissed.
  has_lost_work: Bool = false,
  // These two are My cave's.
  design: Design = first_design,
  solution: Plan? = none,
}

pub Progress is Json

pub fn Progress.record_tasting(edit self, id: Str, plan: Plan, stars: Stars) {
  @stars[id] = max(stars, @stars.get(id) else 0)
  if id == my_cave_id and @is_new_best(plan) { @solution = plan }
}

fn Progress.is_new_best(self, plan: Plan) -> Bool {
  if @solution is some(best) and best.routine.lines.size <= plan.routine.lines.size { return false }
  homemade.my_cave(@design, plan).solution is not none
}

// A save may have been written by hand, or by another version of the page. An entry that can't be
// read is left out, and the slot keeps a copy of the text before it saves over it.
pub fn read_progress(text: Str) -> Progress? {
  var found = json.decode_strict<Progress>(text) catch json.Error(_) {
    readable = json.try_decode<Progress>(text) else try salvage(text)
    Progress { ..readable, has_lost_work: true }
  }

  for _, edit saved in found.plans { editing.mend_ids(edit saved.routine) }
  found
}

fn salvage(text: Str) -> Progress? {
  saved = json.parse(text) catch json.Error(_) { return none }
  Progress {
    last_opened: saved.at("last_opened").as_text() else "",
    plans: readable_entries<Plan>(saved.at("plans")),
    stars: readable_entries<Stars>(saved.at("stars")),
  }
}

fn readable_entries<T: Json + Owned>(object: json.Node) -> Map<Text, T> {
  var entries = Map<Text, T>()
  members = object.as_object() else return entries
  for member in members {
    if json.try_decode<T>(member.value.json()) is some(entry) { entries[member.name] = entry }
  }

  entries
}
