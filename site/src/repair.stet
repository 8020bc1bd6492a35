// Reads a save, which may have been written by hand, or by another version of the page. What can't
// be read is left out, and the loss is noted.
import json { Json }
import ./design { Design, first_design }
import ./editing
import ./link
import ./my_cave { MyCave }
import ./plan { Plan }
import ./progress { Progress }
import ./tasting { Stars }

// Returns none if the text is damaged and none of its work can be read. saving.stet then decides
// what stands in for it.
pub fn read_progress(text: Str) -> Progress? {
  var found = json.decode_strict<Progress>(text) catch json.Error(_) {
    with_loss_noted(try readable_part(text))
  }

  mend(edit found)
  if drop_what_fails(edit found) { with_loss_noted(found) } else { found }
}

pub fn with_loss_noted(take left: Progress) -> Progress { Progress { ..left, has_lost_work: true } }

fn readable_part(text: Str) -> Progress? {
  part = json.try_decode<Progress>(text) else try salvage(text)
  if part == Progress {} { none } else { part }
}

// None of this loses any work.
fn mend(edit found: Progress) {
  for _, edit plan in found.plans { editing.mend_ids(edit plan.routine) }
  if edit found.solution is some(plan) { editing.mend_ids(edit plan.routine) }
  found.wipe_stray_chalk()
}

// A solution or a link that can be read, but doesn't work, is as good as lost. Returns whether
// either was.
fn drop_what_fails(edit found: Progress) -> Bool {
  has_bad_solution = found.solution is some(plan) and not found.my_cave().is_solved_by(plan)
  has_bad_link = found.last_link is some(code) and link.try_read(code) is none
  if has_bad_solution { found.solution = none }
  if has_bad_link { found.last_link = none }
  has_bad_solution or has_bad_link
}

fn salvage(text: Str) -> Progress? {
  saved = json.parse(text) catch json.Error(_) { return none }
  found = Progress {
    last_opened: saved.at("last_opened").as_text() else "",
    plans: readable_entries<Plan>(saved.at("plans")),
    stars: readable_entries<Stars>(saved.at("stars")),
    solution: json.try_decode<Plan>(saved.at("solution").json()),
    redesigns: json.try_decode<u32>(saved.at("redesigns").json()) else 0,
    last_link: saved.at("last_link").as_text(),
  }

  if json.try_decode<Design>(saved.at("design").json()) is some(design) {
    Progress { ..found, design }
  } else {
    found.with_my_cave(MyCave { design: first_design, redesigns: found.redesigns })
  }
}

fn readable_entries<T: Json + Owned>(object: json.Node) -> Map<Text, T> {
  var entries = Map<Text, T>()
  members = object.as_object() else return entries
  for member in members {
    if json.try_decode<T>(member.value.json()) is some(entry) { entries[member.name] = entry }
  }

  entries
}
