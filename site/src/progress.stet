// All that's saved, and how it's read back.
import json { Json }
import ./editing
import ./plan { Plan }
import ./tasting { Stars }

// Seasons are known by their ids.
pub data Progress {
  last_opened: Text = "",
  plans: Map<Text, Plan> = Map(),
  stars: Map<Text, Stars> = Map(),
  // This is saved, so that the notice outlasts the damaged text until it's dismissed.
  has_lost_work: Bool = false,
}

pub Progress is Json

// A save may have been written by hand, or by another version of the page. An entry that can't be
// read is left out, and the slot keeps a copy of the text before it saves over it.
pub fn read_progress(text: Str) -> Progress? {
  var found = json.decode_strict<Progress>(text) catch json.Error(_) {
    readable = json.try_decode<Progress>(text) else try salvage(text)
    Progress { ..readable, has_lost_work: true }
  }

  for _, edit saved in found.plans { editing.mend_ids(edit saved.routine) }
  found
}

fn salvage(text: Str) -> Progress? {
  saved = json.parse(text) catch json.Error(_) { return none }
  Progress {
    last_opened: saved.at("last_opened").as_text() else "",
    plans: readable_entries<Plan>(saved.at("plans")),
    stars: readable_entries<Stars>(saved.at("stars")),
  }
}

fn readable_entries<T: Json + Owned>(object: json.Node) -> Map<Text, T> {
  var entries = Map<Text, T>()
  members = object.as_object() else return entries
  for member in members {
    if json.try_decode<T>(member.value.json()) is some(entry) { entries[member.name] = entry }
  }

  entries
}
