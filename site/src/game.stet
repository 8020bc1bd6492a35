// Which season is open, and what the player has done in each.
import json { Json }
import storage
import ./almanac { seasons }
import ./editing
import ./plan { Plan }
import ./tasting { Stars }

// Seasons are known by their ids.
data Progress {
  last_opened: Text = "",
  plans: Map<Text, Plan> = Map(),
  stars: Map<Text, Stars> = Map(),
  // This is saved, so that the notice outlasts the damaged text until it's dismissed.
  has_lost_work: Bool = false,
}

Progress is Json

// A save may have been written by hand, or by another version of the page. An entry that can't be
// read is left out, and the slot keeps a copy of the text before it saves over it.
fn read_progress(text: Str) -> Progress? {
  var found = json.decode_strict<Progress>(text) catch json.Error(_) {
    readable = json.try_decode<Progress>(text) else try salvage(text)
    Progress { ..readable, has_lost_work: true }
  }

  for _, edit saved in found.plans { editing.mend_ids(edit saved.routine) }
  found
}

fn salvage(text: Str) -> Progress? {
  saved = json.parse(text) catch json.Error(_) { return none }
  Progress {
    last_opened: saved.at("last_opened").as_text() else "",
    plans: readable_entries<Plan>(saved.at("plans")),
    stars: readable_entries<Stars>(saved.at("stars")),
  }
}

fn readable_entries<T: Json + Owned>(object: json.Node) -> Map<Text, T> {
  var entries = Map<Text, T>()
  members = object.as_object() else return entries
  for member in members {
    if json.try_decode<T>(member.value.json()) is some(entry) { entries[member.name] = entry }
  }

  entries
}

live progress = storage.slot("cheese-cave", Progress {}, from_text: read_progress)

// `read_progress` can't note the loss of a text that isn't JSON, so `save` does, before it writes
// over that text. If it then fails to write, the note is in the slot's value all the same.
live has_unnoted_loss = @progress.is_unreadable and not @progress.has_failed
pub live has_lost_work = @has_unnoted_loss or @progress.value.has_lost_work

fn save(change: pure fn(edit Progress)) {
  @progress.read_again()
  if @has_unnoted_loss { @progress.change(it => it.has_lost_work = true) }
  @progress.change(change)
}

pub fn accept_loss() { save(it => it.has_lost_work = false) }

pub var season_index: Int = seasons.find_where(it => it.id == @progress.value.last_opened) else 0

// While this copy of the solution is open, it's shown, played and edited in place of the player's
// own plan. It's never saved.
var practice_copy: Plan? = none

pub live puzzle = seasons[@season_index]
live own_plan: Plan = @progress.value.plans.get(@puzzle.id) else @puzzle.starter
pub live orders: Plan = @practice_copy else @own_plan
pub live is_practice = @practice_copy is not none

pub fn best_stars(id: Str) -> Stars { @progress.value.stars.get(id) else 0 }

pub fn open_season(index: Int) {
  if index != @season_index { end_practice() }
  @season_index = index
  save(it => it.last_opened = seasons[index].id)
}

pub fn begin_practice() { @practice_copy = @puzzle.solution }

pub fn end_practice() {
  @practice_copy = none

  // Another tab may have saved unheard, and edits to the copy never looked.
  @progress.read_again()
}

pub fn set_orders(new_plan: Plan) {
  if @is_practice { @practice_copy = new_plan } else { save_plan(new_plan) }
}

// If another tab has changed this plan unheard, its work is shown and this change is dropped.
fn save_plan(new_plan: Plan) {
  (id, shown) = (@puzzle.id, @own_plan)
  save(it => if (it.plans.get(id) else shown) == shown { it.plans[id] = new_plan })
}

pub fn award(stars: Stars) {
  id = @puzzle.id
  save(it => it.stars[id] = max(stars, it.stars.get(id) else 0))
}
