// Keeps the player's progress in the browser. Every change goes through `save`.
//
// - A sound save takes in what other tabs have saved, makes the change, and writes the result.
// - After a failed save, the tab's version waits in `unsaved`. Until a save succeeds, fork.stet
//   joins it to whatever other tabs save.
// - A damaged save is read by repair.stet, as far as it can be. If none of it can, the last one
//   that this tab could read stands in, or else a fresh one. Either way it's `with_loss_noted`. The
//   next save writes that note over the damaged text, of which the slot keeps a copy.
import storage
import ./fork { Fork }
import ./progress { Outrun, Progress }
import ./repair { read_progress, with_loss_noted }

const save_key = "cheese-cave"

live slot = storage.slot(save_key, Progress {}, from_text: read_progress)
live stored: Progress = if @slot.is_unreadable { with_loss_noted(@slot.value) } else { @slot.value }

// Once a save has failed, the slot reads no other tab's. So until one succeeds, this tab's version
// is kept here, with the saved one that it's based on.
data Unsaved { own: Progress, base: Progress, base_text: Text? }

var unsaved: Unsaved? = none
live other_tabs = storage.watch(save_key, on.outside_change: catch_up())

pub live progress: Progress = @unsaved?.own else @stored

// This isn't saved, since it's this tab's change that was dropped.
pub var has_dropped_work = false

pub fn save(change: pure fn(edit Progress) fails Outrun) {
  catch_up()

  // The slot doesn't write a value that it holds already. So the damaged text is replaced first, or
  // dismissing its notice would leave it there.
  if @slot.is_unreadable and @unsaved is none { @slot.set(@stored) }
  base = @unsaved?.base else @stored
  var own = copy @progress
  change(edit own) catch Outrun(_) { @has_dropped_work = true }
  @slot.set(own)
  @unsaved = if @slot.has_failed {
    Unsaved { own, base, base_text: Storage.get(:local, save_key) }
  } else {
    none
  }
}

// Takes in what other tabs have saved, whether or not it was heard.
pub fn catch_up() {
  @slot.read_again()
  work = @unsaved else return
  text = Storage.get(:local, save_key)
  if text == work.base_text { return }

  saved = read_progress(text else "\{}") else with_loss_noted(work.base)
  fork = Fork { base: work.base, own: work.own, saved }
  own = fork.joined()
  if fork.is_work_dropped(own) { @has_dropped_work = true }
  @unsaved = Unsaved { own, base: saved, base_text: text }
}

pub fn accept_loss() { save(it => it.has_lost_work = false) }

pub fn accept_drop() { @has_dropped_work = false }
