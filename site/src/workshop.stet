// The editor's state. A card is named by its id, since its position may have changed by the time
// that a click arrives.
import extra/undo { History }
import ./cards { Card, Question }
import ./editing { Draft, Drop, Gap }
import ./game
import ./layout { Spot }
import ./plan { Plan }

data Version { orders: Plan, cursor: Gap }

var chosen_gap: Gap? = none
pub var cards_added = 0
pub var history = History<Version>.new()

live program = game.orders.routine

pub live draft = Draft {
  routine: @program,
  cursor: if @chosen_gap is some(gap) and gap.fits(@program) {
    gap
  } else {
    editing.last_gap(@program)
  },
}

// Undo mustn't bring in another season's plan, or erase another tab's work.
task start_afresh {
  restart on game.season_index, game.outside_changes

  @chosen_gap = none
  @history.clear()
}

fn revise(change: fn(edit Draft)) {
  var revised = copy @draft
  change(edit revised)
  commit(Plan { ..game.orders, routine: revised.routine }, revised.cursor)
}

fn commit(new_plan: Plan, cursor: Gap) {
  if new_plan != game.orders { @history.record(current_version()) }
  show(Version { orders: new_plan, cursor })
}

fn current_version() -> Version { Version { orders: game.orders, cursor: @draft.cursor } }

fn show(version: Version) {
  @chosen_gap = version.cursor
  game.save_plan(version.orders)
}

pub fn undo_change() {
  var version = current_version()
  if @history.undo(edit version) { show(version) }
}

pub fn redo_change() {
  var version = current_version()
  if @history.redo(edit version) { show(version) }
}

pub fn replace_plan(new_plan: Plan) { commit(new_plan, editing.last_gap(new_plan.routine)) }

pub fn clear_cards() { replace_plan(Plan { chalk: game.orders.chalk }) }

pub fn rechalk(shelf: Spot) {
  var chalked = copy game.orders
  chalked.rechalk(shelf)
  commit(chalked, @draft.cursor)
}

pub fn add(card: Card) {
  revise(it => it.add(card))
  @cards_added += 1
}

pub fn remove(id: Int) {
  at = @program.position_of(id) else return
  revise(it => it.remove(at))
}

pub fn move(drop: Drop) { revise(it => it.move(drop)) }

pub fn ask(id: Int, question: Question) {
  at = @program.position_of(id) else return
  revise(it => it.ask(at, question))
}

pub fn point_at(gap: Gap) { @chosen_gap = gap }

pub fn point_under(id: Int) {
  point_at(editing.gap_under(@program, @program.position_of(id) else return))
}

pub fn step_out() {
  point_at(editing.gap_past(@program, @draft.block_around_cursor() else return))
}
