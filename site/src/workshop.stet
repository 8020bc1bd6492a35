// The editor's state. A card is named by its id, since its position may have changed by the time
// that a click arrives.
import extra/undo { History }
import ./cards { Card, Question }
import ./editing { Draft, Drop, Gap }
import ./game
import ./layout { Spot }
import ./my_cave { Edition }
import ./plan { Plan }

data Version { plan: Plan, cursor: Gap }

// This tab's work on one plan.
data Session { latest: Version, history: History<Version> }

// A practice copy has a session apart from that of the player's own plan.
data SessionKey { edition: Edition, is_practice: Bool }

var sessions = Map<SessionKey, Session>()
pub var cards_added = 0

live routine = game.plan.routine
live session_key = SessionKey { edition: game.edition, is_practice: game.is_practice }

// A session ends when another tab changes its plan, since Undo mustn't erase that tab's work.
live session = if @sessions.get(@session_key) is some(it) and it.latest.plan == game.plan {
  it
} else {
  latest = Version { plan: game.plan, cursor: editing.last_gap(@routine) }
  Session { latest, history: History<Version>.new() }
}

pub live draft = Draft { routine: @routine, cursor: @session.latest.cursor }
pub live can_undo = @session.history.can_undo()
pub live can_redo = @session.history.can_redo()

fn update(change: fn(edit Session)) {
  var changed = copy @session
  change(edit changed)

  // The session is kept first, since saving may bring news of another edition.
  new_plan = copy changed.latest.plan
  @sessions[@session_key] = changed
  if new_plan != game.plan { game.set_plan(new_plan) }
}

fn revise(change: fn(edit Draft)) {
  var revised = copy @draft
  change(edit revised)
  commit(Plan { ..game.plan, routine: revised.routine }, revised.cursor)
}

fn commit(new_plan: Plan, cursor: Gap) {
  update(it => {
    if new_plan != it.latest.plan { it.history.record(it.latest) }
    it.latest = Version { plan: new_plan, cursor }
  })
}

pub fn undo_change() { update(it => it.history.undo(edit it.latest)) }

pub fn redo_change() { update(it => it.history.redo(edit it.latest)) }

pub fn open_fresh_copy() {
  game.begin_practice()
  _ = @sessions.swap_remove(@session_key)
}

pub fn clear_cards() {
  commit(Plan { chalk: game.plan.chalk }, Gap { at: 0, depth: 0 })
}

pub fn rechalk(shelf: Spot) {
  var chalked = copy game.plan
  chalked.rechalk(shelf)
  commit(chalked, @draft.cursor)
}

pub fn add(card: Card) {
  revise(it => it.add(card))
  @cards_added += 1
}

pub fn remove(id: Int) {
  at = @routine.position_of(id) else return
  revise(it => it.remove(at))
}

pub fn move(drop: Drop) { revise(it => it.move(drop)) }

pub fn ask(id: Int, question: Question) {
  at = @routine.position_of(id) else return
  revise(it => it.ask(at, question))
}

pub fn point_at(gap: Gap) { commit(game.plan, gap) }

pub fn point_under(id: Int) {
  point_at(editing.gap_under(@routine, @routine.position_of(id) else return))
}

pub fn step_out() {
  point_at(editing.gap_past(@routine, @draft.block_around_cursor() else return))
}
