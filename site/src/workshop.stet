// The editor's state. A card is named by its id, since its position may have changed by the time
// that a click arrives.
import ./cards { Card, Question }
import ./editing { Draft, Drop, Gap }
import ./game
import ./plan { Plan }

var chosen_gap: Gap? = none

live program = game.orders.routine

pub live draft = Draft {
  routine: @program,
  cursor: if @chosen_gap is some(gap) and gap.fits(@program) {
    gap
  } else {
    editing.last_gap(@program)
  },
}

task start_afresh {
  restart on game.season_index

  @chosen_gap = none
}

fn revise(change: fn(edit Draft)) {
  var revised = copy @draft
  change(edit revised)
  @chosen_gap = revised.cursor
  game.save_plan(Plan { ..game.orders, routine: revised.routine })
}

pub fn add(card: Card) { revise(it => it.add(card)) }

pub fn remove(id: Int) {
  at = @program.position_of(id) else return
  revise(it => it.remove(at))
}

pub fn move(drop: Drop) { revise(it => it.move(drop)) }

pub fn ask(id: Int, question: Question) {
  at = @program.position_of(id) else return
  revise(it => it.ask(at, question))
}

pub fn point_at(gap: Gap) { @chosen_gap = gap }

pub fn point_under(id: Int) {
  point_at(editing.gap_under(@program, @program.position_of(id) else return))
}

pub fn step_out() {
  point_at(editing.gap_past(@program, @draft.block_around_cursor() else return))
}
