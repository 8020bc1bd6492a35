// Chooses the cart's next card. Nothing here is given the cave, so a branch can depend on no more
// than a Sight.
import ./routine { Routine }
import ./sight { Sight }

// The line to play after the one at `at`, or none if the routine is over.
pub fn next_line(routine: Routine, at: Size, sight: Sight) -> Size? {
  match routine.lines[at].card {
    :when(question) if sight.answer(question) => enter(routine, at)
    :when(_) => enter(routine, otherwise_of(routine, at) else return leave(routine, at))
    :until(question) if not sight.answer(question) => enter(routine, at)
    // The only way into an Otherwise is from the If before it.
    :until(_) | :otherwise | :act(_) => leave(routine, at)
  }
}

fn otherwise_of(routine: Routine, at: Size) -> Size? {
  next = try routine.sibling_after(at)
  if routine.lines[next].card == :otherwise { next } else { none }
}

fn enter(routine: Routine, block: Size) -> Size? {
  if routine.has_children(block) { return block + 1 }
  if routine.lines[block].card is :until(_) { block } else { leave(routine, block) }
}

// Goes on past a line and all that's inside it. The end of a Repeat leads back to its question.
fn leave(routine: Routine, at: Size) -> Size? {
  claim terminates
  decreases at

  if routine.sibling_after(at) is some(next) { return next }
  parent = try routine.parent_of(at)
  if routine.lines[parent].card is :until(_) { parent } else { leave(routine, parent) }
}
