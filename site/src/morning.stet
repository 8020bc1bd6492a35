// One morning's work, in which the cart plays its routine from the top.
import ./branching
import ./cave { Action, Cave, Outcome }
import ./layout { hatch }
import ./plan { Plan }
import ./sight { look }

// The battery lasts for this many cards, which ends a routine that would repeat forever.
pub const battery = 600

pub type Event =
  | acted(Action, Outcome)
  | asked(answer: Bool)
  | skipped
  | parked(is_flat: Bool, returned: Size?)

// `line` is the position of the card that was played, if one was.
pub data Step { line: Size?, event: Event }

pub fn work(edit cave: Cave, plan: Plan) -> List<Step> {
  claim terminates
  claim 1 <= result.size <= battery + 1
  claim cave.cart == hatch and cave.carried() is none

  var steps = List<Step>()
  var line: Size? = if plan.routine.lines.is_empty() { none } else { 0 }
  while steps.size < battery {
    at = line else break
    sight = look(cave, plan.chalk)
    event: Event = match plan.routine.lines[at].card {
      :act(action) => :acted(action, cave.perform(action))
      :when(question) | :until(question) => :asked(sight.answer(question))
      :otherwise => :skipped
    }

    steps.push(Step { line, event })
    line = branching.next_line(plan.routine, at, sight)
  }

  steps.push(Step { line: none, event: :parked(line is not none, cave.carried()) })
  cave.park()
  steps
}

// Does again what a step did, given the cave as it was just before.
pub fn Step.replay(self, edit cave: Cave) {
  match @event {
    :acted(action, _) => _ = cave.perform(action)
    :parked(_, _) => cave.park()
    :asked(_) | :skipped => {}
  }
}
