// One morning's work, in which the cart plays its routine from the top.
import ./arrangement { Arrangement }
import ./branching
import ./cave { Action, Cave, Outcome }
import ./layout { hatch }
import ./plan { Plan }
import ./sight { look, seen_in }

// The battery lasts for this many cards, which ends a routine that would repeat forever.
pub const battery = 600

pub type Event =
  | acted(Action, Outcome)
  | asked(answer: Bool)
  | skipped
  | parked(is_flat: Bool, returned: Size?)

// `line` is the position of the card that was played, if one was.
pub data Step { line: Size?, event: Event }

pub spec data Morning { steps: [Step], dusk: Arrangement }

// How a morning should go. It's worked out from an Arrangement, so no date or record can matter.
pub spec fn expected(dawn: Arrangement, plan: Plan) -> Morning {
  remainder(dawn, plan, if plan.routine.lines.is_empty() { none } else { 0 }, 600)
}

spec fn remainder(now: Arrangement, plan: Plan, line: Size?, charge: Int) -> Morning {
  decreases charge

  if charge > 0 and line is some(at) and at < plan.routine.lines.size {
    sight = seen_in(now, plan.chalk)
    card = plan.routine.lines[at].card
    event: Event = match card {
      :act(action) => :acted(action, now.outcome(action))
      :when(question) | :until(question) => :asked(sight.answer(question))
      :otherwise => :skipped
    }

    next = if card is :act(action) { now.after(action) } else { now }
    rest = remainder(next, plan, branching.next_line(plan.routine, at, sight), charge - 1)
    return Morning { ..rest, steps: [Step { line, event }] + rest.steps }
  }

  parking = Step { line: none, event: :parked(line is not none, now.held()) }
  Morning { steps: [parking], dusk: now.parked() }
}

pub fn work(edit cave: Cave, plan: Plan) -> List<Step> {
  claim terminates
  claim 1 <= result.size <= battery + 1
  claim cave.cart == hatch and cave.carried() is none

  spec whole = expected((old cave).arrangement(), plan)
  claim result == whole.steps and cave.arrangement() == whole.dusk

  var steps = List<Step>()
  var line: Size? = if plan.routine.lines.is_empty() { none } else { 0 }
  while steps.size < battery {
    spec rest = remainder(cave.arrangement(), plan, line, battery - steps.size)

    invariant whole.steps == steps + rest.steps and whole.dusk == rest.dusk

    at = line else break
    sight = look(cave, plan.chalk)
    event: Event = match plan.routine.lines[at].card {
      :act(action) => :acted(action, cave.perform(action))
      :when(question) | :until(question) => :asked(sight.answer(question))
      :otherwise => :skipped
    }

    steps.push(Step { line, event })
    line = branching.next_line(plan.routine, at, sight)
  }

  steps.push(Step { line: none, event: :parked(line is not none, cave.carried()) })
  cave.park()
  steps
}

// The rule that the game rests on. If two caves have the same kinds of wheel in the same places,
// the cart takes the same steps in both and leaves them alike, whatever their dates, ages and care.
// Nothing calls this. It's a function because a lemma can't make a call that edits.
pub fn ignores_dates_and_records(take a: Cave, take b: Cave, plan: Plan) -> ProofOnly<Bool> {
  claim if (old a).arrangement() == (old b).arrangement() { result }

  (a_steps, b_steps) = (work(edit a, plan), work(edit b, plan))
  proof_only(a_steps == b_steps and a.arrangement() == b.arrangement())
}

// Does again what a step did, given the cave as it was just before.
pub fn Step.replay(self, edit cave: Cave) {
  match @event {
    :acted(action, _) => _ = cave.perform(action)
    :parked(_, _) => cave.park()
    :asked(_) | :skipped => {}
  }
}
