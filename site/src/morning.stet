// One morning's work, in which the cart plays its routine from the top.
import ./arrangement { Arrangement }
import ./branching
import ./cave { Action, Cave, Outcome, Wheel }
import ./cheese { Care }
import ./layout { hatch }
import ./plan { Plan }
import ./sight { look, seen_in }

// The battery lasts for this many cards, which ends a routine that would repeat forever.
pub const battery = 600

pub type Event =
  | acted(Action, Outcome)
  | asked(answer: Bool)
  | skipped
  | parked(is_flat: Bool, returned: Size?)

// `line` is the position of the card that was played, if one was.
pub data Step { line: Size?, event: Event }

pub spec data Morning { steps: [Step], dusk: Arrangement }

// How a morning should go. It's worked out from an Arrangement, so no date or record can matter.
// It shares `next_line` with the code, so which card follows which is only tested.
pub spec fn expected(dawn: Arrangement, plan: Plan) -> Morning {
  remainder(dawn, plan, if plan.routine.lines.is_empty() { none } else { 0 }, 600)
}

spec fn remainder(now: Arrangement, plan: Plan, line: Size?, charge: Int) -> Morning {
  decreases charge

  if charge > 0 and line is some(at) and at < plan.routine.lines.size {
    sight = seen_in(now, plan.chalk)
    card = plan.routine.lines[at].card
    event: Event = match card {
      :act(action) => :acted(action, now.outcome(action))
      :when(question) | :until(question) => :asked(sight.answer(question))
      :otherwise => :skipped
    }

    next = if card is :act(action) { now.after(action) } else { now }
    rest = remainder(next, plan, branching.next_line(plan.routine, at, sight), charge - 1)
    return Morning { ..rest, steps: [Step { line, event }] + rest.steps }
  }

  parking = Step { line: none, event: :parked(line is not none, now.held()) }
  Morning { steps: [parking], dusk: now.parked() }
}

// An entry of `age` for each of the steps that gives this care to this wheel.
pub spec fn entries_for(steps: [Step], wheel: Size, care: Care, age: Int) -> [Int] {
  steps.filter(step => step.outcome() == :tended(wheel, care)).map(_ => age)
}

pub spec fn ships(steps: [Step], wheel: Size) -> Bool {
  any step in steps { step.outcome() == :shipped(wheel) }
}

spec fn Step.outcome(self) -> Outcome? {
  if @event is :acted(_, outcome) { outcome } else { none }
}

// The wheel's record gains just the care that the steps gave it, and it leaves only if they ship
// it.
pub spec fn is_accounted_for(before: Wheel, steps: [Step], number: Size, after: Wheel) -> Bool {
  (was, now) = (before.record, after.record)
  (after.arrived, now.kind, now.age) == (before.arrived, was.kind, was.age)
    and now.turns == was.turns + entries_for(steps, number, :turn, was.age)
    and now.washes == was.washes + entries_for(steps, number, :wash, was.age)
    and if before.place == :shipped {
      after == before and not ships(steps, number)
    } else {
      (after.place == :shipped) == ships(steps, number)
    }
}

pub spec fn leaves_out(steps: [Step], wheel: Size) -> Bool {
  every step in steps {
    if step.outcome() is some(:tended(it, _) | :shipped(it)) { it != wheel }
  }
}

pub fn work(edit cave: Cave, plan: Plan) -> List<Step> {
  claim terminates
  claim 1 <= result.size <= battery + 1
  claim cave.cart == hatch and cave.carried() is none

  spec whole = expected((old cave).arrangement(), plan)
  claim result == whole.steps and cave.arrangement() == whole.dusk

  claim cave.day == old cave.day and cave.layout == old cave.layout
  claim cave.wheels.size == old cave.wheels.size
  claim every i, wheel in old cave.wheels { is_accounted_for(wheel, result, i, cave.wheels[i]) }

  // No step tends or ships a wheel that hasn't come yet.
  claim every wheel: Size {
    if wheel >= cave.wheels.size { leaves_out(result, wheel) }
  }

  var steps = List<Step>()
  var line: Size? = if plan.routine.lines.is_empty() { none } else { 0 }
  while steps.size < battery {
    spec rest = remainder(cave.arrangement(), plan, line, battery - steps.size)

    invariant whole.steps == steps + rest.steps and whole.dusk == rest.dusk
    invariant cave.wheels.size == old cave.wheels.size
    invariant every i, wheel in old cave.wheels {
      is_accounted_for(wheel, steps, i, cave.wheels[i])
    }

    at = line else break
    sight = look(cave, plan.chalk)
    event: Event = match plan.routine.lines[at].card {
      :act(action) => :acted(action, cave.perform(action))
      :when(question) | :until(question) => :asked(sight.answer(question))
      :otherwise => :skipped
    }

    steps.push(Step { line, event })
    line = branching.next_line(plan.routine, at, sight)
  }

  steps.push(Step { line: none, event: :parked(line is not none, cave.carried()) })
  cave.park()
  steps
}

// The rule that the game rests on. If two caves have the same kinds of wheel in the same places,
// and those arrived in the same order, the cart takes the same steps in both and leaves them alike.
// Nothing else about their dates, ages and care matters.
// Nothing calls this. It's a function because a lemma can't make a call that edits.
pub fn ignores_dates_and_records(take a: Cave, take b: Cave, plan: Plan) -> ProofOnly<Bool> {
  claim if (old a).arrangement() == (old b).arrangement() { result }

  (a_steps, b_steps) = (work(edit a, plan), work(edit b, plan))
  proof_only(a_steps == b_steps and a.arrangement() == b.arrangement())
}

// Does again what a step did, given the cave as it was just before.
pub fn Step.replay(self, edit cave: Cave) {
  match @event {
    :acted(action, _) => _ = cave.perform(action)
    :parked(_, _) => cave.park()
    :asked(_) | :skipped => {}
  }
}
