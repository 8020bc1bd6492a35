// Plays a whole season at once, and keeps it as frames that can be watched in any order. Each day
// has a frame for its dawn, and one for each step.
import ./arrangement { Arrangement }
import ./cave { Cave, Wheel }
import ./cheese { Care, Kind, Record }
import ./morning { Step, entries_for, ships }
import ./plan { Plan }
import ./puzzle { Puzzle }

pub data Day { first_frame: Int, dawn: Cave, steps: List<Step>, dusk: Cave }

pub data Film { days: List<Day>, last_frame: Int, end: Cave }

// The cave just after `step`, which is none at dawn.
pub data Frame { cave: Cave, step: Step? }

// The wheel's age by the calendar, at each step of these days that gave it this care.
spec fn care_given(days: [Day], number: Size, arrived: Int, care: Care) -> [Int] {
  days.flat_map(day => entries_for(day.steps, number, care, day.dawn.day - arrived))
}

// A wheel's record has just the turns and washes that it was given. Its age runs from its arrival
// to the day that it was shipped, or else to `today`.
spec fn is_true_record(wheel: Wheel, number: Size, days: [Day], today: Int) -> Bool {
  wheel.record.turns == care_given(days, number, wheel.arrived, :turn)
    and wheel.record.washes == care_given(days, number, wheel.arrived, :wash)
    and days.filter(day => ships(day.steps, number)).map(day => day.dawn.day)
      == (if wheel.place == :shipped { [wheel.arrived + wheel.record.age] } else { [] })
    and (wheel.place == :shipped or wheel.arrived + wheel.record.age == today)
}

spec fn roll_call(cave: Cave) -> [(Kind, Int)] {
  cave.wheels.map(wheel => (wheel.record.kind, wheel.arrived))
}

spec fn left_after(puzzle: Puzzle, days: [Day], count: Int) -> Arrangement {
  if days.get(count - 1) is some(day) { day.dusk.arrangement() } else { puzzle.opening() }
}

spec fn is_played_from(dawn: Arrangement, plan: Plan, day: Day) -> Bool {
  due = morning.expected(dawn, plan)
  day.dawn.arrangement() == dawn and day.steps == due.steps and day.dusk.arrangement() == due.dusk
}

pub fn shoot(puzzle: Puzzle, plan: Plan) -> Film {
  claim result.days.size == max(0, puzzle.days)
  claim every i, day in result.days { day.dawn.day == i + 1 }

  // Each day plays the same plan, on what the day before left and the day's own deliveries.
  claim every i, day in result.days {
    is_played_from(left_after(puzzle, result.days, i).joined_by(puzzle.due_on(i + 1)), plan, day)
  }

  claim result.end.arrangement() == left_after(puzzle, result.days, result.days.size)

  // Every wheel that's delivered reaches the tasting with a true record, and no other wheel does.
  claim roll_call(result.end) == puzzle.due_by(puzzle.days)
  claim every number, wheel in result.end.wheels {
    is_true_record(wheel, number, result.days, max(1, puzzle.days))
  }

  var cave = Cave(puzzle.layout), days = List<Day>(), frames = 0

  // allow(slow-guard): The cave has no wheels to search yet.
  if puzzle.resident is some((kind, spot)) { cave.stock(kind, spot) }
  for day in 1..=puzzle.days {
    invariant days.size == day - 1 and cave.day == max(1, days.size)
    invariant cave.arrangement() == left_after(puzzle, days, days.size)
    invariant roll_call(cave) == puzzle.due_by(days.size)
    invariant every number, wheel in cave.wheels { is_true_record(wheel, number, days, cave.day) }
    invariant every number: Size { number < cave.wheels.size or is_absent(days, number) }

    if day > 1 { cave.pass_night() }
    take_in(edit cave, puzzle.arrivals(day))
    prove every number, wheel in cave.wheels { is_true_record(wheel, number, days, day) } by {
      has_no_past(days, number, wheel.arrived)
    }

    dawn = copy cave
    steps = morning.work(edit cave, plan)
    first_frame = frames
    frames += 1 + steps.size
    days.push(Day { first_frame, dawn, steps, dusk: cave })
  }

  Film { days, last_frame: frames - 1, end: cave }
}

fn take_in(edit cave: Cave, kinds: [Kind]) {
  claim (cave.layout, cave.day, cave.cart) == (old cave.layout, old cave.day, old cave.cart)
  claim cave.wheels
    == old cave.wheels
      + kinds.map(kind => Wheel { arrived: cave.day, place: :waiting, record: Record { kind } })

  for kind in kinds { cave.deliver(kind) }
}

spec fn is_absent(days: [Day], number: Size) -> Bool {
  every day in days { morning.leaves_out(day.steps, number) }
}

// A blank record is true of a new wheel, since no earlier day's steps name it.
proof fn has_no_past(days: [Day], number: Size, arrived: Int) {
  claim if is_absent(days, number) {
    care_given(days, number, arrived, :turn) == []
      and care_given(days, number, arrived, :wash) == []
      and days.filter(day => ships(day.steps, number)) == []
  }
}

// Days are counted from 1.
pub fn Film.dawn_of(self, day: Int) -> Int { @days[day - 1].first_frame }

pub fn Film.day_at(self, frame: Int) -> read Day {
  @days[@days.partition_point(day => day.first_frame <= frame) - 1]
}

pub fn Film.frame(self, frame: Int) -> Frame {
  require 0 <= frame <= @last_frame

  day = @day_at(frame)
  played = day.steps[..frame - day.first_frame]
  var cave = day.dawn
  for step in played { step.replay(edit cave) }
  Frame { cave, step: played.last() }
}

pub fn Film.flat_battery_days(self) -> Int {
  @days.count(day => day.steps.last()?.event is some(:parked(true, _)))
}
