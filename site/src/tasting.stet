// The report at the end of a season.
import ./cave { Cave, Wheel }
import ./grading { Fault, Grade, Score }

pub const passing_score = 70

pub type Stars = Int where 0 <= it <= 3

// `number` is the wheel's position in the cave's list.
pub data Verdict { key number: Size, wheel: Wheel, faults: List<Fault>, score: Score? }

pub fn Verdict.grade(self) -> Grade { grading.grade(@score) }

pub data Tasting { verdicts: List<Verdict> }

pub fn taste(cave: Cave) -> Tasting {
  claim result.verdicts.size == cave.wheels.size
  claim every number, verdict in result.verdicts {
    wheel = cave.wheels[number]
    verdict.number == number
      and verdict.wheel == wheel
      and verdict.faults == grading.faults(wheel.record, wheel.place == :shipped)
      and verdict.score == grading.score(wheel.record, wheel.place == :shipped)
  }

  Tasting { verdicts: List.filled_by(cave.wheels.size, number => judge(cave, number)) }
}

pub fn judge(cave: Cave, number: Size) -> Verdict {
  wheel = cave.wheels[number]
  is_shipped = wheel.place == :shipped
  Verdict {
    number,
    wheel,
    faults: grading.faults(wheel.record, is_shipped),
    score: grading.score(wheel.record, is_shipped),
  }
}

pub fn Tasting.neglected(self) -> List<Verdict> {
  // Any fault counts, whether or not the wheel was tasted.
  claim result == @verdicts.filter(verdict => verdict.faults.size > 0)

  @verdicts.filter(verdict => not verdict.faults.is_empty())
}

pub fn Tasting.count(self, grade: Grade) -> Int { @verdicts.count(it => it.grade() == grade) }

spec fn Tasting.wheels_tasted(self) -> Int { @verdicts.count(verdict => verdict.score is not none) }

spec fn Tasting.points(self) -> Int { @verdicts.sum(verdict => verdict.score else 0) }

// The mean score of the wheels that were tasted. It's rounded down, so 100 means that all were
// perfect.
pub fn Tasting.average(self) -> Int {
  claim result == if @wheels_tasted() == 0 { 0 } else { @points() / @wheels_tasted() }

  scores = @verdicts.filter_map(verdict => verdict.score)
  if scores.is_empty() { 0 } else { scores.sum() / scores.size }
}

pub fn Tasting.stars(self, cards: Int, par: Int) -> Stars {
  spec is_passed = @wheels_tasted() > 0 and @points() >= 70 * @wheels_tasted()
  spec is_flawless = every verdict in @verdicts { verdict.faults.is_empty() }
  claim (result >= 1) == is_passed
  claim (result >= 2) == (is_passed and is_flawless)
  claim (result == 3) == (is_passed and is_flawless and cards <= par)

  if @average() < passing_score { return 0 }
  if not @neglected().is_empty() { return 1 }
  if cards > par { 2 } else { 3 }
}
