// The report at the end of a season.
import ./cave { Cave, Wheel }
import ./grading { Fault, Grade, Score }

pub const passing_score = 70

pub type Stars = Int where 0 <= it <= 3

// `number` is the wheel's position in the cave's list.
pub data Verdict { key number: Size, wheel: Wheel, faults: List<Fault>, score: Score? }

pub fn Verdict.grade(self) -> Grade { grading.grade(@score) }

pub data Tasting { verdicts: List<Verdict> }

pub fn taste(cave: Cave) -> Tasting {
  claim result.verdicts.size == cave.wheels.size
  claim every number, verdict in result.verdicts {
    wheel = cave.wheels[number]
    verdict.number == number
      and verdict.wheel == wheel
      and verdict.faults == grading.faults(wheel.record, wheel.place == :shipped)
      and verdict.score == grading.score(wheel.record, wheel.place == :shipped)
  }

  Tasting { verdicts: List.filled_by(cave.wheels.size, number => judge(cave, number)) }
}

pub fn judge(cave: Cave, number: Size) -> Verdict {
  wheel = cave.wheels[number]
  is_shipped = wheel.place == :shipped
  Verdict {
    number,
    wheel,
    faults: grading.faults(wheel.record, is_shipped),
    score: grading.score(wheel.record, is_shipped),
  }
}

pub fn Tasting.neglected(self) -> List<Verdict> {
  // Any fault counts, whether or not the wheel was tasted.
  claim result == @verdicts.filter(verdict => verdict.faults.size > 0)

  @verdicts.filter(verdict => not verdict.faults.is_empty())
}

pub fn Tasting.count(self, grade: Grade) -> Int { @verdicts.count(it => it.grade() == grade) }

// The mean score of the wheels that were tasted. It's rounded down, so 100 means that all were
// perfect.
pub fn Tasting.average(self) -> Int {
  scores = @verdicts.filter_map(verdict => verdict.score)
  if scores.is_empty() { 0 } else { scores.sum() / scores.size }
}

pub fn Tasting.stars(self, cards: Int, par: Int) -> Stars {
  // However few the cards, one neglected wheel costs the second star.
  claim if result >= 2 {
    every verdict in @verdicts { verdict.faults.is_empty() }
  }

  if @average() < passing_score { return 0 }
  if not @neglected().is_empty() { return 1 }
  if cards > par { 2 } else { 3 }
}
