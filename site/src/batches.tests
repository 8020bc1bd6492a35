import ./cave { Wheel }
import ./cheese { Kind, Record }
import ./grading

fn shipped(kind: Kind, age: Size, turns: List<Int>) -> Wheel {
  Wheel { arrived: 1, place: :shipped, record: Record { kind, age, turns } }
}

fn kept(kind: Kind, age: Size, turns: List<Int>) -> Wheel {
  Wheel { ..shipped(kind, age, turns), place: :waiting }
}

fn numbers_in(results: Tasting) -> List<List<Int>> {
  of_neglected(results).map(batch => batch.map(verdict => Int(verdict.number)))
}

fn batched(wheels: [Wheel]) -> List<List<Int>> {
  verdicts = List.filled_by(wheels.size, number => {
    wheel = wheels[number]
    faults = grading.faults(wheel.record, wheel.place == :shipped)
    Verdict { number, wheel, faults, score: grading.score(wheel.record, wheel.place == :shipped) }
  })

  numbers_in(Tasting { verdicts })
}

test "a wheel that wasn't neglected is in no batch" {
  expect batched([]) == []
  expect batched([shipped(:chevre, 2, []), kept(:chevre, 1, []), shipped(:chevre, 1, [])]) == [[2]]
}

test "two cheeses stay apart, even with the same fault and score" {
  expect batched([shipped(:edam, 0, []), shipped(:taleggio, 0, []), shipped(:edam, 0, [])])
    == [[0, 2], [1]]
}

test "a turn that's missed at another age is another fault" {
  expect batched([shipped(:brie, 3, [1, 2]), shipped(:brie, 3, [1, 3]), shipped(:brie, 3, [1, 2])])
    == [[0, 2], [1]]
}

test "a fault of another size is another fault, even at a score of 0" {
  expect batched([shipped(:chevre, 6, []), shipped(:chevre, 7, [])]) == [[0], [1]]
  expect batched([kept(:chevre, 2, [0]), kept(:chevre, 2, [0, 0])]) == [[0], [1]]
}

test "having no score yet is a score of its own" {
  expect batched([shipped(:brie, 3, [2, 3]), kept(:brie, 2, [2]), kept(:brie, 1, [])])
    == [[1, 2], [0]]
}

test "never shipped is the same fault at any age" {
  expect batched([kept(:chevre, 9, []), kept(:chevre, 2, [])]) == [[0, 1]]
}

test "the largest batch comes first, and a tie goes to the first wheel and not the last" {
  wheels = [0, 1, 3, 3, 1, 4, 4, 4].map(age => shipped(:chevre, Size(age), []))
  expect batched(wheels) == [[5, 6, 7], [1, 4], [2, 3], [0]]
}
