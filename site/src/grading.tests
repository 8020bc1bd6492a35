const taleggio = Record { kind: :taleggio, age: 6, turns: [1, 3, 5], washes: [2, 4] }

test "a wheel that follows its recipe scores 100" {
  expect faults(taleggio, true) == []
  expect score(taleggio, true) == 100
}

test "the right number of washes on the wrong days isn't enough" {
  record = Record { ..taleggio, washes: [2, 5] }
  expect faults(record, true) == [:missed(:wash, 4), :extra(:wash, 5, 1)]
  expect score(record, true) == 75
}

test "every turn too many counts, even on a day that needed one" {
  record = Record { ..taleggio, turns: [5, 3, 1, 3, 3] }
  expect faults(record, true) == [:extra(:turn, 3, 2)]
  expect score(record, true) == 80
}

test "a wheel that leaves early isn't blamed for care that wasn't due yet" {
  record = Record { kind: :taleggio, age: 4, turns: [1, 3], washes: [2, 4] }
  expect faults(record, true) == [:early(2)]
  expect score(record, true) == 50
}

test "each day late costs points, down to none" {
  expect faults(Record { ..taleggio, age: 7 }, true) == [:late(1)]
  expect score(Record { ..taleggio, age: 7 }, true) == 75
  expect score(Record { ..taleggio, age: 5000 }, true) == 0
}

test "a ripe wheel that's left in the cave is lost" {
  expect faults(taleggio, false) == [:never_shipped]
  expect score(taleggio, false) == 0
}

test "a young wheel in the cave has no score, but can be neglected" {
  record = Record { kind: :tomme, age: 1, turns: [1] }
  expect faults(record, false) == [:missed(:turn, 0)]
  expect score(record, false) is none
}

test "grades change at 100, 70 and 30" {
  scores: List<Score?> = [100, 99, 70, 69, 30, 29, 0, none]
  expect scores.map(grade) == [:superb, :good, :good, :poor, :poor, :spoiled, :spoiled, :ripening]
}
