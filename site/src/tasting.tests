import ./film
import ./layout { Layout }
import ./plan { Plan }
import ./puzzle { Delivery, Puzzle }
import ./routine { written }

// Every wheel is shipped at two days old and gets no care, which suits only Chèvre.
fn tasting_of(chevre: List<Int>, brie: List<Int>) -> Tasting {
  solution = Plan {
    routine: written(
      "Right, Right, Right\nRepeat until at the hatch\n  Left, Lift, Right, Put, Left"
    ),
  }

  deliveries: List<Delivery> = [
    Delivery { kind: :chevre, days: chevre },
    Delivery { kind: :brie, days: brie },
  ]
  trial = Puzzle {
    id: "",
    title: "",
    story: "",
    hint: "",
    layout: Layout { rows: [2] },
    days: 6,
    deliveries,
    solution,
  }

  taste(film.shoot(trial, solution).end)
}

test "the average leaves out ripening wheels, and rounds down" {
  tasting = tasting_of([1, 2, 6], [3])
  expect tasting.verdicts.map(it => it.score) == [100, 100, 45, none]
  expect tasting.average() == 81
  expect tasting.neglected().map(it => it.number) == [2]
  expect tasting.stars(1, 9) == 1
}

test "a flawless season earns two stars, and three at par" {
  expect tasting_of([1, 6], []).stars(10, 9) == 2
  expect tasting_of([1, 6], []).stars(9, 9) == 3
}

test "a neglected wheel costs a star even while it's ripening" {
  tasting = tasting_of([1], [5])
  expect tasting.average() == 100 and tasting.stars(9, 9) == 1
}

test "a poor season, or one with nothing to taste, earns no stars" {
  expect tasting_of([1], [2, 3]).stars(1, 9) == 0
  expect tasting_of([], []).stars(1, 9) == 0
}

test "the first star begins at an average of 70" {
  brie = tasting_of([], [1]).verdicts[0]
  expect Tasting { verdicts: [Verdict { ..brie, score: 70 }] }.stars(9, 9) == 1
  expect Tasting { verdicts: [Verdict { ..brie, score: 69 }] }.stars(9, 9) == 0
}
