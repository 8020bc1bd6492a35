import ./layout { Layout, Spot }
import ./puzzle { Delivery }
import ./routine { written }

// The cart ships yesterday's wheel from the one shelf, and then turns and shelves the next in line.
pub const overnight = Plan {
  routine: written("Right, Lift, Right, Put, Left, Left, Lift, Turn, Right, Put"),
}

pub const short_puzzle = Puzzle {
  id: "short",
  title: "",
  story: "",
  hint: "",
  layout: Layout { rows: [1] },
  days: 3,
  deliveries: [Delivery { kind: :chevre, days: [3, 1] }, Delivery { kind: :brie, days: [1] }],
  solution: overnight,
}

test "wheels arrive on their days, and age while they wait in line" {
  wheels = shoot(short_puzzle, overnight).end.wheels
  expect wheels.map(it => "{it.record.kind.name} {it.arrived} {it.record.age}")
    == ["chevre 1 1", "brie 1 2", "chevre 3 0"]
  expect wheels.map(it => it.place) == [:shipped, :shipped, :shelf(Spot { column: 1, tier: 0 })]
  expect wheels[1].record.turns == [1]
}

test "a day has a frame for dawn, for each card and for parking" {
  film = shoot(short_puzzle, overnight)
  expect film.dawn_of(2) == 12 and film.last_frame == 35
  expect film.frame(12).step is none and film.frame(12).cave.day == 2
  expect film.frame(16).step == Step { line: 3, event: :acted(:put, :shipped(0)) }
  expect film.frame(15).cave.wheels[0].place == :cart
  expect film.frame(35).cave == film.end
}
