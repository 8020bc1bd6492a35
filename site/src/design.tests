fn with_rows(take rows: List<Size>) -> Sketch { Sketch { ..first_design, layout: Layout { rows } } }

fn with_title(take title: Text) -> Sketch { Sketch { ..first_design, title } }

fn on_day_one(kinds: [Kind], days: Int) -> Sketch {
  Sketch { ..first_design, days, deliveries: kinds.map(kind => Delivery { kind, days: [1] }) }
}

test "a title is counted in characters, and kept as it's typed" {
  title = each(Text("x"), "é".repeat(40), "🧀".repeat(40), " Chez  <b>Zoé</b> & co ")
  expect with_title(title).settle().title == title
}

test "a title can't be blank or longer than 40" {
  expect with_title(each(Text(""), "  ", "x".repeat(41))).settle() fails Flaw.title
}

test "a cave has 1 to 3 tiers of 1 to 8 shelves" {
  expect with_rows([1]).settle().layout.rows == [1]
  expect with_rows([8, 1, 8]).settle().layout.rows == [8, 1, 8]
  expect with_rows([]).settle() fails Flaw.tiers
  expect with_rows([1, 1, 1, 1]).settle() fails Flaw.tiers
  expect with_rows([3, 0]).settle() fails Flaw.shelves
  expect with_rows([9]).settle() fails Flaw.shelves
}

test "a season lasts 3 to 30 days" {
  for days in [3, 30] { expect on_day_one([:chevre], days).settle().days == days }
  for days in [Int.min_value(), 2, 31, Int.max_value()] {
    expect on_day_one([:chevre], days).settle() fails Flaw.days
  }
}

test "a wheel has to be ripe by the last day" {
  expect on_day_one([:comte], 8).settle() fails Flaw.nothing_ripens
  expect on_day_one([:comte], 9).settle().days == 9
  expect on_day_one([:comte, :edam], 8).settle().days == 8
  expect on_day_one([], 30).settle() fails Flaw.nothing_ripens
}

test "three cheeses can be delivered, but not four, and never Parmesan" {
  expect on_day_one([:brie, :edam, :bleu], 8).settle().deliveries.size == 3
  expect on_day_one([:brie, :edam, :bleu, :tomme], 8).settle() fails Flaw.cheeses
  expect on_day_one([:brie, :parmesan], 8).settle() fails Flaw.cheeses
}

test "the Parmesan needs a shelf" {
  expect Sketch { ..with_rows([3, 2]), parmesan: Spot { column: 2, tier: 1 } }.settle().days == 8
  (column, tier) = each((0, 0), (4, 0), (3, 1), (1, 2), (1, -1))
  expect Sketch {
    ..with_rows([3, 2]),
    parmesan: Spot { column, tier },
  }.settle() fails Flaw.parmesan_adrift
}

test "later days are dropped, and so is a cheese with none, which doesn't count as a fourth" {
  deliveries: List<Delivery> = [
    Delivery { kind: :bleu, days: [9, 8, 2, 2, -5] },
    Delivery { kind: :edam, days: [9] },
    Delivery { kind: :tomme, days: [] },
    Delivery { kind: :brie, days: [1] },
    Delivery { kind: :bleu, days: [3] },
  ]
  expect Sketch { ..first_design, deliveries }.settle().deliveries
    == [Delivery { kind: :brie, days: [1] }, Delivery { kind: :bleu, days: [2, 3, 8] }]
}

test "a day's wheels arrive in the cheeses' order, whichever was chosen first" {
  chosen: List<Kind> = [:bleu, :edam, :comte, :brie, :taleggio, :tomme, :chevre]
  expect on_day_one(chosen, 8).tidied().deliveries.map(it => Text(it.kind.label)).join(" ")
    == "Chèvre Tomme Taleggio Brie Comté Edam Bleu"
}

test "any sketch is refused or settled, and settling it again changes nothing" (sketch: Sketch) {
  settled = sketch.settle() catch _ { return }
  expect settled.settle() == settled
}
