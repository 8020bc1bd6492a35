const nested = written("""
  Repeat until at the chute
    If not holding Brie
      Lift, Turn
    Right
  Put
  """)

test "a written routine has a line for each card" {
  expect nested.lines.map(line => "{line.depth} {line.card.label()}") == [
    "0 Repeat until at the chute",
    "1 If not holding Brie",
    "2 Lift",
    "2 Turn",
    "1 Right",
    "0 Put",
  ]
}

test "a block runs up to the next line that's no deeper" {
  expect [0, 1, 2, 3, 4, 5].map(at => Int(nested.end_of(at))) == [5, 4, 3, 4, 5, 6]
  expect nested.parent_of(3) == 1 and nested.parent_of(4) == 0 and nested.parent_of(5) is none
  expect nested.sibling_after(1) == 4 and nested.sibling_after(3) is none
}

test "a saved routine is refused unless it's an outline" {
  expect json.try_decode<Routine>(json.encode(nested)) == nested
  expect json.try_decode<Routine>(json.encode(nested).replace(`"depth":2`, `"depth":3`)) is none
  expect json.try_decode<Routine>(json.encode(nested).replace(`"id":2`, `"id":3`)) is none
}

test "cards are an outline only if their ids all differ, in whatever order they come" (
  ids: List<i8>,
) {
  lines = ids.map(id => Line { id: Int(id), depth: 0, card: :act(:left) })
  expect is_outline(lines) == (Set.of(ids).size == ids.size)
}
