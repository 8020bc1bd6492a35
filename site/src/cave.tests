// Two shelves below and one above, with a Brie and then a Tomme in line at the hatch.
fn small_cave() -> Cave {
  var cave = Cave(Layout { rows: [2, 1] })
  cave.deliver(:brie)
  cave.deliver(:tomme)
  cave
}

// Returns what came of the last action.
fn Cave.perform_all(edit self, actions: [Action]) -> Outcome {
  var outcome = Outcome.moved
  for action in actions { outcome = @perform(action) }
  outcome
}

fn outcome_of(actions: [Action]) -> Outcome {
  var cave = small_cave()
  cave.perform_all(actions)
}

test "the hatch gives out wheels in the order that they came" {
  expect outcome_of([:lift]) == :lifted(0)
  expect outcome_of([:lift, :right, :put, :left, :lift]) == :lifted(1)
}

test "a second wheel fits neither on the cart nor on a shelf" {
  expect outcome_of([:lift, :lift]) == :refused(:hands_full)
  expect outcome_of([:lift, :right, :put, :left, :lift, :right, :put]) == :refused(:shelf_taken)
}

test "a wheel can't be set down at the hatch or in a gap" {
  expect outcome_of([:lift, :put]) == :refused(:no_shelf)
  expect outcome_of([:lift, :up, :right, :right, :put]) == :refused(:no_shelf)
  expect outcome_of([:lift, :up, :right, :put]) == :shelved(0)
}

test "the chute ships from any tier" {
  expect outcome_of([:lift, :right, :right, :right, :put]) == :shipped(0)
  expect outcome_of([:lift, :up, :right, :right, :right, :put]) == :shipped(0)
}

test "the cart stays inside the cave" {
  expect outcome_of([:left]) == :refused(:wall)
  expect outcome_of([:down]) == :refused(:wall)
  expect outcome_of([:up, :up]) == :refused(:wall)
  expect outcome_of([:right, :right, :right, :right]) == :refused(:wall)
}

test "there's nothing to do with no wheel" {
  expect outcome_of([:up, :lift]) == :refused(:nothing_here)
  expect outcome_of([each(Action.put, Action.turn, Action.wash)]) == :refused(:hands_empty)
}

test "a record has the age at each turn and wash, and stops when the wheel is shipped" {
  var cave = small_cave()
  _ = cave.perform_all([:lift, :turn, :right, :put])
  cave.park()
  cave.pass_night()
  _ = cave.perform_all([:right, :lift, :wash, :turn, :turn, :right, :right, :put])
  cave.pass_night()
  expect cave.wheels[0].record == Record { kind: :brie, age: 1, turns: [0, 1, 1], washes: [1] }
  expect cave.wheels[1].record == Record { kind: :tomme, age: 2 }
}

test "shelves are named by tier and column" {
  expect small_cave().layout.shelves().map(spot => spot.label()) == ["A1", "A2", "B1"]
}
