import ./cards { Mark }
import ./cheese { Kind }
import ./layout { Layout, Spot }
import ./routine { written }

fn cave_with_brie() -> Cave {
  var cave = Cave(Layout { rows: [2, 2] })
  cave.deliver(:brie)
  cave
}

fn steps_of(text: Str) -> List<Step> {
  var cave = cave_with_brie()
  work(edit cave, Plan { routine: written(text) })
}

fn lines_played(text: Str) -> List<Size> { steps_of(text).filter_map(step => step.line) }

test "with no cards, the cart just parks" {
  expect steps_of("") == [Step { line: none, event: :parked(false, none) }]
}

test "a Repeat asks before every round" {
  expect lines_played("Repeat until at the chute\n  Right\nPut") == [0, 1, 0, 1, 0, 1, 0, 2]
  expect lines_played("Repeat until at the hatch\n  Right\nPut") == [0, 2]
}

test "an If plays its own cards or its Otherwise's, and never both" {
  expect lines_played("If a wheel is here\n  Lift\nOtherwise\n  Up\nRight") == [0, 1, 2, 4]
  expect lines_played("If no wheel is here\n  Lift\nOtherwise\n  Up\nRight") == [0, 3, 4]
  expect lines_played("If no wheel is here\n  Lift\nRight") == [0, 2]
}

test "an Otherwise belongs only to an If that's just before it, at its own depth" {
  expect lines_played("Otherwise\n  Up\nRight") == [0, 2]
  expect lines_played("If at the hatch\n  If at the top\n    Lift\nOtherwise\n  Up") == [0, 1, 3]
  expect lines_played("Repeat until at the hatch\nOtherwise\n  Up") == [0, 1]
}

test "the end of an inner block goes back to the Repeat around it" {
  text = "Repeat until at the top\n  If at the hatch\n    Up\nLeft"
  expect lines_played(text) == [0, 1, 2, 0, 3]
}

test "a card that can't be done is passed over" {
  expect lines_played("Left, Put, Right") == [0, 1, 2]
}

test "an endless routine runs the battery flat" {
  steps = steps_of("Repeat until at the chute")
  expect steps.size == 601 and steps[600].event == :parked(true, none)
}

test "a wheel that's still on the cart goes back to the hatch" {
  var cave = cave_with_brie()
  steps = work(edit cave, Plan { routine: written("Lift, Right") })
  expect steps[2].event == :parked(false, 0) and cave.wheels[0].place == :waiting
}

// All that the cart would say yes to after these actions, in a cave with a ring on shelf B1.
fn seen_after(actions: [Action]) -> Text {
  var cave = cave_with_brie(), chalk = Map<Spot, Mark>()
  chalk[Spot { column: 1, tier: 1 }] = :ring
  for action in actions { _ = cave.perform(action) }
  asked = cards.questions(Kind.all, Mark.all, has_tiers: true).filter(it => not it.is_negated)
  asked.filter(it => look(cave, chalk).answer(it)).map(it => it.label()).join(", ")
}

test "each question is answered from the cart's own spot" {
  expect seen_after([]) == "a wheel is here, at the hatch, at the left wall, at the bottom"
  expect seen_after([:up]) == "at the left wall, at the top"
  expect seen_after([:lift, :right]) == "holding a wheel, holding Brie, at the bottom"
  expect seen_after([:lift, :right, :up, :put]) == "a wheel is here, at a chalk ring, at the top"
  expect seen_after([:right, :right, :right]) == "at the chute, at the bottom"
}

// This is the one way that ages reach the cart. It's allowed, since the dairy keeps the line.
test "a wheel that goes back to the hatch joins the line by its age" {
  shelf = Spot { column: 1, tier: 0 }
  var older_on_shelf = Cave(Layout { rows: [1] }), older_at_hatch = Cave(Layout { rows: [1] })
  older_on_shelf.stock(:brie, shelf)
  older_on_shelf.pass_night()
  older_on_shelf.deliver(:tomme)
  older_at_hatch.deliver(:tomme)
  older_at_hatch.pass_night()
  older_at_hatch.stock(:brie, shelf)
  expect first_in_line_after(older_on_shelf, "Right, Lift") == :brie
  expect first_in_line_after(older_at_hatch, "Right, Lift") == :tomme
}

fn first_in_line_after(take cave: Cave, text: Str) -> Kind? {
  _ = work(edit cave, Plan { routine: written(text) })
  cave.wheels[try cave.within_reach()].record.kind
}
