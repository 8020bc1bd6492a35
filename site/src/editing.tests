import ./routine { written }

const at_chute = Question { sense: :at_chute }

fn draft_of(text: Str) -> Draft {
  Draft { routine: written(text), cursor: last_gap(written(text)) }
}

fn Draft.outline(self) -> Text {
  @routine.lines.map(line => ">".repeat(line.depth) + line.card.title()).join(" ")
}

test "cards go inside a block that has just been added" {
  var draft = draft_of("Lift")
  draft.add(:until(at_chute))
  draft.add(:act(:right))
  draft.cursor = gap_past(draft.routine, 1)
  draft.add(:act(:put))
  expect draft.outline() == "Lift Repeat until >Right Put"
}

test "an Otherwise steps out of the If that's being filled" {
  var draft = draft_of("")
  for card in [Card.when(at_chute), :act(:put), :otherwise, :act(:right)] { draft.add(card) }
  expect draft.outline() == "If >Put Otherwise >Right"
}

test "removing a block removes its cards, and leaves the cursor there" {
  var draft = draft_of("Lift\nIf at the chute\n  Put, Left\nWash")
  draft.remove(1)
  draft.add(:act(:turn))
  expect draft.outline() == "Lift Turn Wash"
}

test "a block moves into another with its cards, but not into itself" {
  var draft = draft_of("If at the chute\n  Put\nRepeat until at the hatch\n  Left")
  draft.move(Drop { id: 0, parent: 0 })
  expect draft.outline() == "If >Put Repeat until >Left"
  draft.move(Drop { id: 0, parent: 2 })
  expect draft.outline() == "Repeat until >Left >If >>Put"
  draft.move(Drop { id: 1, before: 2 })
  expect draft.outline() == "Put Repeat until >Left >If"
}

type RowId = Int where -1 <= it <= 7
type Change = add(Card) | remove(u8) | move(id: RowId, parent: RowId?, next: RowId?)

// Whether a card could go here without changing which block any other is in.
fn Gap.fits(self, routine: Routine) -> Bool {
  if @at > routine.lines.size { return false }
  deepest = if @at == 0 { 0 } else { gap_under(routine, @at - 1).depth }
  (routine.lines.get(@at)?.depth else 0) <= @depth <= deepest
}

fn parent_ids(routine: Routine) -> Map<Int, Int> {
  var parents = Map<Int, Int>()
  for at, line in routine.lines {
    parents[line.id] = routine.parent_of(at).map(parent => routine.lines[parent].id) else -1
  }

  parents
}

test "no change takes another card out of its block, or strands the cursor" (
  changes: List<Change>,
) {
  var draft = draft_of("Lift\nIf at the chute\n  Put\n  If at the top\n    Down\nWash")
  for change in changes {
    (before, size) = (copy draft.routine, draft.routine.lines.size)
    var moved_id: Int? = none
    match change {
      :add(card) => draft.add(card)
      :remove(at) if size > 0 => draft.remove(Int(at) % size)
      :move(id, parent, next) => {
        draft.move(Drop { id, parent, before: next })
        moved_id = id
        expect draft.routine.lines.size == size
      }
      else => {}
    }

    expect draft.cursor.fits(draft.routine)
    for id, parent in parent_ids(draft.routine) {
      expect moved_id == id or (parent_ids(before).get(id) else parent) == parent
    }
  }
}
