// The changes that a player can make to a routine. A block always takes its cards with it.
import ./cards { Card, Question }
import ./routine { Line, Routine }

// A place for a card, just before the line at `at`.
pub data Gap { at: Size, depth: Size }

// The cursor is shown as a row among the cards, which reads "Next card", and can be moved as they
// are.
pub const cursor_id = -1

// The row `id` is dropped just before another, or else last in `parent` or in the whole routine.
pub data Drop { id: Int, parent: Int? = none, before: Int? = none }

pub data Draft { routine: Routine, cursor: Gap }

// A saved card's id could be the cursor's, or so large that a new card can't have the next.
pub fn mend_ids(edit routine: Routine) {
  if routine.lines.all(line => u32.of(line.id) is not none) { return }
  lines = List.filled_by(routine.lines.size, id => Line { ..routine.lines[id], id })
  routine = Routine { lines }
}

pub fn last_gap(routine: Routine) -> Gap { Gap { at: routine.lines.size, depth: 0 } }

pub fn gap_before(routine: Routine, at: Size) -> Gap { Gap { at, depth: routine.lines[at].depth } }

// The gap that's drawn just under a line, which for a block is inside it.
pub fn gap_under(routine: Routine, at: Size) -> Gap {
  line = routine.lines[at]
  Gap { at: at + 1, depth: if line.card.is_block() { line.depth + 1 } else { line.depth } }
}

fn last_gap_inside(routine: Routine, block: Size) -> Gap {
  Gap { at: routine.end_of(block), depth: routine.lines[block].depth + 1 }
}

pub fn gap_past(routine: Routine, block: Size) -> Gap {
  Gap { at: routine.end_of(block), depth: routine.lines[block].depth }
}

pub fn Draft.block_around_cursor(self) -> Size? {
  @routine.lines[..@cursor.at].find_last_where(line => line.depth < @cursor.depth)
}

pub fn Draft.add(edit self, card: Card) {
  gap = if card == :otherwise { @gap_for_otherwise() } else { @cursor }
  id = (@routine.lines.map(line => line.id).max() else 0) + 1
  var lines = @routine.lines
  lines.insert(gap.at, Line { id, depth: gap.depth, card })
  @routine = Routine { lines }
  @cursor = gap_under(@routine, gap.at)
}

// Someone who adds an Otherwise while filling an If means it to follow that If.
fn Draft.gap_for_otherwise(self) -> Gap {
  if follows_if(@routine, @cursor) { return @cursor }
  block = @block_around_cursor() else return @cursor
  if @routine.lines[block].card is :when(_) { gap_past(@routine, block) } else { @cursor }
}

pub fn follows_if(routine: Routine, gap: Gap) -> Bool {
  above = routine.lines[..gap.at].last_where(line => line.depth <= gap.depth) else return false
  above.depth == gap.depth and above.card is :when(_)
}

// The cursor takes the card's place, ready for another.
pub fn Draft.remove(edit self, at: Size) {
  var lines = @routine.lines
  lines.remove_range(at, @routine.end_of(at))
  @cursor = gap_before(@routine, at)
  @routine = Routine { lines }
}

// The routine with the cursor among its lines. The cursor's card is never played.
pub fn Draft.rows(self) -> Routine {
  var lines = @routine.lines
  lines.insert(@cursor.at, Line { id: cursor_id, depth: @cursor.depth, card: :act(:left) })
  Routine { lines }
}

// Nothing moves if one of the rows has gone since the drag began.
pub fn Draft.move(edit self, drop: Drop) {
  rows = @rows()
  at = rows.position_of(drop.id) else return
  var lines = moved_to(rows, at, drop.gap_in(rows) else return)
  cursor_at = lines.find_where(line => line.id == cursor_id) else panic("a move keeps every row")
  @cursor = Gap { at: cursor_at, depth: lines.remove(cursor_at).depth }
  @routine = Routine { lines }
}

fn Drop.gap_in(self, rows: Routine) -> Gap? {
  if @before is some(next) { return gap_before(rows, try rows.position_of(next)) }
  block = try rows.position_of(@parent else return last_gap(rows))
  if rows.lines[block].card.is_block() { last_gap_inside(rows, block) } else { none }
}

fn moved_to(rows: Routine, at: Size, gap: Gap) -> List<Line> {
  end = rows.end_of(at)
  shift = gap.depth - rows.lines[at].depth
  is_into_itself = at < gap.at <= end and shift > 0
  if is_into_itself { return rows.lines }

  moved = rows.lines[at..end].map(line => Line { ..line, depth: line.depth + shift })
  rest = rows.lines[..at] + rows.lines[end..]
  landing = if gap.at > at { gap.at - moved.size } else { gap.at }
  rest[..landing] + moved + rest[landing..]
}

pub fn Draft.ask(edit self, at: Size, question: Question) {
  var lines = @routine.lines
  match lines[at].card {
    :when(_) => lines[at].card = :when(question)
    :until(_) => lines[at].card = :until(question)
    :act(_) | :otherwise => return
  }

  @routine = Routine { lines }
}
