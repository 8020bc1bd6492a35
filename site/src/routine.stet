// A routine is an outline of cards. The lines that follow a block and are deeper than it are inside
// it.
import json { Json }
import ./cards { Card, Mark }
import ./cave { Action }
import ./cheese { Kind }

// A line keeps its id as it's moved about.
pub data Line { id: Int, depth: Size, card: Card }

pub data Routine { lines: List<Line> = [] } where is_outline(lines)

pub Line is Json
pub Routine is Json

pub fn is_outline(lines: [Line]) -> Bool {
  claim if lines.is_empty() { result }

  var deepest = 0, highest_id = 0
  for at, line in lines {
    // A link's cards are numbered in order, so however many it has, none needs a search.
    is_repeat = line.id <= highest_id and lines[..at].any(other => other.id == line.id)
    if line.depth > deepest or is_repeat { return false }
    highest_id = max(highest_id, line.id)
    deepest = if line.card.is_block() { line.depth + 1 } else { line.depth }
  }

  true
}

pub fn Routine.position_of(self, id: Int) -> Size? { @lines.find_where(line => line.id == id) }

// The position just past this line and all that's inside it.
pub fn Routine.end_of(self, at: Size) -> Size {
  var end = at + 1
  while end < @lines.size and @lines[end].depth > @lines[at].depth { end += 1 }
  end
}

pub fn Routine.parent_of(self, at: Size) -> Size? {
  @lines[..at].find_last_where(line => line.depth < @lines[at].depth)
}

pub fn Routine.sibling_after(self, at: Size) -> Size? {
  end = @end_of(at)
  if end < @lines.size and @lines[end].depth == @lines[at].depth { end } else { none }
}

pub fn Routine.has_children(self, at: Size) -> Bool { @end_of(at) > at + 1 }

// Reads a routine that's written in the source, in the words on the cards. Two spaces put a line
// inside the block above it, and commas separate the cards on one line.
pub fn written(text: Str) -> Routine {
  deck = every_card()
  var lines = List<Line>()
  for row in text.lines() {
    depth = (row.size - row.trim().size) / 2
    for words in row.split(',') {
      card = deck.first_where(it => it.label() == words.trim()) else panic("there's no such card")
      lines.push(Line { id: lines.size, depth, card })
    }
  }

  Routine { lines }
}

fn every_card() -> List<Card> {
  var deck = Action.all.map(action => Card.act(action)) + [Card.otherwise]
  for question in cards.questions(Kind.all, Mark.all, has_tiers: true) {
    deck += [:when(question), :until(question)]
  }

  deck
}
