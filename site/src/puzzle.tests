// Par has to be within reach of a player who has only the cards on offer.
import ./almanac { seasons }
import ./film
import ./routine { Line, Routine, written }
import ./samples

fn is_on_offer(card: Card, puzzle: Puzzle) -> Bool {
  if card.question() is some(question) {
    puzzle.questions().has(question)
  } else {
    puzzle.deck().has(card)
  }
}

// An If with nothing in it uses one card's worth of the battery, and does nothing.
const idle = Card.when(Question { sense: :wheel_here })

type Meaning = asks(Question) | always(Bool)

fn meaning_of(question: Question, puzzle: Puzzle) -> Meaning {
  if puzzle.questions().has(question) { return :asks(question) }
  match question.sense {
    :at_left_wall => :asks(Question { ..question, sense: :at_hatch })
    :holding_kind(kind) if puzzle.kinds().has(kind) =>
      :asks(Question { ..question, sense: :holding })
    :holding_kind(_) => :always(question.is_negated)
    else => :always(not question.is_negated)
  }
}

// Writes the cards in `from..to` again, from those on offer.
fn rebuild(
  routine: Routine,
  from: Size,
  to: Size,
  depth: Size,
  puzzle: Puzzle,
  edit out: List<Line>,
) {
  var at = from
  while at < to {
    (card, end) = (routine.lines[at].card, routine.end_of(at))
    has_otherwise = card is :when(_) and end < to and routine.lines[end].card == :otherwise
    next = if has_otherwise { routine.end_of(end) } else { end }
    match card {
      :when(question) => match meaning_of(question, puzzle) {
        :asks(same) => {
          out.push(Line { id: out.size, depth, card: :when(same) })
          rebuild(routine, at + 1, end, depth + 1, puzzle, edit out)
          if has_otherwise {
            out.push(Line { id: out.size, depth, card: :otherwise })
            rebuild(routine, end + 1, next, depth + 1, puzzle, edit out)
          }
        }
        :always(answer) => {
          out.push(Line { id: out.size, depth, card: idle })
          (first, last) = if answer { (at + 1, end) } else { (end + 1, next) }
          rebuild(routine, first, last, depth, puzzle, edit out)
          if answer and has_otherwise { out.push(Line { id: out.size, depth, card: idle }) }
        }
      }
      :until(_) => {
        out.push(Line { id: out.size, depth, card })
        rebuild(routine, at + 1, end, depth + 1, puzzle, edit out)
      }
      :act(_) if puzzle.deck().has(card) => out.push(Line { id: out.size, depth, card })
      :act(_) | :otherwise => out.push(Line { id: out.size, depth, card: idle })
    }

    at = next
  }
}

test "a solution with leftover cards can be matched by as few from those on offer" (seed: Int) {
  earlier = samples.random_puzzle(seed)
  puzzle = Puzzle {
    ..earlier,
    layout: Layout { rows: earlier.layout.rows[..1] },
    deliveries: earlier.deliveries[..1],
    resident: none,
  }

  plan = samples.solution_of(puzzle)
  var lines = List<Line>()
  rebuild(plan.routine, 0, plan.routine.lines.size, 0, puzzle, edit lines)
  expect lines.size <= plan.routine.lines.size and lines.all(line => is_on_offer(line.card, puzzle))
  expect film.shoot(puzzle, Plan { ..plan, routine: Routine { lines } }).end
    == film.shoot(puzzle, plan).end
}

test "only a Repeat in the solution adds a question, and none does in the eight seasons" {
  for puzzle in seasons {
    expect puzzle.questions() == Puzzle { ..puzzle, solution: none }.questions()
  }

  solution = Plan { routine: written("If holding Edam, Repeat until holding Bleu") }
  expect Puzzle { ..seasons[0], solution }.questions()
    == seasons[0].questions() + [Question { sense: :holding_kind(:bleu) }]
}
