// The code in a link, which holds a design and its solution.
import codec
import json { Json }
import sha256
import ./cards { Card, Mark }
import ./design { Design, Flaw, Sketch }
import ./homemade
import ./layout { Spot }
import ./plan { Plan }
import ./puzzle { Puzzle }
import ./routine { Line, Routine }

// Each card comes with its depth. This counts as saved, since old links have to go on opening.
data Letter { design: Sketch, cards: List<(Size, Card)>, chalk: List<(Spot, Mark)> }
Letter is Json { is_saved = true }

pub type BadLink = unreadable | refused(Flaw) | unsolved

pub fn BadLink.notice(self) -> Text {
  match self {
    :unreadable => "That link couldn't be read. It may have been cut short."
    :refused(flaw) => "That link's design isn't allowed. {flaw.reason()}"
    :unsolved => "That link's solution neglects a wheel, so its cave wasn't opened."
  }
}

// The same design and solution always give the same code, however their cards and chalk were
// edited.
pub fn write(design: Design, solution: Plan) -> Text {
  letter = Letter {
    design,
    cards: solution.routine.lines.map(line => (line.depth, line.card)),
    chalk: design.layout.shelves()
      .filter_map(spot => solution.chalk.get(spot).map(mark => (spot, mark))),
  }

  codec.base64_url(json.encode(letter))
}

pub fn read(code: Str) -> Puzzle fails BadLink {
  claim if succeeds { result.par() is not none and homemade.has_fair_par(result) }

  bytes = codec.from_base64_exact(code, codec.base64_url_safe) else fail BadLink.unreadable
  letter = json.decode_strict<Letter>(bytes) catch json.Error(_) { fail BadLink.unreadable }
  design = letter.design.settle() catch flaw { fail BadLink.refused(flaw) }

  var lines = List<Line>()
  for id, (depth, card) in letter.cards { lines.push(Line { id, depth, card }) }
  if not routine.is_outline(lines) { fail BadLink.unreadable }
  var solution = Plan { routine: Routine { lines }, chalk: Map.of(letter.chalk, it => it) }
  solution.wipe_chalk_outside(design.layout)

  puzzle = homemade.guest_puzzle(id_of(code), design, solution)
  if puzzle.solution is none { fail BadLink.unsolved }
  puzzle
}

pub fn try_read(code: Str) -> Puzzle? {
  read(code) catch _ { return none }
}

// The player's work on a link is saved under this. The hash is one that nobody can make two links
// share.
fn id_of(code: Str) -> Text { "guest-{codec.base64_url(sha256.sha256(code))}" }
