// The command cards, and the questions that a card can ask.
import json { Json }
import ./cave { Action }
import ./cheese { Kind }

pub type Mark = ring | triangle | star

pub type Sense =
  | wheel_here
  | holding
  | holding_kind(Kind)
  | chalked(Mark)
  | at_hatch
  | at_chute
  | at_left_wall
  | at_top
  | at_bottom

pub data Question { sense: Sense, is_negated: Bool = false }

pub type Card = act(Action) | when(Question) | otherwise | until(Question)

pub Mark is Json
pub Sense is Json
pub Question is Json
pub Card is Json

// Whether other cards can go inside this one.
pub fn Card.is_block(self) -> Bool { self is not :act(_) }

pub fn Card.question(self) -> Question? {
  match self {
    :when(question) | :until(question) => question
    else => none
  }
}

// The card's words, up to its question.
pub fn Card.title(self) -> Str {
  match self {
    :act(:left) => "Left"
    :act(:right) => "Right"
    :act(:up) => "Up"
    :act(:down) => "Down"
    :act(:lift) => "Lift"
    :act(:put) => "Put"
    :act(:turn) => "Turn"
    :act(:wash) => "Wash"
    :when(_) => "If"
    :otherwise => "Otherwise"
    :until(_) => "Repeat until"
  }
}

pub fn Card.label(self) -> Text {
  question = @question() else return @title()
  "{@title()} {question.label()}"
}

pub fn Question.label(self) -> Text {
  if not @is_negated { return @sense.label() }
  match @sense {
    :wheel_here => "no wheel is here"
    :holding => "holding nothing"
    else => "not {@sense.label()}"
  }
}

fn Sense.label(self) -> Text {
  match self {
    :wheel_here => "a wheel is here"
    :holding => "holding a wheel"
    :holding_kind(kind) => "holding {kind.label}"
    :chalked(mark) => "at a chalk {mark.name}"
    :at_hatch => "at the hatch"
    :at_chute => "at the chute"
    :at_left_wall => "at the left wall"
    :at_top => "at the top"
    :at_bottom => "at the bottom"
  }
}

// The questions that are worth asking in a cave that has these cheeses and marks.
pub fn questions(kinds: [Kind], marks: [Mark], has_tiers: Bool) -> List<Question> {
  var senses: List<Sense> = [:wheel_here, :holding]
  senses += kinds.map(kind => Sense.holding_kind(kind))
  senses += marks.map(mark => Sense.chalked(mark))
  senses += [:at_hatch, :at_chute]
  if has_tiers { senses += [:at_left_wall, :at_top, :at_bottom] }
  senses.map(sense => Question { sense })
    + senses.map(sense => Question { sense, is_negated: true })
}
