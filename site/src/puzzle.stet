// A puzzle is one of the eight seasons, My cave or Guest. It has a layout, the wheels that will
// arrive, and a solution if one is known.
import json { Json }
import ./arrangement { Arrangement }
import ./cards { Card, Mark, Question }
import ./cave { Action }
import ./cheese { Kind }
import ./layout { Layout, Spot, hatch }
import ./plan { Plan }

// One wheel of this kind arrives on each of these days.
pub data Delivery { key kind: Kind, days: List<Int> }
pub Delivery is Json

pub data Puzzle {
  key id: Text,
  title: Text,
  story: Text,
  hint: Text? = none,
  layout: Layout,
  days: Int,
  deliveries: List<Delivery>,
  // A wheel that's already on a shelf when the season opens.
  resident: (Kind, Spot)? = none,
  marks: List<Mark> = [:ring, :triangle, :star],
  starter: Plan = Plan {},
  solution: Plan?,
}

// The cave before the first delivery.
pub spec fn Puzzle.opening(self) -> Arrangement {
  empty = Arrangement { shape: @layout, cart: hatch, kinds: [], places: [] }
  (kind, spot) = @resident else return empty
  Arrangement { ..empty, kinds: [kind], places: [:shelf(spot)] }
}

// The kind and the day of arrival of each wheel that's due by the end of this day, in order.
pub spec fn Puzzle.due_by(self, last_day: Int) -> [(Kind, Int)] {
  if last_day <= 0 {
    return if @resident is some((kind, _)) { [(kind, 1)] } else { [] }
  }

  @due_by(last_day - 1) + @due_on(last_day).map(kind => (kind, last_day))
}

pub spec fn Puzzle.due_on(self, day: Int) -> [Kind] {
  @deliveries.filter(it => any due in it.days { due == day }).map(it => it.kind)
}

pub fn Puzzle.arrivals(self, day: Int) -> List<Kind> {
  claim result == @due_on(day)

  @deliveries.filter(delivery => delivery.days.has(day)).map(delivery => delivery.kind)
}

pub fn Puzzle.kinds(self) -> List<Kind> {
  var kinds = @deliveries.map(delivery => delivery.kind)
  if @resident is some((kind, _)) { kinds.push(kind) }
  kinds
}

// The number of cards to match for the third star.
pub fn Puzzle.par(self) -> Int? { (try @solution).routine.lines.size }

// The cards on offer. A cave with one tier has no use for Up and Down.
pub fn Puzzle.deck(self) -> List<Card> {
  actions = Action.all.filter(it => @layout.tiers() > 1 or it is not :up | :down)
  blocks: List<Card> = [
    :until(Question { sense: :at_chute }),
    :when(Question { sense: :wheel_here }),
    :otherwise,
  ]
  actions.map(it => Card.act(it)) + blocks
}

// The questions on offer. A solution may have cards that are left from an earlier design. The cards
// on offer can stand in for all of those but a Repeat, so its question is offered too, or par might
// be out of reach.
pub fn Puzzle.questions(self) -> List<Question> {
  kinds_to_tell_apart = if @kinds().size > 1 { @kinds() } else { [] }
  var offered = cards.questions(kinds_to_tell_apart, @marks, has_tiers: @layout.tiers() > 1)
  solution = @solution else return offered
  for line in solution.routine.lines {
    if line.card is :until(question) and not offered.has(question) { offered.push(question) }
  }

  offered
}
