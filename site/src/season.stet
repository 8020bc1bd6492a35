// A season is one puzzle: a cave, the wheels that will arrive, and a known solution.
import ./cards { Mark }
import ./cheese { Kind }
import ./layout { Layout, Spot }
import ./plan { Plan }

// One wheel of this kind arrives on each of these days.
pub data Delivery { key kind: Kind, days: List<Int> }

pub data Season {
  key id: Text,
  title: Text,
  story: Text,
  hint: Text,
  layout: Layout,
  days: Int,
  deliveries: List<Delivery>,
  // A wheel that's already on a shelf when the season opens.
  resident: (Kind, Spot)? = none,
  marks: List<Mark> = [:ring, :triangle, :star],
  starter: Plan = Plan {},
  solution: Plan,
}

pub fn Season.arrivals(self, day: Int) -> List<Kind> {
  @deliveries.filter(delivery => delivery.days.has(day)).map(delivery => delivery.kind)
}

pub fn Season.kinds(self) -> List<Kind> {
  var kinds = @deliveries.map(delivery => delivery.kind)
  if @resident is some((kind, _)) { kinds.push(kind) }
  kinds
}

// The number of cards to match for the third star.
pub fn Season.par(self) -> Int { @solution.routine.lines.size }
