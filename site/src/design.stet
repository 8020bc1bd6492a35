// A cave of the player's own making, and the limits that it has to keep.
import json { Json }
import ./cheese { Kind }
import ./layout { Layout, Spot }
import ./season { Delivery }

pub const longest_title = 40
pub const most_tiers = 3
pub const most_shelves = 8
pub const fewest_days = 3
pub const most_days = 30
pub const most_cheeses = 3

// What the form or a link asks for, which may break any limit.
pub data Sketch {
  title: Text,
  layout: Layout,
  days: Int,
  deliveries: List<Delivery>,
  parmesan: Spot? = none,
}

pub Sketch is Json

// Two designs that play alike are equal but for their titles, since both are tidy.
pub type Design = Sketch where it == it.tidied() and it.flaw() is none

pub const first_design: Design = Sketch {
  title: "My Cave",
  layout: Layout { rows: [3] },
  days: 8,
  deliveries: [Delivery { kind: :brie, days: [1, 2, 4, 7] }],
}

pub type Flaw = title | tiers | shelves | days | cheeses | parmesan_adrift | nothing_ripens

pub fn Flaw.reason(self) -> Text {
  match self {
    :title => "The title needs 1 to {longest_title} characters."
    :tiers => "A cave has 1 to {most_tiers} tiers."
    :shelves => "A tier has 1 to {most_shelves} shelves."
    :days => "A season lasts {fewest_days} to {most_days} days."
    :cheeses => "Up to {most_cheeses} cheeses can be delivered, and Parmesan can't."
    :parmesan_adrift => "The Parmesan's shelf isn't there."
    :nothing_ripens => "No wheel would be ripe by the last day."
  }
}

// What Apply makes of a sketch.
pub fn Sketch.settle(self) -> Design fails Flaw {
  tidy = @tidied()
  if tidy.flaw() is some(flaw) { fail flaw }
  tidy
}

// Drops the days that the season doesn't have, and any cheese that's left with none. The rest are
// put in the order that they arrive.
pub fn Sketch.tidied(self) -> Sketch {
  season_days = List.filled_by(most_days, index => index + 1).filter(day => day <= @days)
  deliveries = Kind.all
    .map(kind => Delivery { kind, days: season_days.filter(day => @brings(kind, day)) })
    .filter(delivery => not delivery.days.is_empty())
  Sketch { ..self, deliveries }
}

pub fn Sketch.brings(self, kind: Kind, day: Int) -> Bool {
  @deliveries.any(delivery => delivery.kind == kind and delivery.days.has(day))
}

// The first limit that a tidy sketch breaks.
pub fn Sketch.flaw(self) -> Flaw? {
  if @title.is_blank() or @title.char_count() > longest_title { return :title }
  if not 1 <= @layout.tiers() <= most_tiers { return :tiers }
  if not @layout.rows.all(shelves => 1 <= shelves <= most_shelves) { return :shelves }
  if not fewest_days <= @days <= most_days { return :days }
  if @deliveries.size > most_cheeses or @deliveries.any(it => it.kind == :parmesan) {
    return :cheeses
  }

  if @parmesan is some(spot) and not @layout.has_shelf(spot) { return :parmesan_adrift }
  has_ripe_wheel = @deliveries.any(it => it.days.any(day => day <= @days - it.kind.ripe_at))
  if has_ripe_wheel { none } else { :nothing_ripens }
}

// All of a design that matters to how it plays.
pub fn Sketch.untitled(self) -> Sketch { Sketch { ..self, title: "" } }
