// A cave of the player's own making, and the limits that it has to keep.
import json { Json }
import ./cheese { Kind }
import ./layout { Layout, Spot }
import ./puzzle { Delivery }

pub const longest_title = 40
pub const most_tiers = 3
pub const most_shelves = 8
pub const fewest_days = 3
pub const most_days = 30
pub const most_cheeses = 3

// What the form or a link asks for, which may break any limit.
pub data Sketch {
  title: Text,
  layout: Layout,
  days: Int,
  deliveries: List<Delivery>,
  parmesan: Spot? = none,
}

pub Sketch is Json

// Two designs that play alike are equal but for their titles, since both are tidy.
pub type Design = Sketch where it == it.tidied() and it.flaw() is none

pub const first_design: Design = Sketch {
  title: "My Cave",
  layout: Layout { rows: [3] },
  days: 8,
  deliveries: [Delivery { kind: :brie, days: [1, 2, 4, 7] }],
}

pub type Flaw = title | tiers | shelves | days | cheeses | parmesan_adrift | nothing_ripens

pub fn Flaw.reason(self) -> Text {
  match self {
    :title => "The title needs 1 to {longest_title} characters."
    :tiers => "A cave has 1 to {most_tiers} tiers."
    :shelves => "A tier has 1 to {most_shelves} shelves."
    :days => "A season lasts {fewest_days} to {most_days} days."
    :cheeses => "Up to {most_cheeses} cheeses can be delivered, and Parmesan can't."
    :parmesan_adrift => "The Parmesan's shelf isn't there."
    :nothing_ripens => "No wheel would be ripe by the last day."
  }
}

// The limits are written out as README.md gives them, so that a slip in a constant is caught.
spec fn Sketch.is_allowed(self) -> Bool {
  not @title.is_blank()
    and @title.char_count() <= 40
    and 1 <= @layout.rows.size <= 3
    and (every shelves in @layout.rows { 1 <= shelves <= 8 })
    and 3 <= @days <= 30
    and @deliveries.size <= 3
    and (every it in @deliveries { it.kind != :parmesan })
    and (if @parmesan is some(spot) { @layout.has_shelf(spot) })
    and (any it in @deliveries {
      any day in it.days { day + it.kind.ripe_at <= @days }
    })
}

// What Apply makes of a sketch.
pub fn Sketch.settle(self) -> Design fails Flaw {
  claim succeeds == @tidied().is_allowed()
  claim if succeeds { result == @tidied() }

  tidy = @tidied()
  if tidy.flaw() is some(flaw) { fail flaw }
  tidy
}

// Drops the days that the season doesn't have, and any cheese that's left with none. The rest are
// put in the order that they arrive.
pub fn Sketch.tidied(self) -> Sketch {
  claim result == Sketch { ..self, deliveries: result.deliveries }
  claim every it in result.deliveries { not it.days.is_empty() }
  claim every it in result.deliveries {
    every day in it.days { 1 <= day <= @days and @brings(it.kind, day) }
  }

  claim every kind: Kind {
    every day in 1..=30 {
      if day <= @days and @brings(kind, day) { result.brings(kind, day) }
    }
  }

  season_days = List.filled_by(most_days, index => index + 1).filter(day => day <= @days)

  // No day that should stay is lost, either from the season or with its cheese.
  spec calendar = List.filled_by(most_days, index => index + 1)
  prove every day in 1..=30 { calendar[day - 1] == day and calendar.has(day) }
  prove every day in 1..=30 {
    if day <= @days { season_days.has(day) }
  }

  deliveries = Kind.all
    .map(kind => Delivery { kind, days: season_days.filter(day => @brings(kind, day)) })
    .filter(delivery => not delivery.days.is_empty())
  prove every kind in Kind.all {
    days = season_days.filter(day => @brings(kind, day))
    days.is_empty() or any it in deliveries { it.kind == kind and it.days == days }
  }

  Sketch { ..self, deliveries }
}

pub fn Sketch.brings(self, kind: Kind, day: Int) -> Bool {
  @deliveries.any(delivery => delivery.kind == kind and delivery.days.has(day))
}

// The first limit that a tidy sketch breaks.
pub fn Sketch.flaw(self) -> Flaw? {
  claim (result is none) == @is_allowed()

  if @title.is_blank() or @title.char_count() > longest_title { return :title }
  if not 1 <= @layout.tiers() <= most_tiers { return :tiers }
  if not @layout.rows.all(shelves => 1 <= shelves <= most_shelves) { return :shelves }
  if not fewest_days <= @days <= most_days { return :days }
  if @deliveries.size > most_cheeses or @deliveries.any(it => it.kind == :parmesan) {
    return :cheeses
  }

  if @parmesan is some(spot) and not @layout.has_shelf(spot) { return :parmesan_adrift }
  has_ripe_wheel = @deliveries.any(it => it.days.any(day => day <= @days - it.kind.ripe_at))
  if has_ripe_wheel { none } else { :nothing_ripens }
}

// All of a design that matters to how it plays.
pub fn Sketch.untitled(self) -> Sketch { Sketch { ..self, title: "" } }
