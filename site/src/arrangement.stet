// The rules of the action cards, for claims to use. Nothing here is built, and it mustn't share
// logic with the code in cave.stet that it checks.
import ./cave { Action, Outcome, Place }
import ./cheese { Kind }
import ./layout { Layout, Spot, hatch }

// Where everything is in a cave. It has no date, and no wheel's age or care. But its lists are in
// order of arrival, so it does say which of two wheels is the older.
pub spec data Arrangement { shape: Layout, cart: Spot, kinds: [Kind], places: [Place] }

// The first wheel to arrive, of those that are in this place.
spec fn Arrangement.oldest_in(self, place: Place) -> Size? {
  Size.of(try @places.find_where(it => it == place))
}

pub spec fn Arrangement.held(self) -> Size? { @oldest_in(:cart) }

pub spec fn Arrangement.at_hand(self) -> Size? {
  if @cart == hatch { @oldest_in(:waiting) } else { @oldest_in(:shelf(@cart)) }
}

spec fn Arrangement.is_at_shelf(self) -> Bool {
  @shape.rows.get(@cart.tier) is some(shelves) and 0 < @cart.column <= shelves
}

// One step in the card's direction, unless that's outside the cave.
spec fn Arrangement.destination(self, action: Action) -> Spot {
  column = @cart.column + match action {
    :left => -1
    :right => 1
    else => 0
  }

  tier = @cart.tier + match action {
    :down => -1
    :up => 1
    else => 0
  }

  is_inside = 0 <= column <= @shape.chute_column() and 0 <= tier < @shape.rows.size
  if is_inside { Spot { column, tier } } else { @cart }
}

pub spec fn Arrangement.outcome(self, action: Action) -> Outcome {
  match (action, @held()) {
    (:left | :right | :up | :down, _) => if @destination(action) == @cart {
      :refused(:wall)
    } else {
      :moved
    }
    (:lift, some(_)) => :refused(:hands_full)
    (:lift, none) => if @at_hand() is some(wheel) {
      :lifted(wheel)
    } else {
      :refused(:nothing_here)
    }
    (:put | :turn | :wash, none) => :refused(:hands_empty)
    (:put, some(wheel)) if @cart.column == @shape.chute_column() => :shipped(wheel)
    (:put, some(_)) if not @is_at_shelf() => :refused(:no_shelf)
    (:put, some(_)) if @places.has(:shelf(@cart)) => :refused(:shelf_taken)
    (:put, some(wheel)) => :shelved(wheel)
    (:turn, some(wheel)) => :tended(wheel, :turn)
    (:wash, some(wheel)) => :tended(wheel, :wash)
  }
}

pub spec fn Arrangement.after(self, action: Action) -> Arrangement {
  match @outcome(action) {
    :moved => Arrangement { ..self, cart: @destination(action) }
    :lifted(wheel) => Arrangement { ..self, places: @places.with_item_at(wheel, :cart) }
    :shelved(wheel) => Arrangement { ..self, places: @places.with_item_at(wheel, :shelf(@cart)) }
    :shipped(wheel) => Arrangement { ..self, places: @places.with_item_at(wheel, :shipped) }
    :tended(_, _) | :refused(_) => self
  }
}

pub spec fn Arrangement.parked(self) -> Arrangement {
  places = @places.map(place => if place == :cart { Place.waiting } else { place })
  Arrangement { ..self, cart: hatch, places }
}

// Overnight nothing moves, and the new wheels join the end of the line.
pub spec fn Arrangement.joined_by(self, arrivals: [Kind]) -> Arrangement {
  Arrangement {
    ..self,
    kinds: @kinds + arrivals,
    places: @places + arrivals.map(_ => Place.waiting),
  }
}
