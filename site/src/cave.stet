// The cave, its wheels, and all that the cart can do to them.
import json { Json }
import ./arrangement { Arrangement }
import ./cheese { Care, Kind, Record }
import ./layout { Layout, Spot, hatch }

// Any number of wheels can wait in line at the hatch, which isn't a shelf.
pub type Place = waiting | shelf(Spot) | cart | shipped

pub data Wheel { arrived: Int, place: Place, record: Record }

pub type Action = left | right | up | down | lift | put | turn | wash
pub Action is Json

// What came of an action. A wheel is known by its position in `Cave.wheels`.
pub type Outcome =
  | moved
  | lifted(wheel: Size)
  | shelved(wheel: Size)
  | shipped(wheel: Size)
  | tended(wheel: Size, care: Care)
  | refused(Refusal)

pub type Refusal = wall | nothing_here | hands_full | hands_empty | shelf_taken | no_shelf

pub type Cave {
  pub readonly layout: Layout,
  pub readonly day: Int = 1,
  pub readonly cart: Spot = hatch,
  // Every wheel that has come this season, in the order that they came.
  pub readonly wheels: List<Wheel> = [],
}
  // A shelf holds one wheel at most, and the cart carries only one.
  claim every i, a in @wheels {
    every j, b in @wheels {
      i == j or a.place != b.place or a.place is :waiting | :shipped
    }
  }
  // No wheel is left in midair.
  claim every wheel in @wheels {
    if wheel.place is :shelf(spot) { @layout.has_shelf(spot) }
  }
  // The cart never leaves the cave. One that has no tiers has only its hatch.
  claim @cart == hatch or @layout.contains(@cart)

pub spec fn Cave.arrangement(self) -> Arrangement {
  Arrangement {
    shape: @layout,
    cart: @cart,
    kinds: @wheels.map(wheel => wheel.record.kind),
    places: @wheels.map(wheel => wheel.place),
  }
}

pub fn Cave.new(take layout: Layout) -> Cave { Cave { layout } }

pub fn Cave.carried(self) -> Size? { @first_in(:cart) }

// The wheel that the cart could lift from where it is. At the hatch, that's the first in line.
pub fn Cave.within_reach(self) -> Size? {
  @first_in(if @cart == hatch { :waiting } else { :shelf(@cart) })
}

pub fn Cave.waiting_before(self, number: Size) -> Int {
  @wheels[..number].count(wheel => wheel.place == :waiting)
}

fn Cave.first_in(self, place: Place) -> Size? { @wheels.find_where(wheel => wheel.place == place) }

// One wheel has been added, with today's date and a blank record, and nothing else has changed.
spec fn has_gained(before: Cave, kind: Kind, place: Place, after: Cave) -> Bool {
  record = Record { kind, age: 0, turns: [], washes: [] }
  after.wheels == before.wheels + [Wheel { arrived: before.day, place, record }]
    and (after.layout, after.day, after.cart) == (before.layout, before.day, before.cart)
}

pub fn Cave.deliver(edit self, kind: Kind) {
  claim has_gained(old self, kind, :waiting, self)

  @wheels.push(Wheel { arrived: @day, place: :waiting, record: Record { kind } })
}

// Puts a new wheel straight on a shelf, for one that's there when the season opens.
pub fn Cave.stock(edit self, kind: Kind, spot: Spot) {
  require @layout.has_shelf(spot) and not @wheels.any(wheel => wheel.place == :shelf(spot))
  claim has_gained(old self, kind, :shelf(spot), self)

  @wheels.push(Wheel { arrived: @day, place: :shelf(spot), record: Record { kind } })
}

// What an action should make of one wheel's record.
spec fn is_recorded(before: Wheel, action: Action, after: Record) -> Bool {
  (was, is_held) = (before.record, before.place == :cart)
  after.kind == was.kind
    and after.age == was.age
    and after.turns == (if is_held and action == :turn { was.turns + [was.age] } else { was.turns })
    and after.washes
      == (if is_held and action == :wash { was.washes + [was.age] } else { was.washes })
}

// A wheel changes place only by being lifted or put, and only where the cart is.
spec fn is_fair_move(from: Place, action: Action, cart: Spot, to: Place) -> Bool {
  is_here = if cart == hatch { from == :waiting } else { from == :shelf(cart) }
  from == to
    or (action == :lift and is_here and to == :cart)
    or (action == :put and from == :cart and (to == :shelf(cart) or to == :shipped))
}

pub fn Cave.perform(edit self, action: Action) -> Outcome {
  // A card does just what the rules say, and is refused only when they say so.
  claim result == (old self).arrangement().outcome(action)
  claim @arrangement() == (old self).arrangement().after(action)

  // The cart never jumps.
  claim (@cart.column - old @cart.column).abs() + (@cart.tier - old @cart.tier).abs() <= 1

  // Wheels leave only by the chute, and none jumps the line at the hatch.
  claim every i, wheel in old @wheels {
    if wheel.place != :shipped and @wheels[i].place == :shipped {
      @cart.column == @layout.chute_column()
    }
  }

  claim every i, wheel in old @wheels {
    if wheel.place == :waiting and @wheels[i].place != :waiting {
      every older in 0..i { @wheels[older].place != :waiting }
    }
  }

  claim @wheels.size == old @wheels.size and @day == old @day
  claim every i, wheel in old @wheels { @wheels[i].arrived == wheel.arrived }
  claim every i, wheel in old @wheels { is_recorded(wheel, action, @wheels[i].record) }
  claim every i, wheel in old @wheels {
    if wheel.place == :shipped { @wheels[i] == wheel }
  }

  claim every i, wheel in old @wheels { is_fair_move(wheel.place, action, @cart, @wheels[i].place) }
  claim if result is :refused(_) { identical(self, old self) }

  match action {
    :left => @drive(-1, 0)
    :right => @drive(1, 0)
    :up => @drive(0, 1)
    :down => @drive(0, -1)
    :lift => @lift()
    :put => @put()
    :turn => @tend(:turn)
    :wash => @tend(:wash)
  }
}

fn Cave.drive(edit self, columns: Int, tiers: Int) -> Outcome {
  next = Spot { column: @cart.column + columns, tier: @cart.tier + tiers }
  if not @layout.contains(next) { return :refused(:wall) }
  @cart = next
  :moved
}

fn Cave.lift(edit self) -> Outcome {
  if @carried() is not none { return :refused(:hands_full) }
  wheel = @within_reach() else return :refused(:nothing_here)
  @wheels[wheel].place = :cart
  :lifted(wheel)
}

fn Cave.put(edit self) -> Outcome {
  wheel = @carried() else return :refused(:hands_empty)
  if @cart.column == @layout.chute_column() {
    @wheels[wheel].place = :shipped
    return :shipped(wheel)
  }

  if not @layout.has_shelf(@cart) { return :refused(:no_shelf) }
  if @first_in(:shelf(@cart)) is not none { return :refused(:shelf_taken) }
  @wheels[wheel].place = :shelf(@cart)
  :shelved(wheel)
}

fn Cave.tend(edit self, care: Care) -> Outcome {
  wheel = @carried() else return :refused(:hands_empty)
  edit record = @wheels[wheel].record
  match care {
    :turn => record.turns.push(record.age)
    :wash => record.washes.push(record.age)
  }

  :tended(wheel, care)
}

// The cart rolls home, and leaves at the hatch whatever it still holds. So every morning finds it
// in the same state, and only the wheels can tell one day from another.
pub fn Cave.park(edit self) {
  claim @cart == hatch and @carried() is none
  claim @arrangement() == (old self).arrangement().parked() and @day == old @day
  claim @wheels.size == old @wheels.size
  claim every i, wheel in old @wheels {
    @wheels[i] == if wheel.place == :cart { Wheel { ..wheel, place: :waiting } } else { wheel }
  }

  if @carried() is some(wheel) { @wheels[wheel].place = :waiting }
  @cart = hatch
}

pub fn Cave.pass_night(edit self) {
  claim @day == old @day + 1 and @cart == old @cart and @wheels.size == old @wheels.size
  claim every i, wheel in old @wheels {
    now = @wheels[i]
    now.record.age == wheel.record.age + (if wheel.place == :shipped { 0 } else { 1 })
      and now == Wheel { ..wheel, record: Record { ..wheel.record, age: now.record.age } }
  }

  @day += 1
  for edit wheel in @wheels {
    if wheel.place != :shipped { wheel.record.age += 1 }
  }
}
