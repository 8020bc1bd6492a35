// What the cart can inspect from where it stands.
import ./arrangement { Arrangement }
import ./cards { Mark, Question, Sense }
import ./cave { Cave, Place }
import ./cheese { Kind }
import ./layout { Spot, hatch }

pub data Sight {
  is_wheel_here: Bool,
  held: Kind?,
  mark: Mark?,
  is_at_chute: Bool,
  is_at_left_wall: Bool,
  is_at_top: Bool,
  is_at_bottom: Bool,
}

pub spec fn seen_in(now: Arrangement, chalk: Map<Spot, Mark>) -> Sight {
  Sight {
    is_wheel_here: now.at_hand() is not none,
    held: if now.held() is some(wheel) { now.kinds.get(wheel) } else { none },
    mark: chalk.get(now.cart),
    is_at_chute: now.cart.column == now.shape.chute_column(),
    is_at_left_wall: now.cart.column == 0,
    is_at_top: now.cart.tier == now.shape.rows.size - 1,
    is_at_bottom: now.cart.tier == 0,
  }
}

pub fn look(cave: Cave, chalk: Map<Spot, Mark>) -> Sight {
  claim result == seen_in(cave.arrangement(), chalk)

  Sight {
    is_wheel_here: cave.within_reach() is not none,
    held: cave.carried().map(wheel => cave.wheels[wheel].record.kind),
    mark: chalk.get(cave.cart),
    is_at_chute: cave.cart.column == cave.layout.chute_column(),
    is_at_left_wall: cave.cart.column == 0,
    is_at_top: cave.cart.tier == cave.layout.tiers() - 1,
    is_at_bottom: cave.cart.tier == 0,
  }
}

pub fn Sight.answer(self, question: Question) -> Bool {
  is_so = match question.sense {
    :wheel_here => @is_wheel_here
    :holding => @held is not none
    :holding_kind(kind) => @held == kind
    :chalked(mark) => @mark == mark
    :at_hatch => @is_at_left_wall and @is_at_bottom
    :at_chute => @is_at_chute
    :at_left_wall => @is_at_left_wall
    :at_top => @is_at_top
    :at_bottom => @is_at_bottom
  }

  is_so != question.is_negated
}

spec fn has_wheel_by_cart(cave: Cave) -> Bool {
  any wheel in cave.wheels {
    if cave.cart == hatch { wheel.place == :waiting } else { wheel.place == :shelf(cave.cart) }
  }
}

spec fn is_holding(cave: Cave, kind: Kind) -> Bool {
  any wheel in cave.wheels { wheel.place == :cart and wheel.record.kind == kind }
}

// Two caves look the same if they agree on the cart's spot and on the kind of cheese that it
// holds. They may differ in the date, in every wheel's record, and on every other shelf.
pub proof fn sees_only_what_is_here(
  a: Cave,
  b: Cave,
  a_chalk: Map<Spot, Mark>,
  b_chalk: Map<Spot, Mark>,
) {
  require a.layout == b.layout and a.cart == b.cart
  require a_chalk.get(a.cart) == b_chalk.get(b.cart)
  require has_wheel_by_cart(a) == has_wheel_by_cart(b)
  require every kind: Kind { is_holding(a, kind) == is_holding(b, kind) }
  claim look(a, a_chalk) == look(b, b_chalk)
}

spec fn is_true_of(cave: Cave, chalk: Map<Spot, Mark>, sense: Sense) -> Bool {
  match sense {
    :wheel_here => has_wheel_by_cart(cave)
    :holding => any wheel in cave.wheels { wheel.place == :cart }
    :holding_kind(kind) => is_holding(cave, kind)
    :chalked(mark) => chalk.get(cave.cart) == mark
    :at_hatch => cave.cart == hatch
    :at_chute => cave.cart.column == cave.layout.chute_column()
    :at_left_wall => cave.cart.column == 0
    :at_top => cave.cart.tier + 1 == cave.layout.rows.size
    :at_bottom => cave.cart.tier == 0
  }
}

// A blind cart would also see only what's here. This one gets the true answer to every question.
pub proof fn answers_truly(cave: Cave, chalk: Map<Spot, Mark>, question: Question) {
  spec is_so = is_true_of(cave, chalk, question.sense)
  claim look(cave, chalk).answer(question) == if question.is_negated { not is_so } else { is_so }
}
