// Where things go in a drawing of a cave. The hatch is at x = 0, and the floor is at y = 0.
import ./cave { Cave }
import ./layout { Layout, Spot, hatch }

pub const column_width = 100
pub const tier_height = 108

const lowest_shelf = 84
const outdoors = 270
const underground = 56
const line_spacing = 76

pub data Point { x: Int, y: Int }

pub fn Point.plus(self, x: Int, y: Int) -> Point { Point { x: @x + x, y: @y + y } }
pub fn Point.translation(self) -> Text { "translate({@x} {@y})" }

// The middle of a shelf's top.
pub fn point_of(spot: Spot) -> Point {
  Point { x: spot.column * column_width, y: -lowest_shelf - spot.tier * tier_height }
}

pub fn chute_x(shape: Layout) -> Int { shape.chute_column() * column_width }
pub fn ceiling_y(shape: Layout) -> Int { -lowest_shelf - shape.tiers() * tier_height }

// The whole hill, with the dairy's ramp on one side and the van on the other.
pub fn view_box(shape: Layout) -> Text {
  width = chute_x(shape) + 2 * outdoors
  height = max(width * 38 / 100, 128 - ceiling_y(shape) + underground)
  "{-outdoors} {underground - height} {width} {height}"
}

// The middle of a wheel's underside.
pub fn wheel_point(scene: Cave, number: Size) -> Point {
  match scene.wheels[number].place {
    :shelf(spot) => point_of(spot)
    :cart => point_of(scene.cart).plus(0, -44)
    :shipped => Point { x: chute_x(scene.layout) + 158, y: -40 }
    :waiting => point_of(hatch).plus(-line_spacing * scene.waiting_before(number), 0)
  }
}
