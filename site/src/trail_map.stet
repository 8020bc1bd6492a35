// A small plan of the cave, with an arrow for each move that one wheel made.
import ./geometry { Point }
import ./journey { Journey }
import ./layout { Layout, Spot, hatch }

const column_width = 54
const tier_height = 46

pub view TrailMap(shape: Layout, trip: Journey) {
  live visited = Set.of(trip.legs.flat_map(leg => leg.path))
  live resting_place = trip.legs.last()?.path.last()
  live chutes = List.filled_by(shape.tiers(), tier => Spot { column: shape.chute_column(), tier })
  live width = shape.chute_column() * column_width + 36
  live height = shape.tiers() * tier_height + 10

  <svg
    class="trail-map"
    width={@width}
    viewBox="-18 {22 - @height} {@width} {@height}"
    aria-hidden="true"
  >
    for index, hop in trip.hops() key index { <Hop from={center_of(hop.0)} to={center_of(hop.1)}/> }
    for spot in shape.shelves() + @chutes + [hatch] key spot {
      <g
        class="place"
        class.visited={@visited.has(spot)}
        class.last={@resting_place == spot}
        transform={center_of(spot).translation()}
      >
        <rect x="-16" y="-9" width="32" height="18" rx="4"/>
        <text y="3.5">{shape.name_of(spot)}</text>
      </g>
    }
  </svg>
}

fn center_of(spot: Spot) -> Point {
  Point { x: spot.column * column_width, y: -spot.tier * tier_height }
}

// Every hop bows to its own left, so that a trip there and back shows as two.
view Hop(from: Point, to: Point) {
  (across, down) = (to.x - from.x, to.y - from.y)
  length = across.abs() + down.abs()
  bow = min(24, length / 7)
  (bow_x, bow_y) = (bow * down / length, -bow * across / length)
  middle = from.plus(across / 2 + bow_x, down / 2 + bow_y)
  control = middle.plus(bow_x, bow_y)
  heading = F64(down).atan2(F64(across)).to_degrees()

  <g class="hop">
    <path class="trail" d="M{from.x} {from.y} Q{control.x} {control.y} {to.x} {to.y}"/>
    <path
      class="arrowhead"
      d="M-4 -4.5 L5 0 L-4 4.5 Z"
      transform="{middle.translation()} rotate({heading})"
    />
  </g>
}
