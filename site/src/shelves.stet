// The shelves in the picture, which the player can chalk.
import ./cards { Mark }
import ./game
import ./geometry { point_of }
import ./layout { Spot }
import ./workshop

pub view Shelves() {
  for spot in game.puzzle.layout.shelves() key spot {
    <Shelf spot={spot}>
      if not game.puzzle.marks.is_empty() { <Slate spot={spot}/> }
    </Shelf>
  }
}

pub view Shelf(spot: Spot, children: view()) {
  <g class="shelf" transform={point_of(spot).translation()}>
    <path class="bracket" d="M-36 14 v12 l12 -12 M36 14 v12 l-12 -12"/>
    <rect class="plank" x="-45" width="90" height="16" rx="3"/>
    <text class="shelf-name" x="-39" y="13">{spot.label()}</text>
    children()
  </g>
}

// Enter with Ctrl or ⌘ is left to the shortcut that runs the season.
view Slate(spot: Spot) {
  live mark = game.plan.chalk.get(spot)

  <g
    class="chalkable"
    role="button"
    tabindex="0"
    aria-label="Chalk shelf {spot.label()}{@mark.map(it => ", which has a {it.name}") else ""}"
    on.click={workshop.rechalk(spot)}
    on.keydown.enter={if not (event.ctrl or event.meta) { workshop.rechalk(spot) }}
    on.keydown.space.prevent={workshop.rechalk(spot)}
  >
    <rect class="reach" x="-48" y="-52" width="96" height="86" rx="8"/>
    <g transform="translate(26 15)">
      <rect class="slate" x="-16" y="-14" width="32" height="28" rx="4"/>
      if @mark is some(mark) { <path class="mark mark-{mark.name}" d={stroke_of(mark)}/> }
    </g>
  </g>
}

table stroke_of(mark: Mark) -> Str {
  :ring     => "M-8 0 a8 8 0 1 0 16 0 a8 8 0 1 0 -16 0"
  :triangle => "M0 -8 L9 7 H-9 Z"
  :star     => "M0 -9 L5.5 8 L-9 -2.5 H9 L-5.5 8 Z"
}
