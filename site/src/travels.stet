// The travels of one neglected wheel: a map of where it went, and a diary of its days.
import icons { Icon }
import ./brief { care_icon }
import ./cheese { Care }
import ./game
import ./journey { Journey, Leg }
import ./layout { Layout, Spot, hatch }
import ./ledger { GradeBadge }
import ./narration { wheel_name }
import ./playback
import ./remarks
import ./tasting { Verdict }
import ./wheel_art { WheelIcon }

const map_column = 40
const map_tier = 36

pub view Travels(verdict: Verdict, trip: Journey) {
  live kind = verdict.wheel.record.kind

  <article class="travels" aria-label="The travels of {wheel_name(verdict.number)}">
    <div class="traveler">
      <WheelIcon kind={@kind}/>
      <h3>"{wheel_name(verdict.number)} the {@kind.label}"</h3>
      <GradeBadge verdict={verdict}/>
      <q>{remarks.note(verdict)}</q>
    </div>
    <TrailMap shape={game.puzzle.layout} trip={trip}/>
    <ol class="diary">
      for age, leg in trip.legs {
        <li><DiaryDay verdict={verdict} age={age} leg={leg}/></li>
      }
    </ol>
  </article>
}

view DiaryDay(verdict: Verdict, age: Int, leg: Leg) {
  live faults = remarks.faults_at(verdict, age)

  <button
    class="plain diary-day"
    class.faulty={not @faults.is_empty()}
    on.click={playback.follow(verdict.number, leg.day)}
  >
    <small>"Age {age} · day {leg.day} "</small>
    <span class="route">"{leg.route(game.puzzle.layout)} "</span>
    for care in Care.all {
      times = verdict.wheel.record.times_given(care, age)
      if times > 0 {
        <span class="given given-{care.name}">
          <Icon name={care_icon(care)}/>"{remarks.care_count(care, times)} "
        </span>
      }
    }
    for fault in @faults { <span class="fault">"{fault} "</span> }
  </button>
}

view TrailMap(shape: Layout, trip: Journey) {
  live visited = Set.of(trip.legs.flat_map(leg => leg.path))
  live resting_place = trip.legs.last()?.path.last()
  live chutes = List.filled_by(shape.tiers(), tier => Spot { column: shape.chute_column(), tier })
  live width = (shape.chute_column() + 1) * map_column
  live height = shape.tiers() * map_tier + 8

  <svg
    class="trail-map"
    width={@width}
    viewBox="{-map_column / 2} {18 - @height} {@width} {@height}"
    aria-hidden="true"
  >
    for spot in shape.shelves() + @chutes + [hatch] key spot {
      <g
        class="place"
        class.visited={@visited.has(spot)}
        class.last={@resting_place == spot}
        transform="translate({spot.column * map_column} {-spot.tier * map_tier})"
      >
        <rect x="-17" width="34" height="16" rx="4"/>
        <text y="11.5">{shape.name_of(spot)}</text>
      </g>
    }
    for index, hop in trip.hops() key index { <path class="hop" d={arc(hop.0, hop.1)}/> }
  </svg>
}

// Hops to the left are lower, so that a trip there and back shows as two.
fn arc(from: Spot, to: Spot) -> Text {
  rise = if to.column < from.column { 16 } else { 30 }
  swing = if to.column == from.column { -map_column } else { 0 }
  "M{from.column * map_column} {-from.tier * map_tier}"
    + " Q{(from.column + to.column) * map_column / 2 + swing} {-(from.tier + to.tier) * map_tier / 2 - rise}"
    + " {to.column * map_column} {-to.tier * map_tier}"
}
