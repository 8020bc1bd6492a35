// Where each wheel went, read from the film of a season.
import ./film { Day, Film }
import ./layout { Layout, Spot, hatch }

// One day of a wheel's life. `path` is where it woke, and then each other place that it was put.
pub data Leg { key day: Int, path: List<Spot> }

// There's a leg for each age, from 0 until the wheel is shipped or the season ends.
pub data Journey { legs: List<Leg> = [] }

// One journey for each wheel, in the cave's order.
pub fn trace_all(reel: Film) -> List<Journey> {
  var journeys = List.filled(reel.end.wheels.size, Journey {})
  for day in reel.days {
    for number, path in paths_on(day) {
      if not path.is_empty() { journeys[number].legs.push(Leg { day: day.dawn.day, path }) }
    }
  }

  journeys
}

fn paths_on(day: Day) -> List<List<Spot>> {
  var scene = copy day.dawn
  var paths: List<List<Spot>> = scene.wheels.map(wheel => match wheel.place {
    :shelf(spot) => [spot]
    :waiting | :cart => [hatch]
    :shipped => []
  })

  for step in day.steps {
    step.replay(edit scene)
    wheel = match step.event {
      :acted(_, :shelved(wheel)) | :acted(_, :shipped(wheel)) | :parked(_, some(wheel)) => wheel
      else => continue
    }

    if paths[wheel].last() != scene.cart { paths[wheel].push(scene.cart) }
  }

  paths
}

// Each move from one place to another, listed once however often it was made.
pub fn Journey.hops(self) -> List<(Spot, Spot)> {
  var found = List<(Spot, Spot)>()
  for leg in @legs {
    for at in 1..leg.path.size {
      hop = (leg.path[at - 1], leg.path[at])
      if not found.has(hop) { found.push(hop) }
    }
  }

  found
}

// Such as "A1 → A2". A runaway Repeat can move a wheel a hundred times, so a long path is cut
// short.
pub fn Leg.route(self, shape: Layout) -> Text {
  names = @path.map(spot => shape.name_of(spot))
  if names.size == 1 { return "Stays at {names[0]}" }
  if names.size <= 4 { return names.join(" → ") }
  "{names[0]} → {names.size - 2} stops → {names[names.size - 1]}"
}
