import ./almanac { seasons }
import ./plan { Plan }
import ./routine { written }
import ./samples

fn routes(season: Int, plan: Plan, wheel: Int) -> List<Text> {
  trip = trace_all(film.shoot(seasons[season], plan))[wheel]
  trip.legs.map(leg => "{leg.day}: {leg.route(seasons[season].layout)}")
}

test "a journey runs from a wheel's arrival to its shipping" {
  expect routes(0, samples.solution_of(seasons[0]), 3)
    == ["5: hatch → A1", "6: A1 → A2", "7: A2 → chute"]
}

test "a wheel that's left behind has a leg for every day to the end" {
  expect routes(0, Plan {}, 4) == ["6: Stays at hatch", "7: Stays at hatch", "8: Stays at hatch"]
}

test "a wheel that rides home on the cart ends its day at the hatch" {
  plan = Plan { routine: written("Lift, Right, Put, Lift, Put, Lift") }
  expect routes(0, plan, 0)[0] == "1: hatch → A1 → hatch"
  expect trace_all(film.shoot(seasons[0], plan))[0].hops().size == 2
}

test "a long day's route is cut short" {
  plan = Plan { routine: written("Repeat until at the chute\n  Lift, Right, Put") }
  expect routes(1, plan, 0) == ["1: hatch → 5 stops → chute"]
}

test "the resident wheel starts from its shelf" {
  expect routes(6, samples.solution_of(seasons[6]), 0)[..2] == ["1: B1 → B2", "2: B2 → B1"]
}
