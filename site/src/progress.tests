import ./layout { Spot, hatch }
import ./routine { written }
import ./samples { followed_by, sweep }

fn after_tasting(plans: [Plan]) -> Progress {
  var saved = Progress {}
  for plan in plans { saved.record_tasting(my_cave_id, plan, 0) }
  saved
}

fn chalked_at(spot: Spot) -> Plan { Plan { ..sweep, chalk: Map.of([spot], it => (it, :ring)) } }

test "the solution keeps its chalk, and only fewer cards replace it" {
  first = chalked_at(Spot { column: 2, tier: 0 })
  longer = followed_by(sweep, "Left")
  expect after_tasting([longer, first, sweep, longer]).solution == first
}

test "a routine that neglects a wheel is no solution, however short" {
  expect after_tasting([Plan {}]).solution is none
  expect after_tasting([sweep, Plan { routine: written("Lift") }]).solution == sweep
}

test "a plan with chalk where no player could put it is no solution" {
  expect after_tasting([chalked_at(hatch)]).solution is none
}

test "a tasting in another cave sets no solution" {
  var saved = Progress {}
  saved.record_tasting("long-row", sweep, 3)
  expect saved.solution is none and saved.stars.get(my_cave_id) is none
}
