import ./layout { Layout, Spot, hatch }
import ./puzzle { Delivery }
import ./routine { written }
import ./samples { chalked_at, followed_by, sweep, two_shelves }

fn after_tasting(plans: [Plan]) -> Progress {
  var saved = Progress {}
  for plan in plans { saved.record_tasting(saved.edition_of(my_cave_id), plan, 3) }
  saved
}

test "the solution keeps its chalk, and only fewer cards replace it" {
  first = chalked_at(Spot { column: 2, tier: 0 })
  longer = followed_by(sweep, "Left")
  expect after_tasting([longer, first, sweep, longer]).solution == first
}

test "a routine that neglects a wheel is no solution, however short" {
  expect after_tasting([Plan {}]).solution is none
  expect after_tasting([sweep, Plan { routine: written("Lift") }]).solution == sweep
}

test "a plan with chalk where no player could put it is no solution" {
  expect after_tasting([chalked_at(hatch)]).solution is none
}

test "a tasting in another cave sets no solution" {
  var saved = Progress {}
  saved.record_tasting(saved.edition_of("long-row"), sweep, 3)
  expect saved.solution is none and saved.stars.get(my_cave_id) is none
}

test "a new title, or no change at all, keeps everything else" {
  var saved = after_tasting([sweep])
  before = copy saved
  saved.redesign(Sketch { ..first_design, title: each(Text("My Cave"), "Mine") })
  expect Progress { ..saved, design: first_design } == before
  expect saved.edition_of(my_cave_id) == before.edition_of(my_cave_id)
}

test "any other change clears the solution and stars, even one that the solution would survive" {
  var saved = after_tasting([sweep])
  saved.redesign(
    each(
      Sketch { ..first_design, layout: Layout { rows: [3, 1] } },
      Sketch { ..first_design, days: 9 },
      Sketch { ..first_design, deliveries: [Delivery { kind: :brie, days: [1] }] },
      Sketch { ..first_design, parmesan: Spot { column: 1, tier: 0 } },
    )
  )
  expect saved.solution is none and saved.stars.get(my_cave_id) is none
}

test "chalk on a removed shelf goes for good, and only in My cave" {
  var saved = Progress {}, plan = chalked_at(Spot { column: 3, tier: 0 })
  plan.rechalk(Spot { column: 2, tier: 0 })
  for id in [my_cave_id, "chalk-marks"] { saved.plans[id] = plan }
  saved.redesign(two_shelves)
  saved.redesign(first_design)
  expect saved.plans.get(my_cave_id) == chalked_at(Spot { column: 2, tier: 0 })
  expect saved.plans.get("chalk-marks") == plan
}

test "an edit or a tasting from before a redesign is dropped, even if the design came back" {
  var saved = Progress {}
  earlier = saved.edition_of(my_cave_id)
  for design in [two_shelves, first_design] {
    saved.redesign(design)
    before = copy saved
    expect saved.replace_plan(earlier, Plan {}, sweep) fails Outrun {}
    expect saved.record_tasting(earlier, sweep, 3) fails Outrun {}
    expect saved == before
  }
}
