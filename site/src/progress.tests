import ./layout { Layout, Spot, hatch }
import ./routine { written }
import ./samples { followed_by, sweep }
import ./season { Delivery }

fn after_tasting(plans: [Plan]) -> Progress {
  var saved = Progress {}
  for plan in plans { saved.record_tasting(saved.edition_of(my_cave_id), plan, 3) }
  saved
}

fn chalked_at(spot: Spot) -> Plan { Plan { ..sweep, chalk: Map.of([spot], it => (it, :ring)) } }

test "the solution keeps its chalk, and only fewer cards replace it" {
  first = chalked_at(Spot { column: 2, tier: 0 })
  longer = followed_by(sweep, "Left")
  expect after_tasting([longer, first, sweep, longer]).solution == first
}

test "a routine that neglects a wheel is no solution, however short" {
  expect after_tasting([Plan {}]).solution is none
  expect after_tasting([sweep, Plan { routine: written("Lift") }]).solution == sweep
}

test "a plan with chalk where no player could put it is no solution" {
  expect after_tasting([chalked_at(hatch)]).solution is none
}

test "a tasting in another cave sets no solution" {
  var saved = Progress {}
  saved.record_tasting(saved.edition_of("long-row"), sweep, 3)
  expect saved.solution is none and saved.stars.get(my_cave_id) is none
}

const two_shelves: Design = Sketch { ..first_design, layout: Layout { rows: [2] } }

test "a new title, or no change at all, keeps everything else" {
  var saved = after_tasting([sweep])
  before = copy saved
  saved.redesign(Sketch { ..first_design, title: each(Text("My Cave"), "Mine") })
  expect Progress { ..saved, design: first_design } == before
  expect saved.edition_of(my_cave_id) == before.edition_of(my_cave_id)
}

test "any other change clears the solution and stars, even one that the solution would survive" {
  var saved = after_tasting([sweep])
  saved.redesign(
    each(
      Sketch { ..first_design, layout: Layout { rows: [3, 1] } },
      Sketch { ..first_design, days: 9 },
      Sketch { ..first_design, deliveries: [Delivery { kind: :brie, days: [1] }] },
      Sketch { ..first_design, parmesan: Spot { column: 1, tier: 0 } },
    )
  )
  expect saved.solution is none and saved.stars.get(my_cave_id) is none
}

test "chalk on a removed shelf goes for good, and only in My cave" {
  var saved = Progress {}, plan = chalked_at(Spot { column: 3, tier: 0 })
  plan.rechalk(Spot { column: 2, tier: 0 })
  for id in [my_cave_id, "chalk-marks"] { saved.plans[id] = plan }
  saved.redesign(two_shelves)
  saved.redesign(first_design)
  expect saved.plans.get(my_cave_id) == chalked_at(Spot { column: 2, tier: 0 })
  expect saved.plans.get("chalk-marks") == plan
}

test "an edit or a tasting from before a redesign is dropped, even if the design came back" {
  var saved = Progress {}
  earlier = saved.edition_of(my_cave_id)
  for plot in [two_shelves, first_design] {
    saved.redesign(plot)
    before = copy saved
    expect saved.replace_plan(earlier, Plan {}, sweep) fails Outrun {}
    expect saved.record_tasting(earlier, sweep, 3) fails Outrun {}
    expect saved == before
  }
}

// Every part of this differs from a fresh save's.
fn full_save() -> Progress {
  var saved = Progress {}
  saved.redesign(Sketch { ..first_design, days: 9 })
  for id in [my_cave_id, "long-row"] {
    saved.plans[id] = followed_by(sweep, "Wash")
    saved.record_tasting(saved.edition_of(id), followed_by(sweep, "Up"), 3)
  }

  saved.open_link(link.write(first_design, sweep))
  saved
}

fn read_with(from: Str, to: Str) -> Progress? {
  text = json.encode(full_save())
  if not text.contains(from) { panic("there's nothing to replace") }
  read_progress(text.replace(from, to))
}

test "a sound save reads back, and one from before My cave has the first design" {
  expect read_progress(json.encode(full_save())) == full_save()
  expect read_progress(`{"last_opened":"long-row","plans":{},"stars":{},"has_lost_work":false}`)
    == Progress { last_opened: "long-row" }
}

test "damage to a season's stars costs nothing in My cave or Guest" {
  var expected = Progress { ..full_save(), has_lost_work: true }
  _ = expected.stars.swap_remove("long-row")
  expect read_with(`"long-row":3`, `"long-row":[]`) == expected
}

test "a saved solution that can't be read, or that no player could make, is lost alone" {
  (from, to) = each(
    (`"up"`, `"brush"`),
    (`"up"}}]},"chalk":[]`, `"up"}}]},"chalk":[[{"column":0,"tier":0},"ring"]]`),
  )
  expect read_with(from, to) == Progress { ..full_save(), solution: none, has_lost_work: true }
}

test "a saved design that Apply would refuse takes its solution and stars, and leaves the cards" {
  var expected = Progress {
    ..full_save(),
    design: first_design,
    solution: none,
    has_lost_work: true,
  }

  _ = expected.stars.swap_remove(my_cave_id)
  (from, to) =
    each((`"days":9`, `"days":99`), ("[3]", "[]"), ("[1,2,4,7]", "[7,1]"), ("brie", "feta"))
  expect read_with(from, to) == expected
}

test "a saved link that doesn't open is lost alone" {
  expect read_with(`"last_link":"`, `"last_link":"x`)
    == Progress { ..full_save(), last_link: none, has_lost_work: true }
}

test "a saved solution's ids are mended, and so is chalk that's off My cave's shelves" {
  var saved = full_save()
  saved.plans[my_cave_id] = chalked_at(hatch)
  found = read_progress(json.encode(saved).replace(`"id":10`, `"id":-1`)) else panic("it's JSON")
  expect found.plans.get(my_cave_id) == sweep and found.solution == saved.solution
}

test "a saved solution is lost if it neglects a wheel in the saved design" {
  found = read_with("[3]", "[4]") else panic("it's JSON")
  expect found.solution is none and found.has_lost_work and found.design.layout.rows == [4]
}
