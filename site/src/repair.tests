import ./design { Sketch, first_design }
import ./homemade { my_cave_id }
import ./layout { hatch }
import ./samples { chalked_at, followed_by, sweep }

// Every part of this differs from a fresh save's.
fn full_save() -> Progress {
  var saved = Progress {}
  saved.redesign(Sketch { ..first_design, days: 9 })
  for id in [my_cave_id, "long-row"] {
    saved.plans[id] = followed_by(sweep, "Wash")
    saved.record_tasting(saved.edition_of(id), followed_by(sweep, "Up"), 3)
  }

  saved.open_link(link.write(first_design, sweep))
  saved
}

fn read_with(from: Str, to: Str) -> Progress? {
  text = json.encode(full_save())
  if not text.contains(from) { panic("there's nothing to replace") }
  read_progress(text.replace(from, to))
}

test "a sound save reads back, and one from before My cave has the first design" {
  expect read_progress(json.encode(full_save())) == full_save()
  expect read_progress(`{"last_opened":"long-row","plans":{},"stars":{},"has_lost_work":false}`)
    == Progress { last_opened: "long-row" }
}

test "damage to a season's stars costs nothing in My cave or Guest" {
  var expected = Progress { ..full_save(), has_lost_work: true }
  _ = expected.stars.swap_remove("long-row")
  expect read_with(`"long-row":3`, `"long-row":[]`) == expected
}

test "a saved solution that can't be read, or that no player could make, is lost alone" {
  (from, to) = each(
    (`"up"`, `"brush"`),
    (`"up"}}]},"chalk":[]`, `"up"}}]},"chalk":[[{"column":0,"tier":0},"ring"]]`),
  )
  expect read_with(from, to) == Progress { ..full_save(), solution: none, has_lost_work: true }
}

test "a saved design that Apply would refuse takes its solution and stars, and leaves the cards" {
  var expected = Progress {
    ..full_save(),
    design: first_design,
    solution: none,
    has_lost_work: true,
  }

  _ = expected.stars.swap_remove(my_cave_id)
  (from, to) =
    each((`"days":9`, `"days":99`), ("[3]", "[]"), ("[1,2,4,7]", "[7,1]"), ("brie", "feta"))
  expect read_with(from, to) == expected
}

test "a saved link that doesn't open is lost alone" {
  expect read_with(`"last_link":"`, `"last_link":"x`)
    == Progress { ..full_save(), last_link: none, has_lost_work: true }
}

test "a saved solution's ids are mended, and so is chalk that's off My cave's shelves" {
  var saved = full_save()
  saved.plans[my_cave_id] = chalked_at(hatch)
  found = read_progress(json.encode(saved).replace(`"id":10`, `"id":-1`)) else panic("it's JSON")
  expect found.plans.get(my_cave_id) == sweep and found.solution == saved.solution
}

test "a saved solution is lost if it neglects a wheel in the saved design" {
  found = read_with("[3]", "[4]") else panic("it's JSON")
  expect found.solution is none and found.has_lost_work and found.design.layout.rows == [4]
}
