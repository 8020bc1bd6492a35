import json
import ./almanac { seasons }
import ./design { Sketch }
import ./layout { Spot }
import ./repair { read_progress }
import ./samples { followed_by, sweep, two_shelves }

// What a tab can do in My cave.
type Deed = add_card | chalk_a1 | chalk_a3 | solve | solve_shorter | rename | shrink | lengthen

fn after(take version: Progress, deeds: [Deed]) -> Progress {
  for deed in deeds {
    (edition, design) = (version.edition_of(my_cave_id), copy version.design)
    edit plan = version.plans.get_or_insert(my_cave_id, Plan {})
    match deed {
      :add_card => plan = followed_by(plan, "Turn")
      :chalk_a1 => plan.rechalk(Spot { column: 1, tier: 0 })
      :chalk_a3 => if design.layout.rows == [3] { plan.rechalk(Spot { column: 3, tier: 0 }) }
      :solve | :solve_shorter => if design.layout.rows == [3] {
        version.record_tasting(
          edition,
          if deed == :solve { followed_by(sweep, "Up") } else { sweep },
          3,
        )
      }
      :rename => version.redesign(Sketch { ..design, title: "{design.title.size}" })
      :shrink => version.redesign(Sketch { ..design, layout: two_shelves.layout })
      :lengthen => version.redesign(Sketch { ..design, days: if design.days == 8 { 9 } else { 8 } })
    }
  }

  version
}

fn fork_of(earlier: [Deed], own: [Deed], theirs: [Deed]) -> Fork {
  base = after(Progress {}, earlier)
  Fork { base, own: after(base, own), saved: after(base, theirs) }
}

// Expects the same save as these deeds would make in one tab, and returns whether there's a notice.
fn joins_as(fork: Fork, deeds: [Deed]) -> Bool {
  expect fork.joined() == after(fork.base, deeds)
  fork.is_work_dropped(fork.joined())
}

test "different parts of one cave are both kept" {
  (own, theirs) = each(
    (Deed.add_card, Deed.chalk_a1),
    (:add_card, :shrink),
    (:chalk_a1, :shrink),
    (:rename, :solve),
    (:solve, :solve_shorter),
    (:solve, :add_card),
  )
  expect not joins_as(fork_of([], [own], [theirs]), [own, theirs])
  expect not joins_as(fork_of([], [theirs], [own]), [own, theirs])
}

test "where two changes clash, the saved one wins, whichever it is, and there's a notice" {
  (own, theirs) = each(
    (Deed.chalk_a1, Deed.chalk_a3),
    (:shrink, :lengthen),
    (:rename, :lengthen),
    (:solve, :lengthen),
    (:chalk_a3, :shrink),
  )
  expect joins_as(fork_of([], [own], [theirs]), [theirs])
  expect joins_as(fork_of([], [theirs], [own]), [own])
}

test "the same change in both tabs drops nothing" {
  deed = each(Deed.all)
  expect not joins_as(fork_of([], [deed], [deed]), [deed])
}

test "a redesign that's dropped takes no chalk, cards or solution with it" {
  fork = fork_of([:chalk_a3, :solve], [:shrink, :chalk_a1, :add_card], [:solve_shorter])
  expect joins_as(fork, [:chalk_a1, :add_card, :solve_shorter])
}

test "a late redesign clears the old solution, and brings its own" {
  expect not joins_as(fork_of([:solve_shorter], [:lengthen, :solve], [:add_card]), [
    :lengthen, :solve, :add_card,
  ])
}

test "a tasting is dropped by a redesign, even if the design came back" {
  expect joins_as(fork_of([], [:solve], [:lengthen, :lengthen]), [:lengthen, :lengthen])
}

test "an edit of season 1's starting cards that was undone isn't dropped" {
  var fork = fork_of([], [], [])
  fork.own.plans[seasons[0].id] = seasons[0].starter
  fork.saved.plans[seasons[0].id] = sweep
  expect fork.joined() == fork.saved and not fork.is_work_dropped(fork.joined())
}

test "a join reads back unharmed, and changes nothing if only one tab did anything" (
  earlier: List<Deed>,
  own: List<Deed>,
  theirs: List<Deed>,
) {
  fork = fork_of(earlier, own, theirs)
  expect read_progress(json.encode(fork.joined())) == fork.joined()
  for (one_sided, expected) in [
    (fork_of(earlier, own, []), fork.own),
    (fork_of(earlier, [], theirs), fork.saved),
  ] {
    joined = one_sided.joined()
    expect joined.plan_in(my_cave_id) == expected.plan_in(my_cave_id)
    expect Progress { ..joined, plans: expected.plans } == expected
    expect not one_sided.is_work_dropped(joined)
  }
}
