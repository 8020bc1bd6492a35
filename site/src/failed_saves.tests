// Work that couldn't be saved is saved once there's room, whatever other tabs have done meanwhile.
import random
import test_tabs { BrowserTab, css, open_tab }
import ./almanac { seasons }
import ./design { first_design }
import ./driver {
  add, load_solution, open_puzzle, outline, pick_puzzle, redesign, row, stars_on_tab, taste,
}
import ./layout { Spot }
import ./link
import ./plan { Plan }
import ./progress { Progress }
import ./samples { followed_by, sweep, swept }
import ./saves {
  has_copy_of, is_told_of_drop, is_told_of_loss, open_with, overwrite, save_elsewhere, saved_in,
  saved_text,
}

with test_tabs

test "the game can be played when nothing can be saved" {
  tab = open_puzzle(2)
  tab.set_storage_full(true)
  add(tab, "Lift, Turn")
  expect outline(tab) == "Lift, Turn, Next card"
}

test "changes that couldn't be saved outlast a look at the solution" {
  tab = open_puzzle(2)
  tab.set_storage_full(true)
  add(tab, "Lift, Turn")
  load_solution(tab)
  tab.click("Back to my routine")
  expect outline(tab) == "Lift, Turn, Next card"
}

test "changes that couldn't be saved are reported, kept, and saved once there's room" {
  tab = open_puzzle(2)
  add(tab, "Lift")
  tab.set_storage_full(true)
  add(tab, "Turn, Wash, Left")
  tab.click("Undo")
  expect tab.has_text(css("[role=alert]"), "couldn't be saved")
  tab.set_storage_full(false)
  add(tab, "Put")
  tab.reload()
  expect outline(tab) == "Lift, Turn, Wash, Put, Next card"
}

// Season 2's Lift is saved, and its Turn isn't, though there's room again.
fn with_unsaved_turn() -> BrowserTab {
  tab = open_puzzle(2)
  add(tab, "Lift")
  tab.set_storage_full(true)
  add(tab, "Turn")
  tab.click("Dismiss")
  tab.set_storage_full(false)
  tab
}

fn outline_in(tab: BrowserTab, season: Int) -> Text {
  pick_puzzle(tab, season)
  outline(tab)
}

test "a tab goes on saving after a failed save and another tab's save" {
  set_time_limit(120s)
  tab = with_unsaved_turn()
  (other, adds_wash) = (open_puzzle(3), each(true, false))
  if adds_wash { add(other, "Wash") }
  other.close()

  solution =
    "Right, Right, Lift, Right, Put, Left, Left, Lift, Right, Put, Left, Left, Lift, Right, Put"
  add(tab, "Put")
  pick_puzzle(tab, 1)
  tab.click("Remove every card")
  add(tab, solution)
  expect taste(tab) == ("100", 3) and not is_told_of_drop(tab)
  tab.reload()
  expect outline(tab) == "{solution}, Next card" and stars_on_tab(tab, 1) == "3 of 3 stars"
  expect outline_in(tab, 2) == "Lift, Turn, Put, Next card"
  expect outline_in(tab, 3) == if adds_wash { "Wash, Next card" } else { "Next card" }
}

test "where both changed a routine, the one that was saved wins, with a notice" {
  set_time_limit(120s)
  tab = with_unsaved_turn()
  other = open_tab("/")
  for season in [3, 2] { pick_puzzle(other, season) }
  add(other, "Wash")
  other.close()

  pick_puzzle(tab, 3)
  add(tab, "Put")
  expect is_told_of_drop(tab)
  tab.reload()
  expect outline_in(tab, 2) == "Lift, Wash, Next card" and outline_in(tab, 3) == "Put, Next card"
}

test "unsaved chalk joins another tab's cards, and a practice copy's chalk joins neither" {
  set_time_limit(120s)
  tab = open_puzzle(3)
  tab.set_storage_full(true)
  tab.click("Chalk shelf A1")
  tab.click("Dismiss")
  tab.set_storage_full(false)
  other = open_puzzle(3)
  add(other, "Wash")
  other.close()

  load_solution(tab)
  tab.click("Chalk shelf A6")
  tab.click("Back to my routine")
  add(tab, "Put")
  expect tab.count(css(".toast")) == 0 and not tab.has_text(css("body"), "couldn't be saved")
  tab.reload()
  expect outline(tab) == "Wash, Put, Next card"
  expect tab.texts(css(".shelf:has(.mark-ring)")) == ["A1"] and tab.count(css(".mark")) == 1
}

test "two tabs that both have unsaved work each save theirs" {
  (first, second) = (open_puzzle(2), open_puzzle(3))
  first.set_storage_full(true)
  add(first, "Lift")
  add(second, "Wash")
  first.set_storage_full(false)
  add(first, "Put")
  add(second, "Turn")
  expect not is_told_of_drop(first) and not is_told_of_drop(second)
  first.reload()
  expect outline_in(first, 2) == "Lift, Put, Next card"
  expect outline_in(first, 3) == "Wash, Turn, Next card"
}

test "a late save over damage keeps a copy of it, and tells of it" {
  tab = with_unsaved_turn()
  damaged = each(Text("not json"), `{"stars":{"first-curds":2,"long-row":[]}}`)
  overwrite(tab, damaged, is_heard: each(true, false))
  add(tab, "Put")
  tab.reload()
  expect outline_in(tab, 2) == "Lift, Turn, Put, Next card"
  expect is_told_of_loss(tab)
  expect has_copy_of(tab, damaged)
}

test "a late save is made even if it's the very text that this tab saved last" {
  tab = with_unsaved_turn()
  lift_alone = saved_text(tab)
  other = open_tab("/")
  add(other, "Wash")
  tab.hover(row("Wash"))
  tab.click("Remove Wash")
  expect saved_text(tab) == lift_alone and outline(other) == "Lift, Next card"
}

test "unsaved work is saved if room is made by clearing the save" {
  tab = with_unsaved_turn()
  overwrite(tab, none)
  add(tab, "Put")
  expect not is_told_of_drop(tab)
  tab.reload()
  expect outline_in(tab, 2) == "Lift, Turn, Put, Next card"
}

type Work = cards | chalk | tasting | title | design | link

// Does the work in My cave, then has another tab save in season 2, and then goes to season 1.
fn saved_after(work: Work, is_full: Bool, is_heard: Bool) -> Progress {
  tab = open_with(Progress { ..swept(), solution: none, stars: Map() })
  tab.set_storage_full(is_full)
  match work {
    :cards => add(tab, "Put")
    :chalk => tab.click("Chalk shelf A1")
    :tasting => _ = taste(tab)
    :title => redesign(tab, () => tab.type("Title", "Mine"))
    :design => redesign(tab, () => tab.type("Days", "9"))
    :link => tab.visit("/#{link.write(first_design, sweep)}")
  }

  tab.set_storage_full(false)
  save_elsewhere(tab, is_heard, it => it.plans["long-row"] = sweep)
  pick_puzzle(tab, 1)
  expect not is_told_of_drop(tab)
  saved = saved_in(tab)
  tab.close()
  saved
}

test "every kind of work that's saved late ends up just as it would have on time" {
  set_time_limit(120s)
  work = each(Work.all)
  on_time = saved_after(work, is_full: false, is_heard: true)
  for is_heard in [true, false] {
    expect saved_after(work, is_full: true, is_heard: is_heard) == on_time
  }
}

// One season's plan as it's saved, as the tab last found it saved, and as the tab shows it.
data Copies { saved: Plan = Plan {}, found: Plan = Plan {}, shown: Plan = Plan {} }

// Returns whether any of the tab's work is dropped.
fn Copies.hear(edit self) -> Bool {
  var is_dropped = false
  if @saved.routine != @found.routine {
    if @shown.routine != @found.routine { is_dropped = true }
    @shown.routine = @saved.routine
  }

  if @saved.chalk != @found.chalk {
    if @shown.chalk != @found.chalk { is_dropped = true }
    @shown.chalk = @saved.chalk
  }

  @found = @saved
  is_dropped
}

fn hear_all(edit model: List<Copies>) -> Bool {
  var is_dropped = false
  for edit copies in model {
    if copies.hear() { is_dropped = true }
  }

  is_dropped
}

// Adds the card, or else chalks the shelf. The two tabs differ in both, so they never agree by
// luck.
fn changed(take plan: Plan, is_card: Bool, card: Str, column: Int) -> Plan {
  if is_card { return followed_by(plan, card) }
  plan.rechalk(Spot { column, tier: 0 })
  plan
}

test "however failed saves and another tab's saves mix, work is saved or the player is told" {
  set_time_limit(120s)
  var rng = random.new(each(0..4))
  tab = open_puzzle(3)
  var model = List.filled(2, Copies {}), open = 0
  for _ in 0..30 {
    (which, is_card, is_full) = (rng.below(2), rng.chance(0.6), rng.chance(0.6))
    var is_dropped = false
    if rng.chance(0.35) {
      (id, is_heard) = (seasons[2 + which].id, rng.chance(0.5))
      theirs = changed(saved_in(tab).plans.get(id) else Plan {}, is_card, "Wash", 2)
      tab.set_storage_full(false)
      save_elsewhere(tab, is_heard, it => it.plans[id] = theirs)
      model[which].saved = changed(model[which].saved, is_card, "Wash", 2)
      if is_heard { is_dropped = hear_all(edit model) }
    } else {
      tab.set_storage_full(is_full)
      before = copy model[open].shown
      is_dropped = hear_all(edit model)
      if which != open {
        open = which
        pick_puzzle(tab, 3 + open)
      } else {
        tab.click(if is_card { Text("Add Turn") } else { css("[aria-label^='Chalk shelf A1']") })
        if model[open].shown == before {
          model[open].shown = changed(before, is_card, "Turn", 1)
        } else {
          is_dropped = true
        }
      }

      if not is_full {
        model = model.map(it => Copies { saved: it.shown, found: it.shown, shown: it.shown })
      }
    }

    expect is_told_of_drop(tab) == is_dropped
    if is_dropped { tab.click("OK") }
    titles = model[open].shown.routine.lines.map(line => "{line.card.title()}, ")
    expect outline(tab) == "{titles.join("")}Next card"
    plans = saved_in(tab).plans
    for at, copies in model {
      expect followed_by(plans.get(seasons[2 + at].id) else Plan {}, "") == copies.saved
    }
  }
}
