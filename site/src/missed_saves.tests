// A tab that missed another's save doesn't write over it. A change that's dropped for that reason
// is told of, and no other is.
import json
import test_tabs { BrowserTab, css, open_tab, wait }
import ./design { Sketch, first_design }
import ./driver { add, load_solution, open_puzzle, outline, pick_puzzle }
import ./homemade { my_cave_id }
import ./layout { Spot }
import ./link
import ./moves { Move, make }
import ./plan { Plan }
import ./progress { Progress }
import ./samples { followed_by, sweep, swept }
import ./saves { is_told_of_drop, overwrite, reload_with, save_elsewhere, saved_in, saved_text }

with test_tabs

// This tab adds the cards in season 3 and undoes the last few. Then another changes Lift to Wash.
fn with_lift_replaced(titles: Str, undos: Int = 0, is_heard: Bool = false) -> BrowserTab {
  tab = open_puzzle(3)
  add(tab, titles)
  for _ in 0..undos { tab.click("Undo") }
  overwrite(tab, saved_text(tab)?.replace("lift", "wash"), is_heard: is_heard)
  tab
}

test "a tab that missed another's save doesn't write over it" {
  tab = with_lift_replaced("Lift, If, Turn, Left", undos: 1)
  add(tab, "Put")
  tab.reload()
  expect outline(tab).starts_with("Wash, If, Turn")
}

test "no control writes over a missed save, and the tab catches up" {
  set_time_limit(120s)
  tab = with_lift_replaced("Lift, If, Turn, Left", undos: 1)
  control = each("Undo", "Redo", "Remove every card", "Chalk shelf A1", "Go to the tasting")
  tab.click(control)
  tab.press("escape")
  expect outline(tab) == "Wash, If, Turn, Next card" and tab.is_disabled("Undo")
  add(tab, "Put")
  tab.reload()
  expect outline(tab) == "Wash, If, Turn, Put, Next card"
}

test "leaving a practice copy shows a save that the tab had missed" {
  tab = with_lift_replaced("Lift, If, Turn, Left", undos: 1)
  load_solution(tab)
  tab.click("Back to my routine")
  expect outline(tab) == "Wash, If, Turn, Next card"
}

test "an edit in a tab that missed another's is dropped with a notice, and the next one is kept" {
  tab = with_lift_replaced("Lift")
  add(tab, "Put")
  expect outline(tab) == "Wash, Next card" and is_told_of_drop(tab)
  tab.click("Dismiss")
  add(tab, "Put")
  expect outline(tab) == "Wash, Put, Next card" and not is_told_of_drop(tab)
  tab.reload()
  expect outline(tab) == "Wash, Put, Next card" and not is_told_of_drop(tab)
}

test "an edit in a tab that heard of another's is kept, with no notice" {
  tab = with_lift_replaced("Lift", is_heard: true)
  add(tab, "Put")
  expect outline(tab) == "Wash, Put, Next card" and not is_told_of_drop(tab)
}

test "the notice stays in its own tab, through time and other changes, until a reload" {
  tab = with_lift_replaced("Lift")
  add(tab, "Put")
  wait(10m)
  add(tab, "Put")
  pick_puzzle(tab, 2)
  other = open_tab("/")
  add(other, "Lift")
  expect is_told_of_drop(tab) and not is_told_of_drop(other)
  tab.reload()
  expect not is_told_of_drop(tab)
}

test "a sound link takes away a bad link's notice, but not that of a dropped change" {
  set_time_limit(120s)
  bad_link_notice = "That link couldn't be read. It may have been cut short."
  tab = with_lift_replaced("Lift")
  add(tab, "Put")
  tab.visit("/#nonsense")
  expect is_told_of_drop(tab) and tab.is_visible(bad_link_notice)
  tab.visit("/#{link.write(first_design, sweep)}")
  wait(1s)
  expect tab.texts(css(".seasons [aria-selected=true]")) == ["Guest"]
  expect is_told_of_drop(tab) and not tab.is_visible(bad_link_notice)
  tab.click("OK")
  expect not is_told_of_drop(tab)
  pick_puzzle(tab, 3)
  expect outline(tab) == "Wash, Next card"
}

// Makes the move in My cave, or a tasting if there's none, just after a change that it missed.
fn saved_after(tab: BrowserTab, move: Move?, missed: fn(edit Progress)) -> Progress {
  reload_with(tab, json.encode(Progress { ..swept(), solution: none, stars: Map() }))
  if move is some(chosen) {
    make(tab, chosen, () => save_elsewhere(tab, is_heard: false, missed))
  } else {
    save_elsewhere(tab, is_heard: false, missed)
    tab.click("Go to the tasting")
  }

  saved_in(tab)
}

type Rival = other_puzzle | title | cards | chalk | redesign | same_move

test "whatever a tab missed, it gives the notice just when its move isn't in the save" {
  set_time_limit(120s)
  (tab, move) = (open_tab("/"), each(Move.all.map(it => some(it)) + [none]))
  alone = saved_after(tab, move, _ => {})
  for rival in Rival.all {
    saved = saved_after(tab, move, it => match rival {
      :other_puzzle => it.plans["long-row"] = sweep
      :title => it.redesign(Sketch { ..first_design, title: "Theirs" })
      :cards => it.plans[my_cave_id] = followed_by(sweep, "Wash")
      :chalk => it.plans.get_or_insert(my_cave_id, Plan {}).rechalk(Spot { column: 2, tier: 0 })
      :redesign => it.redesign(Sketch { ..first_design, days: 9 })
      :same_move => it = alone
    })

    is_kept = if move is none {
      saved.solution == sweep
    } else {
      saved.plans.get(my_cave_id) == alone.plans.get(my_cave_id)
    }

    expect (rival, is_told_of_drop(tab)) == (rival, not is_kept)
    if rival is :other_puzzle | :title | :same_move { expect is_kept }
  }
}
