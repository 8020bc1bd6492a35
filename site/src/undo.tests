// Each plan has its own Undo, in each tab.
import random
import test_tabs { BrowserTab, open_tab }
import ./driver { add, load_solution, open_puzzle, outline, pick_puzzle, row }

with test_tabs

test "Undo brings back cleared cards and the cursor, and Redo clears them again" {
  tab = open_puzzle(2)
  add(tab, "Lift, Put")
  tab.click(row("Lift"))
  tab.click("Remove every card")
  tab.click("Undo")
  expect outline(tab) == "Lift, Next card, Put"
  tab.click("Redo")
  expect outline(tab) == "Next card" and tab.is_disabled("Redo")
}

test "Undo reaches neither into another season nor past another tab's change" {
  tab = open_puzzle(2)
  add(tab, "Lift")
  pick_puzzle(tab, 3)
  expect tab.is_disabled("Undo")
  add(tab, "Lift")
  expect not tab.is_disabled("Undo")
  add(open_tab("/"), "Turn")
  expect tab.is_disabled("Undo")
}

test "a routine and its Undo outlast a look at the solution and the next season" {
  tab = open_puzzle(2)
  add(tab, "Lift, Wash")
  tab.click("Hint")
  tab.click("Load a solution")
  tab.click("Go to the tasting")
  tab.click("Next season")
  pick_puzzle(tab, 2)
  expect outline(tab) == "Lift, Wash, Next card"
  tab.press("ctrl+z")
  expect outline(tab) == "Lift, Next card"
}

test "Undo outlasts another tab's visit to a different season" {
  tab = open_puzzle(2)
  add(tab, "Lift, Wash")
  tab.click("Remove every card")
  add(open_puzzle(5), "Turn")
  tab.press("ctrl+z")
  expect outline(tab) == "Lift, Wash, Next card"
}

// One tab's versions of one season's routine, each as `outline` gives it.
data Versions { earlier: List<Text> = [], latest: Text = "Next card", undone: List<Text> = [] }

test "each tab can undo its changes to a season until the other changes that very routine" {
  set_time_limit(120s)
  var rng = random.new(each(0..3))
  tabs = [open_puzzle(2), open_puzzle(2)]
  var saved = List.filled(2, Text("Next card"))
  var remembered = Map<(Int, Int), Versions>()
  for _ in 0..40 {
    (who, which) = (rng.below(2), rng.below(2))
    tab = tabs[who]
    pick_puzzle(tab, 2 + which)
    edit own = remembered.get_or_insert((who, which), Versions {})
    if own.latest != saved[which] {
      expect tab.is_disabled("Undo") and tab.is_disabled("Redo")
      add(tab, "Put")
      own = Versions { latest: saved[which] }
      own.change_to(saved[which].replace("Next card", "Put, Next card"))
    }

    own.take_step(tab, rng.below(6))
    expect outline(tab) == own.latest
    expect tab.is_disabled("Undo") == own.earlier.is_empty()
    expect tab.is_disabled("Redo") == own.undone.is_empty()
    saved[which] = own.latest
  }
}

test "a practice copy and the player's own routine each have their own versions" {
  set_time_limit(120s)
  solution = "Repeat until, Right, Repeat until, Left, Lift, Turn, Right, Put, Left, Next card"
  var rng = random.new(each(0..2))
  tab = open_puzzle(2)
  var own = Versions {}
  for round in 0..4 {
    for _ in 0..3 {
      own.take_step(tab, rng.below(6))
      expect own.is_shown_in(tab)
    }

    for _ in 0..=rng.below(2) {
      load_solution(tab)
      var practice = Versions { latest: solution }
      expect practice.is_shown_in(tab)
      for _ in 0..3 {
        practice.take_step(tab, rng.below(6))
        expect practice.is_shown_in(tab)
      }
    }

    if round % 2 == 0 {
      tab.click("Back to my routine")
    } else {
      for number in [3, 2] { pick_puzzle(tab, number) }
    }

    expect own.is_shown_in(tab)
  }
}

fn Versions.is_shown_in(self, tab: BrowserTab) -> Bool {
  outline(tab) == @latest
    and tab.is_disabled("Undo") == @earlier.is_empty()
    and tab.is_disabled("Redo") == @undone.is_empty()
}

fn Versions.take_step(edit self, tab: BrowserTab, choice: Int) {
  match choice {
    0 | 1 => {
      tab.press("ctrl+z")
      if @earlier.pop() is some(version) { @undone.push(replace(edit @latest, version)) }
    }
    2 => {
      tab.press("ctrl+shift+z")
      if @undone.pop() is some(version) { @earlier.push(replace(edit @latest, version)) }
    }
    3 => {
      tab.click("Go to the tasting")
      tab.click("Back to the cave")
    }
    4 if @latest != "Next card" => {
      tab.click("Remove every card")
      @change_to("Next card")
    }
    else => {
      add(tab, "Turn")
      @change_to(@latest.replace("Next card", "Turn, Next card"))
    }
  }
}

fn Versions.change_to(edit self, take version: Text) {
  @earlier.push(replace(edit @latest, version))
  @undone = []
}
