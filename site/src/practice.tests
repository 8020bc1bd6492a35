// A look at a solution should cost the player nothing, and earn them nothing.
import json
import random
import test_tabs { BrowserTab, css, wait }
import ./almanac { seasons }
import ./design { first_design }
import ./driver {
  add, caption, load_solution, open_puzzle, open_solved, outline, pick_puzzle, redesign,
  stars_on_tab, step, taste,
}
import ./link
import ./moves { Move, make }
import ./progress { Progress }
import ./samples { sweep, swept, two_seasons }
import ./saves { open_with, overwrite, reload_with, saved_in, saved_text }

with test_tabs

test "the player's routine outlasts a look at the solution and a reload" {
  tab = open_puzzle(2)
  add(tab, "Lift, Wash")
  load_solution(tab)
  expect tab.texts(css(".practice p"))
    == ["This is the cellar master's solution. Changes to it aren't kept, and it earns no stars."]
  tab.reload()
  expect outline(tab) == "Lift, Wash, Next card" and tab.count(css(".practice")) == 0
}

test "the player's cards, chalk and Redo are waiting when they come back" {
  tab = open_puzzle(3)
  add(tab, "Lift, Turn")
  tab.click("Undo")
  load_solution(tab)
  expect tab.texts(css(".tally")) == ["12 cards · par 12"] and tab.count(css(".mark")) == 5
  expect tab.is_disabled("Undo") and tab.is_disabled("Redo")
  tab.click("Remove every card")
  tab.click("Chalk shelf A6")
  expect outline(tab) == "Next card" and tab.count(css(".mark")) == 6
  tab.click("Back to my routine")
  expect outline(tab) == "Lift, Next card" and tab.count(css(".mark")) == 0
  expect tab.is_focused(css(".editor"))
  tab.click("Redo")
  expect outline(tab) == "Lift, Turn, Next card"
}

test "another tab's edit leaves the practice alone, and shows when it ends" {
  (first, second) = (open_puzzle(2), open_puzzle(2))
  load_solution(first)
  step(first, 2)
  shown = (outline(first), caption(first))
  expect outline(second) == "Next card"
  add(second, "Put")
  expect (outline(first), caption(first)) == shown
  first.click("Back to my routine")
  expect outline(first) == "Put, Next card"
}

test "a double click on the way back doesn't land on the player's own cards" {
  tab = open_puzzle(2)
  tab.resize(each(1280, 390), 800)
  add(tab, "Lift")
  load_solution(tab)
  tab.double_click("Back to my routine")
  expect outline(tab) == "Lift, Next card"
}

test "a press on the tab of the season that's open doesn't end the practice" {
  tab = open_solved(2)
  pick_puzzle(tab, 2)
  expect tab.is_visible("Back to my routine")
}

test "opening or leaving a copy starts the season over, even if the plan is the same" {
  set_time_limit(120s)
  tab = open_puzzle(1)
  same = json.encode(samples.solution_of(seasons[0]))
  overwrite(tab, "\{\"plans\":\{\"first-curds\":{same}}}")
  expect tab.texts(css(".tally")) == ["15 cards · par 15"]
  for _ in 0..2 {
    tab.click("Day 4")
    load_solution(tab)
    expect caption(tab).starts_with("Day 1 of 8 Morning.")
  }

  tab.click("Day 4")
  tab.click("Carry on")
  tab.click("Back to my routine")
  wait(2s)
  expect caption(tab).starts_with("Day 1 of 8 Morning.")
}

fn saved_plans(tab: BrowserTab) -> Text { json.parse(saved_text(tab) else "").at("plans").json() }

fn cards_and_chalk(tab: BrowserTab) -> (Text, List<Text>) {
  (outline(tab), tab.texts(css(".shelf:has(.mark)")))
}

type Exit = reload | other_season | button

test "whatever is done with a solution, the player's own plan stays as it was, in every tab" {
  set_time_limit(120s)
  exit = each(Exit.reload, :other_season, :button)
  (tab, watcher) = (open_puzzle(3), open_puzzle(3))
  add(tab, "Lift, Wash")
  tab.click("Chalk shelf A6")
  (saved, own) = (saved_plans(tab), cards_and_chalk(tab))

  // Where there's no move, the solution is loaded again.
  var turns = Move.all.map(it => some(it)) + [none], rng = random.new(Int(exit))
  rng.shuffle(edit turns)
  load_solution(tab)
  for turn in turns {
    if turn is some(move) {
      make(tab, move, () => {})
    } else {
      load_solution(tab)
    }

    if turn == :clear { add(tab, "If, Lift, Turn") }
    expect saved_plans(tab) == saved and cards_and_chalk(watcher) == own
    expect cards_and_chalk(tab) != own
  }

  match exit {
    :reload => tab.reload()
    :other_season => for number in [4, 3] { pick_puzzle(tab, number) }
    :button => tab.click("Back to my routine")
  }

  expect saved_plans(tab) == saved and cards_and_chalk(tab) == own
}

test "dismissing a notice or choosing a season during practice saves no plan or stars" {
  tab = open_puzzle(1)
  reload_with(tab, two_seasons.replace(":4", ":[]"))
  load_solution(tab)
  tab.click("Go to the tasting")
  tab.click("Back to the cave")
  tab.click("Dismiss")
  pick_puzzle(tab, 3)
  tab.reload()
  pick_puzzle(tab, 2)
  expect outline(tab) == "Lift, Next card"
  expect [1, 2, 3].map(number => stars_on_tab(tab, number) else "")
    == [2, 0, 3].map(stars => "{stars} of 3 stars")
}

test "applying a design or opening a link during practice saves no plan or stars" {
  set_time_limit(120s)
  own = Progress { ..swept(), stars: Map() }
  tab = open_with(own)
  load_solution(tab)
  add(tab, "Left")
  _ = taste(tab)
  redesign(tab, () => tab.type("Title", "Mine"))
  expect tab.is_visible("Back to my routine")
  tab.visit("/#{link.write(first_design, sweep)}")
  saved = saved_in(tab)
  expect saved.design.title == "Mine" and saved.last_link is not none
  expect (saved.plans, saved.stars, saved.solution) == (own.plans, own.stars, own.solution)
}

const no_stars = "This was a practice copy of the solution, so no stars were recorded."

test "a loaded solution puts no stars on its season's tab" {
  tab = open_solved(8)
  tab.click("Go to the tasting")
  expect tab.texts(css(".average")) == ["100"] and tab.is_visible(no_stars)
  expect stars_on_tab(tab, 8) == "0 of 3 stars"
  tab.reload()
  expect stars_on_tab(tab, 8) == "0 of 3 stars"
}

test "an edited copy that's run to its end saves nothing" {
  tab = open_solved(2)
  saved = saved_text(tab)
  add(tab, "Left")
  tab.click("Day 12")
  tab.click("Carry on")
  wait(3s)
  expect tab.count(css(".met")) == 2 and tab.is_visible(no_stars)
  expect saved_text(tab) == saved
}

test "the solution's very cards earn stars when built by hand, and practice takes none away" {
  set_time_limit(120s)
  tab = open_solved(2)
  tab.click("Go to the tasting")
  tab.click("Next season")
  expect tab.count(css(".practice")) == 0 and outline(tab) == "Next card"
  pick_puzzle(tab, 2)
  expect outline(tab) == "Next card" and stars_on_tab(tab, 2) == "0 of 3 stars"

  add(tab, "Repeat until, Right")
  tab.click("Leave block")
  add(tab, "Repeat until, Left, Lift, Turn, Right, Put, Left")
  tab.type("Question on card 3", "at the hatch")
  tab.click("Go to the tasting")
  expect stars_on_tab(tab, 2) == "3 of 3 stars" and not tab.is_visible(no_stars)
  tab.click("Back to the cave")

  load_solution(tab)
  tab.click("Remove every card")
  tab.click("Go to the tasting")
  expect tab.texts(css(".average")) == ["0"] and stars_on_tab(tab, 2) == "3 of 3 stars"
}
