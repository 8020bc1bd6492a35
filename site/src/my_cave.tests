// The ninth tab plays like a season, and gets its par from the player.
import test_tabs { css }
import ./driver {
  add, build_sweep, load_solution, my_cave, open_puzzle, outline, pick_puzzle, shelves,
  stars_on_tab, tally, taste,
}
import ./plan { Plan }
import ./progress { Progress }
import ./samples
import ./saves { is_told_of_loss, open_with }

with test_tabs

test "at first My cave has three shelves, four Bries, no cards and no par" {
  tab = open_puzzle(my_cave)
  expect tab.count(css(".seasons [role=tab]")) == 9 and tab.texts(css(".cave-name")) == ["My cave"]
  expect tab.texts(css(".brief h2")) == ["My Cave"] and shelves(tab) == "A1 A2 A3"
  expect tally(tab) == "0 cards · no par"
  expect tab.texts(css(".tray button")).join(", ")
    == "Left, Right, Lift, Put, Turn, Wash, Repeat until, If, Otherwise"
  expect tab.texts(css(".day:has(.wheel-icon)")) == ["1", "2", "4", "7"]
  tab.click("Go to the tasting")
  expect tab.texts(css(".average")) == ["0"] and tab.is_visible("Neglected wheels (4)")
  expect tab.has_text(css(".goals"), "Do that to set the par (you used 0)")
}

test "My cave keeps its own cards and chalk, and is still open after a reload" {
  tab = open_puzzle(my_cave)
  add(tab, "Lift")
  tab.click("Chalk shelf A2")
  pick_puzzle(tab, 3)
  expect outline(tab) == "Next card" and tab.count(css(".mark")) == 0
  pick_puzzle(tab, my_cave)
  tab.reload()
  expect outline(tab) == "Lift, Next card" and tab.texts(css(".shelf:has(.mark-ring)")) == ["A2"]
}

test "Hint has no solution to load until there is one" {
  tab = open_puzzle(my_cave)
  tab.click("Hint")
  expect tab.texts(css("dialog button")) == ["Let me try"]
}

test "the shortest flawless routine so far sets the par" {
  set_time_limit(120s)
  tab = open_puzzle(my_cave)
  build_sweep(tab)
  add(tab, "Left")
  expect taste(tab) == ("100", 3) and tally(tab) == "11 cards · par 11"
  expect stars_on_tab(tab, my_cave) == "3 of 3 stars"
  tab.click("Undo")
  expect tally(tab) == "10 cards · par 11"
  expect taste(tab) == ("100", 3) and tally(tab) == "10 cards · par 10"
  add(tab, "Left")
  expect taste(tab) == ("100", 2) and tally(tab) == "11 cards · par 10"
  expect stars_on_tab(tab, my_cave) == "3 of 3 stars"
  tab.reload()
  load_solution(tab)
  expect tally(tab) == "10 cards · par 10"
  expect tab.texts(css(".practice strong")) == ["This is your best solution."]
}

test "a practice copy never sets the solution, even if it's shorter" {
  set_time_limit(120s)
  tab = open_puzzle(my_cave)
  build_sweep(tab)
  add(tab, "Wash")
  _ = taste(tab)
  load_solution(tab)
  tab.hover(driver.row("Wash"))
  tab.click("Remove Wash")
  expect taste(tab) == ("100", 3) and tally(tab) == "10 cards · par 11"
}

test "a save whose solution doesn't work shows no par, and says so" {
  tab = open_with(Progress { ..samples.swept(), solution: Plan {} })
  expect tally(tab) == "10 cards · no par" and tab.is_disabled("Share")
  expect is_told_of_loss(tab)
}

test "the rules explain My cave and Guest" {
  tab = open_puzzle(1)
  tab.click("Rules")
  for words in ["In My cave, Design", "Share gives you a link", "Guest shows the last link"] {
    expect tab.has_text(css(".rules"), words)
  }
}
