// What a redesign does to work that's under way, in this tab and in others.
import json
import test_tabs { BrowserTab, css, open_tab, wait }
import ./design { first_design }
import ./driver {
  add, caption, load_solution, my_cave, pick_puzzle, redesign, shelves, stars_on_tab, tally,
}
import ./link
import ./progress { Progress }
import ./samples { swept, two_shelves }
import ./saves { open_with, save_elsewhere, saved_text }

with test_tabs

test "a redesign ends a practice and clears Undo and Redo, in every tab, but a new title doesn't" {
  set_time_limit(120s)
  tab = open_with(swept())
  designer = if each(true, false) { tab } else { open_tab("/") }
  add(tab, "Left, Left")
  tab.click("Undo")
  load_solution(tab)
  tab.click("Day 4")
  redesign(designer, () => designer.type("Title", "Mine"))
  expect tab.texts(css(".brief h2")) == ["Mine"] and tab.is_visible("Back to my routine")
  expect caption(tab).starts_with("Day 4 of 8")

  redesign(designer, () => designer.type("Days", "9"))
  expect not tab.is_visible("Back to my routine") and tally(tab) == "11 cards · no par"
  expect caption(tab).starts_with("Day 1 of 9 Morning.")
  expect tab.is_disabled("Undo") and tab.is_disabled("Redo")
}

test "Undo doesn't come back with the old design, in a tab that was looking elsewhere" {
  set_time_limit(120s)
  (tab, designer) = (open_with(swept()), open_tab("/"))
  add(tab, "Left")
  pick_puzzle(tab, 2)
  for days in ["9", "8"] { redesign(designer, () => designer.type("Days", days)) }
  pick_puzzle(tab, my_cave)
  expect tally(tab) == "11 cards · no par" and tab.is_disabled("Undo")
}

test "another tab's redesign stops a run, and closes its report" {
  set_time_limit(120s)
  (tab, designer) = (open_with(swept()), open_tab("/"))
  tab.click("Slow")
  tab.click(each("Run the season", "Go to the tasting"))
  redesign(designer, () => designer.type("Days", "4"))
  wait(2s)
  expect tab.count(css(".report")) == 0 and caption(tab).starts_with("Day 1 of 4 Morning.")
}

test "a tab that missed a redesign saves no chalk, par or stars from the old cave" {
  set_time_limit(120s)
  tab = open_with(swept())
  var newer = swept()
  newer.redesign(two_shelves)
  save_elsewhere(tab, is_heard: false, it => it = copy newer)
  tab.click(each("Go to the tasting", "Chalk shelf A3"))
  expect shelves(tab) == "A1 A2" and tally(tab) == "10 cards · no par"
  expect stars_on_tab(tab, my_cave) == "0 of 3 stars" and tab.count(css(".report")) == 0
  expect saved_text(tab) == json.encode(newer) and tab.is_disabled("Undo")
}

test "a form that hadn't heard of a solution warns of it before it's lost" {
  set_time_limit(120s)
  tab = open_with(Progress { ..swept(), solution: none })
  redesign(tab, () => {
    tab.type("Days", "9")
    save_elsewhere(tab, is_heard: false, it => it = swept())
  })

  expect tab.has_text(css(".designer footer"), "Another tab has just changed this cave.")
  expect tab.has_text(css(".designer footer"), "This change clears your solution")
  expect tally(tab) == "10 cards · par 10"
  tab.click("Apply")
  expect tally(tab) == "10 cards · no par" and caption(tab).starts_with("Day 1 of 9")
}

test "an open form keeps what's been entered, and tells of another tab's redesign" {
  set_time_limit(120s)
  (tab, designer) = (open_with(swept()), open_tab("/"))
  tab.click("Design")
  tab.type("Title", "Mine")
  expect tab.count(css(".designer .alert")) == 0
  redesign(designer, () => designer.type("Days", "9"))
  expect tab.texts(css(".designer .alert"))
    == ["Another tab has just changed this cave. Apply will replace it with this design."]
  tab.click("Apply")
  expect designer.texts(css(".brief h2")) == ["Mine"]
    and caption(designer).starts_with("Day 1 of 8")
}

test "nothing panics under random use of My cave, its form or Guest" {
  set_time_limit(120s)
  tab = open_with(swept())
  tab.visit("/#{link.write(first_design, samples.sweep)}")
  if each(true, false) {
    pick_puzzle(tab, my_cave)
    tab.click("Design")
  }

  tab.run_random_steps(60)
}
