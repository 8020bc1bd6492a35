import test_tabs { css, open_blank_tab, open_tab, wait }
import ./driver { add, caption, is_above_fold, open_puzzle, outline, pick_puzzle, row, step }
import ./saves { saved_text }

with test_tabs

test "the first cave has two shelves, and a new wheel at the hatch" {
  tab = open_tab("/")
  expect tab.texts(css(".shelf-name")) == ["A1", "A2"]
  expect tab.texts(css(".wheel")) == ["0"]
}

test "a recipe shows what's due at each age" {
  tab = open_puzzle(3)
  expect tab.texts(css(".recipe li"))
    == ["Age 0", "1 turn", "2 wash", "3 turn", "4 wash", "5 turn", "6 ship"]
}

test "the season that was open comes back after a reload" {
  tab = open_puzzle(7)
  tab.reload()
  expect tab.texts(css(".brief h2")) == ["Season 7 The Grandfather Clock"]
  expect tab.texts(css(".recipe h3")) == ["Bleu", "Parmesan"]
  expect tab.texts(css(".shelf-name")) == ["A1", "A2", "A3", "A4", "B1", "B2"]
}

test "each season's solution loads, shows all its questions and meets all three goals" {
  set_time_limit(120s)
  tab = open_puzzle(each(1..=8))
  tab.click("Hint")
  tab.click("Load a solution")
  expect tab.count(css(".routine select:not(:has(option:checked))")) == 0
  tab.click("Go to the tasting")
  expect tab.texts(css(".average")) == ["100"] and tab.count(css(".met")) == 3
}

test "a solution comes with its chalk, and goes with it" {
  tab = open_puzzle(3)
  add(tab, "Wash")
  tab.click("Hint")
  tab.click("Load a solution")
  expect tab.texts(css(".shelf:has(.mark-triangle)")) == ["A2", "A4"]
  tab.click("Back to my routine")
  expect outline(tab) == "Wash, Next card" and tab.count(css(".mark")) == 0
}

test "a running season waits while the rules are read" {
  tab = open_tab("/")
  tab.click("Run the season")
  tab.click("Rules")
  wait(20s)
  tab.press("escape")
  expect caption(tab).starts_with("Day 1 of 8")
}

test "the shortcuts work while the routine has the focus" {
  tab = open_puzzle(2)
  add(tab, "Lift, Turn, Wash")
  tab.click(row("Lift"))
  tab.press("ctrl+z")
  expect outline(tab) == "Lift, Turn, Next card"
  tab.press("ctrl+shift+z")
  for _ in 0..4 { tab.press("ctrl+shift+right") }
  tab.press("ctrl+shift+left")
  expect caption(tab) == "Day 1 of 12 Washes Agathe."
  tab.press("ctrl+enter")
  expect tab.is_visible("Pause")
  tab.press("ctrl+shift+enter")
  expect tab.count(css(".report")) == 1
}

test "the page fits a phone, and stepping doesn't scroll the cave out of sight" {
  tab = open_blank_tab()
  tab.resize(390, 700)
  tab.visit("/")
  step(tab, 2)
  expect tab.bounding_box(css("h1")).y > 0.0
  for number in 1..=8 {
    pick_puzzle(tab, number)
    expect not tab.overflows_horizontally(css("html"))
  }

  tab.click("Go to the tasting")
  expect not tab.overflows_horizontally(css(".findings"))
}

test "in every season, Hint, Rules and Run are in view on a laptop" {
  tab = open_tab("/")
  tab.resize(1280, 800)
  for number in 1..=8 {
    pick_puzzle(tab, number)
    for control in ["Hint", "Rules", "Run the season"] { expect is_above_fold(tab, control) }
  }
}

test "a finger can remove a card" {
  tab = open_blank_tab()
  tab.add_touch_screen()
  tab.visit("/")
  tab.tap(row("Lift"))
  tab.tap("Remove Lift")
  expect outline(tab) == "Next card, Right, Right, Right, Put"
}

test "nothing panics under random use" {
  set_time_limit(120s)
  open_puzzle(each(1, 7)).run_random_steps(80)
}

test "the shortcut that runs a season leaves the chalk alone" {
  tab = open_puzzle(3)
  tab.click("Chalk shelf A1")
  tab.press("ctrl+enter")
  expect tab.texts(css(".shelf:has(.mark-ring)")) == ["A1"]
  expect tab.is_visible("Pause")
}

test "a shortcut for watching does its job and changes no plan, wherever the focus is" {
  set_time_limit(120s)
  control = each(
    "Chalk shelf A1",
    "Add Lift",
    "Remove every card",
    "Question on card 1",
    "Leave block",
    "Steps into this morning",
    css("[role=tree]"),
    css(".seasons [aria-selected=true]"),
  )
  tab = open_puzzle(3)
  add(tab, "If, Lift")
  saved = saved_text(tab)
  for modifier in ["ctrl", "meta"] {
    tab.press_in(control, "{modifier}+shift+right")
    expect caption(tab) == "Day 1 of 14 If a wheel is here? Yes."
    tab.press_in(control, "{modifier}+shift+left")
    expect caption(tab).starts_with("Day 1 of 14 Morning.")
    tab.press_in(control, "{modifier}+enter")
    expect tab.is_visible("Pause")
    expect saved_text(tab) == saved
    tab.click("Day 1")
  }
}
