import test_tabs { BrowserTab, css, open_tab, wait }
import ./driver { add, caption, open_puzzle, open_solved, pick_puzzle, step }

with test_tabs

test "stepping tells what each card does" {
  tab = open_tab("/")
  expect caption(tab) == "Day 1 of 8 Morning. New at the hatch: Agathe the Chèvre."
  step(tab, 1)
  expect caption(tab) == "Day 1 of 8 Lifts Agathe."
  step(tab, 4)
  expect caption(tab) == "Day 1 of 8 Ships Agathe at age 0."
  expect tab.texts(css(".load")) == ["1"]
  tab.click("Step back")
  expect caption(tab) == "Day 1 of 8 Moves right."
  expect tab.texts(css(".load")) == ["0"]
}

fn is_drawn_at(tab: BrowserTab, selector: Str, place: Str) -> Bool {
  (tab.attribute(css(selector), "style") else "").contains("translate: {place}")
}

test "the cart and its wheel are drawn where they are" {
  tab = open_tab("/")
  expect is_drawn_at(tab, ".cart", "0px") and is_drawn_at(tab, ".wheel", "0px -84px")
  step(tab, 3)
  expect is_drawn_at(tab, ".cart", "200px") and is_drawn_at(tab, ".wheel", "200px -128px")
}

test "a season can be paused, and carries on from there" {
  tab = open_tab("/")
  tab.click("Slow")
  tab.click("Run the season")
  wait(700ms)
  tab.click("Pause")
  wait(5s)
  expect caption(tab) == "Day 1 of 8 Lifts Agathe."
  tab.click("Flying")
  tab.click("Carry on")
  wait(3s)
  expect caption(tab).starts_with("Day 8 of 8 The routine is over.")
  expect tab.texts(css(".load")) == ["6"]
}

test "the calendar shows the deliveries, and goes to any morning" {
  tab = open_puzzle(8)
  expect tab.attribute("Day 3", "data-tip") == "Delivery: Taleggio, Brie"
  expect tab.attribute("Day 12", "data-tip") == "No delivery"
  tab.click("Day 5")
  expect caption(tab) == "Day 5 of 14 Morning. New at the hatch: Jules the Tomme."
  expect tab.texts(css(".wheel")) == ["4", "4", "4", "3", "3", "2", "2", "1", "1", "0"]
  expect tab.texts(css(".wheel.ripe")) == ["3"] and tab.texts(css(".wheel.overripe")) == ["4"]
}

test "changing season stops the one that's running" {
  tab = open_tab("/")
  tab.click("Run the season")
  wait(6s)
  pick_puzzle(tab, 2)
  wait(2s)
  expect caption(tab) == "Day 1 of 12 Morning. New at the hatch: Agathe the Tomme."
}

test "the slider runs through one morning" {
  tab = open_tab("/")
  tab.click("Day 4")
  tab.type("Steps into this morning", "1")
  expect caption(tab) == "Day 4 of 8 Can't lift: there's no wheel here."
  tab.press_in("Steps into this morning", "end")
  expect caption(tab).starts_with("Day 4 of 8 The routine is over.")
  step(tab, 1)
  expect tab.value("Steps into this morning") == "0"
}

test "the gripper and a shelved wheel are drawn on the upper tier" {
  tab = open_solved(7)
  step(tab, 6)
  expect caption(tab) == "Day 1 of 19 Puts Agathe on shelf B2."
  expect is_drawn_at(tab, ".arm", "0px -192px")
  expect is_drawn_at(tab, ".cart + .wheel", "200px -192px")
}

fn waiting(tab: BrowserTab) -> List<Text> { tab.texts(css(".picture .waiting")) }

test "the picture says how long the line at the hatch is" {
  tab = open_puzzle(8)
  tab.resize(each(1280, 390), 800)
  for (day, count) in [(1, 3), (3, 7), (14, 25)] {
    tab.click("Day {day}")
    expect waiting(tab) == ["{count} waiting"]
  }
}

test "a wheel on the cart isn't waiting, until the cart brings it home" {
  tab = open_puzzle(8)
  add(tab, "Lift")
  for count in [3, 2, 3] {
    expect waiting(tab) == ["{count} waiting"]
    step(tab, 1)
  }
}

const on_the_belt = ".wheel:is([style*='translate: 0px -84px'], [style*='translate: -'])"

test "after every step, two or more wheels on the belt are counted, and fewer aren't" {
  set_time_limit(120s)
  tab = open_puzzle(6)
  add(tab, "Lift, Right, Put")
  var counts = Set<Int>()
  for _ in 0..25 {
    count = tab.count(css(on_the_belt))
    expect waiting(tab) == if count >= 2 { ["{count} waiting"] } else { [] }
    counts.add(count)
    step(tab, 1)
  }

  expect counts == Set.of([0, 1, 2, 3, 4])
}

test "in every cave and at every width, the count is large enough to read, and isn't cut off" {
  set_time_limit(120s)
  tab = open_puzzle(1)
  tab.click("Remove every card")
  for number in 1..=8 {
    pick_puzzle(tab, number)
    tab.click(css(".calendar .day:last-child"))
    for width in [320, 390, 740, 930, 1280] {
      tab.resize(width, 800)
      expect waiting(tab).size == 1
      (words, stage) = (tab.bounding_box(css(".waiting")), tab.bounding_box(css(".stage")))
      expect words.height >= 13.0 and words.x >= stage.x
      expect words.y + words.height <= tab.bounding_box(css(".caption")).y
    }
  }
}

// What each of the next steps says, after its "Day 1 of 8".
fn next_steps(tab: BrowserTab, count: Int) -> List<Text> {
  var said = List<Text>()
  for _ in 0..count {
    step(tab, 1)
    said += tab.texts(css(".caption span"))
  }

  said
}

test "a card that can't be done says why, and Back to the start returns to the first morning" {
  set_time_limit(120s)
  tab = open_puzzle(1)
  tab.click("Remove every card")
  add(tab, "Turn, Lift, Lift, Put, Right, Put")
  expect next_steps(tab, 7) == [
    "Can't turn: it's holding nothing.",
    "Lifts Agathe.",
    "Can't lift: it's already holding a wheel.",
    "Can't put: there's no shelf here.",
    "Moves right.",
    "Puts Agathe on shelf A1.",
    "The routine is over. The cart rolls home and forgets everything.",
  ]

  tab.click("Day 2")
  expect next_steps(tab, 7)[5..] == [
    "Can't put: this shelf is taken.",
    "The routine is over. The cart rolls home, leaves Basile at the hatch and forgets everything.",
  ]

  tab.click("Back to the start")
  expect caption(tab).starts_with("Day 1 of 8 Morning.") and tab.is_disabled("Back to the start")
}

test "stepping tells of a skipped Otherwise, and of a flat battery" {
  set_time_limit(120s)
  tab = open_puzzle(2)
  add(tab, "Lift, If, Turn, Otherwise, Wash")
  tab.type("Question on card 2", "holding a wheel")
  expect next_steps(tab, 4)[2..] == ["Turns Agathe.", "Skips the Otherwise."]

  tab.click("Remove every card")
  add(tab, "Lift, Repeat until")
  tab.press_in("Steps into this morning", "end")
  expect tab.value("Steps into this morning") == "601"
  expect caption(tab)
    == "Day 1 of 12 The battery has run flat! "
      + "The cart rolls home, leaves Agathe at the hatch and forgets everything."
}
