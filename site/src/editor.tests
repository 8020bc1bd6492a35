import test_tabs { BrowserTab, css, open_tab, wait }
import ./driver { add, caption, open_puzzle, outline, pick_puzzle, row, step }

with test_tabs

fn inside_block(tab: BrowserTab) -> List<Text> { tab.texts(css("[aria-level='2'] .card-title")) }

test "cards go into a new block until the player leaves it" {
  tab = open_puzzle(2)
  add(tab, "Lift, Repeat until, Right")
  tab.click("Leave block")
  add(tab, "Put")
  expect outline(tab) == "Lift, Repeat until, Right, Put, Next card"
  expect inside_block(tab) == ["Right"]
  expect tab.texts(css(".tally")) == ["4 cards · par 9"]
}

test "a card can go after any other, or first" {
  tab = open_puzzle(2)
  add(tab, "Lift, Put")
  tab.click(row("Lift"))
  add(tab, "Turn")
  tab.click("Every morning, from the hatch")
  add(tab, "Left")
  expect outline(tab) == "Left, Next card, Lift, Turn, Put"
}

test "a removed card leaves the cursor in its place" {
  tab = open_puzzle(2)
  add(tab, "Lift, Wash, Put")
  tab.hover(row("Wash"))
  tab.click("Remove Wash")
  expect outline(tab) == "Lift, Next card, Put"
}

test "a card can be dragged into a block" {
  tab = open_puzzle(2)
  add(tab, "Lift, If, Turn")
  tab.click("Leave block")
  tab.drag(row("Lift"), row("If"))
  expect inside_block(tab) == ["Turn", "Lift"]
}

test "the keys move the same card again and again" {
  tab = open_puzzle(2)
  add(tab, "Lift, Turn, Wash, Put")
  tab.click(row("Wash"))
  tab.press("alt+shift+up")
  tab.press("alt+shift+up")
  expect outline(tab) == "Wash, Lift, Turn, Next card, Put"
  for _ in 0..4 { tab.press("alt+shift+down") }
  expect outline(tab) == "Lift, Turn, Next card, Put, Wash"
}

test "the cart asks the question that was picked, and its card lights up" {
  tab = open_puzzle(2)
  add(tab, "If, Right, Otherwise, Lift")
  tab.type("Question on card 1", "no wheel is here")
  step(tab, 1)
  expect caption(tab) == "Day 1 of 12 If no wheel is here? No."
  step(tab, 1)
  expect tab.texts(css(".playing .card-title")) == ["Lift"]
  expect not tab.is_visible("needs an If above it")
}

test "an Otherwise with no If says so" {
  tab = open_puzzle(2)
  add(tab, "Lift, Otherwise")
  expect tab.is_visible("needs an If above it")
}

test "a change in the middle of a run starts the season over" {
  tab = open_tab("/")
  tab.click("Run the season")
  wait(2s)
  add(tab, "Left")
  wait(1s)
  expect caption(tab).starts_with("Day 1 of 8 Morning.")
}

test "each season keeps its own routine through a reload" {
  tab = open_puzzle(2)
  add(tab, "Lift, Turn")
  pick_puzzle(tab, 3)
  add(tab, "Wash")
  tab.reload()
  expect outline(tab) == "Wash, Next card"
  pick_puzzle(tab, 2)
  expect outline(tab) == "Lift, Turn, Next card"
}

test "two tabs that edit by turns lose nothing" {
  (first, second) = (open_puzzle(2), open_puzzle(2))
  add(first, "Lift")
  add(second, "Turn")
  pick_puzzle(second, 3)
  add(second, "Wash")
  add(first, "Right")
  pick_puzzle(second, 2)
  expect outline(second) == "Lift, Turn, Right, Next card"
}

test "the cursor stays in view as a routine grows" {
  set_time_limit(120s)
  tab = open_puzzle(2)
  for _ in 0..30 { add(tab, "Left") }
  expect tab.bounding_box(css(".cursor")).y < tab.bounding_box(css(".advice")).y
}

test "a shelf goes through the marks and back to bare, by click or by key" {
  tab = open_puzzle(5)
  tab.click("Chalk shelf B2")
  expect tab.texts(css(".shelf:has(.mark-ring)")) == ["B2"]
  tab.click("Chalk shelf B2, which has a ring")
  tab.press_in("Chalk shelf B2, which has a triangle", "enter")
  tab.press_in("Chalk shelf B2, which has a star", "space")
  expect tab.count(css(".mark")) == 0
  tab.click("Undo")
  tab.reload()
  expect tab.texts(css(".shelf:has(.mark-star)")) == ["B2"]
}

test "the cart reads the chalk" {
  tab = open_puzzle(3)
  tab.click("Chalk shelf A1")
  add(tab, "Right, If")
  tab.type("Question on card 2", "at a chalk ring")
  step(tab, 2)
  expect caption(tab) == "Day 1 of 14 If at a chalk ring? Yes."
}

test "stepping brings the card that's played into view" {
  set_time_limit(120s)
  tab = open_puzzle(2)
  for _ in 0..30 { add(tab, "Left") }
  step(tab, 1)
  expect caption(tab) == "Day 1 of 12 Can't go any further left."
  expect tab.bounding_box(css(".playing")).y > tab.bounding_box(css(".dawn")).y
}

test "the arrow keys change a question, and stay out of the tree" {
  tab = open_puzzle(2)
  add(tab, "If, Turn")
  tab.press_in("Question on card 1", "down")
  expect tab.value("Question on card 1") == "holding a wheel"
  expect tab.is_focused("Question on card 1") and outline(tab) == "If, Turn, Next card"
}

test "the cursor isn't offered for removal" {
  tab = open_puzzle(2)
  tab.hover(row("Next card"))
  expect tab.count(css(".routine [aria-label^=Remove]")) == 0
}

test "every Remove button removes a card, and leaves the keys in the routine" {
  tab = open_puzzle(2)
  add(tab, "Lift, If, Turn")
  title = each("Lift", "If", "Turn", "Next card")
  tab.click(row(title))
  button = css(".tree-row:hover [aria-label^=Remove]")
  tab.hover(row(title))
  if title == "Next card" and tab.count(button) == 0 { return }
  tab.press_in(button, "enter")
  expect tab.count(css(".routine .command")) == if title == "If" { 1 } else { 2 }
  expect tab.count(css(".routine:focus-within")) == 1
}

test "the Left key doesn't hide a block's cards" {
  tab = open_puzzle(2)
  add(tab, "If, Turn")
  tab.click(row("If"))
  tab.press("left")
  expect outline(tab) == "If, Next card, Turn"
}

test "no key hides a card, whichever row it's pressed on" {
  set_time_limit(120s)
  tab = open_puzzle(2)
  add(tab, "Repeat until, If, Turn")
  for key in ["left", "shift+left", "right", "enter", "space", "-", "*"] {
    tab.press_in(css("[role=tree]"), "home")
    for _ in 0..4 {
      tab.press(key)
      expect tab.count(css(".routine .card-title")) == 4
      tab.press("down")
    }
  }
}

test "the warning on a nested Otherwise stays on its own line" {
  tab = open_puzzle(2)
  add(tab, "If, If, If, If, If, Repeat until, Otherwise")
  expect tab.bounding_box(css(".stray")).height < tab.bounding_box(css(".cursor")).height
}

test "at any depth, a card's words stay inside it, and it can be removed" {
  set_time_limit(120s)
  tab = open_puzzle(2)
  for _ in 0..6 { add(tab, "If, Repeat until, Otherwise") }
  add(tab, "Wash")
  for width in [1280, 390] {
    tab.resize(width, 800)
    expect not tab.overflows_horizontally(css(".routine :is(.command, .cursor), html"))
    height = tab.bounding_box(css(".cursor")).height
    for words in tab.bounding_boxes(css(".routine :is(.command, .cursor) > *")) {
      expect words.height <= height
    }
  }

  tab.hover(row("Wash"))
  tab.click("Remove Wash")
  expect tab.texts(css(".tally")) == ["18 cards · par 9"]
}

test "removing every card leaves the chalk" {
  tab = open_puzzle(3)
  tab.click("Chalk shelf A2")
  add(tab, "Lift")
  tab.click("Remove every card")
  expect outline(tab) == "Next card" and tab.texts(css(".shelf:has(.mark-ring)")) == ["A2"]
}
