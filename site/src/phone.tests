// The routine's panel under a finger. A test's own `tap` scrolls to its target, even where a person
// couldn't, so these swipe and tap at points on the screen.
import random { Rng }
import test_tabs { BoundingBox, BrowserTab, css, open_blank_tab, wait }
import ./almanac { seasons }
import ./driver { card, load_solution, outline, pick_puzzle, tally }
import ./samples { solution_of }
import ./saves { overwrite }

with test_tabs

data Phone { tab: BrowserTab, width: F64, height: F64 }

fn open_phone(size: (Int, Int), season: Int) -> Phone {
  tab = open_blank_tab()
  tab.add_touch_screen()
  tab.resize(size.0, size.1)
  tab.visit("/")
  pick_puzzle(tab, season)
  Phone { tab, width: F64(size.0), height: F64(size.1) }
}

// Starts at one end of the span of heights. A finger moves a little way before anything scrolls.
fn Phone.swipe(self, x: F64, span: (F64, F64), down_by: F64) {
  (from, slack) = if down_by < 0.0 { (span.1 - 5.0, -20.0) } else { (span.0 + 5.0, 20.0) }
  to = (from + down_by + slack).clamp(1.0, @height - 1.0)
  page = @tab.bounding_box(css("main"))
  @tab.finger_down(css("main"), x - page.x, from - page.y)
  @tab.finger_move(css("main"), x - page.x, to - page.y)
  @tab.finger_up()
}

fn Phone.swipe_page(self, down_by: F64) { @swipe(3.0, (0.0, @height), down_by) }

fn middle_of(box: BoundingBox) -> (F64, F64) { (box.x + box.width / 2.0, box.y + box.height / 2.0) }

fn Phone.tap_at(self, spot: (F64, F64)) {
  page = @tab.bounding_box(css("main"))
  @tab.finger_down(css("main"), spot.0 - page.x, spot.1 - page.y)
  @tab.finger_up()
  wait(1s)
}

// The top and bottom of the part of the screen where this box shows what's in it.
fn Phone.shown_part(self, frame: Str) -> (F64, F64) {
  (box, panel) = (@tab.bounding_box(css(frame)), @tab.bounding_box(css(".editor")))
  (max(0.0, max(box.y, panel.y)), min(@height, min(box.y + box.height, panel.y + panel.height)))
}

// How far down a box has to move to lie between these two heights.
fn shortfall(box: BoundingBox, span: (F64, F64)) -> F64 {
  if box.y < span.0 - 0.5 { return span.0 - box.y }
  if box.y + box.height > span.1 + 0.5 { span.1 - box.y - box.height } else { 0.0 }
}

// Swipes beside the panel until all of the target is on the screen and inside the panel.
fn Phone.swipe_to(self, target: Str) -> Bool {
  for _ in 0..8 {
    box = @tab.bounding_box(target)
    if shortfall(box, @shown_part(".editor")) == 0.0 { return true }
    @swipe_page(shortfall(box, (0.0, @height)))
  }

  false
}

// The same for a row of the routine, counted from 0. Only those near the routine's view are drawn.
fn Phone.swipe_to_row(self, position: Int) -> Bool {
  if not @swipe_to(css(".routine")) { return false }
  (row, shown) =
    (css("[data-position='{position}'] :is(.command, .cursor)"), @shown_part(".routine"))
  x = middle_of(@tab.bounding_box(css(".routine"))).0
  for _ in 0..20 {
    far = if position == 0 { 300.0 } else { -300.0 }
    distance = if @tab.count(row) == 0 { far } else { shortfall(@tab.bounding_box(row), shown) }
    if distance == 0.0 { return true }
    @swipe(x, shown, distance)
  }

  false
}

fn Phone.swipe_and_tap(self, target: Str) {
  expect @swipe_to(target)
  @tap_at(middle_of(@tab.bounding_box(target)))
}

test "on a sideways phone, season 1's cards and buttons can be reached, before and after edits" {
  set_time_limit(120s)
  phone = open_phone(each((932, 370), (932, 430), (844, 340), (568, 320)), 1)
  for position in 0..5 { expect phone.swipe_to_row(position) }
  for button in ["Add Lift", "Add Right", "Undo"] { phone.swipe_and_tap(button) }
  expect outline(phone.tab) == "Lift, Right, Right, Right, Put, Lift, Next card"
  for target in [css(".tally"), "Redo", "Remove every card"] { expect phone.swipe_to(target) }
}

test "on a sideways phone, both ends of a long solution can be reached, and so can the way back" {
  set_time_limit(120s)
  phone = open_phone(each((844, 340), (844, 390), (915, 412)), 8)
  load_solution(phone.tab)
  phone.swipe_and_tap("Add Lift")
  cards = solution_of(seasons[7]).routine.lines.size
  expect tally(phone.tab) == "{cards + 1} cards · par {cards}"
  expect phone.swipe_to_row(0) and phone.swipe_to_row(cards)
  expect phone.swipe_to("Undo") and phone.swipe_to("Back to my routine")
}

// The panel's own buttons, and not those on the routine's rows.
const panel_buttons = ".editor button:not(.routine *)"

// Nothing is cut off by the panel's edges, and swiping brings both its ends and the routine to
// view.
fn Phone.can_reach_all(self) -> Bool {
  panel = @tab.bounding_box(css(".editor"))
  parts = @tab.bounding_boxes(css("{panel_buttons}, .tally, .routine, .advice"))
  parts.all(box => shortfall(box, (panel.y, panel.y + panel.height)) == 0.0)
    and parts.all(box => box.x >= panel.x and box.x + box.width <= panel.x + panel.width)
    and not @tab.overflows_horizontally(css("html"))
    and @swipe_to(css(".advice"))
    and @swipe_to_row(0)
    and @swipe_to(css(".editor > :first-child"))
}

test "in any window from 320 by 320, all of the panel can be reached, before and after an edit" {
  set_time_limit(120s)
  (width, season) = (each(320, 568, 927, 928, 1400), each(1, 8))
  var rng = random.new(width + season), phone = open_phone((width, 320), season)
  if season == 8 { load_solution(phone.tab) }
  for height in [320, 321 + rng.below(200), 521 + rng.below(300)] {
    phone.tab.resize(width, height)
    phone.height = F64(height)
    expect phone.can_reach_all()
    phone.swipe_and_tap("Add If")
    expect phone.can_reach_all()
  }
}

fn Phone.shows_cursor(self) -> Bool {
  (cursor, frame) = (@tab.bounding_box(css(".cursor")), @tab.bounding_box(css(".routine")))
  shortfall(cursor, @shown_part(".routine")) == 0.0
    and frame.x - 0.5 <= cursor.x
    and cursor.x + cursor.width <= frame.x + frame.width + 0.5
}

fn Phone.scroll_to_bottom(self) {
  for _ in 0..4 { @swipe_page(-@height) }
}

// Taps where the button is now, however it moves.
fn Phone.tap_in_place(self, button: Str, times: Int) {
  spot = middle_of(@tab.bounding_box(button))
  for _ in 0..times { @tap_at(spot) }
}

test "on an upright phone, three taps on one spot add three Rights, and the cursor stays in view" {
  set_time_limit(120s)
  phone = open_phone(each((390, 800), (390, 844), (768, 1024)), 1)
  phone.scroll_to_bottom()
  phone.tap_in_place("Add Right", 3)
  expect outline(phone.tab) == "Lift, Right, Right, Right, Put, Right, Right, Right, Next card"
  expect phone.shows_cursor()
}

test "on an upright phone, Right, Undo and Redo each stay under a finger" {
  set_time_limit(120s)
  phone = open_phone((390, 800), 2)
  phone.scroll_to_bottom()
  for (button, taps, cards) in [("Add Right", 12, 12), ("Undo", 5, 7), ("Redo", 2, 9)] {
    phone.tap_in_place(button, taps)
    expect outline(phone.tab) == "{"Right, ".repeat(cards)}Next card"
  }
}

test "the cursor stays in view however deep in blocks it goes, and when it comes out again" {
  set_time_limit(120s)
  phone = open_phone((390, 800), 2)
  phone.scroll_to_bottom()
  phone.tap_in_place("Add If", 18)
  expect phone.shows_cursor()
  phone.swipe_and_tap("Every morning, from the hatch")
  phone.tap_in_place("Add Lift", 1)
  expect phone.shows_cursor()
}

type Start = top | tray_in_view | bottom

test "wherever the page is scrolled, no added card, Undo or Redo moves a button" {
  set_time_limit(120s)
  size = each((320, 568), (390, 800), (768, 1024), (844, 340), (932, 370), (1024, 600))
  var rng = random.new(size.0)
  for start in Start.all {
    // An edit ends the following of a wheel, which takes a line out from above the panel.
    phone = open_phone(size, 1)
    phone.tab.click("Go to the tasting")
    phone.tab.click(css("{card(1)} .diary-day:first-of-type"))
    for _ in 0..3 { phone.swipe_page(phone.height) }
    if start == :tray_in_view { expect phone.swipe_to(css(".tray")) }
    if start == :bottom { phone.scroll_to_bottom() }
    phone.expect_still_buttons(edit rng)
    overwrite(phone.tab, none)
    phone.tab.close()
  }
}

// Taps Undo, Redo and the cards at random, if they're on the screen.
fn Phone.expect_still_buttons(self, edit rng: Rng) {
  buttons = @tab.bounding_boxes(css(panel_buttons))
  is_whole = shortfall(@tab.bounding_box(css(".editor")), (0.0, @height)) == 0.0
  for _ in 0..10 {
    label = ["Undo", "Redo", "Add Left", "Add Right", "Add Put"][rng.below(5)]
    box = @tab.bounding_box(label)
    if shortfall(box, (0.0, @height)) != 0.0 { continue }
    @tap_at(middle_of(box))
    expect @tab.bounding_boxes(css(panel_buttons)) == buttons
    if is_whole and label.starts_with("Add") { expect @shows_cursor() }
  }
}

test "in a short window, stepping leaves the page where it is" {
  set_time_limit(120s)
  phone = open_phone(each((932, 370), (1024, 520)), 8)
  load_solution(phone.tab)
  page = phone.tab.bounding_box(css("main"))
  for _ in 0..8 { phone.tab.press("ctrl+shift+right") }
  expect phone.tab.count(css(".playing")) == 1 and phone.tab.bounding_box(css("main")).y == page.y
}
