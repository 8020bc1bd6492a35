// Steps that the page tests share.
import test_tabs { BrowserTab, css, open_tab, wait }

pub fn open_puzzle(number: Int) -> BrowserTab {
  tab = open_tab("/")
  pick_puzzle(tab, number)
  tab
}

pub fn pick_puzzle(tab: BrowserTab, number: Int) {
  tab.click(css(".seasons [role=tab]:nth-child({number})"))
}

pub fn stars_on_tab(tab: BrowserTab, number: Int) -> Text? {
  tab.attribute(css(".seasons [role=tab]:nth-child({number}) .stars"), "aria-label")
}

pub fn step(tab: BrowserTab, times: Int) {
  for _ in 0..times { tab.click("Step forward") }
}

pub fn caption(tab: BrowserTab) -> Text { tab.texts(css(".caption"))[0] }

// Takes the cards' titles, as in "Lift, Right".
pub fn add(tab: BrowserTab, titles: Str) {
  for title in titles.split(',') { tab.click("Add {title.trim()}") }
}

pub fn outline(tab: BrowserTab) -> Text { tab.texts(css(".routine .card-title")).join(", ") }

pub fn row(title: Str) -> Text { css(".routine .card-title", text: title) }

pub fn load_solution(tab: BrowserTab) {
  tab.click("Hint")
  tab.click("Load a solution")
}

pub fn open_solved(number: Int) -> BrowserTab {
  tab = open_puzzle(number)
  load_solution(tab)
  tab
}

// The window has to be 800 high.
pub fn is_above_fold(tab: BrowserTab, target: Str) -> Bool {
  box = tab.bounding_box(target)
  box.y >= 0.0 and box.y + box.height <= 800.0
}

// The numbers of the puzzles that follow the seasons.
pub const my_cave = 9
pub const guest = 10

pub fn tally(tab: BrowserTab) -> Text { tab.texts(css(".tally"))[0] }

pub fn shelves(tab: BrowserTab) -> Text { tab.texts(css(".stage .shelf-name")).join(" ") }

// These ten cards solve the first design. The cursor is left after them, outside every block.
pub fn build_sweep(tab: BrowserTab) {
  add(tab, "Repeat until, Right")
  tab.click("Leave block")
  add(tab, "Repeat until, Left, Lift, If, Turn")
  tab.click("Leave block")
  add(tab, "Right, Put, Left")
  tab.click("Leave block")
  tab.type("Question on card 3", "at the hatch")
  tab.type("Question on card 6", "not at the hatch")
}

// Returns the average and the stars that the report gave.
pub fn taste(tab: BrowserTab) -> (Text, Int) {
  tab.click("Go to the tasting")
  verdict = (tab.texts(css(".average"))[0], tab.count(css(".met")))
  tab.click("Back to the cave")
  verdict
}

// A selector for one of the report's cards, counted from 1.
pub fn card(number: Int) -> Text { ".travels:nth-of-type({number})" }

// Every wheel that's named in a card's heading or in its list, card by card.
pub fn names_on_cards(tab: BrowserTab) -> List<Text> {
  tab.texts(css(".travels:not(:has(.names)) h3, .names [role=tab]")).map(it => Text(it.cut(' ').0))
}

// Chooses the wheel if it shares a card, and returns a selector for its card.
pub fn show_travels(tab: BrowserTab, name: Str) -> Text {
  for number in 1..=tab.count(css(".travels")) {
    labels = tab.texts(css("{card(number)} .names [role=tab]"))
    if labels.first_where(it => it.starts_with("{name} (")) is some(label) {
      tab.click(label)
      return card(number)
    }
  }

  "[aria-label='The travels of {name}']"
}

// The table draws only the rows that are in view, so this scrolls through it.
pub fn names_in_ledger(tab: BrowserTab) -> Set<Text> {
  var names = Set<Text>()
  for _ in 0..10 {
    for title in tab.texts(css(".ledger tbody td:first-child")) { names.add(title.cut(' ').0) }
    tab.scroll_by(css(".findings"), 0.0, 450.0)
    wait(200ms)
  }

  names
}

// Makes the changes in the design form, and presses Apply.
pub fn redesign(tab: BrowserTab, fill_in: fn()) {
  tab.click("Design")
  fill_in()
  tab.click("Apply")
}
