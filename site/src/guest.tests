// Following a link.
import codec
import test_tabs { BrowserTab, css, open_tab, wait }
import ./design { Sketch, first_design }
import ./driver {
  add, build_sweep, guest, load_solution, my_cave, open_puzzle, outline, pick_puzzle, shelves,
  stars_on_tab, tally, taste,
}
import ./link
import ./samples { followed_by, sweep, swept }
import ./saves { open_with, overwrite, saved_text }

with test_tabs

fn first_link() -> Text { "/#{link.write(first_design, sweep)}" }

fn other_link() -> Text {
  "/#{link.write(Sketch { ..first_design, title: "Other", days: 12 }, followed_by(sweep, "Left"))}"
}

fn title(tab: BrowserTab) -> Text { tab.texts(css(".brief h2"))[0] }

fn notices(tab: BrowserTab) -> List<Text> { tab.texts(css(".toast")) }

test "a link opens its cave as Guest, where only the player's own routine earns stars" {
  set_time_limit(120s)
  tab = open_tab(first_link())
  expect tab.texts(css(".cave-name")) == ["My cave", "Guest"]
  expect tab.texts(css("[role=tab][aria-selected=true]")) == ["Guest"]
  expect shelves(tab) == "A1 A2 A3" and tally(tab) == "0 cards · par 10"
  expect tab.texts(css(".tools button")) == ["Hint", "Rules"]
  load_solution(tab)
  expect tab.texts(css(".practice strong")) == ["This is the sender's solution."]
  expect taste(tab) == ("100", 3) and stars_on_tab(tab, guest) == "0 of 3 stars"
  tab.click("Back to my routine")
  build_sweep(tab)
  expect taste(tab) == ("100", 3) and stars_on_tab(tab, guest) == "3 of 3 stars"
  pick_puzzle(tab, my_cave)
  expect tally(tab) == "0 cards · no par" and stars_on_tab(tab, my_cave) == "0 of 3 stars"
}

test "a reload returns to whichever tab was open" {
  tab = open_tab(first_link())
  expect tab.address() == "/"
  tab.reload()
  expect tally(tab) == "0 cards · par 10"
  pick_puzzle(tab, 2)
  tab.reload()
  expect title(tab) == "Season 2 The Long Row"
  pick_puzzle(tab, guest)
  tab.reload()
  expect tally(tab) == "0 cards · par 10"
}

test "each link keeps its own work, and a bad one changes nothing" {
  set_time_limit(120s)
  tab = open_tab(first_link())
  build_sweep(tab)
  tab.click("Chalk shelf A2")
  _ = taste(tab)
  tab.visit(other_link())
  expect title(tab) == "Other" and tally(tab) == "0 cards · par 11" and tab.is_disabled("Undo")
  expect stars_on_tab(tab, guest) == "0 of 3 stars" and tab.count(css(".mark")) == 0
  add(tab, "Lift")
  tab.visit(first_link())
  expect tab.texts(css(".shelf:has(.mark)")) == ["A2"] and notices(tab) == []

  saved = saved_text(tab)
  letter =
    codec.from_base64_exact(first_link().bytes[2..], codec.base64_url_safe) else panic("no code")
  bad_links: List<(Text, Text)> = [
    (first_link().first_bytes(first_link().size - 10), "couldn't be read"),
    ("/#{codec.base64_url(letter.replace("turn", "wash"))}", "solution neglects a wheel"),
    ("/#{codec.base64_url(letter.replace("[3]", "[9]"))}", "A tier has 1 to 8 shelves."),
    ("/#%E0%zz", "couldn't be read"),
  ]
  for (address, reason) in bad_links {
    tab.visit(address)
    wait(1s)
    expect notices(tab).size == 1 and notices(tab)[0].contains(reason)
    expect tally(tab) == "10 cards · par 10" and stars_on_tab(tab, guest) == "3 of 3 stars"
    expect saved_text(tab) == saved
  }

  tab.visit(other_link())
  wait(1s)
  expect outline(tab) == "Lift, Next card" and notices(tab) == []
}

test "a bad link in a fresh browser adds no tab, and saves nothing" {
  tab = open_tab("/#nonsense")
  expect tab.is_visible("That link couldn't be read. It may have been cut short.")
  expect tab.count(css(".seasons [role=tab]")) == 9 and saved_text(tab) is none
}

test "a guest's par never changes, even for a shorter routine" {
  set_time_limit(120s)
  tab = open_tab(other_link())
  build_sweep(tab)
  expect taste(tab) == ("100", 3) and tally(tab) == "10 cards · par 11"
}

test "a link to the player's own cave is a cave apart" {
  tab = open_with(swept())
  tab.visit(first_link())
  expect tally(tab) == "0 cards · par 10" and stars_on_tab(tab, guest) == "0 of 3 stars"
  add(tab, "Lift")
  pick_puzzle(tab, my_cave)
  expect tally(tab) == "10 cards · par 10" and stars_on_tab(tab, my_cave) == "3 of 3 stars"
}

test "a link in a page that's open ends its practice and its dialog, and doesn't load it again" {
  set_time_limit(120s)
  tab = open_puzzle(2)
  add(tab, "Lift")
  for address in [first_link(), other_link()] {
    load_solution(tab)
    tab.click("Hint")
    tab.visit(address)
    expect outline(tab) == "Next card" and tab.count(css(".practice, dialog")) == 0
  }

  load_solution(tab)
  tab.visit(other_link())
  expect outline(tab) == "Next card" and tab.count(css(".practice")) == 0
  pick_puzzle(tab, 2)
  expect outline(tab) == "Lift, Next card" and not tab.is_disabled("Undo")
}

test "Guest follows a link that's opened in another tab" {
  tab = open_tab(first_link())
  load_solution(tab)
  _ = open_tab(other_link())
  expect title(tab) == "Other" and tally(tab) == "0 cards · par 11"
}

test "a tab that missed another's link saves its edit under the link that it showed" {
  set_time_limit(120s)
  tab = open_tab(first_link())
  elsewhere = open_tab(other_link(), browser: "other")
  overwrite(tab, saved_text(elsewhere), is_heard: false)
  add(tab, "Lift")
  expect title(tab) == "Other" and outline(tab) == "Next card"
  tab.visit(first_link())
  expect outline(tab) == "Lift, Next card"
}

test "Guest goes away if the save is cleared" {
  tab = open_tab(first_link())
  overwrite(tab, none)
  expect title(tab) == "Season 1 First Curds" and tab.count(css(".seasons [role=tab]")) == 9
}
