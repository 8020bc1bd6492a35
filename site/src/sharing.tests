import test_tabs { BrowserTab, css, open_tab }
import ./driver {
  add, build_sweep, load_solution, my_cave, open_puzzle, pick_puzzle, redesign, shelves, tally,
  taste,
}
import ./samples { swept }
import ./saves { open_with }

with test_tabs

fn shared_link(tab: BrowserTab) -> Text {
  tab.click("Share")
  address = tab.value("Link")
  tab.click("Copy link")
  expect tab.copied() == address and tab.is_visible("Copied.")
  tab.click("Close")
  address
}

// A test's tab is given an address without its site.
fn open_elsewhere(address: Str) -> BrowserTab {
  expect address.starts_with("http")
  (_, some(code)) = address.cut_text("/#") else panic("the link has no code")
  open_tab("/#{code}", browser: "friend")
}

test "Share is on offer only while My cave has a solution, and its link outlasts a redesign" {
  set_time_limit(120s)
  tab = open_puzzle(my_cave)
  expect tab.is_disabled("Share")
  build_sweep(tab)
  expect tab.is_disabled("Share")
  _ = taste(tab)
  address = shared_link(tab)
  redesign(tab, () => tab.type("Tier A", "4 shelves"))
  expect tab.is_disabled("Share")
  pick_puzzle(tab, 8)
  expect not tab.is_visible("Share") and not tab.is_visible("Design")

  friend = open_elsewhere(address)
  expect shelves(friend) == "A1 A2 A3" and tally(friend) == "0 cards · par 10"
}

test "the link holds the solution and the title, and not the cards that are showing" {
  set_time_limit(120s)
  tab = open_with(swept())
  address = shared_link(tab)
  add(tab, "Wash")
  expect shared_link(tab) == address
  load_solution(tab)
  add(tab, "Wash")
  expect shared_link(tab) == address
  redesign(tab, () => tab.type("Title", "Chez <b>Zoé</b> & co"))
  expect open_elsewhere(shared_link(tab)).texts(css(".brief h2")) == ["Chez <b>Zoé</b> & co"]
}

test "the link is taken away if another tab redesigns the cave" {
  (tab, designer) = (open_with(swept()), open_tab("/"))
  tab.click("Share")
  expect tab.is_visible("Copy link")
  redesign(designer, () => designer.type("Days", "9"))
  expect not tab.is_visible("Copy link") and tab.is_disabled("Share")
}
