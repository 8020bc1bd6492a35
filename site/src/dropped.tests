// A change that's dropped because of another tab is told of, and no other is.
import test_tabs { BrowserTab, css, open_tab, wait }
import ./driver { add, is_told_of_drop, open_season, outline, pick_season }

with test_tabs

// This tab adds Lift, another changes it to Wash, and this one adds Put.
fn add_after_other_tab(is_heard: Bool) -> BrowserTab {
  tab = open_season(3)
  add(tab, "Lift")
  washed = tab.stored(:local, "cheese-cave")?.replace("lift", "wash")
  tab.store(:local, "cheese-cave", washed, is_heard: is_heard)
  add(tab, "Put")
  tab
}

test "an edit in a tab that missed another's is dropped with a notice, and the next one is kept" {
  tab = add_after_other_tab(is_heard: false)
  expect outline(tab) == "Wash, Next card" and is_told_of_drop(tab)
  tab.click("Dismiss")
  add(tab, "Put")
  expect outline(tab) == "Wash, Put, Next card" and not is_told_of_drop(tab)
  tab.reload()
  expect outline(tab) == "Wash, Put, Next card" and not is_told_of_drop(tab)
}

test "an edit in a tab that heard of another's is kept, with no notice" {
  tab = add_after_other_tab(is_heard: true)
  expect outline(tab) == "Wash, Put, Next card" and not is_told_of_drop(tab)
}

test "the notice stays in its own tab, through time and other changes, until a reload" {
  tab = add_after_other_tab(is_heard: false)
  wait(10m)
  add(tab, "Put")
  pick_season(tab, 2)
  other = open_tab("/")
  add(other, "Lift")
  expect is_told_of_drop(tab) and not is_told_of_drop(other)
  tab.reload()
  expect not is_told_of_drop(tab)
}
