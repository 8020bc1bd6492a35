// Work that couldn't be saved is saved once there's room, whatever other tabs have done meanwhile.
import test_tabs { BrowserTab, open_tab }
import ./driver { add, is_told_of_drop, open_season, outline, pick_season, stars_on_tab, taste }

with test_tabs

// Season 2's Lift is saved, and its Turn isn't, though there's room again.
fn with_unsaved_turn() -> BrowserTab {
  tab = open_season(2)
  add(tab, "Lift")
  tab.set_storage_full(true)
  add(tab, "Turn")
  tab.click("Dismiss")
  tab.set_storage_full(false)
  tab
}

fn outline_in(tab: BrowserTab, season: Int) -> Text {
  pick_season(tab, season)
  outline(tab)
}

test "a tab goes on saving after a failed save and another tab's save" {
  set_time_limit(120s)
  tab = with_unsaved_turn()
  (other, adds_wash) = (open_season(3), each(true, false))
  if adds_wash { add(other, "Wash") }
  other.close()

  solution =
    "Right, Right, Lift, Right, Put, Left, Left, Lift, Right, Put, Left, Left, Lift, Right, Put"
  add(tab, "Put")
  pick_season(tab, 1)
  tab.click("Remove every card")
  add(tab, solution)
  expect taste(tab) == ("100", 3) and not is_told_of_drop(tab)
  tab.reload()
  expect outline(tab) == "{solution}, Next card" and stars_on_tab(tab, 1) == "3 of 3 stars"
  expect outline_in(tab, 2) == "Lift, Turn, Put, Next card"
  expect outline_in(tab, 3) == if adds_wash { "Wash, Next card" } else { "Next card" }
}

test "where both changed a routine, the one that was saved wins, with a notice" {
  set_time_limit(120s)
  tab = with_unsaved_turn()
  other = open_tab("/")
  for season in [3, 2] { pick_season(other, season) }
  add(other, "Wash")
  other.close()

  pick_season(tab, 3)
  add(tab, "Put")
  expect is_told_of_drop(tab)
  tab.reload()
  expect outline_in(tab, 2) == "Lift, Wash, Next card" and outline_in(tab, 3) == "Put, Next card"
}
