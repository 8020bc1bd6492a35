// Nothing that the player makes should be lost.
import test_tabs { css }
import ./driver { add, open_season, outline, pick_season }

with test_tabs

test "Undo brings back a routine after a look at the solution and the next season" {
  tab = open_season(2)
  add(tab, "Lift, Wash")
  tab.click("Hint")
  tab.click("Load a solution")
  tab.click("Go to the tasting")
  tab.click("Next season")
  pick_season(tab, 2)
  tab.press("ctrl+z")
  expect outline(tab) == "Lift, Wash, Next card"
}

test "Undo outlasts another tab's visit to a different season" {
  tab = open_season(2)
  add(tab, "Lift, Wash")
  tab.click("Remove every card")
  add(open_season(5), "Turn")
  tab.press("ctrl+z")
  expect outline(tab) == "Lift, Wash, Next card"
}
