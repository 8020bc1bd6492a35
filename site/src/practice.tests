// A look at a solution should cost the player nothing.
import test_tabs
import ./driver { add, load_solution, open_season, outline }

with test_tabs

test "the player's routine outlasts a look at the solution and a reload" {
  tab = open_season(2)
  add(tab, "Lift, Wash")
  load_solution(tab)
  tab.reload()
  expect outline(tab) == "Lift, Wash, Next card"
}
