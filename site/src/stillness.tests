import test_tabs { css }
import ./driver { open_solved, step }

with test_tabs

test "the routine follows the card that's played just while it's beside the cave" {
  set_time_limit(120s)
  tab = open_solved(8)
  for (width, is_beside) in [(927, false), (928, true)] {
    tab.resize(width, 400)
    (stage, panel) = (tab.bounding_box(css(".stage")), tab.bounding_box(css(".editor")))
    expect (panel.x > stage.x + stage.width) == is_beside
    step(tab, 1)
    expect tab.count(css(".routine [aria-selected=true] .playing")) == if is_beside { 1 } else { 0 }
  }
}
