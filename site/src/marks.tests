// Ticks and stars differ by shape, and not by color alone.
import random
import test_tabs { BrowserTab, css }
import ./driver { add, my_cave, open_puzzle, open_solved }
import ./homemade { my_cave_id }
import ./progress { Progress }
import ./samples { largest_design }
import ./saves { open_with, overwrite }

with test_tabs

fn marked_tiles(tab: BrowserTab) -> List<Text> { tab.texts(css(".tile:has(.tick)")) }

// The stars in this element, from the left.
fn stars_in(tab: BrowserTab, holder: Str) -> Text {
  [1, 2, 3]
    .map(number => tab.attribute(css("{holder} > :nth-child({number}) svg"), "fill"))
    .map(fill => if fill == "none" { "☆" } else { "★" })
    .join("")
}

fn stars_of_puzzle(tab: BrowserTab, number: Int) -> Text {
  stars_in(tab, ".seasons [role=tab]:nth-child({number}) .stars")
}

test "a ticked cheese or day carries a mark" {
  tab = open_puzzle(my_cave)
  tab.click("Design")
  expect marked_tiles(tab) == ["Brie", "1", "2", "4", "7"]
  tab.click("Brie on day 3")
  expect marked_tiles(tab) == ["Brie", "1", "2", "3", "4", "7"]
}

test "a cave's tab has a solid star for each that's earned, and outlines for the rest" {
  tab = open_with(Progress { stars: Map.of(["first-curds"], id => (Text(id), 2)) })
  expect stars_of_puzzle(tab, 1) == "★★☆"
  for number in 2..=my_cave { expect stars_of_puzzle(tab, number) == "☆☆☆" }
}

test "any number of stars is drawn as that many solid ones, on a tab and in the report" {
  set_time_limit(120s)
  earned = each(0..=3)
  tab = open_solved(5)
  if earned == 0 { tab.click("Remove every card") }
  if earned == 1 { tab.click("Chalk shelf A2, which has a triangle") }
  if earned == 2 { add(tab, "Left") }
  tab.click("Go to the tasting")
  drawn = "★".repeat(earned) + "☆".repeat(3 - earned)
  expect stars_in(tab, ".goals") == drawn
  overwrite(tab, "\{\"stars\":\{\"long-row\":{earned}}}")
  expect stars_of_puzzle(tab, 2) == drawn
}

test "whatever is ticked in the fullest form, just those tiles show a mark, and it's inside them" {
  set_time_limit(120s)
  tab = open_with(Progress { last_opened: my_cave_id, design: largest_design })
  tab.resize(390, 800)
  tab.click("Design")
  var rng = random.new(0)
  for _ in 0..12 {
    cheese = ["Chèvre", "Tomme", "Brie"][rng.below(3)]
    tab.click(if rng.chance(0.3) { "Edam" } else { "{cheese} on day {1 + rng.below(30)}" })
    expect marked_tiles(tab) == tab.texts(css(".tile:has(:checked)"))
  }

  (tiles, ticks) =
    (tab.bounding_boxes(css(".tile:has(:checked)")), tab.bounding_boxes(css(".tick")))
  expect ticks.size == tiles.size
  for at, tick in ticks {
    tile = tiles[at]
    expect tile.x <= tick.x and tick.x + tick.width <= tile.x + tile.width
    expect tile.y <= tick.y and tick.y + tick.height <= tile.y + tile.height
  }
}
