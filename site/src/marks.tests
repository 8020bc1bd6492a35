// Ticks and stars differ by shape, and not by color alone.
import test_tabs { BrowserTab, css }
import ./driver { my_cave, open_season, open_with }
import ./progress { Progress }

with test_tabs

fn marked_tiles(tab: BrowserTab) -> List<Text> { tab.texts(css(".tile:has(.tick)")) }

// The stars in this element, from the left.
fn stars_in(tab: BrowserTab, holder: Str) -> Text {
  [1, 2, 3]
    .map(number => tab.attribute(css("{holder} > :nth-child({number}) svg"), "fill"))
    .map(fill => if fill == "none" { "☆" } else { "★" })
    .join("")
}

fn stars_of_cave(tab: BrowserTab, number: Int) -> Text {
  stars_in(tab, ".seasons [role=tab]:nth-child({number}) .stars")
}

test "a ticked cheese or day carries a mark" {
  tab = open_season(my_cave)
  tab.click("Design")
  expect marked_tiles(tab) == ["Brie", "1", "2", "4", "7"]
  tab.click("Brie on day 3")
  expect marked_tiles(tab) == ["Brie", "1", "2", "3", "4", "7"]
}

test "a cave's tab has a solid star for each that's earned, and outlines for the rest" {
  tab = open_with(Progress { stars: Map.of(["first-curds"], id => (Text(id), 2)) })
  expect stars_of_cave(tab, 1) == "★★☆"
  for number in 2..=my_cave { expect stars_of_cave(tab, number) == "☆☆☆" }
}
