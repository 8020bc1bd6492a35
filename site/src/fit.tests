// The ten tabs, the form and the player's caves, on a laptop and on a phone.
import test_tabs { BrowserTab, css }
import ./cheese { Kind }
import ./design { Design, Sketch, first_design }
import ./driver { is_above_fold }
import ./homemade { my_cave_id }
import ./layout { Layout }
import ./link
import ./progress { Progress }
import ./puzzle { Delivery }
import ./samples { largest_design, sweep }
import ./saves { open_with }

with test_tabs

const tallest: Design = Sketch { ..first_design, layout: Layout { rows: [1, 1, 1] } }

const longest_recipes: Design = Sketch {
  ..largest_design,
  deliveries: [Kind.taleggio, :comte, :bleu].map(kind => Delivery { kind, days: [1, 2] }),
}

fn open_design(design: Design, width: Int) -> BrowserTab {
  last_link = link.write(first_design, sweep)
  tab = open_with(Progress { last_opened: my_cave_id, design, last_link })
  tab.resize(width, 800)
  tab
}

fn is_inside(tab: BrowserTab, inner: Str, outer: Str) -> Bool {
  frame = tab.bounding_box(css(outer))
  boxes = tab.bounding_boxes(css(inner))
  not boxes.is_empty()
    and boxes.all(box => frame.x <= box.x and box.x + box.width <= frame.x + frame.width)
}

test "on a laptop, the cave's buttons are in view, even if it's tall, long or has long recipes" {
  set_time_limit(120s)
  tab = open_design(each(first_design, tallest, largest_design, longest_recipes), 1280)
  for control in ["Design", "Share", "Hint", "Rules", "Run the season"] {
    expect is_above_fold(tab, control)
  }
}

test "ten tabs and the largest cave fit, and are large enough to press and to read" {
  set_time_limit(120s)
  tab = open_design(each(largest_design, longest_recipes), each(1280, 390))
  tab.click("Day 30")
  expect tab.count(css(".seasons [role=tab]")) == 10
    and is_inside(tab, ".seasons [role=tab]", "main")
  expect not tab.overflows_horizontally(css("html, .seasons [role=tab], .day, .recipe"))
  expect tab.bounding_boxes(css(".seasons [role=tab], .reach"))
    .all(it => min(it.width, it.height) >= 24.0)
  expect is_inside(tab, ".waiting, .shelf, .load", ".stage")
  expect tab.bounding_box(css(".waiting")).height >= 13.0
  tab.click("Go to the tasting")
  expect not tab.overflows_horizontally(css(".findings"))
}

test "the fullest form fits, and its refusal and its buttons stay in view" {
  set_time_limit(120s)
  tab = open_design(largest_design, each(1280, 390))
  tab.click("Design")
  tab.click("Remove tier C")
  tab.click("Apply")
  expect not tab.overflows_horizontally(css(".fields"))
  expect is_inside(tab, ".designer, .tile", "html")
  expect tab.bounding_boxes(css(".tile")).all(it => min(it.width, it.height) >= 24.0)
  for target in [Text("Apply"), "Cancel", css(".designer .alert")] {
    expect is_above_fold(tab, target)
  }
}
