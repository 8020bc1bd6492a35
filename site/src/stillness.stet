// Keeps the page still while what's on it changes, so that no button moves from under a finger.
import browser
import ./workshop

// Keeps the most height that its children have had at this width. An edit starts the season over,
// which can take lines of words off the stage, and the buttons under it mustn't move.
pub view Unshrinking(children: view()) {
  var width = 0.0
  var height = 0.0

  fn measure(element: HTMLElement) {
    box = element.get_bounding_client_rect()
    @height = if box.width == @width { max(@height, box.height) } else { box.height }
    @width = box.width
  }

  <div class="unshrinking" style.min-height="{@height}px">
    <div on.mount={ResizeObserver(_ => measure(element)).observe(element)}>children()</div>
  </div>
}

// Where app.css puts the routine under the cave, following a card would scroll the cave away.
pub var can_follow_cards = false

task watch_columns {
  loop {
    style = window.get_computed_style(document.document_element)
    @can_follow_cards = style.get_property_value("--columns").trim() != "1"
    await Window.wait_for(["resize"])
  }
}

// Scrolls the routine, and never the page. The tree goes to the row that it follows by itself, and
// this takes it to the cursor whenever a card is added. It isn't passed the tree, since all of that
// would then be compared at every step.
pub helper scrolling(followed_row: Text?, on.go_to: Size) {
  var added_earlier = workshop.cards_added

  task follow_card {
    run while @can_follow_cards
    restart on followed_row

    await hold_page_through_draw()
  }

  task show_cursor {
    run while workshop.cards_added > @added_earlier
    restart on workshop.cards_added

    await next_draw()
    on.go_to(workshop.draft.cursor.at)
    await hold_page_through_draw()

    // The tree doesn't scroll sideways, which a cursor that's deep in blocks needs.
    Window.scroll_into_view("cursor")
    await hold_page_through_draw()
  }
}

// To show a row, the tree scrolls the page as well as itself, which would move the buttons or take
// the cave out of sight. This puts the page back before that's painted.
fn hold_page_through_draw() {
  top = window.scroll_y
  await next_draw()
  if window.scroll_y != top { window.scroll_to(window.scroll_x, top) }
}
