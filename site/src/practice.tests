// A look at a solution should cost the player nothing.
import json
import random
import test_tabs { BrowserTab, css }
import ./driver { add, load_solution, open_season, outline, pick_season, row }

with test_tabs

test "the player's routine outlasts a look at the solution and a reload" {
  tab = open_season(2)
  add(tab, "Lift, Wash")
  load_solution(tab)
  tab.reload()
  expect outline(tab) == "Lift, Wash, Next card"
}

type Change = add | remove | move | ask | chalk | clear | undo | redo | reload_solution

// Each of these needs only a routine that begins with a block.
fn make(tab: BrowserTab, change: Change) {
  match change {
    :add => add(tab, "Put")
    :remove => {
      add(tab, "Otherwise")
      tab.hover(row("Otherwise"))
      tab.click("Remove Otherwise")
    }
    :move => {
      tab.click(row("Lift"))
      tab.press("alt+shift+down")
    }
    :ask => tab.type("Question on card 1", "holding a wheel")
    :chalk => tab.click(css("[aria-label^='Chalk shelf A6']"))
    :clear => {
      tab.click("Remove every card")
      add(tab, "If, Lift, Turn")
    }
    :undo => {
      add(tab, "Left")
      tab.click("Undo")
    }
    :redo => tab.press("ctrl+shift+z")
    :reload_solution => load_solution(tab)
  }
}

fn saved_plans(tab: BrowserTab) -> Text {
  json.parse(tab.stored(:local, "cheese-cave") else "").at("plans").json()
}

fn cards_and_chalk(tab: BrowserTab) -> (Text, List<Text>) {
  (outline(tab), tab.texts(css(".shelf:has(.mark)")))
}

type Exit = reload | other_season | button

test "whatever is done with a solution, the player's own plan stays as it was, in every tab" {
  set_time_limit(120s)
  exit = each(Exit.reload, :other_season, :button)
  (tab, watcher) = (open_season(3), open_season(3))
  add(tab, "Lift, Wash")
  tab.click("Chalk shelf A6")
  (saved, own) = (saved_plans(tab), cards_and_chalk(tab))

  var changes = Change.all.map(it => it), rng = random.new(Int(exit))
  rng.shuffle(edit changes)
  load_solution(tab)
  for change in changes {
    make(tab, change)
    expect saved_plans(tab) == saved and cards_and_chalk(watcher) == own
    expect cards_and_chalk(tab) != own
  }

  match exit {
    :reload => tab.reload()
    :other_season => for number in [4, 3] { pick_season(tab, number) }
    :button => tab.click("Back to my routine")
  }

  expect saved_plans(tab) == saved and cards_and_chalk(tab) == own
}
