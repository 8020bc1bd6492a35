// Nothing that the player makes should be lost.
import random
import test_tabs { BrowserTab, css, open_tab, wait }
import ./driver { add, load_solution, open_season, outline, pick_season, stars_on_tab }
import ./saves {
  has_copy_of, is_told_of_loss, overwrite, reload_with, reload_with_edit, saved_text,
}

with test_tabs

test "a routine and its Undo outlast a look at the solution and the next season" {
  tab = open_season(2)
  add(tab, "Lift, Wash")
  tab.click("Hint")
  tab.click("Load a solution")
  tab.click("Go to the tasting")
  tab.click("Next season")
  pick_season(tab, 2)
  expect outline(tab) == "Lift, Wash, Next card"
  tab.press("ctrl+z")
  expect outline(tab) == "Lift, Next card"
}

test "Undo outlasts another tab's visit to a different season" {
  tab = open_season(2)
  add(tab, "Lift, Wash")
  tab.click("Remove every card")
  add(open_season(5), "Turn")
  tab.press("ctrl+z")
  expect outline(tab) == "Lift, Wash, Next card"
}

// One tab's versions of one season's routine, each as `outline` gives it.
data Versions { earlier: List<Text> = [], latest: Text = "Next card", undone: List<Text> = [] }

test "each tab can undo its changes to a season until the other changes that very routine" {
  set_time_limit(120s)
  var rng = random.new(each(0..3))
  tabs = [open_season(2), open_season(2)]
  var saved = List.filled(2, Text("Next card"))
  var remembered = Map<(Int, Int), Versions>()
  for _ in 0..40 {
    (who, which) = (rng.below(2), rng.below(2))
    tab = tabs[who]
    pick_season(tab, 2 + which)
    edit own = remembered.get_or_insert((who, which), Versions {})
    if own.latest != saved[which] {
      expect tab.is_disabled("Undo") and tab.is_disabled("Redo")
      add(tab, "Put")
      own = Versions { latest: saved[which] }
      own.change_to(saved[which].replace("Next card", "Put, Next card"))
    }

    own.take_step(tab, rng.below(6))
    expect outline(tab) == own.latest
    expect tab.is_disabled("Undo") == own.earlier.is_empty()
    expect tab.is_disabled("Redo") == own.undone.is_empty()
    saved[which] = own.latest
  }
}

test "a practice copy and the player's own routine each have their own versions" {
  set_time_limit(120s)
  solution = "Repeat until, Right, Repeat until, Left, Lift, Turn, Right, Put, Left, Next card"
  var rng = random.new(each(0..2))
  tab = open_season(2)
  var own = Versions {}
  for round in 0..4 {
    for _ in 0..3 {
      own.take_step(tab, rng.below(6))
      expect own.is_shown_in(tab)
    }

    for _ in 0..=rng.below(2) {
      load_solution(tab)
      var practice = Versions { latest: solution }
      expect practice.is_shown_in(tab)
      for _ in 0..3 {
        practice.take_step(tab, rng.below(6))
        expect practice.is_shown_in(tab)
      }
    }

    if round % 2 == 0 {
      tab.click("Back to my routine")
    } else {
      for number in [3, 2] { pick_season(tab, number) }
    }

    expect own.is_shown_in(tab)
  }
}

fn Versions.is_shown_in(self, tab: BrowserTab) -> Bool {
  outline(tab) == @latest
    and tab.is_disabled("Undo") == @earlier.is_empty()
    and tab.is_disabled("Redo") == @undone.is_empty()
}

fn Versions.take_step(edit self, tab: BrowserTab, choice: Int) {
  match choice {
    0 | 1 => {
      tab.press("ctrl+z")
      if @earlier.pop() is some(version) { @undone.push(replace(edit @latest, version)) }
    }
    2 => {
      tab.press("ctrl+shift+z")
      if @undone.pop() is some(version) { @earlier.push(replace(edit @latest, version)) }
    }
    3 => {
      tab.click("Go to the tasting")
      tab.click("Back to the cave")
    }
    4 if @latest != "Next card" => {
      tab.click("Remove every card")
      @change_to("Next card")
    }
    else => {
      add(tab, "Turn")
      @change_to(@latest.replace("Next card", "Turn, Next card"))
    }
  }
}

fn Versions.change_to(edit self, take version: Text) {
  @earlier.push(replace(edit @latest, version))
  @undone = []
}

// A tab that's frozen, or in the back/forward cache, doesn't hear what another saves.
fn behind_the_times() -> BrowserTab {
  tab = open_season(3)
  add(tab, "Lift, If, Turn, Left")
  tab.click("Undo")
  overwrite(tab, saved_text(tab)?.replace("lift", "wash"), is_heard: false)
  tab
}

test "a tab that missed another's save doesn't write over it" {
  tab = behind_the_times()
  add(tab, "Put")
  tab.reload()
  expect outline(tab).starts_with("Wash, If, Turn")
}

test "no control writes over a missed save, and the tab catches up" {
  set_time_limit(120s)
  tab = behind_the_times()
  control = each("Undo", "Redo", "Remove every card", "Chalk shelf A1", "Go to the tasting")
  tab.click(control)
  tab.press("escape")
  expect outline(tab) == "Wash, If, Turn, Next card" and tab.is_disabled("Undo")
  add(tab, "Put")
  tab.reload()
  expect outline(tab) == "Wash, If, Turn, Put, Next card"
}

test "leaving a practice copy shows a save that the tab had missed" {
  tab = behind_the_times()
  load_solution(tab)
  tab.click("Back to my routine")
  expect outline(tab) == "Wash, If, Turn, Next card"
}

test "changes that couldn't be saved outlast a look at the solution" {
  tab = open_season(2)
  tab.set_storage_full(true)
  add(tab, "Lift, Turn")
  load_solution(tab)
  tab.click("Back to my routine")
  expect outline(tab) == "Lift, Turn, Next card"
}

test "changes that couldn't be saved are reported, kept, and saved once there's room" {
  tab = open_season(2)
  add(tab, "Lift")
  tab.set_storage_full(true)
  add(tab, "Turn, Wash, Left")
  tab.click("Undo")
  expect tab.has_text(css("[role=alert]"), "couldn't be saved")
  tab.set_storage_full(false)
  add(tab, "Put")
  tab.reload()
  expect outline(tab) == "Lift, Turn, Wash, Put, Next card"
}

test "a card that can't be read costs no other season its routine" {
  tab = open_season(2)
  add(tab, "Lift")
  pick_season(tab, 3)
  add(tab, "Wash")
  reload_with_edit(tab, "wash", "brush")
  pick_season(tab, 2)
  expect outline(tab) == "Lift, Next card"
}

test "the player is told of a card that can't be read" {
  tab = open_season(2)
  add(tab, "Lift")
  pick_season(tab, 3)
  add(tab, "Wash")
  reload_with_edit(tab, "wash", "brush")
  expect is_told_of_loss(tab) and outline(tab) == "Next card"
  pick_season(tab, 2)
  expect outline(tab) == "Lift, Next card"
  tab.click("Dismiss")
  tab.reload()
  expect not is_told_of_loss(tab) and outline(tab) == "Lift, Next card"
}

test "a saved routine can be edited whatever its cards' ids" {
  id = each(-1, Int.max_value())
  tab = open_season(2)
  add(tab, "Lift")
  reload_with_edit(tab, `"id":1`, "\"id\":{id}")
  add(tab, "Put")
  expect outline(tab) == "Lift, Put, Next card"
}

const two_seasons = `{"last_opened":"long-row","stars":{"first-curds":2,"chalk-marks":3},"plans":{`
  + `"chalk-marks":{"chalk":[[{"column":4,"tier":0},"ring"]],`
  + `"routine":{"lines":[{"id":7,"depth":0,"card":{"when":{"sense":"holding"}}}]}},`
  + `"long-row":{"routine":{"lines":[{"id":1,"depth":0,"card":{"act":"lift"}}]}}}}`

test "whichever value is damaged, the other seasons are kept, and so is a copy of the save" {
  set_time_limit(120s)
  tab = open_season(1)
  for value in [`:"long-row"`, ":3", ":4", ":7", `:"holding"`, `,"ring"`] {
    for junk in ["-1", `"brush"`, "[]"] {
      damaged = two_seasons.replace(value, value.first_bytes(1) + junk)
      reload_with(tab, damaged)
      pick_season(tab, 3)
      pick_season(tab, 2)
      expect outline(tab) == "Lift, Next card"
      expect tab.count(css(".seasons [role=tab]:first-child .earned")) == 2
      if junk == "[]" { expect has_copy_of(tab, damaged) }
    }
  }
}

fn damaged_saves() -> List<Text> {
  var saves: List<Text> = ["not json", "", "null", "[]", `{"plans":7}`, `{"plans":null}`]
  saves.push(two_seasons.first_bytes(two_seasons.size - 1))
  for value in [":3", ":4", `:"holding"`] { saves.push(two_seasons.replace(value, ":[]")) }

  // A misspelled field would otherwise pass for one that's missing, and so for an empty one.
  for field in ["stars", "plans", "chalk", "routine", "lines"] {
    saves.push(two_seasons.replace("\"{field}\"", "\"{field}x\""))
  }

  saves
}

test "any damage is told of until the notice is dismissed, and a copy of the save is kept" {
  set_time_limit(120s)
  tab = open_season(1)
  for damaged in damaged_saves() {
    overwrite(tab, damaged, is_heard: false)
    tab.reload()
    expect is_told_of_loss(tab)
    tab.click("Dismiss")
    tab.reload()
    expect not is_told_of_loss(tab)
    expect has_copy_of(tab, damaged)
  }
}

test "the notice outlasts time, new saves and reloads, until it's dismissed in any tab" {
  tab = open_season(1)
  reload_with(tab, each(Text("not json"), two_seasons.replace(":4", ":[]")))
  wait(10m)
  expect is_told_of_loss(tab)
  pick_season(tab, 4)
  add(tab, "Lift")
  tab.reload()
  expect is_told_of_loss(tab)
  open_tab("/").click("Dismiss")
  wait(1s)
  expect not is_told_of_loss(tab) and outline(tab) == "Lift, Next card"
}

test "a tab that saves over damage which it hadn't heard of tells of it" {
  tab = open_season(2)
  overwrite(tab, "not json", is_heard: false)
  add(tab, "Lift")
  expect is_told_of_loss(tab)
  tab.click("OK")
  tab.reload()
  expect not is_told_of_loss(tab) and outline(tab) == "Lift, Next card"
}

test "an open tab keeps its work when the whole save is damaged, and saves it again" {
  set_time_limit(120s)
  tab = open_season(2)
  add(tab, "Lift")
  overwrite(tab, each("not json", `{"plans":7}`), is_heard: each(true, false))
  add(tab, "Put")
  tab.reload()
  expect is_told_of_loss(tab) and outline(tab) == "Lift, Put, Next card"
}

test "a notice that's dismissed while the storage is full stays away once there's room" {
  tab = open_season(1)
  overwrite(tab, each(Text("not json"), two_seasons.replace(":4", ":[]")))
  tab.set_storage_full(true)
  tab.click("OK")
  pick_season(tab, 4)
  add(tab, "Lift")
  expect not is_told_of_loss(tab)
  tab.set_storage_full(false)
  add(tab, "Put")
  tab.reload()
  expect not is_told_of_loss(tab) and outline(tab) == "Lift, Put, Next card"
}

test "the two saves that can come during practice leave the player's plans and stars alone" {
  tab = open_season(1)
  reload_with(tab, two_seasons.replace(":4", ":[]"))
  load_solution(tab)
  tab.click("Go to the tasting")
  tab.click("Back to the cave")
  tab.click("Dismiss")
  pick_season(tab, 3)
  tab.reload()
  pick_season(tab, 2)
  expect outline(tab) == "Lift, Next card"
  expect [1, 2, 3].map(number => stars_on_tab(tab, number) else "")
    == [2, 0, 3].map(stars => "{stars} of 3 stars")
}

test "a first visit and a sound save give no notice" {
  tab = open_tab("/")
  expect not is_told_of_loss(tab)
  for sound in [Text("\{}"), two_seasons, two_seasons.replace(":7", ":-1")] {
    reload_with(tab, sound)
    expect not is_told_of_loss(tab)
  }

  add(tab, "If")
  tab.click("Go to the tasting")
  tab.reload()
  expect not is_told_of_loss(tab)
}
