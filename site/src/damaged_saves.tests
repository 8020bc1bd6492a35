// A damaged save loses only what can't be read, and the player is told.
import test_tabs { css, open_tab, wait }
import ./driver { add, open_puzzle, outline, pick_puzzle }
import ./samples { two_seasons }
import ./saves { has_copy_of, is_told_of_loss, overwrite, reload_with, reload_with_edit }

with test_tabs

test "damaged saves give a fresh start" {
  tab = open_tab("/")
  reload_with(tab, `{"plans": 7}`)
  expect outline(tab) == "Lift, Right, Right, Right, Put, Next card"
}

test "a card that can't be read costs no other season its routine" {
  tab = open_puzzle(2)
  add(tab, "Lift")
  pick_puzzle(tab, 3)
  add(tab, "Wash")
  reload_with_edit(tab, "wash", "brush")
  pick_puzzle(tab, 2)
  expect outline(tab) == "Lift, Next card"
}

test "the player is told of a card that can't be read" {
  tab = open_puzzle(2)
  add(tab, "Lift")
  pick_puzzle(tab, 3)
  add(tab, "Wash")
  reload_with_edit(tab, "wash", "brush")
  expect is_told_of_loss(tab) and outline(tab) == "Next card"
  pick_puzzle(tab, 2)
  expect outline(tab) == "Lift, Next card"
  tab.click("Dismiss")
  tab.reload()
  expect not is_told_of_loss(tab) and outline(tab) == "Lift, Next card"
}

test "a saved routine can be edited whatever its cards' ids" {
  id = each(-1, Int.max_value())
  tab = open_puzzle(2)
  add(tab, "Lift")
  reload_with_edit(tab, `"id":1`, "\"id\":{id}")
  add(tab, "Put")
  expect outline(tab) == "Lift, Put, Next card"
}

test "whichever value is damaged, the other seasons are kept, and so is a copy of the save" {
  set_time_limit(120s)
  tab = open_puzzle(1)
  for value in [`:"long-row"`, ":3", ":4", ":7", `:"holding"`, `,"ring"`] {
    for junk in ["-1", `"brush"`, "[]"] {
      damaged = two_seasons.replace(value, value.first_bytes(1) + junk)
      reload_with(tab, damaged)
      pick_puzzle(tab, 3)
      pick_puzzle(tab, 2)
      expect outline(tab) == "Lift, Next card"
      expect tab.count(css(".seasons [role=tab]:first-child .earned")) == 2
      if junk == "[]" { expect has_copy_of(tab, damaged) }
    }
  }
}

fn damaged_saves() -> List<Text> {
  var saves: List<Text> = ["not json", "", "null", "[]", `{"plans":7}`, `{"plans":null}`]
  saves.push(two_seasons.first_bytes(two_seasons.size - 1))
  for value in [":3", ":4", `:"holding"`] { saves.push(two_seasons.replace(value, ":[]")) }

  // A misspelled field would otherwise pass for one that's missing, and so for an empty one.
  for field in ["stars", "plans", "chalk", "routine", "lines"] {
    saves.push(two_seasons.replace("\"{field}\"", "\"{field}x\""))
  }

  saves
}

test "any damage is told of until the notice is dismissed, and a copy of the save is kept" {
  set_time_limit(120s)
  tab = open_puzzle(1)
  for damaged in damaged_saves() {
    overwrite(tab, damaged, is_heard: false)
    tab.reload()
    expect is_told_of_loss(tab)
    tab.click("Dismiss")
    tab.reload()
    expect not is_told_of_loss(tab)
    expect has_copy_of(tab, damaged)
  }
}

test "the notice outlasts time, new saves and reloads, until it's dismissed in any tab" {
  tab = open_puzzle(1)
  reload_with(tab, each(Text("not json"), two_seasons.replace(":4", ":[]")))
  wait(10m)
  expect is_told_of_loss(tab)
  pick_puzzle(tab, 4)
  add(tab, "Lift")
  tab.reload()
  expect is_told_of_loss(tab)
  open_tab("/").click("Dismiss")
  wait(1s)
  expect not is_told_of_loss(tab) and outline(tab) == "Lift, Next card"
}

test "a tab that saves over damage which it hadn't heard of tells of it" {
  tab = open_puzzle(2)
  overwrite(tab, "not json", is_heard: false)
  add(tab, "Lift")
  expect is_told_of_loss(tab)
  tab.click("OK")
  tab.reload()
  expect not is_told_of_loss(tab) and outline(tab) == "Lift, Next card"
}

test "an open tab keeps its work when the whole save is damaged, and saves it again" {
  set_time_limit(120s)
  tab = open_puzzle(2)
  add(tab, "Lift")
  overwrite(tab, each("not json", `{"plans":7}`), is_heard: each(true, false))
  add(tab, "Put")
  tab.reload()
  expect is_told_of_loss(tab) and outline(tab) == "Lift, Put, Next card"
}

test "a notice that's dismissed while the storage is full stays away once there's room" {
  tab = open_puzzle(1)
  overwrite(tab, each(Text("not json"), two_seasons.replace(":4", ":[]")))
  tab.set_storage_full(true)
  tab.click("OK")
  pick_puzzle(tab, 4)
  add(tab, "Lift")
  expect not is_told_of_loss(tab)
  tab.set_storage_full(false)
  add(tab, "Put")
  tab.reload()
  expect not is_told_of_loss(tab) and outline(tab) == "Lift, Put, Next card"
}

test "a first visit and a sound save give no notice" {
  tab = open_tab("/")
  expect not is_told_of_loss(tab)
  for sound in [Text("\{}"), two_seasons, two_seasons.replace(":7", ":-1")] {
    reload_with(tab, sound)
    expect not is_told_of_loss(tab)
  }

  add(tab, "If")
  tab.click("Go to the tasting")
  tab.reload()
  expect not is_told_of_loss(tab)
}
