// How the page tests read and change the browser's save.
import json
import test_tabs { BrowserTab, open_tab }
import ./progress { Progress }

// This isn't taken from saving.stet, since players' saves are under this very key.
const save_key = "cheese-cave"

pub fn saved_text(tab: BrowserTab) -> Text? { tab.stored(:local, save_key) }

pub fn saved_in(tab: BrowserTab) -> Progress { json.decode<Progress>(saved_text(tab) else "\{}") }

// Replaces the save's text, or clears it, from outside the tab. A tab that's frozen, or in the
// back/forward cache, doesn't hear of that.
pub fn overwrite(tab: BrowserTab, text: Str?, is_heard: Bool = true) {
  tab.store(:local, save_key, text, is_heard: is_heard)
}

// Changes the save as another tab would.
pub fn save_elsewhere(tab: BrowserTab, is_heard: Bool, change: fn(edit Progress)) {
  var saved = saved_in(tab)
  change(edit saved)
  overwrite(tab, json.encode(saved), is_heard: is_heard)
}

pub fn reload_with(tab: BrowserTab, text: Str) {
  overwrite(tab, text)
  tab.reload()
}

// Edits the save's text by hand.
pub fn reload_with_edit(tab: BrowserTab, from: Str, to: Str) {
  text = saved_text(tab) else panic("nothing is saved")
  if not text.contains(from) { panic("there's nothing to replace") }
  reload_with(tab, text.replace(from, to))
}

// A fresh browser that has this save.
pub fn open_with(saved: Progress) -> BrowserTab {
  tab = open_tab("/")
  reload_with(tab, json.encode(saved))
  tab
}

pub fn has_copy_of(tab: BrowserTab, text: Str) -> Bool {
  tab.stored_keys(:local).any(key => tab.stored(:local, key) == text)
}

pub fn is_told_of_drop(tab: BrowserTab) -> Bool {
  tab.is_visible("Another tab changed the same cave first, so your change wasn't kept.")
}

pub fn is_told_of_loss(tab: BrowserTab) -> Bool {
  tab.is_visible("Some of your saved work couldn't be read, and has been left out.")
}
