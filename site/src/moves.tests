// Every way to edit a plan, for the tests of rules that hold whichever control is used.
import test_tabs { BrowserTab, css }
import ./driver { add, row }

pub type Move = add | remove | drag | move_by_key | ask | chalk | clear | undo | redo | redo_by_key

// The puzzle has to offer chalk, and the routine has to begin with a block and have one Lift. Some
// moves take other edits to set up, and `just_before` runs between those and the move itself.
pub fn make(tab: BrowserTab, move: Move, just_before: fn()) {
  if move == :remove { add(tab, "Otherwise") }
  if move is :undo | :redo | :redo_by_key { add(tab, "Left") }
  if move is :redo | :redo_by_key { tab.click("Undo") }
  if move == :move_by_key { tab.click(row("Lift")) }

  just_before()
  match move {
    :add => add(tab, "Put")
    :remove => {
      tab.hover(row("Otherwise"))
      tab.click("Remove Otherwise")
    }
    :drag => tab.drag(row("Lift"), css(".routine [data-position='0'] .card-title"))
    :move_by_key => tab.press("alt+shift+up")
    :ask => tab.type("Question on card 1", "holding a wheel")
    :chalk => tab.click(css("[aria-label^='Chalk shelf A1']"))
    :clear => tab.click("Remove every card")
    :undo => tab.click("Undo")
    :redo => tab.click("Redo")
    :redo_by_key => tab.press("ctrl+shift+z")
  }
}
