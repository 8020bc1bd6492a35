# Reviews

The bugs in the two reviews of 2027-01-08 have since been fixed, as have the dropped edit's silence and the
high-contrast marks. The owner settled their other questions, which README.md lists under Limits.

## 2027-01-08, second review, at 318c560

This one looked where the review below didn't: touch, short windows, playback and the browser's settings.
It found two bugs, both in the routine's panel on a phone. Neither loses saved work. No code has changed
since the review below, so its bug is still open, and it's worse than these.

All of this was in the built site in Chromium. The phones were emulated, with touch on, which makes the
buttons taller. Each case starts in a fresh browser.

### Bug: on a phone that's held sideways, adding a card puts Undo and other cards out of reach

1. Open the game at 932×370, which is a large phone on its side, less the browser's bar.
2. In season 1, tap Lift.
3. Try to add Right, or to undo, swiping on the panel as needed.

**The right answer:** every card and button in the panel can be seen, or scrolled to. Season 1's solution
is mostly Left and Right.

**What the program did:** before step 2, none of the routine's five cards showed, and no swipe brought
them into view. After it the routine showed, but Left, Right, Undo, Redo, "Remove every card" and the
count of cards were gone above the panel's top edge. No swipe brought them back. Turning the phone
upright and back did, and so did changing season, but each hid the routine again.

- At 932×430 and at 844×340, the same tap hides Undo, Redo and "Remove every card".
- At 932×430 and at 844×340, "Load a solution" in season 2 shows none of the solution's cards.
- At 844×390 and at 915×412, adding a card to that solution hides "Back to my routine".

### Bug: on an upright phone, three taps on Right add Right, Right, Wash

1. Open the game at 390×800, and scroll to the bottom of season 1. The whole panel is in view.
2. Tap the middle of Right, and then the same spot twice more, a second apart.

**The right answer:** three Rights are added, as they are with a mouse at 1280×800. Adding one card
several times is ordinary play, and the starting routine itself has three Rights in a row.

**What the program did:** the page scrolled by 35 to 40 pixels after each tap, so the buttons slid out
from under the finger. The routine ended with Right, Right, Wash. It's the same at 390×844 and 768×1024.
In season 2, eight taps on one spot added four Rights, Wash, two Ifs and Otherwise. The scroll does keep
"Next card" in view, which is wanted, and Undo takes the wrong cards back.

### For the owner to decide

- **High contrast hides what's ticked.** With forced colors on, as in Windows' contrast themes, the
  design form's ticked days and cheeses look just like the others. A season with no stars shows three
  solid ones on its tab. Nothing promises this mode.
- **Two windows that save at the same instant can lose an edit.** A script added 40 cards in each of two
  windows, in different seasons, five a second. One window ended with 38. One player's hands are
  unlikely to do that.

### What else was tried

These went right.

- Stepping back over a night, the slider by key and during a run, a change of season at Flying pace, a
  report that opens in the middle of a drag, and a double click on "Next season".
- The watching shortcuts as real key presses, with the focus on seven kinds of control. Undo by key after
  the focused button is disabled or gone, and behind the Share and Design dialogs, where it does nothing.
- 900 random edits, scrolls and Undos, up to 370 cards. Every question that was shown was the one saved.
  After 1,005 changes, Undo went back exactly 1,000.
- Chalking every shelf of five odd caves, at five widths from 320 to 1920. Dragging a card by touch, the
  dialogs on a sideways phone, the report in dark mode, and sorting "All wheels" by name, day and score.
- Copy link from an address with a query, a link that's opened over the design form, and Back and
  Forward after it. With the storage blocked, Guest and My cave can be solved, and an edit gives the notice.

## 2027-01-08, at 9f16307

One bug was found, in saving. None was found in the cart, the grades or the report.

### Bug: after one failed save and another tab's save, a tab saves nothing more

1. In a fresh browser, go to season 2 and add Lift.
2. Fill the site's local storage, and add Turn. The page says "Your changes couldn't be saved on this
   device." Dismiss that, and free the storage.
3. Open the game in a second tab, choose season 3 there, and close that tab.
4. In the first tab, add Put. Then go to season 1, solve it in 15 cards, and taste it for three stars.
5. Reload.

**The right answer:** season 2 has Lift, Turn, Put, and season 1 has its 15 cards and three stars.
README.md says that routines and stars are kept in the browser. There was room from step 2 on, and the
other tab changed no plan. Without step 3, all of it is kept.

**What the program did:** step 4 looked normal, with three stars on season 1's tab and no notice. After
the reload, season 2 had only Lift, and season 1 had its five starting cards and no stars. Cards that
were added in My cave were lost in the same way. If the notice in step 2 isn't dismissed, it stays up,
and nothing is saved then either.

This was seen in the built site in Chromium. In `saving.tests`, these steps end with "Lift, Next card":

    tab = open_season(2)
    add(tab, "Lift")
    tab.set_storage_full(true)
    add(tab, "Turn")
    tab.click("Dismiss")
    tab.set_storage_full(false)
    open_season(3).close()
    add(tab, "Put")
    tab.reload()
    pick_season(tab, 2)
    expect outline(tab) == "Lift, Turn, Put, Next card"

### For the owner to decide

Each of these was seen, and could cost a player work. README.md allows them all.

- **A save that's cut short loses every cave.** With only its last character missing, all routines and
  stars were gone, though the notice says "Some of your saved work". The text is kept in the storage,
  but the page offers no way to get it back.
- **A second link hides the work on the first.** That work is still saved, but only the first link
  leads to it, and the page has taken that link out of the address and the tab's history.
- **A redesign can't be taken back.** Solve My cave, remove every card, and change 8 days to 9 and back
  to 8. The solution, par and Undo are gone for good. The form does warn of the solution and par.
- **A tab that missed another's change drops its next edit without a word.** The player adds Put, and
  sees the other tab's routine with no Put and no notice.
- **A killed browser loses its last edits.** Two cards that were added 3 seconds before were gone, and
  one from 15 seconds before was kept.

### What was tried

All of this was in the built site in Chromium, and went right apart from the above.

- 300 random designs, routines and chalkings, against a separate model written for this review. The
  average, stars, flat batteries, new solution, the cards and their order, and the diaries of all 3,378
  neglected wheels agreed. Of those seasons, 107 ran the battery flat and 23 were flawless.
- The largest cave at widths of 1280 and 390, with its shared cards, a diary's way back, and all 91 rows
  of the ledger. Its report opened in 0.13 seconds, with a Repeat that never ends.
- 150 random drags and key moves, all undone in order. Double clicks, shortcuts inside the design form,
  leftover questions, and a practice copy that's run to its end.
- Odd titles through Apply, a reload and a link: emoji, markup, wide spaces and half a surrogate pair.
  Days such as 12.5, 1e1 and twenty digits.
- Links that are damaged, have repeated days or chalk, or have 85,000 cards. That one opens, and makes
  each later load take 7 seconds until another link replaces it, but no player could build it by hand.
- Two tabs that edit by turns, Back to a page after another tab's save, damaged saves and a full storage.
