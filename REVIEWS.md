# Reviews

## 2027-01-08, at 9f16307

One bug was found, in saving. None was found in the cart, the grades or the report.

### Bug: after one failed save and another tab's save, a tab saves nothing more

1. In a fresh browser, go to season 2 and add Lift.
2. Fill the site's local storage, and add Turn. The page says "Your changes couldn't be saved on this
   device." Dismiss that, and free the storage.
3. Open the game in a second tab, choose season 3 there, and close that tab.
4. In the first tab, add Put. Then go to season 1, solve it in 15 cards, and taste it for three stars.
5. Reload.

**The right answer:** season 2 has Lift, Turn, Put, and season 1 has its 15 cards and three stars.
README.md says that routines and stars are kept in the browser. There was room from step 2 on, and the
other tab changed no plan. Without step 3, all of it is kept.

**What the program did:** step 4 looked normal, with three stars on season 1's tab and no notice. After
the reload, season 2 had only Lift, and season 1 had its five starting cards and no stars. Cards that
were added in My cave were lost in the same way. If the notice in step 2 isn't dismissed, it stays up,
and nothing is saved then either.

This was seen in the built site in Chromium. In `saving.tests`, these steps end with "Lift, Next card":

    tab = open_season(2)
    add(tab, "Lift")
    tab.set_storage_full(true)
    add(tab, "Turn")
    tab.click("Dismiss")
    tab.set_storage_full(false)
    open_season(3).close()
    add(tab, "Put")
    tab.reload()
    pick_season(tab, 2)
    expect outline(tab) == "Lift, Turn, Put, Next card"

### For the owner to decide

Each of these was seen, and could cost a player work. README.md allows them all.

- **A save that's cut short loses every cave.** With only its last character missing, all routines and
  stars were gone, though the notice says "Some of your saved work". The text is kept in the storage,
  but the page offers no way to get it back.
- **A second link hides the work on the first.** That work is still saved, but only the first link
  leads to it, and the page has taken that link out of the address and the tab's history.
- **A redesign can't be taken back.** Solve My cave, remove every card, and change 8 days to 9 and back
  to 8. The solution, par and Undo are gone for good. The form does warn of the solution and par.
- **A tab that missed another's change drops its next edit without a word.** The player adds Put, and
  sees the other tab's routine with no Put and no notice.
- **A killed browser loses its last edits.** Two cards that were added 3 seconds before were gone, and
  one from 15 seconds before was kept.

### What was tried

All of this was in the built site in Chromium, and went right apart from the above.

- 300 random designs, routines and chalkings, against a separate model written for this review. The
  average, stars, flat batteries, new solution, the cards and their order, and the diaries of all 3,378
  neglected wheels agreed. Of those seasons, 107 ran the battery flat and 23 were flawless.
- The largest cave at widths of 1280 and 390, with its shared cards, a diary's way back, and all 91 rows
  of the ledger. Its report opened in 0.13 seconds, with a Repeat that never ends.
- 150 random drags and key moves, all undone in order. Double clicks, shortcuts inside the design form,
  leftover questions, and a practice copy that's run to its end.
- Odd titles through Apply, a reload and a link: emoji, markup, wide spaces and half a surrogate pair.
  Days such as 12.5, 1e1 and twenty digits.
- Links that are damaged, have repeated days or chalk, or have 85,000 cards. That one opens, and makes
  each later load take 7 seconds until another link replaces it, but no player could build it by hand.
- Two tabs that edit by turns, Back to a page after another tab's save, damaged saves and a full storage.
