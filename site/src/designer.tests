import test_tabs { BrowserTab, css }
import ./driver {
  add, caption, my_cave, open_puzzle, outline, pick_puzzle, redesign, shelves, stars_on_tab, step,
  tally,
}
import ./samples
import ./saves { open_with, saved_text }

with test_tabs

fn notices(tab: BrowserTab) -> List<Text> { tab.texts(css(".designer .alert")) }

const warning =
  "This change clears your solution, its par of 10 and this cave's stars. Your cards stay."

test "the form opens with the design, and its picture follows each change" {
  tab = open_puzzle(my_cave)
  tab.click("Design")
  expect tab.value("Title") == "My Cave" and tab.value("Days") == "8"
  expect tab.texts(css(".tile:has(:checked)")) == ["Brie", "1", "2", "4", "7"]
  expect tab.count(css(".dates .tile")) == 8 and not tab.is_visible("Remove tier A")
  for _ in 0..2 { tab.click("Add a tier") }
  tab.type("Tier B", "1 shelf")
  tab.type("Parmesan", "On B1")
  expect tab.texts(css(".preview .shelf-name")).join(" ") == "A1 A2 A3 B1 C1 C2 C3"
  expect tab.count(css(".preview .wheel[style*='translate: 100px -192px']")) == 1
  expect tab.is_disabled("Add a tier") and shelves(tab) == "A1 A2 A3"
}

test "a new title keeps the par and stars, and a longer tier keeps only the cards" {
  set_time_limit(120s)
  tab = open_with(samples.swept())
  add(tab, "Left")
  redesign(tab, () => {
    tab.type("Title", "Chez <b>Zoé</b> & co")
    expect notices(tab) == []
  })

  expect tab.texts(css(".brief h2")) == ["Chez <b>Zoé</b> & co"]
  expect tally(tab) == "11 cards · par 10" and stars_on_tab(tab, my_cave) == "3 of 3 stars"
  expect not tab.is_disabled("Undo")

  tab.click("Day 4")
  redesign(tab, () => {
    tab.type("Tier A", "4 shelves")
    expect notices(tab) == [warning]
  })

  expect tally(tab) == "11 cards · no par" and stars_on_tab(tab, my_cave) == "0 of 3 stars"
  expect tab.is_disabled("Undo") and caption(tab).starts_with("Day 1 of 8 Morning.")
  tab.click("Go to the tasting")
  expect tab.texts(css(".travels h3, .travels .badge")) == ["3 wheels of Brie", "Poor 65"]
  expect tab.texts(css(".grades .badge")) == ["3 poor", "1 still ripening"]
}

test "a Comté on day 1 needs nine days" {
  tab = open_puzzle(my_cave)
  redesign(tab, () => for box in ["Brie", "Comté", "Comté on day 1"] { tab.click(box) })
  expect notices(tab) == ["No wheel would be ripe by the last day."]
  tab.type("Days", "9")
  tab.click("Apply")
  expect caption(tab) == "Day 1 of 9 Morning. New at the hatch: Agathe the Comté."
}

test "the Parmesan's tier can't be removed, and Cancel leaves all as it was" {
  tab = open_puzzle(my_cave)
  redesign(tab, () => {
    tab.click("Add a tier")
    tab.type("Parmesan", "On B2")
  })

  add(tab, "Up")
  saved = saved_text(tab)
  redesign(tab, () => tab.click("Remove tier B"))
  expect notices(tab) == ["The Parmesan's shelf isn't there."]
  tab.click("Cancel")
  expect saved_text(tab) == saved and shelves(tab) == "A1 A2 A3 B1 B2 B3"
  expect not tab.is_disabled("Undo")
  tab.click("Design")
  expect tab.is_visible("Remove tier B") and tab.value("Parmesan") == "B2" and notices(tab) == []
}

test "Apply says which limit is broken, and saves nothing" {
  set_time_limit(120s)
  tab = open_puzzle(my_cave)
  saved = saved_text(tab)
  tab.click("Design")
  for cheese in ["Edam", "Bleu", "Tomme"] {
    for box in [Text(cheese), "{cheese} on day 2"] { tab.click(box) }
  }

  tab.click("Apply")
  expect notices(tab) == ["Up to 3 cheeses can be delivered, and Parmesan can't."]
  for days in ["2", "31", "", "-4", "99999999999"] {
    tab.type("Days", days)
    tab.click("Apply")
    expect notices(tab) == ["A season lasts 3 to 30 days."]
  }

  for title in [Text(""), "x".repeat(41)] {
    tab.type("Title", title)
    tab.click("Apply")
    expect notices(tab) == ["The title needs 1 to 40 characters."]
  }

  expect saved_text(tab) == saved
}

test "later days are dropped for good, with a cheese that has no others" {
  tab = open_puzzle(my_cave)
  redesign(tab, () => {
    for box in ["Chèvre", "Chèvre on day 8"] { tab.click(box) }
    tab.type("Days", "5")
  })

  redesign(tab, () => tab.type("Days", "8"))
  expect tab.texts(css(".day:has(.wheel-icon)")) == ["1", "2", "4"]
  expect tab.texts(css(".recipe h3")) == ["Brie"]
}

test "a redesign costs no season its cards, chalk or Undo" {
  tab = open_puzzle(3)
  add(tab, "Lift")
  tab.click("Chalk shelf A6")
  pick_puzzle(tab, my_cave)
  redesign(tab, () => tab.type("Tier A", "1 shelf"))
  pick_puzzle(tab, 3)
  expect outline(tab) == "Lift, Next card" and tab.texts(css(".shelf:has(.mark)")) == ["A6"]
  expect not tab.is_disabled("Undo")
}

test "cards outlast the tier and the cheese that they're about, but chalk doesn't" {
  set_time_limit(120s)
  tab = open_puzzle(my_cave)
  redesign(tab, () => {
    tab.click("Add a tier")
    for day in [2, 4, 7] { tab.click("Brie on day {day}") }
    for box in ["Tomme", "Tomme on day 1"] { tab.click(box) }
  })

  for shelf in ["A1", "B2"] { tab.click("Chalk shelf {shelf}") }
  add(tab, "Up, If")
  tab.type("Question on card 2", "holding Tomme")

  redesign(tab, () => for control in ["Remove tier B", "Tomme"] { tab.click(control) })
  expect outline(tab) == "Up, If, Next card" and not tab.is_visible("Add Up")
  expect tab.texts(css(".routine option:checked")) == ["holding Tomme"]
  expect tab.texts(css(".shelf:has(.mark)")) == ["A1"]
  step(tab, 1)
  expect caption(tab) == "Day 1 of 8 Can't go any further up."
  step(tab, 1)
  expect caption(tab) == "Day 1 of 8 If holding Tomme? No."

  // A new card can't ask it.
  add(tab, "If")
  expect tab.count(css(".routine option[value='holding Tomme']")) == 1

  redesign(tab, () => tab.click("Add a tier"))
  expect tab.texts(css(".shelf:has(.mark)")) == ["A1"] and tab.is_visible("Add Up")
  expect tab.texts(css(".routine option:checked")) == ["holding Tomme", "a wheel is here"]
}

test "a cheese that can't ripen in time still shows the care that it needs" {
  tab = open_puzzle(my_cave)
  redesign(tab, () => {
    for box in ["Bleu", "Bleu on day 1"] { tab.click(box) }
    tab.type("Days", "4")
  })

  expect tab.texts(css("[aria-label='Recipe for Bleu'] li"))[..3] == ["Age 0", "1 wash", "2 turn"]
}

test "the largest cave has 91 wheels, each with a name of its own" {
  set_time_limit(120s)
  tab = open_puzzle(my_cave)
  redesign(tab, () => {
    tab.type("Tier A", "8 shelves")
    for _ in 0..2 { tab.click("Add a tier") }
    tab.type("Parmesan", "On C8")
    tab.type("Days", "30")
    for cheese in ["Tomme", "Chèvre"] { tab.click(cheese) }
    for cheese in ["Chèvre", "Tomme", "Brie"] { tab.click("Every day for {cheese}") }
  })

  expect caption(tab).ends_with("Basile the Chèvre, Colette the Tomme, Didier the Brie.")
  tab.click("Day 30")
  expect tab.texts(css(".waiting")) == ["90 waiting"]
  tab.click("Go to the tasting")
  neglected = driver.names_on_cards(tab)
  expect tab.is_visible("Neglected wheels (87)")
  expect neglected.size == 87 and Set.of(neglected).size == 87
  tab.click("All wheels (91)")
  expect driver.names_in_ledger(tab).size == 91
}

test "Every day ticks all of a cheese's days, and No days clears them but not the cheese" {
  set_time_limit(120s)
  tab = open_puzzle(my_cave)
  tab.click("Design")
  ticked = css(".tile:has(:checked)")
  tab.click("Every day for Brie")
  expect tab.texts(ticked) == ["Brie", "1", "2", "3", "4", "5", "6", "7", "8"]
  expect tab.texts(css(".delivery button")) == ["No days"]
  tab.click("No days for Brie")
  expect tab.texts(ticked) == ["Brie"]
  tab.click("Apply")
  expect notices(tab) == ["No wheel would be ripe by the last day."]
  tab.click("Brie on day 5")
  tab.click("Apply")
  expect tab.count(css(".designer")) == 0 and tab.texts(css(".day:has(.wheel-icon)")) == ["5"]
}
