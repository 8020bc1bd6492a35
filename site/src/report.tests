import test_tabs { BrowserTab, css, open_tab, wait }
import ./driver {
  add, caption, load_solution, names_on_cards, open_puzzle, open_solved, outline, pick_puzzle,
  show_travels, stars_on_tab, tally, taste,
}

with test_tabs

fn solve_first_season() -> BrowserTab {
  tab = open_tab("/")
  tab.click("Remove every card")
  add(tab, "Right, Right, Lift, Right, Put")
  for _ in 0..2 { add(tab, "Left, Left, Lift, Right, Put") }
  tab
}

test "a season ends with its report, where six wheels that are two days young average 50" {
  tab = open_tab("/")
  tab.click("Run the season")
  wait(10s)
  expect tab.texts(css(".average")) == ["50"]
  expect tab.attribute(css(".score-wheel g"), "stroke-dasharray") == "50 100"
  expect tab.texts(css(".grades .badge")) == ["6 poor"]
  expect tab.count(css(".met")) == 0 and not tab.is_visible("Next season")
}

test "the example in README.md runs as shown" {
  set_time_limit(120s)
  tab = open_tab("/")
  expect outline(tab) == "Lift, Right, Right, Right, Put, Next card" and taste(tab) == ("50", 0)
  tab.click("Remove every card")
  add(tab, "Right, Right, Lift, Right, Put")
  for _ in 0..2 { add(tab, "Left, Left, Lift, Right, Put") }
  expect tally(tab) == "15 cards · par 15" and taste(tab) == ("100", 3)
}

test "solving a season earns three stars, which are kept" {
  tab = solve_first_season()
  expect stars_on_tab(tab, 1) == "0 of 3 stars"
  tab.click("Go to the tasting")
  expect tab.texts(css(".grades .badge")) == ["5 superb", "1 still ripening"]
  expect tab.count(css(".met")) == 3
  tab.click("Next season")
  expect caption(tab).starts_with("Day 1 of 12") and tab.count(css(".report")) == 0
  tab.reload()
  expect stars_on_tab(tab, 1) == "3 of 3 stars" and stars_on_tab(tab, 2) == "0 of 3 stars"
}

test "a card over par earns two stars, but doesn't take away an earlier third" {
  tab = solve_first_season()
  tab.click("Go to the tasting")
  tab.click("Back to the cave")
  add(tab, "Left")
  tab.click("Go to the tasting")
  expect tab.texts(css(".met")) == ["Average 70 or more", "Neglect no wheel"]
  expect stars_on_tab(tab, 1) == "3 of 3 stars"
}

test "the ledger has each wheel's record and score" {
  tab = open_puzzle(2)
  add(tab, "Lift, Turn, Turn, Wash, Repeat until, Right")
  tab.click("Leave block")
  add(tab, "Put")
  tab.click("Go to the tasting")
  tab.click("All wheels (8)")
  expect tab.texts(css(".ledger tbody td:nth-child(2)"))
    == ["1", "2", "4", "5", "6", "7", "9", "12"]
  expect tab.texts(css(".ledger tbody td"))[..7]
    == ["Agathe the Tomme", "1", "0", "2", "1", "Spoiled 0", "Squeaky. Tastes of impatience."]
  expect tab.count(css(".alert")) == 0
}

test "the report counts the mornings on which a Repeat never ended" {
  tab = open_puzzle(2)
  add(tab, "Repeat until")
  tab.click("Go to the tasting")
  expect tab.has_text(css(".alert"), "The battery ran flat on 12 mornings.")
}

test "a neglected wheel's map and diary show what happened to it" {
  tab = open_puzzle(3)
  add(tab, "Right, Lift, Turn, Wash, Repeat until, Right")
  tab.click("Leave block")
  add(tab, "Put, Repeat until, Left")
  tab.type("Question on card 8", "at the hatch")
  tab.click("Leave block")
  add(tab, "Lift, Right, Put")
  tab.click("Go to the tasting")

  didier = show_travels(tab, "Didier")
  expect tab.texts(css("{didier} .diary-day")) == [
    "Age 0 · day 5 hatch → A1",
    "Age 1 · day 6 A1 → chute 1 turn 1 wash 1 wash too many −10 5 days early −125",
  ]
  expect tab.texts(css("{didier} .visited")) == ["A1", "chute", "hatch"]
  expect tab.texts(css("{didier} .last")) == ["chute"]
  expect tab.count(css("{didier} .hop")) == 2
  expect tab.attribute(css("{didier} .hop:nth-child(2) .trail"), "d") == "M54 0 Q216 -48 378 0"

  // The wheel that came on the last day has had nothing go wrong yet.
  expect names_on_cards(tab).size == 8 and tab.is_visible("Neglected wheels (8)")
  expect tab.is_visible("All wheels (9)")
}

test "a day in a diary leads back to that morning, with the wheel named" {
  tab = open_puzzle(2)
  tab.click("Go to the tasting")
  basile = show_travels(tab, "Basile")
  expect tab.texts(css("{basile} li:last-child .fault")) == ["Never shipped −100"]
  expect tab.count(css("{basile} .fault", text: "Missed a turn −15")) == 6
  tab.click(css("{basile} li:nth-child(2) .diary-day"))
  expect caption(tab) == "Day 3 of 12 Morning. No delivery today."
  expect tab.texts(css(".wheel-name")) == ["Basile"] and tab.count(css(".report")) == 0
}

test "one wrong mark in the switchback costs every wheel its wash" {
  tab = open_solved(5)
  tab.click("Chalk shelf A2, which has a triangle")
  tab.click("Go to the tasting")
  expect tab.texts(css(".average")) == ["85"] and tab.count(css(".met")) == 1
  climb = css("{show_travels(tab, "Agathe")} .hop:nth-child(2) .trail")
  expect tab.attribute(climb, "d") == "M54 0 Q42 -23 54 -46"

  tab.click("All wheels (11)")
  expect tab.texts(css(".ledger tbody td:nth-child(3)")).join(" ") == "8 8 8 8 8 8 8 6 5 2 0"
  expect tab.texts(css(".ledger tbody td:nth-child(4)")).join(" ") == "4 4 4 4 4 4 4 3 2 1 0"
}

// Agathe the Parmesan comes first and needs nothing, so no neglected wheel has the same position
// among the neglected as in the cave. Gigi is still ripening, and Hugo is too young to miss a turn.
test "every neglected wheel is shown with its own travels, even one that's still ripening" {
  tab = open_solved(7)
  tab.click("Chalk shelf A1, which has a ring")
  tab.click("Go to the tasting")
  expect tab.is_visible("Neglected wheels (6)") and tab.is_visible("All wheels (8)")
  expect tab.texts(css(".travels h3")) == ["5 wheels of Bleu", "Gigi the Bleu"]
  expect names_on_cards(tab) == ["Basile", "Colette", "Didier", "Elodie", "Fabien", "Gigi"]
  var first_days = List<Text>(), last_places = List<Text>()
  for name in names_on_cards(tab) {
    shown = show_travels(tab, name)
    first_days += tab.texts(css("{shown} li:first-child .diary-day"))
    last_places += tab.texts(css("{shown} .last"))
  }

  expect first_days == [1, 3, 5, 7, 11, 17].map(day => "Age 0 · day {day} hatch → A1")
  expect last_places == ["chute", "chute", "chute", "chute", "chute", "A2"]

  gigi = "[aria-label='The travels of Gigi']"
  expect tab.texts(css("{gigi} .badge")) == ["Still ripening"]
  expect tab.texts(css("{gigi} .diary-day")) == [
    "Age 0 · day 17 hatch → A1",
    "Age 1 · day 18 Stays at A1 1 wash",
    "Age 2 · day 19 A1 → A2 Missed a turn −15",
  ]
}

test "a neglected wheel is shown even if every wheel that was tasted is perfect" {
  tab = open_solved(7)
  add(tab, "Up, Lift, Turn, Put")
  tab.click("Go to the tasting")
  expect tab.texts(css(".average")) == ["100"] and tab.count(css(".met")) == 1
  expect tab.texts(css(".travels h3")) == ["Agathe the Parmesan"]

  // The cart ends up under the Parmesan on the even days, of nineteen.
  expect tab.count(css(".diary-day")) == 19 and tab.count(css(".diary-day.faulty")) == 9
}

test "a long report has all 24 neglected wheels, each under a name of its own" {
  tab = open_puzzle(8)
  tab.click("Go to the tasting")
  names = names_on_cards(tab)
  expect names.size == 24 and Set.of(names).size == 24

  // Only Yvette, the Brie that came on the last day, has needed nothing yet.
  expect names.last() == "Xavier" and tab.is_visible("All wheels (25)")
}

test "a diary leads to a wheel that's too far down the line to be in the picture" {
  tab = open_puzzle(8)
  tab.click("Go to the tasting")
  tab.click(css("{show_travels(tab, "Jules")} li:nth-child(2) .diary-day"))
  expect tab.texts(css(".stage p")).has("Jules, age 1, is number 10 in line at the hatch.")
}

test "the stage says where a followed wheel is, in every kind of place" {
  tab = open_puzzle(2)
  add(tab, "Repeat until, Lift, Right, Put")
  tab.click("Go to the tasting")
  tab.click(css("{show_travels(tab, "Basile")} .diary-day"))
  var said = List<Text>()
  for steps in [0, 2, 8, 24] {
    tab.type("Steps into this morning", "{steps}")
    said += tab.texts(css(".whereabouts"))
  }

  tab.click("Day 1")
  expect said + tab.texts(css(".whereabouts")) == [
    "Basile, age 0, is number 1 in line at the hatch.",
    "Basile, age 0, is on the cart.",
    "Basile, age 0, is on shelf A2.",
    "Basile, age 0, has been shipped.",
    "Basile hasn't arrived yet.",
  ]
}

test "a block counts against par, as any card does" {
  tab = open_solved(2)
  add(tab, "If")
  tab.click("Go to the tasting")
  expect tab.texts(css(".met")) == ["Average 70 or more", "Neglect no wheel"]
  expect tab.has_text(css(".goals"), "9 cards or fewer (you used 10)")
}

fn headline(tab: BrowserTab) -> Text { tab.texts(css(".verdict h2"))[0] }

test "the taster complains of a season with no cards, and praises one that neglects no wheel" {
  set_time_limit(120s)
  tab = open_puzzle(2)
  tab.click("Go to the tasting")
  expect headline(tab) == "The taster asks for a glass of water."
  expect tab.texts(css(".travels h3")) == ["6 wheels of Tomme", "Gigi the Tomme", "Hugo the Tomme"]
  soggy = "Lopsided, and soggy underneath."
  expect tab.texts(css(".travels q")) == ["The mice speak highly of it.", soggy, soggy]

  tab.click("Back to the cave")
  load_solution(tab)
  add(tab, "Left")
  tab.click("Go to the tasting")
  expect headline(tab) == "Not a wheel out of place."
  expect tab.texts(css(".ledger tbody td:last-child"))
    == List.filled(6, Text("Mushrooms, and rain on warm stone."))
      + List.filled(2, Text("Coming along nicely."))
}

test "one star is enough for Next season, but the last season has none to offer" {
  set_time_limit(120s)
  tab = open_solved(3)
  tab.click("Chalk shelf A2, which has a triangle")
  expect tab.texts(css(".shelf:has(.mark-star)")) == ["A2"]
  tab.click("Go to the tasting")
  expect tab.texts(css(".average")) == ["85"] and tab.is_visible("Next season")
  expect headline(tab) == "Fit for market, with a few regrets."
  expect tab.texts(css(".travels h3")) == ["6 wheels of Taleggio", "2 wheels of Taleggio"]
  expect tab.texts(css(".travels q")) == ["Has grown a fur coat.", "Has grown a fur coat."]

  tab.click("Back to the cave")
  pick_puzzle(tab, 8)
  load_solution(tab)
  tab.click("Go to the tasting")
  expect headline(tab) == "A master affineur's season!" and not tab.is_visible("Next season")
}

test "the ledger sorts by score, from the lowest and then from the highest" {
  set_time_limit(120s)
  tab = open_puzzle(1)
  tab.click("Remove every card")
  add(tab, "Lift, Right, Put, Right, Turn, Put, Right, Put")
  tab.click("Go to the tasting")
  tab.click("All wheels (6)")
  (names, grades) = (css(".ledger tbody td:first-child"), css(".ledger tbody .badge"))
  spoiled: List<Text> = ["Agathe the Chèvre", "Basile the Chèvre"]
  tab.click(css(".ledger th button", text: "Score"))
  expect tab.texts(names)[..2] == spoiled and tab.texts(grades)[..2] == ["Spoiled 0", "Spoiled 0"]
  tab.click(css(".ledger th button", text: "Score"))
  expect tab.texts(names)[4..] == spoiled
}
