// The report's cards, which wheels share if they went wrong in the same way.
import test_tabs { BrowserTab, css, open_tab, wait }
import ./design { first_design }
import ./driver { add, caption, card, my_cave, names_on_cards, open_puzzle, open_solved, redesign }
import ./homemade { my_cave_id }
import ./link
import ./progress { Progress }
import ./samples
import ./saves { open_with, save_elsewhere }

with test_tabs

fn headings(tab: BrowserTab) -> List<Text> { tab.texts(css(".travels h3")) }

fn grades(tab: BrowserTab) -> List<Text> { tab.texts(css(".travels .badge")) }

fn names_on(tab: BrowserTab, number: Int) -> Text {
  tab.texts(css("{card(number)} .names [role=tab]")).join(", ")
}

fn faults_on(tab: BrowserTab, number: Int) -> List<Text> { tab.texts(css("{card(number)} .fault")) }

test "six wheels that left two days early share a card, which opens with the first one's diary" {
  tab = open_tab("/")
  tab.click("Go to the tasting")
  expect tab.is_visible("Neglected wheels (6)")
  expect headings(tab) == ["6 wheels of Chèvre"] and grades(tab) == ["Poor 50"]
  expect tab.texts(css(".travels q")) == ["Squeaky. Tastes of impatience."]
  expect names_on(tab, 1)
    == "Agathe (day 1), Basile (day 2), Colette (day 3), Didier (day 5), Elodie (day 6), Fabien (day 8)"
  expect tab.texts(css(".whose strong")) == ["Agathe's map and diary."]
  expect tab.count(css(".trail-map")) == 1
  expect tab.texts(css(".diary-day")) == ["Age 0 · day 1 hatch → chute 2 days early −50"]
}

test "a wheel that's still ripening doesn't share with those that were tasted" {
  tab = open_solved(8)
  tab.click("Chalk shelf B3")
  tab.click("Go to the tasting")
  expect tab.texts(css(".average")) == ["95"] and tab.is_visible("Neglected wheels (7)")
  expect headings(tab) == ["6 wheels of Taleggio", "Ulysse the Taleggio"]
  expect grades(tab) == ["Good 85", "Still ripening"]
  expect names_on_cards(tab) == ["Basile", "Fabien", "Inès", "Kiki", "Nestor", "Pascal", "Ulysse"]
  expect faults_on(tab, 1) + faults_on(tab, 2) == ["Missed a turn −15", "Missed a turn −15"]
  expect tab.texts(css(".faulty small")).map(it => Text(it[..6])) == ["Age 3 ", "Age 3 "]
  tab.click(css("{card(1)} .faulty"))
  expect caption(tab).starts_with("Day 4 of") and tab.texts(css(".wheel-name")) == ["Basile"]
}

test "the largest card comes first, and one more fault makes another card" {
  tab = open_tab("/")
  tab.click("Remove every card")
  add(tab, "Lift, Right, Put, Right, Turn, Put, Right, Put")
  tab.click("Go to the tasting")
  expect headings(tab) == ["4 wheels of Chèvre", "Agathe the Chèvre", "Basile the Chèvre"]
  expect grades(tab) == ["Poor 40", "Spoiled 0", "Spoiled 0"]
  expect names_on(tab, 1) == "Colette (day 3), Didier (day 5), Elodie (day 6), Fabien (day 8)"
  expect faults_on(tab, 2) == ["Never shipped −100"]
  expect faults_on(tab, 3) == ["1 turn too many −10", "Never shipped −100"]

  // A wheel that's like no other has nothing to choose from.
  expect tab.count(css(".names")) == 1 and tab.count(css(".whose")) == 1
}

test "cheeses with the same fault stay apart, and a tie goes to the one that came first" {
  set_time_limit(120s)
  tab = open_puzzle(my_cave)
  redesign(tab, () => {
    tab.type("Tier A", "1 shelf")
    for cheese in ["Edam", "Taleggio"] { tab.click(cheese) }
    for day in [1, 3] { tab.click("Edam on day {day}") }
    for day in [2, 4] { tab.click("Taleggio on day {day}") }

    // Brie starts with days 1, 2, 4 and 7.
    for day in [1, 2, 4, 5, 6] { tab.click("Brie on day {day}") }
  })

  add(tab, "Lift, Right, Right, Put")
  tab.click("Go to the tasting")
  expect headings(tab) == ["3 wheels of Brie", "2 wheels of Edam", "2 wheels of Taleggio"]
  expect grades(tab) == ["Spoiled 25", "Spoiled 0", "Spoiled 0"]
  expect faults_on(tab, 2) + faults_on(tab, 3) == ["6 days early −150", "6 days early −150"]
}

test "thirty names fit one card on a phone, and each still has its row in the ledger" {
  set_time_limit(120s)
  tab = open_puzzle(my_cave)
  redesign(tab, () => {
    tab.type("Tier A", "1 shelf")
    tab.type("Days", "30")
    for control in ["Brie", "Chèvre", "Every day for Chèvre"] { tab.click(control) }
  })

  add(tab, "Lift, Right, Right, Put")
  tab.resize(390, 800)
  tab.click("Go to the tasting")
  names = names_on_cards(tab)
  expect headings(tab) == ["30 wheels of Chèvre"] and names.size == 30 and Set.of(names).size == 30
  expect not tab.overflows_horizontally(css("html, .findings, .travels, .names, .names [role=tab]"))

  // Each name is large enough to press, and on one line.
  expect tab.bounding_boxes(css(".names [role=tab]")).all(it => 24.0 <= it.height < 36.0)

  tab.click("All wheels (30)")
  expect driver.names_in_ledger(tab) == Set.of(names)
}

// Agathe stays on A1 and Basile on A2, while the rest wait at the hatch.
test "a name shows that wheel's own map and diary, whose days lead back to it" {
  tab = open_tab("/")
  tab.click("Remove every card")
  add(tab, "Lift, Right, Put, Right, Put")
  tab.click("Go to the tasting")
  expect headings(tab) == ["5 wheels of Chèvre"] and tab.texts(css(".travels .last")) == ["A1"]
  expect tab.texts(css(".names [aria-selected=true]")) == ["Agathe (day 1)"]
  tab.click("Basile (day 2)")
  expect tab.texts(css(".names [aria-selected=true]")) == ["Basile (day 2)"]
  expect tab.texts(css(".whose strong")) == ["Basile's map and diary."]
  expect tab.texts(css(".travels .last")) == ["A2"] and tab.is_focused("Basile (day 2)")
  expect tab.texts(css(".faulty")) == ["Age 6 · day 8 Stays at A2 Never shipped −100"]
  tab.click(css(".diary li:first-child button"))
  expect caption(tab).starts_with("Day 2 of 8") and tab.texts(css(".wheel-name")) == ["Basile"]

  tab.click("Go to the tasting")
  expect tab.texts(css(".whose strong")) == ["Agathe's map and diary."]
}

test "the arrow keys choose a name on one card, and leave the other cards alone" {
  tab = open_puzzle(8)
  tab.click("Go to the tasting")
  tab.press_in("Basile (day 1)", "right")
  expect tab.texts(css(".whose strong"))
    == ["Colette's map and diary.", "Agathe's map and diary.", "Fabien's map and diary."]
}

test "a redesign in another tab may take away the wheel that's chosen" {
  tab = open_with(Progress { last_opened: my_cave_id, design: samples.largest_design })
  tab.click("Go to the tasting")
  tab.click(css("{card(1)} [role=tab]:last-child"))
  save_elsewhere(tab, is_heard: true, it => it = Progress { last_opened: my_cave_id })
  wait(1s)
  expect tab.count(css(".report")) == 0
  tab.click("Go to the tasting")
  expect names_on_cards(tab) == ["Agathe", "Basile", "Colette", "Didier"]
  expect tab.texts(css(".whose strong")) == ["Agathe's map and diary."]
}

test "wheels share a card in Guest too" {
  tab = open_tab("/#{link.write(first_design, samples.sweep)}")
  add(tab, "Lift, Right, Right, Right, Right, Put")
  tab.click("Go to the tasting")
  expect headings(tab) == ["4 wheels of Brie"] and grades(tab) == ["Spoiled 25"]
}
