import test_tabs { css, open_tab }
import ./driver { open_season }

with test_tabs

test "the first cave has two shelves, and a new wheel at the hatch" {
  tab = open_tab("/")
  expect tab.texts(css(".shelf-name")) == ["A1", "A2"]
  expect tab.texts(css(".wheel")) == ["0"]
}

test "a recipe shows what's due at each age" {
  tab = open_season(3)
  expect tab.texts(css(".recipe li"))
    == ["Age 0", "1 turn", "2 wash", "3 turn", "4 wash", "5 turn", "6 ship"]
}

test "the season that was open comes back after a reload" {
  tab = open_season(7)
  tab.reload()
  expect tab.texts(css(".brief h2")) == ["Season 7 The Grandfather Clock"]
  expect tab.texts(css(".recipe h3")) == ["Bleu", "Parmesan"]
  expect tab.texts(css(".shelf-name")) == ["A1", "A2", "A3", "A4", "B1", "B2"]
}
