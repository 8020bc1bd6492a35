import test_tabs { css, open_tab }

with test_tabs

test "the first cave has two shelves, and a new wheel at the hatch" {
  tab = open_tab("/")
  expect tab.texts(css(".shelf-name")) == ["A1", "A2"]
  expect tab.texts(css(".wheel")) == ["0"]
}
