import test_tabs { css, open_tab }

with test_tabs

test "the map draws every lane, and marks those that nobody clears" {
  tab = open_tab("/")
  expect tab.count(css(".lane")) == 44 and tab.count(css(".junction")) == 15
  expect tab.count(css(".lane.uncovered")) == 4
  expect tab.count(css(".lane[data-color=purple]")) == 10
  expect tab.texts(css(".bridge-sign")) == ["28 t", "18 t", "24 t"]
}
