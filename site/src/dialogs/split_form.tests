import test_tabs { css }
import ../dispatcher { go_to_route, open_segment, steps }

with test_tabs

test "a split updates every route, and changes none of the book's figures" {
  tab = open_segment("County Yard to Old Mill")
  cards = tab.texts(css(".route-card small"))
  tab.click("Split…")
  tab.type("New junction's name", "Grange")
  tab.type("Miles from County Yard", "1.25")
  expect tab.texts(css(".parts span")) == ["1.25 mi", "2.55 mi"]
  expect tab.texts(css("dialog li"))
    == ["West Farms 10 → 12 steps, still 37.40 mi", "Lakeside 11 → 13 steps, still 39.60 mi"]

  tab.click("Split")
  expect tab.texts(css(".route-card small")) == cards
  go_to_route(tab, "West Farms")
  expect steps(tab)[..2] == ["County Yard to Grange", "Grange to Old Mill"]
  expect steps(tab)[10..] == ["Old Mill to Grange", "Grange to County Yard"]
  tab.click("Findings 9")
  expect tab.texts(css(".figures dd")) == ["92%", "12.00", "10.20", "50,470 lb"]
}

test "a split at the segment's very end is refused" {
  tab = open_segment("County Yard to Old Mill")
  tab.click("Split…")
  tab.type("New junction's name", "Grange")
  tab.type("Miles from County Yard", "3.8")
  tab.click("Split")
  expect tab.is_visible("The new junction has to be between the ends of the segment.")
  tab.click("Cancel")
  expect tab.is_disabled("Undo")
}

test "the slider moves the new junction" {
  tab = open_segment("County Yard to Old Mill")
  tab.click("Split…")
  expect tab.value("Where to split") == "190"
  tab.type("Where to split", "300")
  expect tab.value("Miles from County Yard") == "3.00"
}

test "a distance of only spaces is marked as missing" {
  tab = open_segment("County Yard to Old Mill")
  tab.click("Split…")
  tab.type("New junction's name", "Grange")
  tab.type("Miles from County Yard", " ")
  expect tab.count(css("input:invalid")) == 1
}
