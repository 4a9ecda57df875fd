import test_tabs { BrowserTab, css }
import ../dispatcher { go_to_findings, go_to_route, lane, open_segment, steps }

with test_tabs

test "a split updates every route, and changes none of the book's figures" {
  tab = open_segment("County Yard to Old Mill")
  cards = tab.texts(css(".route-card small"))
  tab.click("Split…")
  tab.type("New junction's name", "Grange")
  tab.type("Miles from County Yard", "1.25")
  expect tab.texts(css(".parts span")) == ["1.25 mi", "2.55 mi"]
  expect tab.texts(css("dialog li"))
    == ["West Farms 10 → 12 steps, still 37.40 mi", "Lakeside 11 → 13 steps, still 39.60 mi"]

  tab.click("Split")
  expect tab.texts(css(".route-card small")) == cards
  go_to_route(tab, "West Farms")
  expect steps(tab)[..2] == ["County Yard to Grange", "Grange to Old Mill"]
  expect steps(tab)[10..] == ["Old Mill to Grange", "Grange to County Yard"]
  tab.click("Findings 9")
  expect tab.texts(css(".figures dd")) == ["92%", "12.00", "10.20", "50,470 lb"]
}

test "a split at the segment's very end is refused" {
  tab = open_segment("County Yard to Old Mill")
  tab.click("Split…")
  tab.type("New junction's name", "Grange")
  tab.type("Miles from County Yard", "3.8")
  tab.click("Split")
  expect tab.is_visible("The new junction has to be between the ends of the segment.")
  tab.click("Cancel")
  expect tab.is_disabled("Undo")
}

test "the slider moves the new junction" {
  tab = open_segment("County Yard to Old Mill")
  tab.click("Split…")
  expect tab.value("Where to split") == "190"
  tab.type("Where to split", "300")
  expect tab.value("Miles from County Yard") == "3.00"
}

test "a distance of only spaces is marked as missing" {
  tab = open_segment("County Yard to Old Mill")
  tab.click("Split…")
  tab.type("New junction's name", "Grange")
  tab.type("Miles from County Yard", " ")
  expect tab.count(css("input:invalid")) == 1
}

fn split_at(ends: Str, from: Str, miles: Str) -> BrowserTab {
  tab = open_segment(ends)
  tab.click("Split…")
  tab.type("New junction's name", "Bridge End")
  tab.type("Miles from {from}", miles)
  tab.click("Split")
  tab
}

fn lane_names(tab: BrowserTab) -> List<Text> { tab.texts(css(".lane-card > p > strong")) }

test "a road that's split next to a junction still runs north and south for its driver" {
  set_time_limit(2m)
  tab = split_at("Pine Hollow to County Yard", "Pine Hollow", "0.01")
  expect lane_names(tab) == ["Southbound", "Northbound"]
  go_to_route(tab, "North Ridge")
  tab.click("Driver's sheet")
  roads = tab.texts(css("dialog td:has(small)"))
  expect roads[..2] + roads[10..] == [
    "Hollow Road, northbound County Yard to Bridge End",
    "Hollow Road, northbound Bridge End to Pine Hollow",
    "Hollow Road, southbound Pine Hollow to Bridge End",
    "Hollow Road, southbound Bridge End to County Yard",
  ]
}

test "Findings gives both parts of a split road the directions that the whole had" {
  set_time_limit(2m)
  tab = split_at("Old Mill to Cedar Swamp", "Old Mill", "0.01")
  go_to_findings(tab)
  expect tab.texts(css(".missed-lanes tbody button"))[2..] == [
    "Swamp Lane, southbound", "Swamp Lane, northbound",
    "Swamp Lane, southbound", "Swamp Lane, northbound",
  ]
}

test "a road that's nearly diagonal keeps its direction in both parts, also after a reload" {
  set_time_limit(2m)
  tab = split_at("Loon Lake to Eastport", "Loon Lake", each("0.02", "4.09"))
  tab.reload()
  for ends in ["Loon Lake to Bridge End", "Bridge End to Eastport"] {
    expect tab.count(lane("Lake Road, {ends}, northbound")) == 1
  }
}
