import test_tabs { css, open_tab }
import ../dispatcher { center, junction, lane, open_route, share_along, steps, uncovered_count }

with test_tabs

test "the map draws every lane, and marks those that nobody clears" {
  tab = open_tab("/")
  expect tab.count(css(".lane")) == 44 and tab.count(css(".junction")) == 15
  expect tab.count(css(".lane.uncovered")) == 4
  expect tab.count(css(".lane[data-color=purple]")) == 10
  expect tab.texts(css(".bridge-sign")) == ["28 t", "18 t", "24 t"]
}

test "the map shows where a route breaks, and where salt runs out" {
  tab = open_tab("/")
  expect tab.texts(css(".flag")) == ["Out of salt", "Gap"]

  // Mile 30 is halfway along step 8.
  (flag, from, to) = (
    center(tab, css(".flag:has(+ .gap) circle")),
    center(tab, junction("Courthouse")),
    center(tab, junction("North Gate")),
  )
  expect (flag.1 - (from.1 + to.1) / 2.0).abs() < 1.0
}

test "an open route's plowing and driving are drawn differently" {
  tab = open_route("Lakeside")
  expect tab.count(css(".trace .plowed")) == 9 and tab.count(css(".trace .driven")) == 2
  expect tab.texts(css(".flag")) == ["Gap"]
}

test "clicking a junction extends the open route, around bridges that are too weak" {
  tab = open_route("Highway")
  tab.click(junction("Miller Farm"))
  expect steps(tab)[12..] == ["County Yard to Westfield", "Westfield to Miller Farm"]
}

test "clicking a lane sends the open route to plow it" {
  tab = open_route("West Farms")
  tab.click(lane("Swamp Lane, Old Mill to Cedar Swamp, southbound"))
  expect steps(tab)[10..] == ["County Yard to Old Mill", "Old Mill to Cedar Swamp"]
  expect uncovered_count(tab) == 3
}

test "a drag that begins on a lane pans the map, and adds no step" {
  tab = open_route("West Farms")
  before = center(tab, junction("Quarry"))
  tab.drag(lane("Swamp Lane, Old Mill to Cedar Swamp, southbound"), junction("Westfield"))
  expect center(tab, junction("Quarry")).0 < before.0 and steps(tab).size == 10
  tab.click("Show all")
  expect center(tab, junction("Quarry")) == before
}

test "a smaller hopper moves the place where salt runs out" {
  tab = open_route("North Ridge")
  tab.click("Choose truck")
  tab.click("Assign Truck 5")

  // Mile 25 is 0.7 miles into step 7, which is 3.8 miles long.
  share = share_along(tab, css(".flag circle"), "North Gate", "Courthouse")
  expect (share - 0.7 / 3.8).abs() < 0.01
}

test "the truck stands where the next step will leave from" {
  tab = open_route("West Farms")
  tab.click("Add steps after step 2")
  expect (share_along(tab, css(".truck > circle"), "County Yard", "Miller Farm") - 1.0).abs() < 0.01
}
