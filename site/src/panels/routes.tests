import test_tabs { css, open_tab }
import ../dispatcher { click_each, open_route, uncovered_count }

with test_tabs

test "each route is listed with its truck, its length, its time and its salt" {
  tab = open_tab("/")
  tab.click("Routes")
  expect tab.texts(css(".route-card small")) == [
    "Truck 11 · 42.00 mi · 111 min · 15,600 lb of salt",
    "Truck 14 · 39.80 mi · 96 min · 15,920 lb of salt",
    "Truck 7 · 37.40 mi · 90 min · 9,350 lb of salt",
    "Truck 16 · 39.60 mi · 99 min · 9,600 lb of salt",
  ]
}

test "a route's figures tell plowing from driving" {
  expect open_route("Highway").texts(css(".figures dd"))
    == ["42.00 mi", "39.00 mi", "15,600 lb", "111 min"]
}

test "a bigger truck or a lighter spread mends a shortage" {
  tab = open_route("North Ridge")
  tab.click("Choose truck")
  tab.click("Assign Truck 21")
  expect tab.texts(css(".truck-card strong")) == ["Truck 21"] and tab.count(css(".problem")) == 0

  tab.click("Undo")
  expect tab.is_visible("Salt runs out at mile 30.00 of 39.80, on State Road 7.")
  tab.click("Edit route")
  tab.type("Salt in lb per lane-mile", "300")
  tab.click("Save")
  expect tab.texts(css(".figures dd"))[2] == "11,940 lb" and tab.count(css(".problem")) == 0
}

test "a new route opens at the yard, with no truck and a color of its own" {
  tab = open_tab("/")
  tab.click("Routes")
  tab.click("New route")
  tab.type("Name", "Swamp")
  tab.click("Save")
  expect tab.is_visible("From County Yard, spreading 400 lb a lane-mile")
  expect tab.is_visible("No truck is assigned, so it clears nothing.")
  expect tab.attribute(css(".truck-card"), "data-color") == "brown"
}

test "deleting a route uncovers its lanes" {
  tab = open_route("West Farms")
  tab.click("Edit route")
  tab.click("Delete")
  expect tab.count(css(".route-card")) == 3 and uncovered_count(tab) == 14
}

test "a route can give up its truck" {
  tab = open_route("West Farms")
  tab.click("Choose truck")
  tab.click("Make Truck 7 a spare")
  expect tab.is_visible("No truck is assigned, so it clears nothing.")
    and uncovered_count(tab) == 14
}

test "moving a route's start leaves a gap before its first step" {
  tab = open_route("West Farms")
  tab.click("Edit route")
  tab.type("Starts at", "Eastport")
  tab.click("Save")
  expect tab.is_visible("There's a gap from Eastport to County Yard.")
}

test "a truck doesn't refill where a gap begins, so removing a step can call for a bigger hopper" {
  set_time_limit(2m)
  tab = open_route("Highway")
  expect tab.is_visible("Refill at Eastport")
  tab.click("Choose truck")
  expect tab.is_visible("Highway needs a hopper that holds 4,160 lb.")

  click_each(tab, ["Cancel", "Remove step 4"])
  expect not tab.is_visible("Refill at Eastport")
  figures = tab.texts(css(".figures dd"))
  expect figures[0] == "38.20 mi" and figures[3] == "107 min"
  tab.click("Choose truck")
  expect tab.is_visible("Highway needs a hopper that holds 6,800 lb.")
  expect tab.texts(css(".spares li:last-child :is(strong, .status)"))
    == ["Truck 3", "Runs out of salt at mile 15.00"]
}
