import test_tabs { css, open_tab }
import ../dispatcher { click_each, fill_in, go_to_route, junction, lane, steps }

with test_tabs

test "a new salt shed mends a route that ran out" {
  tab = open_tab("/")
  tab.click(junction("Hospital"))
  tab.click("Has a salt shed")
  tab.click("Save")
  go_to_route(tab, "North Ridge")

  // The 23.7 miles after the hospital take 9,480 of the hopper's 12,000 pounds.
  expect tab.is_visible("Refill at Hospital") and tab.is_visible("The hopper's lowest is 2,520 lb")
}

test "a junction can be added and deleted, unless a road meets it" {
  tab = open_tab("/")
  tab.click("Junctions")
  tab.click("New junction")
  tab.type("Name", "Airfield")
  tab.click("Save")
  expect tab.texts(css("tbody tr"))[..4]
    == ["Airfield 0", "Birch Corners 2", "Cedar Swamp 1", "County Yard Salt shed 4"]

  tab.click("Edit Airfield")
  tab.click("Delete")
  tab.click("Edit Cedar Swamp")
  tab.click("Delete")
  expect tab.is_visible("Swamp Lane still meets this junction.")
  tab.click("Cancel")
  expect tab.count(css("tbody tr")) == 15
}

test "a junction's form says that moving it can change a driver's directions" {
  tab = open_tab("/")
  tab.click(junction("Eastport"))
  expect tab.is_visible(
    "Moving a junction changes the drawing, and can change its roads' compass directions too, as on a driver's sheet. It changes no segment's length."
  )
  tab.type("Miles east on the map", "14")
  tab.click("Save")
  expect tab.count(lane("Lake Road, Loon Lake to Eastport, eastbound")) == 1
}

test "a route can start at a junction with no road, which it can't leave and which then stays" {
  set_time_limit(2m)
  tab = open_tab("/")
  click_each(tab, ["Junctions", "New junction"])
  fill_in(tab, [("Name", "Airfield")])
  click_each(tab, ["Routes", "New route"])
  fill_in(tab, [("Name", "Runway"), ("Starts at", "Airfield")])
  expect tab.is_visible("No road leaves this junction.")

  tab.click(junction("County Yard"))
  expect steps(tab).is_empty()
  expect tab.count(css(".toast", showing: "No roads that this route's truck may use lead there."))
    == 1

  click_each(tab, ["Junctions", "Edit Airfield", "Delete"])
  expect tab.texts(css("dialog .alert")) == ["Runway still starts at this junction."]
}
