import test_tabs { BrowserTab, css, open_tab }
import ../dispatcher {
  go_to_findings, go_to_route, lane, open_segment, steps, try_saving, uncovered_count,
}

with test_tabs

test "roads can be found by their junctions" {
  tab = open_tab("/")
  tab.click("Roads")
  tab.type("Search roads", "miller")
  expect tab.texts(css("tbody tr")) == [
    "Creek Road Miller Farm to Old Mill Local 3.40 18 t",
    "Town Line Road Westfield to Miller Farm Local 3.90",
  ]
}

test "a click on a road shows who clears each of its lanes" {
  tab = open_tab("/")
  tab.click(lane("Highway 12, Hospital to Courthouse, westbound lane 2"))
  expect tab.texts(css(".lane-card > p")) == [
    "Eastbound lane 1 Cleared by Highway at minute 16",
    "Eastbound lane 2 Cleared by Highway at minute 97",
    "Late. Its target is 60 min.",
    "Westbound lane 1 Cleared by Highway at minute 46",
    "Westbound lane 2 Highway drives by, blade up",
  ]
}

test "a lane that's added in one direction is uncovered" {
  tab = open_segment("Westfield to County Yard")
  tab.click("Edit segment")
  tab.type("Lanes toward Westfield", "2")
  tab.click("Save")
  expect tab.texts(css(".lane-card > p"))[2..] == ["Westbound lane 2 No route plows it"]
}

test "a lower limit takes the truck off its route, and one-way traffic is flagged" {
  tab = open_segment("Miller Farm to Old Mill")
  tab.click("Edit segment")
  tab.type("Bridge limit in tons", "16.4")
  tab.type("Lanes toward Old Mill", "0")
  tab.click("Save")
  expect tab.is_visible(
    "Truck 7 came off West Farms. It's now too heavy for the bridge on Creek Road."
  )
  expect tab.texts(css(".route-card .problem")) == [
    "No truck is assigned, so it clears nothing.",
    "Step 9: Creek Road is one-way, and can't be driven eastbound.",
  ]
}

test "the page names every truck that a new limit takes off, and no other" {
  tab = open_segment("County Yard to Old Mill")
  (limit, is_light_truck_off) = each(("16.5", false), ("16.4", true))
  tab.click("Edit segment")
  tab.type("Bridge limit in tons", limit)
  tab.click("Save")
  expect tab.has_text(css("body"), "Truck 16 came off Lakeside.")
  expect tab.has_text(css("body"), "Truck 7 came off West Farms.") == is_light_truck_off
}

test "a mistyped limit isn't taken for no limit" {
  tab = open_segment("Miller Farm to Old Mill")
  tab.click("Edit segment")
  tab.type("Bridge limit in tons", "12 tons")
  tab.click("Save")
  tab.click("Save")
  tab.click("Cancel")
  expect tab.texts(css(".figures dd")) == ["3.40 mi", "Local", "18 t"]
}

test "a mistyped limit that the form drops goes back to the old limit" {
  tab = open_segment("Miller Farm to Old Mill")
  tab.click("Edit segment")
  tab.type("Bridge limit in tons", "12 tons")

  // The refusal redraws the form, which drops text that isn't a number.
  tab.click("Delete")
  expect tab.value("Bridge limit in tons") == "18.0"
  tab.click("Save")
  expect tab.texts(css(".figures dd")) == ["3.40 mi", "Local", "18 t"]
}

test "a limit can be changed or cleared, and saved by Enter" {
  tab = open_segment("Miller Farm to Old Mill")
  for (typed, shown) in [("19.5", "19.5 t"), ("", "None")] {
    tab.click("Edit segment")
    tab.type("Bridge limit in tons", typed)
    tab.press("enter")
    expect tab.texts(css(".figures dd"))[2] == shown
  }
}

test "a segment can be added and deleted, unless a route follows it" {
  tab = open_segment("Miller Farm to Old Mill")
  tab.click("Edit segment")
  tab.click("Delete")
  expect tab.is_visible("West Farms still follows this segment.")
  tab.click("Cancel")

  tab.click("Back")
  tab.click("New segment")
  tab.type("Road name", "Bog Trail")
  tab.type("To", "Cedar Swamp")
  tab.click("Save")
  expect tab.is_visible("A segment has to join two different junctions.")
  tab.type("To", "Miller Farm")
  tab.click("Save")
  expect tab.is_visible("Cedar Swamp to Miller Farm") and uncovered_count(tab) == 6

  tab.click("Edit segment")
  tab.click("Delete")
  expect uncovered_count(tab) == 4
}

// What Findings says of Lakeside and of School Road, and the lane-miles that are missed.
fn school_findings(tab: BrowserTab) -> (List<Text>, List<Text>, Text) {
  go_to_findings(tab)
  (
    tab.texts(css(".route-card[data-color=teal] .problem")),
    tab.texts(css("tbody button")).filter(it => it.starts_with("School Road")),
    tab.texts(css(".figures dd"))[1],
  )
}

test "swapping a segment's ends leaves its lanes and its routes as they were" {
  tab = open_segment("Old Mill to High School")
  tab.click("Edit segment")
  tab.type("Lanes toward High School", "2")
  tab.click("Save")
  expected: (List<Text>, List<Text>, Text) = (
    ["Step 8: There's a gap from Courthouse to High School."],
    ["School Road, eastbound lane 2"],
    "15.60",
  )
  expect school_findings(tab) == expected

  tab.click("School Road, eastbound lane 2")
  tab.click("Edit segment")
  tab.type("From", "High School")
  tab.type("To", "Old Mill")
  expect (tab.value("Lanes toward High School"), tab.value("Lanes toward Old Mill")) == ("2", "1")
  tab.click("Save")
  expect tab.is_visible("High School to Old Mill")
  expect school_findings(tab) == expected
}

test "an end that moves to the other box keeps its part in each step" {
  tab = open_segment("Old Mill to High School")
  tab.click("Edit segment")
  tab.type("From", "High School")
  tab.type("To", "Cedar Swamp")
  tab.click("Save")
  expect school_findings(tab).0 == [
    "Step 2: There's a gap from Old Mill to Cedar Swamp.",
    "Step 8: There's a gap from Courthouse to High School.",
    "Step 11: There's a gap from Cedar Swamp to Old Mill.",
  ]

  go_to_route(tab, "Lakeside")
  expect steps(tab)[1] == "Cedar Swamp to High School"
  expect steps(tab)[9] == "High School to Cedar Swamp"
}

test "a segment with no lanes is refused in its form" {
  tab = open_segment("Old Mill to Cedar Swamp")
  tab.click("Edit segment")
  try_saving(tab, [("Lanes toward Old Mill", "0"), ("Lanes toward Cedar Swamp", "0")])
  expect tab.texts(css("dialog .alert")) == ["A segment needs at least one lane."]
  tab.click("Cancel")
  expect tab.is_disabled("Undo")
}
