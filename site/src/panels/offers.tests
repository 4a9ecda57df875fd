import test_tabs { BrowserTab, css, open_tab }
import ../dispatcher { click_each, go_to_findings, go_to_lane, go_to_route, open_route, steps }

with test_tabs

// Each late lane's ends, route and minute.
fn late_lanes(tab: BrowserTab) -> List<Text> {
  go_to_findings(tab)
  tab.texts(css(".late-lanes tbody :is(small, td:nth-child(2))")).chunks(3).map(it => it.join(", "))
}

const lane_b = "Courthouse to Hospital, Cleared by Highway, 97"
const lane_c = "County Yard to Courthouse, Cleared by Highway, 90"

test "a missed lane is offered first to the routes that leave the fewest lanes late" {
  tab = open_tab("/")
  go_to_lane(tab, "Hospital to Courthouse")

  // Lakeside's shortest detour, across its gap, would be late. North Ridge is short of salt.
  expect tab.texts(css(".lane-card:not(.late) .offer")) == [
    "Add to Lakeside 12.40 mi more Clears it at minute 33, on time. Makes no on-time lane late.",
    "Add to West Farms 13.20 mi more Clears it at minute 19, on time. Makes no on-time lane late.",
    "Add to Highway No extra miles Clears it at minute 104, late. Makes no on-time lane late.",
  ]

  tab.click(css(".lane-card:not(.late) .offer:nth-of-type(3) button"))
  expect late_lanes(tab) == [
    "Courthouse to County Yard, Cleared by Highway, 113",
    "Hospital to Courthouse, Cleared by Highway, 104",
    lane_b,
    lane_c,
  ]
  go_to_route(tab, "Highway")
  expect tab.texts(css(".figures dd"))[3] == "113 min"
}

test "a late lane only gets offers that bring it on time, and its old pass stays" {
  set_time_limit(2m)
  tab = open_route("Highway")
  highway = steps(tab)
  go_to_lane(tab, "Courthouse to County Yard")
  expect tab.texts(css(".lane-card:last-child .offer")) == [
    "Add to West Farms 7.20 mi more Clears it at minute 15, on time. Makes no on-time lane late.",
    "Add to Lakeside 7.20 mi more Clears it at minute 15, on time. Makes no on-time lane late.",
    "Add to Highway 7.20 mi more Clears it at minute 55, on time. Makes 2 on-time lanes late.",
  ]

  tab.click(css(".lane-card:last-child .offer:first-of-type button"))
  expect tab.texts(css(".lane-card:last-child"))
    == ["Westbound lane 2 Cleared by West Farms at minute 15"]
  expect late_lanes(tab) == [lane_b, lane_c]
  go_to_route(tab, "West Farms")
  expect tab.texts(css(".figures dd")) == ["44.60 mi", "41.00 mi", "10,250 lb", "106 min"]
  go_to_route(tab, "Highway")
  expect steps(tab) == highway and tab.texts(css(".line:has(.badge) .marker")) == ["9", "10"]

  click_each(tab, ["Undo", "Findings 9", "Edit targets"])
  tab.type("Emergency target", "8")
  tab.click("Save")
  tab.click(css(".late-lanes tbody tr:first-child button"))
  expect tab.texts(css(".lane-card:last-child")) == [
    "Westbound lane 2 Cleared by Highway at minute 111 Late. Its target is 8 min."
      + " No route has a detour that would clear it on time.",
  ]
}

test "everything in the sample can be mended from its findings" {
  set_time_limit(2m)
  tab = open_tab("/")

  // There are four missed lanes and three late ones, and mending the last makes another late.
  for _ in 0..8 {
    tab.click(css("section:nth-child(1 of :has(tbody)) tbody tr:first-child button"))
    tab.click(css(".lane-card:nth-child(1 of :has(.offer)) .offer:first-of-type button"))
    tab.click("Back")
  }

  go_to_route(tab, "Lakeside")
  tab.click("Close the gap")
  go_to_route(tab, "North Ridge")
  tab.click("Choose truck")
  tab.click("Assign Truck 21")
  tab.click("Findings")
  expect tab.texts(css(".figures dd"))[..3] == ["100%", "0.00", "0.00"]
  expect tab.is_visible("Every route is unbroken, and has a truck with enough salt.")
  expect tab.is_visible("Every lane gets plowed. Let it snow.")
}

test "README's first example goes as it says" {
  tab = open_tab("/")
  expect tab.is_visible("Findings 9")
  expect tab.texts(css(".figures dd")) == ["92%", "12.00", "10.20", "50,470 lb"]

  tab.click("State Road 7, southbound")
  offers = tab.texts(css(".offer"))
  expect offers.size == 3
  expect offers[0].starts_with("Add to Lakeside 3.20 mi more Clears it at minute 71, on time.")

  click_each(tab, ["Add to Lakeside", "Back"])
  expect tab.is_visible("Findings 7") and tab.texts(css(".route-card strong")) == ["North Ridge"]
  expect tab.texts(css(".figures dd")) == ["94%", "8.80", "10.20", "51,430 lb"]
}
