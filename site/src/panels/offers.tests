import test_tabs { css, open_tab }
import ../dispatcher { go_to_route }

with test_tabs

test "an uncovered lane is offered to the routes that it costs least" {
  tab = open_tab("/")
  tab.click(css(".missed-lanes button", text: "Highway 12, westbound lane 2"))

  // Lakeside leaves from Courthouse, and rejoins across its gap. North Ridge is short of salt.
  expect tab.texts(css(".offer")) == [
    "Add to Highway No extra miles",
    "Add to Lakeside 9.20 mi more",
    "Add to West Farms 13.20 mi more",
  ]
}

test "everything in the sample can be mended from its findings" {
  tab = open_tab("/")
  for _ in 0..4 {
    tab.click(css(".missed-lanes tbody tr:first-child button"))
    tab.click(css(".lane-card:nth-child(1 of :has(.offer)) .offer:first-of-type button"))
    tab.click("Back")
  }

  go_to_route(tab, "North Ridge")
  tab.click("Choose truck")
  tab.click("Assign Truck 21")
  tab.click("Findings 4")
  expect tab.texts(css(".figures dd"))[..2] == ["100%", "0.00"]
  expect tab.is_visible("Every route is unbroken, and has a truck with enough salt.")
  expect tab.is_visible("Every lane gets plowed. Let it snow.")
}
