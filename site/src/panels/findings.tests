import test_tabs { css, open_tab }
import ../dispatcher { junction, open_route }

with test_tabs

test "the totals match the sample, worked out by hand" {
  // The county has 160.2 lane-miles. Its routes take 15,600, 15,920, 9,350 and 9,600 pounds.
  expect open_tab("/").texts(css(".figures dd")) == ["92%", "12.00", "10.20", "50,470 lb"]
}

test "each route's problems are spelled out" {
  expect open_tab("/").texts(css(".route-card .problem")) == [
    "Salt runs out at mile 30.00 of 39.80, on State Road 7.",
    "Step 8: There's a gap from Courthouse to High School.",
  ]
}

test "uncovered lanes are listed by priority, each with its cause" {
  expect open_tab("/").texts(css(".missed-lanes tbody tr")) == [
    "Highway 12, westbound lane 2 Hospital to Courthouse Highway drives by, blade up Emergency 3.00",
    "State Road 7, southbound Courthouse to High School No route plows it Arterial 3.20",
    "Swamp Lane, southbound Old Mill to Cedar Swamp No route plows it Local 2.90",
    "Swamp Lane, northbound Cedar Swamp to Old Mill No route plows it Local 2.90",
  ]
}

test "a road's directions have different names, even if its ends are drawn at one place" {
  tab = open_tab("/")
  tab.click(junction("Cedar Swamp"))
  tab.type("Miles east on the map", "4")
  tab.type("Miles south on the map", "7.8")
  tab.click("Save")
  expect tab.texts(css(".missed-lanes tbody button"))[2..]
    == ["Swamp Lane, eastbound", "Swamp Lane, westbound"]
}

test "one problem is enough to hold back the all-clear" {
  tab = open_route("Lakeside")
  tab.click("Close the gap")
  tab.click("Findings 7")
  expect tab.texts(css(".route-card strong")) == ["North Ridge"]
    and tab.count(css(".all-clear")) == 0
}
