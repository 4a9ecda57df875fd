import test_tabs { BrowserTab, css, open_tab }

with test_tabs

fn open_fleet() -> BrowserTab {
  tab = open_tab("/")
  tab.click("Trucks")
  tab
}

test "a new truck is a spare, and needs a name and both its weights" {
  tab = open_fleet()
  tab.click("New truck")
  tab.type("Name", "  ")
  tab.type("Empty weight in tons", "12.5")
  tab.type("Salt hopper in tons", "4")
  expect tab.is_visible("With 8,000 lb of salt, it weighs 16.5 t.")
  tab.click("Save")
  tab.type("Name", "Big Blue")
  tab.type("Salt hopper in tons", "0")
  tab.click("Save")
  tab.type("Salt hopper in tons", "4")
  tab.click("Save")
  expect tab.count(css("tbody tr")) == 8
  expect tab.texts(css("tbody td"))[..3] == ["Big Blue Spare", "16.5 t", "4 t"]
}

test "a truck that's made too heavy comes off its route, and the page says so" {
  tab = open_fleet()
  tab.click("Edit Truck 7")
  tab.type("Salt hopper in tons", "7.1")
  tab.click("Save")
  expect tab.is_visible(
    "Truck 7 came off West Farms. It's now too heavy for the bridge on Creek Road."
  )
  expect tab.count(css(".lane.uncovered")) == 14
}

test "a truck can't be deleted while it has a route" {
  tab = open_fleet()
  tab.click("Edit Truck 7")
  tab.click("Delete")
  expect tab.is_visible("Truck 7 is assigned to West Farms.")
  tab.click("Cancel")
  tab.click("Edit Truck 3")
  tab.click("Delete")
  expect tab.count(css("tbody tr")) == 6
}

test "a weight of only spaces is marked as missing" {
  tab = open_fleet()
  tab.click("Edit Truck 7")
  tab.type("Empty weight in tons", " ")
  tab.type("Salt hopper in tons", " ")
  expect tab.count(css("input:invalid")) == 2
}
