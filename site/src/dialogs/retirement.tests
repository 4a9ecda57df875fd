import test_tabs { BrowserTab, css, open_tab }

with test_tabs

fn begin_retiring(truck: Str) -> BrowserTab {
  tab = open_tab("/")
  tab.click("Trucks")
  tab.click("Retire {truck}")
  tab
}

test "retiring a truck shows which spares can take its work" {
  tab = begin_retiring("Truck 7")
  expect tab.is_visible("West Farms needs a hopper that holds 9,350 lb.")
  expect tab.texts(css(".spares strong")) == ["Truck 5", "Truck 3", "Truck 21"]
  expect tab.texts(css(".spares small"))[0] == "15 t loaded, with 10,000 lb of salt"
  expect tab.texts(css(".spares .status"))
    == ["Can take it", "Runs out of salt at mile 24.00", "Too heavy for the bridge on Creek Road"]
  expect tab.texts(css(".spares button")) == ["Hand over to Truck 5", "Hand over to Truck 3"]

  tab.click("Hand over to Truck 5")
  expect tab.texts(css("td small"))[..3] == ["Spare", "West Farms", "Retired"]
  expect tab.count(css(".lane.uncovered")) == 4
}

test "with no replacement, the route's lanes are uncovered" {
  tab = begin_retiring("Truck 7")
  tab.click("Retire with no replacement")
  expect tab.count(css(".lane.uncovered")) == 14
  tab.click("Restore Truck 7")
  expect tab.texts(css("td small"))[2] == "Spare"
}

test "the page says when no spare will do, and canceling changes nothing" {
  tab = begin_retiring("Truck 5")
  tab.click("Retire it")
  tab.click("Retire Truck 7")
  expect tab.is_visible("No spare can do all of this route.")
  tab.click("Cancel")
  expect tab.texts(css("td small"))[..3] == ["Spare", "Retired", "West Farms"]
}

test "a spare only needs salt for the longest stretch between sheds" {
  tab = begin_retiring("Truck 11")
  expect tab.is_visible("Highway needs a hopper that holds 4,160 lb.")
  expect tab.texts(css(".spares .status")) == ["Can take it", "Can take it", "Can take it"]
}

test "a spare has no work to hand over, and the page says when there are none left" {
  set_time_limit(2m)
  tab = open_tab("/")
  tab.click("Trucks")
  for spare in ["Truck 21", "Truck 5", "Truck 3"] {
    tab.click("Retire {spare}")
    expect tab.texts(css("dialog p")) == ["It's a spare, so it has no work to hand over."]
    tab.click("Retire it")
  }

  tab.click("Retire Truck 11")
  expect tab.texts(css("dialog .alert")) == ["There are no spare trucks."]
}
