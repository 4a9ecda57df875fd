import test_tabs { css }
import ../dispatcher { go_to_route, open_book, open_route }
import ../rules/village { main_street, medium, plow, village_with }

with test_tabs

test "the driver's sheet has each step's mile, bridges and refills, and owns up to a gap" {
  tab = open_route("Lakeside")
  tab.click("Driver's sheet")
  expect tab.texts(css("dialog .alert"))
    == ["Step 8: There's a gap from Courthouse to High School."]
  expect tab.texts(css("dialog tbody tr"))[..5] == [
    "1 0.00 Mill Road, southbound County Yard to Old Mill Drive only 7",
    "2 3.80 School Road, eastbound Old Mill to High School Plow lane 1 16",
    "3 7.40 Lake Road, eastbound High School to Loon Lake Plow lane 1 24",
    "4 10.90 Lake Road, northbound Loon Lake to Eastport Plow lane 1 34 Bridge, 24 t.",
    "5 15.00 Lake Road, southbound Eastport to Loon Lake Plow lane 1 47 Refill first. Bridge, 24 t.",
  ]
}

test "a bridge's limit isn't cut off when it follows a refill" {
  tab = open_route("Lakeside")
  tab.click("Driver's sheet")
  expect not tab.overflows_horizontally(css("dialog td", text: "Refill first. Bridge, 24 t."))
}

test "a road's name and its ends take a line each, on a desk or on paper" {
  tab = open_route(each("Highway", "West Farms"))
  tab.click("Driver's sheet")
  if each(false, true) {
    tab.resize(720, 1000)
    tab.set_printing(true)
  }

  expect tab.bounding_boxes(css("dialog td small")).all(box => box.height < 24.0)
  expect tab.bounding_boxes(css("dialog tbody tr")).all(box => box.height < 64.0)
  expect not tab.overflows_horizontally(css("dialog .directions"))
}

test "a sheet has all of 101 steps, on the screen and on paper, or says that there are none" {
  set_time_limit(2m)
  count = each(101, 0)
  steps =
    List.filled_by(count, at => plow(main_street, if at % 2 == 0 { :forward } else { :backward }))
  tab = open_book(village_with(steps, medium).0)
  go_to_route(tab, "North")
  tab.click("Driver's sheet")
  for is_printing in [false, true] {
    tab.set_printing(is_printing)
    expect tab.texts(css("dialog tr:has(small) td:first-child"))
      == List.filled_by(count, at => "{at + 1}")
    expect tab.is_visible("This route has no steps.") == (count == 0)
  }
}
