import test_tabs { css }
import ../dispatcher { open_route }

with test_tabs

test "the driver's sheet has each step's mile, bridges and refills, and owns up to a gap" {
  tab = open_route("Lakeside")
  tab.click("Driver's sheet")
  expect tab.texts(css("dialog .alert"))
    == ["Step 8: There's a gap from Courthouse to High School."]
  expect tab.texts(css("dialog tbody tr"))[..5] == [
    "1 0.00 Mill Road, southbound County Yard to Old Mill Drive only",
    "2 3.80 School Road, eastbound Old Mill to High School Plow lane 1",
    "3 7.40 Lake Road, eastbound High School to Loon Lake Plow lane 1",
    "4 10.90 Lake Road, northbound Loon Lake to Eastport Plow lane 1 Bridge, 24 t.",
    "5 15.00 Lake Road, southbound Eastport to Loon Lake Plow lane 1 Refill first. Bridge, 24 t.",
  ]
}

test "a bridge's limit isn't cut off when it follows a refill" {
  tab = open_route("Lakeside")
  tab.click("Driver's sheet")
  expect not tab.overflows_horizontally(css("dialog td", text: "Refill first. Bridge, 24 t."))
}
