import test_tabs { css, open_tab }
import ./dispatcher { go_to_route, open_book }
import ./rough_county { rough_county }

with test_tabs

test "every section fits a phone" {
  tab = open_tab("/")
  tab.resize(390, 800)
  for section in ["Findings 9", "Routes", "Roads", "Junctions", "Trucks"] {
    tab.click(section)
    expect not tab.overflows_horizontally(css("html"))
    expect not tab.overflows_horizontally(css(".panel-body"))
    if section != "Routes" {
      tables = tab.bounding_boxes(css("table"))
      expect not tables.is_empty() and tables.all(box => box.width <= 356.0)
    }
  }

  go_to_route(tab, "Lakeside")
  expect not tab.overflows_horizontally(css(".panel-body"))
}

test "no table cuts off a cell, on a desk or a phone, or on paper" {
  tab = open_book(rough_county())
  tab.resize(each(1280, 860, 390), 800)
  for section in ["Roads", "Junctions", "Trucks", "Findings 22"] {
    tab.click(section)
    expect not tab.overflows_horizontally(css("td"))
  }

  go_to_route(tab, "Lakeside")
  tab.click("Driver's sheet")
  for is_printing in [false, true] {
    tab.set_printing(is_printing)
    expect not tab.overflows_horizontally(css("dialog :is(td, th)"))
  }
}

test "random clicks and typing never break the page" {
  set_time_limit(2m)
  tab = open_tab("/")
  tab.click(each("Findings 9", "Routes", "Roads", "Junctions", "Trucks"))
  tab.run_random_steps(60)
}
