import test_tabs { css, open_blank_tab, open_tab, role }
import ./dispatcher { go_to_route, open_book, open_route }
import ./rough_county { rough_county }

with test_tabs

test "every section fits a phone" {
  tab = open_tab("/")
  tab.resize(390, 800)
  for section in ["Findings 9", "Routes", "Roads", "Junctions", "Trucks"] {
    tab.click(section)
    expect not tab.overflows_horizontally(css("html"))
    expect not tab.overflows_horizontally(css(".panel-body"))
    if section != "Routes" {
      tables = tab.bounding_boxes(css("table"))
      expect not tables.is_empty() and tables.all(box => box.width <= 356.0)
    }
  }

  go_to_route(tab, "Lakeside")
  expect not tab.overflows_horizontally(css(".panel-body"))
}

test "a route's four figures are on one row, even in the narrowest panel" {
  tab = open_route("Highway")
  (width, height, is_narrowed) = each((1400, 900, false), (1400, 900, true), (390, 800, false))
  tab.resize(width, height)
  if is_narrowed {
    tab.press_in(css("[role=separator]"), "home")
    expect tab.bounding_box(css(".side-panel")).width <= 401.0
  }

  tops = tab.bounding_boxes(css(".figures > div")).map(box => box.y)
  expect tops == List.filled(4, tops[0]) and not tab.overflows_horizontally(css(".figures > div"))
}

test "the whole legend is on a desk's map, and one tap away on a phone" {
  marks: List<Text> = [
    "On time, in its route's color",
    "Late",
    "Not cleared",
    "Bridge limit",
    "Salt shed",
  ]
  tab = open_blank_tab()
  tab.add_touch_screen()
  tab.resize(1400, 900)
  tab.visit("/")
  expect tab.texts(css(".legend li")) == marks and not tab.is_visible(role(:button, "Legend"))

  tab.resize(390, 800)
  if each(true, false) { go_to_route(tab, "Highway") }
  tab.tap(role(:button, "Legend"))
  expect tab.texts(css(".legend li")) == marks
  boxes = tab.bounding_boxes(css(".legend-popup li"))
  expect boxes.size == marks.size
  for box in boxes {
    expect 0.0 <= box.x <= 390.0 - box.width and 0.0 <= box.y <= 800.0 - box.height
  }
}

test "no table cuts off a cell, on a desk or a phone, or on paper" {
  tab = open_book(rough_county())
  tab.resize(each(1280, 860, 390), 800)
  for section in ["Roads", "Junctions", "Trucks", "Findings 22"] {
    tab.click(section)
    expect not tab.overflows_horizontally(css("td"))
  }

  go_to_route(tab, "Lakeside")
  tab.click("Driver's sheet")
  for is_printing in [false, true] {
    tab.set_printing(is_printing)
    expect not tab.overflows_horizontally(css("dialog :is(td, th)"))
  }
}

test "random clicks and typing never break the page" {
  set_time_limit(2m)
  tab = open_tab("/")
  tab.click(each("Findings 9", "Routes", "Roads", "Junctions", "Trucks"))
  tab.run_random_steps(60)
}
