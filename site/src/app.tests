import test_tabs { css, open_tab }
import ./dispatcher { go_to_route }

with test_tabs

test "every section fits a phone" {
  tab = open_tab("/")
  tab.resize(390, 800)
  for section in ["Findings 6", "Routes", "Roads", "Junctions", "Trucks"] {
    tab.click(section)
    expect not tab.overflows_horizontally(css("html"))
    expect not tab.overflows_horizontally(css(".panel-body"))
    if section != "Routes" { expect tab.bounding_box(css("table")).width <= 356.0 }
  }

  go_to_route(tab, "Lakeside")
  expect not tab.overflows_horizontally(css(".panel-body"))
}

test "random clicks and typing never break the page" {
  set_time_limit(2m)
  tab = open_tab("/")
  tab.click(each("Findings 6", "Routes", "Roads", "Junctions", "Trucks"))
  tab.run_random_steps(60)
}
