import test_tabs { css, open_tab }
import ../dispatcher { lane }

with test_tabs

test "Findings leads back to the findings from a route that was opened there" {
  tab = open_tab("/")
  tab.click(css(".route-card strong", text: "Lakeside"))
  tab.click("Findings 9")
  expect tab.is_visible("Routes to mend")
}

test "pressing any tab shows its list, whatever is open over it" {
  tab = open_tab("/")
  (opens_route, uses_keys) = (each(true, false), each(true, false))
  for section in ["Routes", "Roads", "Junctions", "Trucks", "Findings 9"] {
    tab.click(section)
    headings = tab.texts(css(".panel-body h2"))
    tab.click(lane("Mill Road, County Yard to Old Mill, southbound"))
    if opens_route { tab.click(css(".route-card strong", text: "Lakeside")) }
    expect tab.texts(css(".panel-body h2")) != headings

    if uses_keys { tab.press_in(section, "enter") } else { tab.click(section) }
    expect tab.texts(css(".panel-body h2")) == headings
  }
}
