import test_tabs { css, open_tab }

with test_tabs

test "Findings leads back to the findings from a route that was opened there" {
  tab = open_tab("/")
  tab.click(css(".route-card strong", text: "Lakeside"))
  tab.click("Findings 6")
  expect tab.is_visible("Routes to mend")
}
