import test_tabs { BrowserTab, css }
import ../dispatcher { open_route }

with test_tabs

fn points(tab: BrowserTab) -> Text { tab.attribute(css(".salt-chart .short"), "points") else "" }

test "the chart jumps back to full at a salt shed" {
  tab = open_route("Lakeside")
  expect tab.is_visible("The hopper's lowest is 7,760 lb")

  // Eastport is at mile 15 of 39.6, by when 3,360 of 14,000 pounds have gone.
  expect points(tab).contains(" 151.5,13.4 151.5,0.0 ")
}

test "the chart goes below empty by as much as the truck is short" {
  tab = open_route("North Ridge")
  expect tab.is_visible("The hopper falls 3,920 lb short")

  // The hopper holds 12,000 of the 15,920 pounds that are needed.
  expect points(tab).ends_with(" 400.0,56.0 400.0,42.2")
  warning_top = tab.attribute(css("#below-empty rect"), "y")?.to_float() else panic("no top")
  expect warning_top.to_fixed(1) == "43.2"
}
