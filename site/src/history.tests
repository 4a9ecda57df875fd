// Undo and Redo reach through every change, however many there have been.
import json
import test_tabs { BrowserTab, open_tab }
import ./dispatcher { choose_from_menu, go_to_route, set_heap, stored_book, stored_text }
import ./rough_county { route_named }
import ./sample

with test_tabs

fn north_ridge_heap(tab: BrowserTab) -> Text {
  book = stored_book(tab)
  "{book.routes[route_named(book, "North Ridge")].heap}"
}

test "a book that was replaced comes back after 1,000 more changes" {
  set_time_limit(1h)
  tab = open_tab("/")
  set_heap(tab, "North Ridge", "2")
  choose_from_menu(tab, "Open the sample county…")
  tab.click("Replace")

  go_to_route(tab, "Highway")
  for count in 0..1000 {
    tab.type("Blade on step 1", if count % 2 == 0 { "Drive only" } else { "Plow lane 1" })
  }

  // A key takes half as long to test as a click.
  tab.click("Routes")
  for _ in 0..1001 { tab.press("ctrl+z") }
  expect north_ridge_heap(tab) == "2.0"
  tab.click("Undo")
  expect north_ridge_heap(tab) == "0.0" and tab.is_disabled("Undo")

  tab.focus("Routes")
  for _ in 0..1001 { tab.press("ctrl+shift+z") }
  tab.click("Redo")
  expect stored_text(tab) == json.encode(sample.tamarack_county()) and tab.is_disabled("Redo")
}
