// Other tabs, failed saves and cleared site data, by example. two_tabs.tests has generated orders.
import json
import test_tabs { BrowserTab, css, open_tab }
import ./dispatcher {
  clear_site_data, click_each, download_copy, go_to_route, rename_truck, save_elsewhere, set_heap,
  stored_text,
}
import ./rough_county { route_named }

with test_tabs

test "one tab can't undo or save over another's work" {
  set_time_limit(2m)
  (first, second) = (open_tab("/"), open_tab("/"))
  rename_truck(first, "Truck 3", "Rusty")
  first.click("Edit Truck 5")
  rename_truck(second, "Truck 5", "Dusty")
  expect first.count(css("dialog")) == 0 and first.is_disabled("Undo")
  expect first.is_visible("Edit Dusty") and second.is_visible("Edit Rusty")
}

test "a form isn't saved over a change that this tab hadn't heard of yet" {
  var newer = sample.tamarack_county()
  for id, truck in copy newer.trucks {
    if truck.name == "Truck 3" { newer.update_truck(id, "Dusty", 8, 4) }
  }

  tab = open_tab("/")
  save_elsewhere(tab, json.encode(newer), is_heard: false)
  rename_truck(tab, "Truck 3", "Rusty")
  expect tab.is_visible("Edit Dusty")
  expect tab.is_visible("The dialog was closed, because the book changed in another tab.")
}

test "neither Undo nor Redo erases a change that this tab hadn't heard of yet" {
  tab = open_tab("/")
  rename_truck(tab, "Truck 3", "Rusty")
  command = each("Undo", "Redo")
  if command == "Redo" { tab.click("Undo") }

  newer = json.encode(Book())
  save_elsewhere(tab, newer, is_heard: false)
  tab.click(command)
  expect stored_text(tab) == newer
}

const not_saved = "Your latest changes aren't saved in this browser. Download a copy from the Book menu to keep them."

test "while changes can't be saved, the page says so, and asks before it's left" {
  tab = open_tab("/")
  tab.set_storage_full(true)
  rename_truck(tab, "Truck 3", "Rusty")
  expect tab.is_visible(not_saved)
  tab.reload()
  expect tab.browser_messages() == ["Leave site?"]
}

test "a tab whose save failed doesn't later save over another's work, or lose its own" {
  set_time_limit(2m)
  (first, second) = (open_tab("/"), open_tab("/"))
  first.set_storage_full(true)
  rename_truck(first, "Truck 3", "Rusty")
  first.set_storage_full(false)
  rename_truck(second, "Truck 5", "Dusty")
  if each(true, false) { rename_truck(first, "Truck 7", "Musty") } else { first.click("Undo") }
  expect second.is_visible("Edit Dusty") and first.is_visible("Edit Rusty")
}

const cleared = "This book isn't saved, because the browser's site data was cleared. Download a copy from the Book menu to keep it."

fn warnings(tab: BrowserTab) -> List<Text> { tab.texts(css(".app > .alert")) }

fn shows_heap(tab: BrowserTab, route: Str, tons: Str) -> Bool {
  go_to_route(tab, route)
  tab.has_text(css(".truck-card .heap"), "a heap of {tons} t")
}

test "a tab keeps its book when the site's data is cleared, and saves it all at the next change" {
  set_time_limit(2m)
  tab = open_tab("/")
  set_heap(tab, "North Ridge", "2")
  clear_site_data(tab)
  expect shows_heap(tab, "North Ridge", "2") and warnings(tab) == [cleared]

  downloaded = json.decode<Book>(download_copy(tab))
  expect downloaded.routes[route_named(downloaded, "North Ridge")].heap == 2
  expect tab.is_enabled("Undo") and tab.stored_keys(:unsent).is_empty()

  set_heap(tab, "Highway", "1")
  expect warnings(tab).is_empty()
  tab.reload()
  expect tab.browser_messages().is_empty()
  expect shows_heap(tab, "North Ridge", "2") and shows_heap(tab, "Highway", "1")
}

test "a tab that has only read the book keeps it too, and asks before it's left" {
  set_time_limit(2m)
  tab = open_tab("/")
  rename_truck(tab, "Truck 3", "Rusty")
  tab.reload()
  clear_site_data(tab)
  expect warnings(tab) == [cleared] and tab.count(css(".welcome")) == 0
  tab.click("Trucks")
  expect tab.is_visible("Edit Rusty")
  tab.reload()
  expect tab.browser_messages() == ["Leave site?"]
}

test "after the site's data is cleared, heard or not, an open form and Undo still work" {
  set_time_limit(2m)
  tab = open_tab("/")
  rename_truck(tab, "Truck 3", "Rusty")
  tab.click("Edit Truck 5")
  tab.type("Name", "Dusty")
  is_heard = each(true, false)
  clear_site_data(tab, is_heard: is_heard)
  tab.click("Save")
  expect tab.is_visible("Edit Rusty") and tab.is_visible("Edit Dusty")

  for _ in 0..2 {
    clear_site_data(tab, is_heard: is_heard)
    tab.click("Undo")
  }

  expect stored_text(tab) == json.encode(sample.tamarack_county())
  expect warnings(tab).is_empty()
}

test "a tab whose save failed can save again once the site's data is cleared" {
  set_time_limit(2m)
  tab = open_tab("/")
  rename_truck(tab, "Truck 3", "Rusty")
  tab.set_storage_full(true)
  rename_truck(tab, "Truck 5", "Dusty")
  clear_site_data(tab)
  tab.set_storage_full(false)
  rename_truck(tab, "Truck 7", "Musty")
  expect warnings(tab).is_empty()
  tab.reload()
  tab.click("Trucks")
  expect ["Rusty", "Dusty", "Musty"].all(name => tab.is_visible("Edit {name}"))
}

test "the last copy of a book isn't lost when a new tab saves the sample" {
  set_time_limit(2m)
  first = open_tab("/")
  rename_truck(first, "Truck 3", "Rusty")
  clear_site_data(first)
  second = open_tab("/")
  rename_truck(second, "Truck 5", "Dusty")
  first.click("Undo")
  expect first.is_visible("Edit Rusty") and warnings(first) == [cleared]
  expect second.is_visible("Edit Dusty") and warnings(second).is_empty()
}

const lacks_changes =
  "Another tab has saved changes that this one lacks. Download a copy of this book, and reload."

test "a tab whose book was cleared says why it takes no change once another has saved" {
  set_time_limit(2m)
  first = open_tab("/")
  set_heap(first, "North Ridge", "2")
  clear_site_data(first)
  set_heap(open_tab("/"), "Highway", "1")

  set_heap(first, "North Ridge", "3")
  expect first.texts(css("dialog .alert")) == [lacks_changes] and first.count(css(".toast")) == 0
  click_each(first, ["Cancel", "Undo"])
  expect first.count(css(".toast", showing: lacks_changes)) == 1

  downloaded = json.decode<Book>(download_copy(first))
  expect downloaded.routes[route_named(downloaded, "North Ridge")].heap == 2
  expect downloaded.routes[route_named(downloaded, "Highway")].heap == 0
}

test "a tab that has never had a saved book gives no warning when the site's data is cleared" {
  set_time_limit(2m)
  tab = open_tab("/")
  if each(true, false) { save_elsewhere(tab, "last year's") }
  save_elsewhere(tab, none)
  expect warnings(tab).is_empty() and tab.count(css(".welcome")) == 1
  tab.reload()
  expect tab.browser_messages().is_empty()
}
