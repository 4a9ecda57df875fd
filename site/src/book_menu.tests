import test_tabs { css, open_tab }
import ./dispatcher {
  choose_from_menu, click_each, download_copy, fill_in, junction, open_copy, open_route,
  save_elsewhere,
}
import ./rough_county { rough_county }

with test_tabs

test "a downloaded copy can be opened again" {
  tab = open_tab("/")
  downloaded = download_copy(tab)
  choose_from_menu(tab, "Start an empty book…")
  tab.click("Replace")
  expect tab.texts(css(".figures dd")) == ["–", "0.00", "0.00", "0 lb"]

  open_copy(tab, downloaded)
  tab.click("Replace")
  expect tab.texts(css(".figures dd")) == ["92%", "12.00", "10.20", "50,470 lb"]
}

test "a file that puts a heavy truck on a weak bridge is refused" {
  tab = open_tab("/")
  open_copy(
    tab,
    json.encode(sample.tamarack_county()).replace(`"bridge_limit":18`, `"bridge_limit":8`),
  )
  expect tab.is_visible("That file isn't a route book, or it breaks one of the book's rules.")
  expect tab.is_disabled("Undo")
}

test "a file with a misspelled limit isn't opened as if the bridge had none" {
  tab = open_tab("/")
  open_copy(
    tab,
    json.encode(sample.tamarack_county()).replace(`"bridge_limit":18`, `"bridge_limt":18`),
  )
  expect tab.is_visible("That file isn't a route book, or it breaks one of the book's rules.")
}

test "a file that has no ids left to give out is refused" {
  tab = open_tab("/")
  open_copy(
    tab,
    json.encode(sample.tamarack_county()).replace(`"next_id":12`, `"next_id":9223372036854775807`),
  )
  expect tab.is_visible("That file isn't a route book, or it breaks one of the book's rules.")
}

test "a county can be built from an empty book" {
  set_time_limit(2m)
  tab = open_tab("/")
  choose_from_menu(tab, "Start an empty book…")
  tab.click("Replace")
  tab.click("Routes")
  expect tab.is_disabled("New route")

  click_each(tab, ["Junctions", "New junction"])
  fill_in(tab, [("Name", "Depot")])
  click_each(tab, ["Junctions", "New junction"])
  fill_in(tab, [("Name", "Church")])
  click_each(tab, ["Roads", "New segment"])
  fill_in(tab, [("Road name", "High Street")])
  click_each(tab, ["Trucks", "New truck"])
  fill_in(tab, [("Name", "Ada"), ("Empty weight in tons", "9"), ("Salt hopper in tons", "1")])
  click_each(tab, ["Routes", "New route"])
  fill_in(tab, [("Name", "Town")])
  tab.click(junction("Church"))
  tab.click("To Depot")
  tab.click("Choose truck")
  tab.click("Assign Ada")
  tab.click("Findings")
  expect tab.texts(css(".figures dd")) == ["100%", "0.00", "0.00", "1,600 lb"]
}

test "an empty book is ready for its first junction, even if a route was open" {
  tab = open_route("Highway")
  choose_from_menu(tab, "Start an empty book…")
  tab.click("Replace")
  expect tab.attribute("Add junction", "aria-pressed") == "true"
}

test "a replacement that's refused leaves the page as it was" {
  tab = open_route("Highway")
  choose_from_menu(tab, "Start an empty book…")
  save_elsewhere(tab, json.encode(rough_county()), is_heard: false)
  tab.click("Replace")
  expect tab.is_visible("The book just changed in another tab. Check it, and try again.")
  expect tab.is_visible("Edit route")
}
