// What a route's heap does to its salt, its spares, its offers and its bridges, and how it's saved.
import json
import test_tabs { BrowserTab, css, open_tab }
import ./dispatcher {
  click_each, download_copy, edit_route, go_to_lane, go_to_route, open_copy, reload_with, set_heap,
}

with test_tabs

// The sample, as the page saved it before routes had heaps.
const sample_before_heaps: Str = embed "sample_before_heaps.json"

fn heap_in_form(tab: BrowserTab, route: Str) -> Text {
  go_to_route(tab, route)
  tab.click("Edit route")
  shown = tab.value("Heap in tons")
  tab.click("Cancel")
  shown
}

fn mentions_heap(tab: BrowserTab) -> Bool { tab.screen().lower_ascii().contains("heap") }

test "a heap of 2 t gets North Ridge home, and changes none of its figures" {
  set_time_limit(2m)
  tab = open_tab("/")
  set_heap(tab, "North Ridge", "1.9")
  expect tab.is_visible("Salt runs out at mile 39.50 of 39.80, on Hollow Road.")
  expect tab.is_visible("The hopper falls 120 lb short") and tab.is_visible("Findings 9")

  set_heap(tab, "North Ridge", "2.0")
  expect tab.count(css(".problem")) == 0 and tab.is_visible("The hopper's lowest is 80 lb")
  expect tab.is_visible("22 t loaded, with 16,000 lb of salt (hopper 6 t, heap 2 t)")
  expect tab.texts(css(".figures dd")) == ["39.80 mi", "39.80 mi", "15,920 lb", "96 min"]
  tab.click("Findings 8")
  expect tab.texts(css(".figures dd"))[3] == "50,470 lb"
}

test "a route and its sheet give its heap, even with no truck, and else mention none" {
  set_time_limit(2m)
  tab = open_tab("/")
  set_heap(tab, "North Ridge", "2.0")
  if each(true, false) { click_each(tab, ["Choose truck", "Make Truck 14 a spare"]) }

  given: List<Text> = [
    "Take on a heap of 2 t above a full hopper, at the start and at each refill.",
  ]
  expect tab.texts(css(".truck-card .heap")) == given and mentions_heap(tab)
  tab.click("Driver's sheet")
  expect tab.texts(css("dialog .heap")) == given
  tab.click("Close")

  go_to_route(tab, "Highway")
  expect not mentions_heap(tab)
  tab.click("Driver's sheet")
  expect not mentions_heap(tab)
}

test "a heap is undone, redone, saved and downloaded like any change" {
  set_time_limit(2m)
  tab = open_tab("/")
  set_heap(tab, "North Ridge", "2.0")
  tab.click("Undo")
  expect tab.is_visible("Salt runs out at mile 30.00 of 39.80, on State Road 7.")
  tab.click("Redo")
  tab.reload()
  expect heap_in_form(tab, "North Ridge") == "2.0"

  downloaded = download_copy(tab)
  set_heap(tab, "North Ridge", "0.5")
  open_copy(tab, downloaded)
  tab.click("Replace")
  expect heap_in_form(tab, "North Ridge") == "2.0"
}

type Source = saved_book | file

test "a book from before heaps opens with none" {
  set_time_limit(2m)
  tab = open_tab("/")
  set_heap(tab, "North Ridge", "2.0")
  match each(Source.all) {
    :saved_book => reload_with(tab, sample_before_heaps)
    :file => {
      open_copy(tab, json.pretty(sample_before_heaps))
      tab.click("Replace")
    }
  }

  expect tab.is_visible("Findings 9") and tab.count(css(".app > .alert")) == 0
  for route in ["Highway", "North Ridge", "West Farms", "Lakeside"] {
    expect heap_in_form(tab, route) == "0.0"
  }
}

test "a heap is from 0 to 3 tons, in tenths, and the form says so" {
  set_time_limit(2m)
  tab = open_tab("/")
  for (typed, shown) in [("0.1", "0.1"), ("0", "0.0"), ("3", "3.0")] {
    set_heap(tab, "Highway", typed)
    expect heap_in_form(tab, "Highway") == shown
  }

  for typed in ["3.1", "-0.1", "1.25", "", " "] {
    set_heap(tab, "Highway", typed)
    expect tab.is_visible("Takes 0 to 3 tons, to a tenth.")
    tab.click("Cancel")
    expect heap_in_form(tab, "Highway") == "3.0"
  }
}

test "a file is refused if a heap is out of range, or overloads a bridge on a step" {
  (rate, heap, is_opened) = each(
    (400, "3.0", true),
    (400, "3.1", false),
    (400, "1.25", false),
    (250, "1.5", true),  // That's West Farms, which crosses Creek Road.
    (250, "1.6", false),
  )
  tab = open_tab("/")
  field = `"salt_rate":` + "{rate},"
  open_copy(tab, sample_before_heaps.replace(field, field + `"heap":` + "{heap},"))
  expect tab.is_visible("Replace") == is_opened
  expect tab.is_visible("That file isn't a route book, or it breaks one of the book's rules.")
    != is_opened
}

test "in a rehearsal, a truck has the heap as it leaves and after a refill" {
  set_time_limit(2m)
  tab = open_tab("/")
  set_heap(tab, "North Ridge", "2.0")
  set_heap(tab, "Highway", "1.0")
  expect tab.is_visible("The hopper's lowest is 17,840 lb")
  expect tab.texts(css(".figures dd"))[3] == "111 min"

  click_each(tab, ["Back", "Let it snow"])
  tab.type("Minutes since the trucks left", "30")
  expect tab.texts(css(".gauge"))[..2] == ["21,854 lb", "11,000 lb"]
  for minute in 0..=111 {
    tab.type("Minutes since the trucks left", "{minute}")
    expect not tab.texts(css(".gauge")).has("No salt")
  }
}

test "a heap lets a smaller spare take a route, and leaves the spare's own hopper alone" {
  set_time_limit(2m)
  tab = open_tab("/")
  edit_route(tab, "Highway", [("Salt in lb per lane-mile", "800"), ("Heap in tons", "1.1")])
  tab.click("Choose truck")
  expect tab.is_visible("Highway needs a hopper that holds 6,120 lb.")
  expect tab.texts(css(".spares li:last-child div")) == [
    "Truck 3 11.1 t loaded, with 8,200 lb of salt (hopper 3 t, heap 1.1 t) Runs out of salt at mile 10.25",
  ]

  tab.click("Cancel")
  set_heap(tab, "Highway", "1.2")
  tab.click("Choose truck")
  expect tab.is_visible("Highway needs a hopper that holds 5,920 lb.")
  expect tab.texts(css(".spares .status")) == List.filled(3, "Can take it")
  tab.click("Assign Truck 3")
  expect tab.is_visible("The hopper's lowest is 80 lb") and heap_in_form(tab, "Highway") == "1.2"
  tab.click("Trucks")
  expect tab.texts(css("tbody tr")).has("Truck 3 Highway 10 t 3 t Retire")

  edit_route(tab, "Highway", [("Salt in lb per lane-mile", "400"), ("Heap in tons", "3")])
  expect tab.is_visible("The hopper's lowest is 7,840 lb")
  tab.click("Choose truck")
  expect tab.texts(css("dialog p"))
    == ["The heap alone is enough for Highway, so any hopper will do."]
}

test "a route's offer comes first once its heap gives it enough salt" {
  set_time_limit(2m)
  tab = open_tab("/")
  set_heap(tab, "North Ridge", "2.5")
  go_to_lane(tab, "Hospital to Courthouse")
  expect tab.texts(css(".lane-card:not(.late) .offer button"))
    == ["Add to Lakeside", "Add to West Farms", "Add to Highway"]

  set_heap(tab, "North Ridge", "2.6")
  go_to_lane(tab, "Hospital to Courthouse")
  expect tab.texts(css(".lane-card:not(.late) .offer"))[0]
    == "Add to North Ridge 6.00 mi more Clears it at minute 46, on time. Makes no on-time lane late."

  tab.click(css(".lane-card:not(.late) .offer:first-of-type button"))
  expect heap_in_form(tab, "North Ridge") == "2.6"
  expect tab.texts(css(".figures dd")) == ["45.80 mi", "42.80 mi", "17,120 lb", "108 min"]
  expect tab.is_visible("The hopper's lowest is 80 lb")
}

// Truck 7 weighs 16.5 t with a full hopper, and Creek Road's bridge bears 18.
test "a heap that would overload a bridge on the route is refused" {
  set_time_limit(2m)
  tab = open_tab("/")
  set_heap(tab, "West Farms", "1.5")
  set_heap(tab, "West Farms", "1.6")
  expect tab.texts(css("dialog .alert"))
    == ["With the heap, Truck 7 is too heavy for the bridge on Creek Road."]
  tab.click("Cancel")
  expect heap_in_form(tab, "West Farms") == "1.5"
  expect tab.is_visible("18 t loaded, with 14,000 lb of salt (hopper 5.5 t, heap 1.5 t)")
}

// Truck 11 weighs 29 t with a full hopper.
test "a heap isn't blamed for a bridge that the truck couldn't cross without it" {
  set_time_limit(2m)
  tab = open_tab("/")
  set_heap(tab, "Highway", "0.1")
  click_each(tab, ["To Old Mill", "To Miller Farm"])
  expect tab.is_visible("Truck 11 is too heavy for the bridge on Creek Road.")
}

// Truck 21 weighs 27 t with a full hopper, and Quarry Road's bridge bears 28.
test "a spare is weighed with the heap" {
  tab = open_tab("/")
  (heap, verdict) = each(("1", "Can take it"), ("1.1", "Too heavy for the bridge on Quarry Road"))
  set_heap(tab, "North Ridge", heap)
  tab.click("Choose truck")
  expect tab.texts(css(".spares li")).any(it => it.starts_with("Truck 21") and it.contains(verdict))
  expect tab.is_visible("Assign Truck 21") == (heap == "1")
}

test "any hopper is only said to do if the route has a heap, though it spreads no salt" {
  set_time_limit(2m)
  tab = open_tab("/")
  edit_route(tab, "Highway", [("Salt in lb per lane-mile", "0")])
  tab.click("Choose truck")
  expect tab.texts(css("dialog p")) == ["Highway needs a hopper that holds 0 lb."]

  tab.click("Cancel")
  set_heap(tab, "Highway", "0.1")
  tab.click("Choose truck")
  expect tab.texts(css("dialog p"))
    == ["The heap alone is enough for Highway, so any hopper will do."]
}
