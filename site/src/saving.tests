// Each test makes a change on the page and the same one by the rules, and compares the whole saved
// book. Every field gets a value of its own, so one that's dropped or swapped shows.
import json
import test_tabs { css, in_row }
import ./dispatcher {
  choose_from_menu, click_each, download_copy, fill_in, go_to_route, go_to_segment, junction, lane,
  open_book, stored_book,
}
import ./rough_county { junction_named, rough_county, route_named, segment_between, truck_named }
import ./rules/book { Book }
import ./rules/coverage { Lane }
import ./rules/detours
import ./rules/roads { Junction, Place, Segment }
import ./rules/route { Route }
import ./rules/timing { Timing }
import ./rules/truck { Truck }
import ./rules/village { drive, plow }

with test_tabs

test "the junction form saves what was entered" {
  var book = rough_county()
  tab = open_book(book)
  click_each(tab, ["Junctions", "New junction", "Has a salt shed"])
  fill_in(tab, [
    ("Name", " Airfield "),
    ("Miles east on the map", "-1.25"),
    ("Miles south on the map", "9.07"),
  ])
  _ = book.add_junction(Junction {
    name: "Airfield",
    place: Place { x: -125, y: 907 },
    has_salt_shed: true,
  })

  expect stored_book(tab) == book

  click_each(tab, ["Edit Eastport", "Has a salt shed"])
  fill_in(tab, [("Name", "Port"), ("Miles south on the map", "-2")])
  book.update_junction(junction_named(book, "Eastport"), Junction {
    name: "Port",
    place: Place { x: 1370, y: -200 },
  })

  expect stored_book(tab) == book
}

test "the segment form saves what was entered" {
  var book = rough_county()
  tab = open_book(book)
  entered = Segment {
    name: "Bypass",
    from: junction_named(book, "Quarry"),
    to: junction_named(book, "Westfield"),
    length: 12.34,
    forward_lanes: 3,
    backward_lanes: 2,
    priority: :collector,
    bridge_limit: 31.5,
  }

  tab.click("Roads")
  if each(true, false) {
    tab.click("New segment")
    _ = book.add_segment(entered)
  } else {
    click_each(tab, [in_row("Hospital to Eastport", css("button")), "Edit segment"])
    book.update_segment(segment_between(book, "Hospital", "Eastport"), entered)
  }

  fill_in(tab, [
    ("Road name", " Bypass "), ("From", "Quarry"), ("To", "Westfield"),
    ("Lanes toward Westfield", "3"), ("Lanes toward Quarry", "2"),
    ("Length in miles", "12.34"), ("Priority", "Collector"), ("Bridge limit in tons", "31.5"),
  ])
  expect stored_book(tab) == book
}

test "whichever ends are picked, lanes keep their direction, and the form saves what it shows" {
  set_time_limit(2m)
  book = rough_county()
  id = segment_between(book, "County Yard", "Courthouse")
  tab = open_book(book)
  go_to_segment(tab, "County Yard to Courthouse")

  // The road has 3 lanes toward Courthouse, and 1 toward County Yard until 2 are typed.
  is_from_first = each(true, false)
  for (from, to, toward_from, toward_to) in [
    ("County Yard", "Courthouse", 2, 3), ("Courthouse", "County Yard", 3, 2),
    ("County Yard", "Quarry", 2, 3), ("Quarry", "County Yard", 3, 2),
    ("Quarry", "Courthouse", 2, 3), ("Courthouse", "Quarry", 3, 2),
    ("Quarry", "Hospital", 2, 3),
  ] {
    tab.click("Edit segment")
    tab.type("Lanes toward County Yard", "2")
    if is_from_first { tab.type("From", from) }
    tab.type("To", to)
    tab.type("From", from)
    expect tab.value("Lanes toward {from}") == "{toward_from}"
    expect tab.value("Lanes toward {to}") == "{toward_to}"

    fill_in(tab, if is_from_first { [] } else { [("Lanes toward {to}", "4")] })
    var expected = copy book
    expected.update_segment(id, Segment {
      ..book.roads.segments[id],
      from: junction_named(book, from),
      to: junction_named(book, to),
      forward_lanes: if is_from_first { toward_to } else { 4 },
      backward_lanes: toward_from,
    })

    expect stored_book(tab) == expected
    tab.click("Undo")
  }
}

test "the split form measures from the junction that it names" {
  var book = rough_county()
  tab = open_book(book)
  click_each(tab, ["Roads", in_row("Loon Lake to Eastport", css("button")), "Split…"])
  expect tab.has_text(css("dialog .alert"), "Both parts keep the 22.5 t limit.")
  fill_in(
    tab,
    [("New junction's name", " Marina "), ("Miles from Loon Lake", "0.61")],
    accept: "Split",
  )
  _ = book.split(segment_between(book, "Loon Lake", "Eastport"), 0.61, "Marina")
  expect stored_book(tab) == book
}

test "the truck form saves what was entered, and leaves a retired truck retired" {
  var book = rough_county()
  tab = open_book(book)
  click_each(tab, ["Trucks", "New truck"])
  fill_in(tab, [
    ("Name", " Ada "),
    ("Empty weight in tons", "12.3"),
    ("Salt hopper in tons", "4.5"),
  ])
  _ = book.add_truck(Truck { name: "Ada", empty_weight: 12.3, hopper: 4.5 })
  expect stored_book(tab) == book

  tab.click("Edit Truck 7")
  fill_in(tab, [("Name", "Rusty"), ("Empty weight in tons", "6.7"), ("Salt hopper in tons", "8.9")])
  book.update_truck(truck_named(book, "Truck 7"), "Rusty", 6.7, 8.9)
  expect stored_book(tab) == book and tab.is_visible("Restore Rusty")
}

test "the route form saves what was entered, and keeps the truck and the steps" {
  var book = rough_county()
  tab = open_book(book)
  entered = Route {
    name: "Shore",
    start: junction_named(book, "Quarry"),
    color: :navy,
    salt_rate: 1234,
    heap: 0.3,
    plowing_speed: 17,
    driving_speed: 43,
  }

  if each(true, false) {
    click_each(tab, ["Routes", "New route"])
    _ = book.add_route(entered)
  } else {
    go_to_route(tab, "Lakeside")
    tab.click("Edit route")
    id = route_named(book, "Lakeside")
    was = copy book.routes[id]
    book.update_route(id, Route { ..entered, truck: was.truck, steps: was.steps })
  }

  tab.click("navy")
  fill_in(tab, [
    ("Name", " Shore "),
    ("Starts at", "Quarry"),
    ("Salt in lb per lane-mile", "1234"),
    ("Heap in tons", "0.3"),
    ("Plowing speed in mph", "17"),
    ("Driving speed in mph", "43"),
  ])
  expect stored_book(tab) == book
}

test "the form for targets saves what was entered, as one step to undo" {
  var book = rough_county()
  tab = open_book(book)
  tab.click("Edit targets")
  fill_in(tab, [
    ("Emergency target", "41"), ("Arterial target", "1440"), ("Collector target", "7"),
    ("Local target", "333"), ("Loading time in minutes a ton", "13"),
  ])
  book.set_timing(Timing { emergency: 41, arterial: 1440, collector: 7, local: 333, loading: 13 })
  expect stored_book(tab) == book
  expect tab.texts(css(".targets p")) == [
    "Targets in minutes: emergency 41, arterial 1440, collector 7, local 333. Loading takes 13 min a ton.",
  ]

  tab.click("Edit targets")
  fill_in(tab, [])
  expect stored_book(tab) == book
  tab.click("Undo")
  expect stored_book(tab) == rough_county()
}

test "a form saves the junction that was picked, though another has its name" {
  var book = rough_county()
  twin = book.add_junction(Junction { name: "Westfield", place: Place { x: -300, y: 430 } })
  tab = open_book(book)
  click_each(tab, ["Routes", "New route"])
  tab.press_in("Starts at", "end")
  fill_in(tab, [("Name", "Outskirts")])
  expect stored_book(tab).routes.values().last()?.start == twin
}

test "a form changes nothing if it's saved as it opened, or is canceled" {
  book = rough_county()
  tab = open_book(book)
  forms: List<List<Text>> = [
    ["Junctions", "Edit Eastport"],
    ["Roads", in_row("County Yard to Courthouse", css("button")), "Edit segment"],
    ["Trucks", "Edit Pickup"],
    ["Roads", in_row("Loon Lake to Eastport", css("button")), "Edit segment"],
    ["Routes", css(".route-card strong", text: "Bog Run"), "Edit route"],
  ]
  for clicks in forms {
    click_each(tab, clicks)
    tab.type(css("dialog input[maxlength]"), "Mistake")
    click_each(tab, ["Cancel", clicks[clicks.size - 1]])
    fill_in(tab, [])
    expect stored_book(tab) == book and tab.is_disabled("Undo")
  }
}

test "a spare's or a detour's button makes the change that's beside it" {
  var book = rough_county()
  tab = open_book(book)
  click_each(tab, ["Trucks", "Retire Truck 14", "Hand over to Truck 3"])
  book.retire(truck_named(book, "Truck 14"), truck_named(book, "Truck 3"))
  expect stored_book(tab) == book

  tab.click(lane("Swamp Lane, Old Mill to Cedar Swamp, southbound"))
  tab.click(css(".offer:nth-of-type(2) button"))
  swamp = Lane {
    segment: segment_between(book, "Old Mill", "Cedar Swamp"),
    direction: :forward,
    number: 1,
  }

  second = copy detours.offers(book, swamp)[1]
  book.update_route(second.route, second.revised)
  expect stored_book(tab) == book
}

test "the route editor saves the lane, the direction and the place that were chosen" {
  var book = rough_county()
  tab = open_book(book)
  go_to_route(tab, "Bog Run")
  click_each(tab, [
    "Remove step 2",
    lane("Highway 12, County Yard to Courthouse, eastbound lane 2"),
  ])
  click_each(tab, ["Add steps after step 2", "To Courthouse"])
  tab.type("Blade on step 1", "Drive only")

  highway = segment_between(book, "County Yard", "Courthouse")
  steps = [
    drive(segment_between(book, "Old Mill", "Cedar Swamp"), :backward),
    drive(segment_between(book, "County Yard", "Old Mill"), :backward),
    plow(highway, :forward, lane: 3),
    plow(highway, :forward, lane: 2),
  ]
  id = route_named(book, "Bog Run")
  book.update_route(id, Route { ..copy book.routes[id], steps })
  expect stored_book(tab) == book
}

test "dragging a junction changes only its place" {
  var book = rough_county()
  tab = open_book(book)
  tab.drag(junction("Eastport"), junction("South Fork"))

  id = junction_named(book, "Eastport")
  place = stored_book(tab).roads.junctions[id].place
  expect (place.x - 720).abs() <= 3 and (place.y - 1070).abs() <= 3  // A pixel is 0.03 miles.
  book.update_junction(id, Junction { name: "Eastport", place, has_salt_shed: true })
  expect stored_book(tab) == book
}

test "Undo, Redo and a download each have the whole book" {
  before = rough_county()
  var after = copy before
  after.update_truck(truck_named(before, "Truck 16"), "Truck 16", 15, 9)

  // This also takes the truck off its route, which is part of the same step.
  tab = open_book(before)
  click_each(tab, ["Trucks", "Edit Truck 16"])
  fill_in(tab, [("Salt hopper in tons", "9")])
  tab.click("Undo")
  expect stored_book(tab) == before
  tab.click("Redo")
  expect stored_book(tab) == after and json.decode<Book>(download_copy(tab)) == after
}

test "the book isn't replaced unless the dispatcher agrees" {
  tab = open_book(rough_county())
  for command in ["Start an empty book…", "Open the sample county…"] {
    choose_from_menu(tab, command)
    tab.click("Cancel")
    expect stored_book(tab) == rough_county()
  }
}
