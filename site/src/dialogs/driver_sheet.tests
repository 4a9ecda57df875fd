import test_tabs { BrowserTab, css }
import ../dispatcher { click_each, go_to_route, open_book, open_route, set_heap }
import ../rules/book { Book }
import ../rules/roads { Junction, JunctionId, Place, Segment }
import ../rules/route { Route }
import ../rules/truck { Truck }
import ../rules/units { Length, Weight }
import ../rules/village { main_street, medium, plow, village_with }

with test_tabs

test "the driver's sheet has each step's mile, bridges and refills, and owns up to a gap" {
  tab = open_route("Lakeside")
  tab.click("Driver's sheet")
  expect tab.texts(css("dialog .alert"))
    == ["Step 8: There's a gap from Courthouse to High School."]
  expect tab.texts(css("dialog tbody tr"))[..5] == [
    "1 0.00 Mill Road, southbound County Yard to Old Mill Drive only 7",
    "2 3.80 School Road, eastbound Old Mill to High School Plow lane 1 16",
    "3 7.40 Lake Road, eastbound High School to Loon Lake Plow lane 1 24",
    "4 10.90 Lake Road, northbound Loon Lake to Eastport Plow lane 1 34 Bridge, 24 t.",
    "5 15.00 Lake Road, southbound Eastport to Loon Lake Plow lane 1 47 Refill first. Bridge, 24 t.",
  ]
}

test "a bridge's limit isn't cut off when it follows a refill" {
  tab = open_route("Lakeside")
  tab.click("Driver's sheet")
  expect not tab.overflows_horizontally(css("dialog td", text: "Refill first. Bridge, 24 t."))
}

test "a road's name and its ends take a line each, on a desk or on paper" {
  tab = open_route(each("Highway", "West Farms"))
  tab.click("Driver's sheet")
  if each(false, true) {
    tab.resize(720, 1000)
    tab.set_printing(true)
  }

  expect tab.bounding_boxes(css("dialog td small")).all(box => box.height < 24.0)
  expect tab.bounding_boxes(css("dialog tbody tr")).all(box => box.height < 64.0)
  expect not tab.overflows_horizontally(css("dialog .directions"))
}

test "a sheet has all of 101 steps, on the screen and on paper, or says that there are none" {
  set_time_limit(2m)
  count = each(101, 0)
  steps =
    List.filled_by(count, at => plow(main_street, if at % 2 == 0 { :forward } else { :backward }))
  tab = open_book(village_with(steps, medium).0)
  go_to_route(tab, "North")
  tab.click("Driver's sheet")
  for is_printing in [false, true] {
    tab.set_printing(is_printing)
    expect tab.texts(css("dialog tr:has(small) td:first-child"))
      == List.filled_by(count, at => "{at + 1}")
    expect tab.is_visible("This route has no steps.") == (count == 0)
  }
}

fn crossings(tab: BrowserTab) -> List<Text> { tab.texts(css("dialog .crossing")) }

// The route starts at A, and plows Far from B to C and back. Its truck weighs 20 t loaded.
fn open_sheet_with_gap(across: [Segment], has_truck: Bool) -> BrowserTab {
  var book = Book()
  for at, name in ["A", "B", "C"] {
    _ = book.add_junction(Junction { name, place: Place { x: at * 100, y: 0 } })
  }

  for road in across { _ = book.add_segment(road) }
  far = book.add_segment(Segment { name: "Far", from: JunctionId(2), to: JunctionId(3), length: 3 })
  truck = book.add_truck(Truck { name: "Plow", empty_weight: 15, hopper: 5 })
  _ = book.add_route(Route {
    name: "East",
    start: JunctionId(1),
    truck: if has_truck { truck } else { none },
    steps: [plow(far, :forward), plow(far, :backward)],
  })

  tab = open_book(book)
  go_to_route(tab, "East")
  tab.click("Driver's sheet")
  tab
}

fn a_to_b(name: Str, length: Length, limit: Weight? = none) -> Segment {
  Segment { name, from: JunctionId(1), to: JunctionId(2), length, bridge_limit: limit }
}

const three_ways: List<Segment> = [
  a_to_b("Short", 1, limit: 10),
  a_to_b("Middle", 2, limit: 10),
  a_to_b("Long", 9),
]

test "a driver who's warned off one weak bridge is sent past the next one too" {
  set_time_limit(2m)
  tab = open_sheet_with_gap(three_ways, true)
  expect tab.texts(css("dialog .alert"))
    == ["Step 1: There's a gap from A to B. Don't cross the bridge on Short."]
  expect tab.texts(css("dialog tbody tr")) == [
    "Before step 1, drive across the gap: Long to B.",
    "1 0.00 Far, eastbound B to C Plow lane 1 23",
    "2 3.00 Far, westbound C to B Plow lane 1 30",
  ]
}

test "with no truck the way across ignores bridges, and with no way the sheet says so" {
  set_time_limit(2m)
  expect crossings(open_sheet_with_gap(three_ways, false))
    == ["Before step 1, drive across the gap: Short to B."]
  expect crossings(open_sheet_with_gap([], false))
    == ["Before step 1, there's no way across the gap from A to B."]
}

test "the way across says which road it means, if a weak one has the same name" {
  set_time_limit(2m)
  (safe, detail) = each(
    (a_to_b("Ferry Road", 9), "the one of 9.00 mi, with no bridge limit"),
    (a_to_b("Ferry Road", 1, limit: 20), "the one of 1.00 mi, with a bridge of 20 t"),
  )
  expect crossings(open_sheet_with_gap([a_to_b("Ferry Road", 1, limit: 10), safe], true))
    == ["Before step 1, drive across the gap: Ferry Road to B ({detail})."]
}

test "in the sample, only a route that has a gap is given a way across" {
  set_time_limit(2m)
  tab = open_route("Lakeside")
  tab.click("Driver's sheet")
  expect crossings(tab) == ["Before step 8, drive across the gap: State Road 7 to High School."]
  tab.click("Close")
  go_to_route(tab, "Highway")
  tab.click("Driver's sheet")
  expect crossings(tab).is_empty() and tab.count(css("dialog tbody tr")) == 12
}

// Truck 7 weighs 16.5 t with a full hopper, and Creek Road's bridge bears 18.
test "a heap can send the driver the long way across, on the screen and on paper" {
  set_time_limit(2m)
  is_too_heavy = each(false, true)
  tab = open_route("West Farms")
  click_each(tab, ["Remove step 9", "Remove step 2"])
  set_heap(tab, "West Farms", if is_too_heavy { "1.6" } else { "1.5" })
  tab.click("Driver's sheet")

  expect tab.has_text(css("dialog p"), "30.60 mi, with")
  expect tab.has_text(css("dialog p"), "takes {if is_too_heavy { 114 } else { 86 }} min.")
  expect tab.count(css("dialog .alert"), showing: "Don't cross the bridge on Creek Road.")
    == if is_too_heavy { 2 } else { 0 }

  (there, back) = if is_too_heavy {
    (
      "Mill Road to County Yard, then Highway 12 to Westfield, then Town Line Road to Miller Farm",
      "Town Line Road to Westfield, then Highway 12 to County Yard, then Mill Road to Old Mill",
    )
  } else {
    ("Creek Road to Miller Farm", "Creek Road to Old Mill")
  }

  tab.resize(720, 1000)
  for is_printing in [false, true] {
    tab.set_printing(is_printing)
    expect crossings(tab) == [
      "Before step 2, drive across the gap: {there}.",
      "Before step 8, drive across the gap: {back}.",
    ]
    expect not tab.overflows_horizontally(css("dialog .crossing td", showing: "step 2"))
  }
}
