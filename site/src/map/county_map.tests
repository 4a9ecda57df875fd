import json
import test_tabs { css, open_tab }
import ../dispatcher {
  center, junction, lane, line_ends, open_route, save_elsewhere, share_along, spot, steps,
  uncovered_count,
}
import ../rules/route { Route }
import ../sample

with test_tabs

test "the map draws every lane, and marks those that nobody clears" {
  tab = open_tab("/")
  expect tab.count(css(".lane")) == 44 and tab.count(css(".junction")) == 15
  expect tab.count(css(".lane.uncovered")) == 4
  expect tab.count(css(".lane[data-color=purple]")) == 10
  expect tab.texts(css(".bridge-sign")) == ["28 t", "18 t", "24 t"]
}

test "the map shows where a route breaks, and where salt runs out" {
  tab = open_tab("/")
  expect tab.texts(css(".flag")) == ["Out of salt", "Gap"]

  // Mile 30 is halfway along step 8.
  (flag, from, to) = (
    center(tab, css(".flag:has(+ .gap) circle")),
    center(tab, junction("Courthouse")),
    center(tab, junction("North Gate")),
  )
  expect (flag.1 - (from.1 + to.1) / 2.0).abs() < 1.0
}

test "in the sample, no flag covers a road's name" {
  tab = open_tab("/")
  names = tab.bounding_boxes(css(".road-name"))
  expect tab.texts(css(".road-name")).count(it => it == "State Road 7") == 3
  for flag in tab.bounding_boxes(css(".flag rect")) {
    expect not names.any(it => it.overlaps(flag))
  }
}

test "wherever salt runs out or a route breaks, its flag covers no name or sign" {
  set_time_limit(3m)
  tab = open_tab("/")
  (width, height) = each((1280, 800), (1920, 1080), (1000, 700), (390, 800))
  tab.resize(width, height)
  for number in 0..12 {
    // Each route loses another step each time, and runs out of salt a little sooner.
    var book = sample.tamarack_county()
    for id, route in copy book.routes {
      var revised = Route { ..route, salt_rate: 420 + number * number * 13 }
      _ = revised.steps.remove(number % revised.steps.size)
      book.update_route(id, revised)
    }

    save_elsewhere(tab, json.encode(book))
    lettering = tab.bounding_boxes(css(".road-name, .junction text, .bridge-sign"))
    flags = tab.bounding_boxes(css(".flag rect"))
    expect flags.size >= 4
    for flag in flags { expect not lettering.any(it => it.overlaps(flag)) }
  }
}

test "an open route's plowing and driving are drawn differently" {
  tab = open_route("Lakeside")
  expect tab.count(css(".trace .plowed")) == 9 and tab.count(css(".trace .driven")) == 2
  expect tab.texts(css(".flag")) == ["Gap"]
}

test "clicking a junction extends the open route, around bridges that are too weak" {
  tab = open_route("Highway")
  tab.click(junction("Miller Farm"))
  expect steps(tab)[12..] == ["County Yard to Westfield", "Westfield to Miller Farm"]
}

test "clicking a lane sends the open route to plow it" {
  tab = open_route("West Farms")
  tab.click(lane("Swamp Lane, Old Mill to Cedar Swamp, southbound"))
  expect steps(tab)[10..] == ["County Yard to Old Mill", "Old Mill to Cedar Swamp"]
  expect uncovered_count(tab) == 3
}

test "a drag that begins on a lane pans the map, and adds no step" {
  tab = open_route("West Farms")
  before = center(tab, junction("Quarry"))
  tab.drag(lane("Swamp Lane, Old Mill to Cedar Swamp, southbound"), junction("Westfield"))
  expect center(tab, junction("Quarry")).0 < before.0 and steps(tab).size == 10
  tab.click("Show all")
  expect center(tab, junction("Quarry")) == before
}

test "a smaller hopper moves the place where salt runs out" {
  tab = open_route("North Ridge")
  tab.click("Choose truck")
  tab.click("Assign Truck 5")

  // Mile 25 is 0.7 miles into step 7, which is 3.8 miles long.
  share = share_along(tab, css(".flag circle"), "North Gate", "Courthouse")
  expect (share - 0.7 / 3.8).abs() < 0.01
}

test "the truck stands where the next step will leave from" {
  tab = open_route("West Farms")
  tab.click("Add steps after step 2")
  expect (share_along(tab, css(".truck > circle"), "County Yard", "Miller Farm") - 1.0).abs() < 0.01
}

test "each lane has a stripe of its own, with an arrow that points its way" {
  tab = open_tab("/")
  north_to_south = [
    "Highway 12, Hospital to Courthouse, westbound lane 1",
    "Highway 12, Hospital to Courthouse, westbound lane 2",
    "Highway 12, Courthouse to Hospital, eastbound lane 2",
    "Highway 12, Courthouse to Hospital, eastbound lane 1",
  ]
  for at, name in north_to_south {
    if at > 0 {
      expect center(tab, lane(name)).1 > center(tab, lane(north_to_south[at - 1])).1 + 4.0
    }

    transform = tab.attribute(css(".lane[aria-label='{name}'] .arrow"), "transform") else ""
    degrees = transform.cut_text("rotate(").1?.replace(")", "").to_float() else panic("no angle")
    expect (degrees.to_radians().cos() > 0.0) == name.contains("eastbound")
  }
}

test "a step is drawn on the lane that it plows" {
  tab = open_route("Highway")
  for (number, name) in [
    (1, "County Yard to Courthouse, eastbound lane 1"),
    (9, "County Yard to Courthouse, eastbound lane 2"),
    (12, "Courthouse to County Yard, westbound lane 2"),
  ] {
    expect line_ends(tab, ".trace > line:nth-of-type({number})")
      == line_ends(tab, ".lane[aria-label='Highway 12, {name}'] .stripe")
  }
}

test "a gap is drawn from where the truck is to where the next step begins" {
  tab = open_tab("/")
  curve = tab.attribute(css("path.gap"), "d") else ""
  expect curve.starts_with("M{spot(tab, ".junction[aria-label='Courthouse']")} ")
  expect curve.ends_with(" {spot(tab, ".junction[aria-label='High School']")}")
}
