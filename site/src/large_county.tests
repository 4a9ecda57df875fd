import test_tabs { css }
import ./dispatcher { edit_route, go_to_route, open_book }
import ./rules/book { Book }
import ./rules/roads { Junction, JunctionId, Place, Segment }
import ./rules/route { Color, Route }
import ./rules/timing { Timing }
import ./rules/truck { Truck }
import ./rules/village { plow }

const side = 20

fn corner(row: Int, column: Int) -> JunctionId { JunctionId(row * side + column + 1) }

// A grid of mile-long segments. A route plows each road both ways, and none plows an avenue.
fn grid_county() -> Book {
  var book = Book()
  for at in 0..side * side {
    place = Place { x: at % side * 100, y: at / side * 100 }
    _ = book.add_junction(Junction { name: "Corner {at}", place })
  }

  for line in 0..side {
    var route = Route { name: "Route {line}", start: corner(line, 0), color: Color.all[line % 8] }
    for at in reverse 1..side {
      _ = book.add_segment(Segment {
        name: "Avenue {line}",
        from: corner(at - 1, line),
        to: corner(at, line),
        length: 1,
      })

      road = book.add_segment(Segment {
        name: "Road {line}",
        from: corner(line, at - 1),
        to: corner(line, at),
        length: 1,
      })

      route.steps = [plow(road, :forward)] + route.steps + [plow(road, :backward)]
    }

    route.truck = book.add_truck(Truck { name: "Truck {line}", empty_weight: 15, hopper: 8 })
    _ = book.add_route(route)
  }

  book
}

test "a county of 760 segments can be opened and revised" with test_tabs {
  set_time_limit(2m)
  tab = open_book(grid_county())
  expect tab.texts(css(".figures dd")) == ["50%", "760.00", "0.00", "304,000 lb"]
  expect tab.count(css(".junction text")) == 0

  tab.click(css("tbody tr:first-child button"))
  tab.click(css(".lane-card:first-of-type .offer:first-of-type button"))
  tab.click("Back")
  expect tab.texts(css(".figures dd")) == ["50%", "759.00", "0.00", "304,400 lb"]

  tab.click("Zoom in")
  expect tab.count(css(".junction text")) == 400
}

test "a long route's sheet has every step" with test_tabs {
  set_time_limit(2m)
  tab = open_book(grid_county())
  go_to_route(tab, "Route 0")
  tab.click("Driver's sheet")
  expect tab.count(css("dialog tbody tr")) == 38
}

test "a large county can be revised though nearly every step follows a gap" with test_tabs {
  set_time_limit(2m)
  var book = grid_county()
  for id, route in copy book.routes {
    book.update_route(id, Route { ..route, steps: route.steps.reversed() })
  }

  // This is the end of Avenue 0, from Corner 360 to Corner 380.
  (id, road) = (book.roads.segments.key_at(0), copy book.roads.segments.values()[0])
  book.update_segment(id, Segment { ..road, bridge_limit: 10 })
  tab = open_book(book)
  edit_route(tab, "Route 19", [("Starts at", "Corner 360"), ("Heap in tons", "3")])
  expect tab.count("Close the gap") == 37
  expect tab.texts(css(".step .problem span")).filter(it => it.contains("bridge"))
    == ["There's a gap from Corner 360 to Corner 381. Don't cross the bridge on Avenue 0."]

  tab.click("Driver's sheet")
  ways = tab.texts(css("dialog .crossing"))
  expect ways.size == 37
  expect ways[0]
    == "Before step 1, drive across the gap: Road 18 to Corner 361, then Avenue 1 to Corner 381."
}

test "the clock is exact with the longest roads, the most salt and the slowest loading"
    with test_tabs {
  set_time_limit(2m)
  var book = Book()
  [from, to] = [0, 900].map(x => book.add_junction(Junction {
    name: "Shed {x}",
    place: Place { x, y: 0 },
    has_salt_shed: true,
  })) else panic("there are two")

  road = book.add_segment(Segment { name: "Long Haul", from, to, length: 500, forward_lanes: 2 })
  truck = book.add_truck(Truck { name: "Giant", empty_weight: 200, hopper: 200 })
  steps = List.filled_by(1000, at => plow(road, if at % 2 == 0 { :forward } else { :backward }))
  _ = book.add_route(Route {
    name: "Shuttle",
    start: from,
    salt_rate: 2000,
    heap: 3,
    plowing_speed: 60,
    driving_speed: 60,
    truck,
    steps,
  })

  book.set_timing(Timing { local: 1440, loading: 30 })

  // Each step takes 500 minutes, and each but the first has 500 tons to load.
  tab = open_book(book)
  expect tab.has_text(css(".route-card small"), "15485000 min")
  tab.click("Let it snow")
  tab.type("Minutes since the trucks left", "15484499")
  expect tab.texts(css(".gauge")) == ["Loading"]

  // Every detour leaves two lanes late, so the earliest is offered, though it delays lane 1.
  tab.click(css(".missed-lanes button"))
  expect tab.texts(css(".lane-card:nth-child(3) .offer")) == [
    "Add to Shuttle 1000.00 mi more Short of salt Clears it at minute 500, on time. Makes 1 on-time lane late.",
  ]
}
