import json
import test_tabs { css, open_tab }
import ./dispatcher { go_to_route, open_book }
import ./rules/book { Book }
import ./rules/roads { Junction, JunctionId, Place, Segment }
import ./rules/route { Color, Route }
import ./rules/truck { Truck }
import ./rules/village { plow }

const side = 20

fn corner(row: Int, column: Int) -> JunctionId { JunctionId(row * side + column + 1) }

// A grid of mile-long segments. A route plows each road both ways, and none plows an avenue.
fn grid_county() -> Book {
  var book = Book()
  for at in 0..side * side {
    place = Place { x: at % side * 100, y: at / side * 100 }
    _ = book.add_junction(Junction { name: "Corner {at}", place })
  }

  for line in 0..side {
    var route = Route { name: "Route {line}", start: corner(line, 0), color: Color.all[line % 8] }
    for at in reverse 1..side {
      _ = book.add_segment(Segment {
        name: "Avenue {line}",
        from: corner(at - 1, line),
        to: corner(at, line),
        length: 1,
      })

      road = book.add_segment(Segment {
        name: "Road {line}",
        from: corner(line, at - 1),
        to: corner(line, at),
        length: 1,
      })

      route.steps = [plow(road, :forward)] + route.steps + [plow(road, :backward)]
    }

    route.truck = book.add_truck(Truck { name: "Truck {line}", empty_weight: 15, hopper: 8 })
    _ = book.add_route(route)
  }

  book
}

test "a county of 760 segments can be opened and revised" with test_tabs {
  set_time_limit(2m)
  tab = open_tab("/")
  tab.store(:unsent, "route-book", json.encode(grid_county()))
  expect tab.texts(css(".figures dd")) == ["50%", "760.00", "0.00", "304,000 lb"]
  expect tab.count(css(".junction text")) == 0

  tab.click(css("tbody tr:first-child button"))
  tab.click(css(".lane-card:first-of-type .offer:first-of-type button"))
  tab.click("Back")
  expect tab.texts(css(".figures dd")) == ["50%", "759.00", "0.00", "304,400 lb"]

  tab.click("Zoom in")
  expect tab.count(css(".junction text")) == 400
}

test "a long route's sheet has every step" with test_tabs {
  set_time_limit(2m)
  tab = open_book(grid_county())
  go_to_route(tab, "Route 0")
  tab.click("Driver's sheet")
  expect tab.count(css("dialog tbody tr")) == 38
}

test "a large county can be revised though nearly every step follows a gap" with test_tabs {
  set_time_limit(2m)
  var book = grid_county()
  for id, route in copy book.routes {
    book.update_route(id, Route { ..route, steps: route.steps.reversed() })
  }

  // This is the end of Avenue 0, from Corner 360 to Corner 380.
  (id, road) = (book.roads.segments.key_at(0), copy book.roads.segments.values()[0])
  book.update_segment(id, Segment { ..road, bridge_limit: 10 })
  tab = open_book(book)
  go_to_route(tab, "Route 19")
  tab.click("Edit route")
  tab.type("Starts at", "Corner 360")
  tab.click("Save")
  expect tab.count("Close the gap") == 37
  expect tab.texts(css(".step .problem span")).filter(it => it.contains("bridge"))
    == ["There's a gap from Corner 360 to Corner 381. Don't cross the bridge on Avenue 0."]
}
