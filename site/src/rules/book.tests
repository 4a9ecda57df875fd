import json
import ./village {
  drive, heavy, hill_road, light, main_street, medium, plow, river_road, village_with, yard,
}

test "a loaded truck may weigh just what a bridge allows, and no more" {
  steps = [plow(main_street, :forward), drive(river_road, :forward)]
  _ = village_with(steps, medium)
  expect village_with(steps, heavy) fails Refusal.too_heavy("Heavy", "River Road")
}

test "a weak bridge can't be added to a heavy truck's route" {
  var (book, north) = village_with([plow(main_street, :forward)], heavy)
  var longer = copy book.routes[north]
  longer.steps.push(drive(river_road, :forward))
  expect book.update_route(north, longer) fails Refusal.too_heavy("Heavy", "River Road")
}

test "a truck runs one route at most" {
  var (book, north) = village_with([], light)
  south = Route { name: "South", start: yard, truck: light }
  expect book.add_route(south) fails Refusal.busy("Light", "North")

  book.remove_route(north)
  id = book.add_route(south)
  expect book.route_of(light) == id
}

test "what a route relies on can't be removed" {
  var (book, _) = village_with([drive(main_street, :forward)], none)
  expect book.remove_segment(main_street) fails Refusal.segment_in_use("North")
  expect book.remove_junction(yard) fails Refusal.route_starts_here("North")

  book.remove_segment(hill_road)
  expect book.roads.segments.keys() == [main_street, river_road]
}

test "posting a lower limit takes a truck off its route, but only if it's too heavy" {
  var (book, north) = village_with([drive(river_road, :forward)], light)
  book.update_segment(river_road, Segment { ..book.roads.segments[river_road], bridge_limit: 6 })
  expect book.routes[north].truck == light
  book.update_segment(river_road, Segment { ..book.roads.segments[river_road], bridge_limit: 5.9 })
  expect book.routes[north].truck is none
}

test "a bigger hopper can cost a truck its route" {
  var (book, north) = village_with([drive(river_road, :forward)], medium)
  book.update_truck(medium, "Medium", 17, 3.1)
  expect book.routes[north].truck is none and book.trucks[medium].hopper == 3.1
}

test "a heap counts on a bridge, whoever has the route, and stays with the route" {
  var (book, north) = village_with([drive(river_road, :forward)], medium)
  heaped = Route { ..book.routes[north], heap: 0.1 }
  too_heavy = Refusal.too_heavy_with_heap("Medium", "River Road")
  expect book.update_route(north, heaped) fails too_heavy

  book.update_route(north, Route { ..heaped, truck: light })
  expect book.retire(light, medium) fails too_heavy
  book.update_truck(light, "Light", 18.9, 1)
  expect book.routes[north].truck == light
  book.update_truck(light, "Light", 19, 1)
  expect book.routes[north] == Route { ..heaped, truck: none }
}

test "a retired truck's route only goes to a truck that can cross its bridges" {
  var (book, north) = village_with([drive(river_road, :forward)], medium)
  expect book.retire(medium, heavy) fails Refusal.too_heavy("Heavy", "River Road")
  book.retire(medium, light)
  expect book.routes[north].truck == light
  expect book.remove_truck(light) fails Refusal.busy("Light", "North")

  expect book.retire(light, medium) fails Refusal.retired("Medium")
  book.return_to_service(medium)
  book.retire(light, medium)
  expect book.routes[north].truck == medium
}

test "saved text that breaks any of the book's rules doesn't read" {
  var (book, _) = village_with([plow(river_road, :forward)], medium)
  _ = book.add_route(Route { name: "South", start: yard, truck: light })
  text = json.encode(book)
  expect json.try_decode<Book>(text) == book

  (good, bad) = each(
    (`"bridge_limit":20.0`, `"bridge_limit":19.9`),
    (`"hopper":3.0`, `"hopper":3.1`),
    (`"heap":0.0`, `"heap":0.1`),  // North's truck is already at the bridge's limit.
    (`"heap":0.0`, `"heap":-0.1`),
    (`"truck":2`, `"truck":1`),  // North gets the heavy truck.
    (`"truck":2`, `"truck":3`),  // North gets South's truck.
    (`"truck":2`, `"truck":9`),
    (`"is_retired":false`, `"is_retired":true`),
    (`"start":1`, `"start":9`),
    (`"segment":5`, `"segment":9`),
    (`"to":2`, `"to":1`),
    (`"to":2`, `"to":9`),
    (`"forward_lanes":2,"backward_lanes":1`, `"forward_lanes":0,"backward_lanes":0`),
    (`"length":2.00`, `"length":0.00`),
    (`"salt_rate":400`, `"salt_rate":-1`),
    (`"plowing_speed":25`, `"plowing_speed":0`),
    (`"driving_speed":35`, `"driving_speed":61`),
    (`"emergency":60`, `"emergency":0`),
    (`"loading":2`, `"loading":31`),
    (`"next_id":7`, `"next_id":6`),  // A new segment would replace Hill Road.
    (`"next_id":6`, `"next_id":5`),  // A new route would replace South.
  )
  expect json.try_decode<Book>(text.replace(good, bad)) is none
}
