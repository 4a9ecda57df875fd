import ../sample
import ./roads { Junction }
import ./timing { Timing }
import ./valley { creek_road, farm, heavy, light, long_way, timed_valley, valley }
import ./village { drive, hill_road, main_street, plow, village_with }

test "the sample's routes and Highway's steps take the minutes that were worked out by hand" {
  book = sample.tamarack_county()
  expect book.routes.map((_, route) => minutes_for(book, route)) == [111, 96, 90, 99]
  expect legs(book, book.routes.values()[0]).map(leg => leg.minute)
    == [9, 16, 25, 39, 46, 55, 68, 78, 90, 97, 102, 111]
}

test "a gap takes as long as the shortest way that the truck may use" {
  book = timed_valley()
  route = book.routes[valley]
  expect minutes_for(book, Route { ..route, truck: light }) == 8
  expect minutes_for(book, Route { ..route, truck: heavy }) == 12
  expect minutes_for(book, Route { ..route, truck: none }) == 8
}

test "a gap with no way across takes no time" {
  var book = timed_valley()
  book.remove_segment(long_way)
  book.remove_segment(creek_road)
  expect minutes_for(book, book.routes[valley]) == 6
}

test "a truck loads after a gap, for the salt that it has spread" {
  var book = timed_valley()
  book.update_junction(farm, Junction { ..book.roads.junctions[farm], has_salt_shed: true })
  tenth = ticks_per_minute(book.routes[valley]) / 10
  expect legs(book, book.routes[valley])[1]
    == Leg { leaves: 54 * tenth, done: 84 * tenth, minute: 9 }
}

test "a refill takes as long as all the salt that was called for, though the hopper ran out" {
  steps = [plow(hill_road, :forward), plow(hill_road, :backward), drive(main_street, :forward)]
  var (book, north) = village_with(steps, village.light)
  book.set_timing(Timing { loading: 30 })

  // Plowing takes 33.6 minutes, loading 2.8 tons into a 1-ton hopper 84, and driving 3.43.
  expect minutes_for(book, book.routes[north]) == 122
}

test "thirds of a minute add up exactly" {
  var (book, north) = village_with([], none)
  steps =
    List.filled_by(90, at => plow(main_street, if at % 2 == 0 { :forward } else { :backward }))
  book.update_route(north, Route {
    ..copy book.routes[north],
    plowing_speed: 36,
    salt_rate: 0,
    steps,
  })

  expect minutes_for(book, book.routes[north]) == 300
  expect minutes_for(book, Route { ..book.routes[north], steps: [] }) == 0
}
