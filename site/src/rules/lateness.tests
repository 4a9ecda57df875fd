import ./route { Route }
import ./timing { Timing }
import ./village {
  drive, heavy, light, main_street, medium, plow, river_road, village_book, village_with, yard,
}

const main_east = Lane { segment: main_street, direction: :forward, number: 1 }

test "a lane is on time at its target, and late a minute before" {
  // Two miles at 25 mph take 4.8 minutes, and the second pass counts for nothing.
  steps = [plow(main_street, :forward), drive(main_street, :backward), plow(main_street, :forward)]
  var (book, north) = village_with(steps, medium)
  book.set_timing(Timing { arterial: 5 })
  expect clearing(book).passes.get(main_east) == Pass { route: north, minute: 5 }
  expect clearing(book).late.is_empty()

  book.set_timing(Timing { arterial: 4 })
  expect clearing(book).late == [main_east]
}

test "the first route listed wins a tie, even after another is deleted" {
  var book = village_book()
  route = Route { name: "", start: yard, steps: [plow(main_street, :forward)] }
  deleted = book.add_route(route)
  first = book.add_route(Route { ..route, truck: light, plowing_speed: 24 })
  _ = book.add_route(Route { ..route, truck: heavy, plowing_speed: 29 })
  book.remove_route(deleted)

  // They take 5 minutes and 4.14.
  expect clearing(book).passes.get(main_east) == Pass { route: first, minute: 5 }
}

test "a missed lane is never late, and nor is one that doesn't exist" {
  steps = [drive(main_street, :forward), plow(river_road, :forward, lane: 2)]
  var (book, _) = village_with(steps, medium)
  _ = book.add_route(Route { name: "Idle", start: yard, steps: [plow(main_street, :forward)] })
  book.set_timing(Timing { emergency: 1, arterial: 1 })
  expect clearing(book).late.is_empty()
}
