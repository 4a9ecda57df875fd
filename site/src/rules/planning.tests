import ./roads { Segment }
import ./village {
  drive, farm, heavy, hill_road, main_street, medium, plow, river_road, village_with,
}

test "a heavy truck goes the long way around a weak bridge" {
  (book, north) = village_with([], medium)
  route = book.routes[north]
  expect way_to(book, route, 0, farm) == [drive(main_street, :forward), drive(river_road, :forward)]
  expect way_to(book, Route { ..route, truck: heavy }, 0, farm) == [drive(hill_road, :forward)]
  expect way_to(book, Route { ..route, heap: 0.1 }, 0, farm) == [drive(hill_road, :forward)]
}

test "no way goes against a one-way road" {
  var (book, north) = village_with([], heavy)
  book.update_segment(hill_road, Segment { ..book.roads.segments[hill_road], forward_lanes: 0 })
  expect way_to(book, book.routes[north], 0, farm) fails Refusal.no_way
}

test "the blade only goes down on lanes that no route plows" {
  (book, _) = village_with([plow(main_street, :forward, lane: 2), plow(river_road, :forward)], none)
  steps = [drive(main_street, :forward), drive(river_road, :forward)]
  expect plowing_where_needed(book, steps)
    == [plow(main_street, :forward), drive(river_road, :forward)]
}

test "the blade goes down on the innermost lane that's needed, in the truck's own direction" {
  (book, _) = village_with([], none)
  steps = [drive(main_street, :forward), drive(main_street, :backward)]
  expect plowing_where_needed(book, steps)
    == [plow(main_street, :forward, lane: 2), plow(main_street, :backward)]
}
