import ./roads { Segment }
import ./village { drive, farm, hill_road, main_street, mill, plow, river_road, village_with, yard }

test "a loop from the yard has no faults" {
  steps = [
    plow(main_street, :forward, lane: 2),
    drive(river_road, :forward),
    plow(hill_road, :backward),
  ]
  (book, north) = village_with(steps, none)
  expect faults(book.roads, book.routes[north]).is_empty()
  expect last_junction(book.roads, book.routes[north]) == yard
}

test "each step has to begin where the truck is, including the first" {
  (book, north) = village_with([plow(river_road, :forward), plow(hill_road, :forward)], none)
  expect faults(book.roads, book.routes[north]) == [(0, :gap(yard, mill)), (1, :gap(farm, yard))]
}

test "a road that loses lanes leaves faults in the routes that used them" {
  steps = [plow(main_street, :forward, lane: 2), drive(main_street, :backward)]
  var (book, north) = village_with(steps, none)
  narrowed = Segment { ..book.roads.segments[main_street], forward_lanes: 1, backward_lanes: 0 }
  book.update_segment(main_street, narrowed)
  expect faults(book.roads, book.routes[north]) == [(0, :no_such_lane), (1, :wrong_way)]
}
