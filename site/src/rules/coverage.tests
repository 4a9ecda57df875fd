import ./village { drive, hill_road, main_street, medium, plow, river_road, village_with }

fn lane(segment: SegmentId, direction: Direction, number: LaneNumber = 1) -> Lane {
  Lane { segment, direction, number }
}

test "each lane and direction counts separately, and the most urgent come first" {
  steps = [
    plow(main_street, :forward, lane: 2),
    drive(river_road, :forward),
    plow(hill_road, :backward),
  ]
  (book, north) = village_with(steps, medium)
  expect uncovered_lanes(book) == [
    lane(river_road, :forward), lane(river_road, :backward),
    lane(main_street, :forward), lane(main_street, :backward), lane(hill_road, :forward),
  ]

  // That's 9 lane-miles out of 26, or 34.6%.
  expect percent_cleared(book) == 34
  expect cause_of(book, lane(river_road, :forward)) == :blade_up(north)
  expect cause_of(book, lane(river_road, :backward)) == :no_route
}

test "plowing a lane twice doesn't count twice" {
  steps = [plow(main_street, :forward), drive(main_street, :backward), plow(main_street, :forward)]
  (book, _) = village_with(steps, medium)
  expect lane_miles(book.roads, uncovered_lanes(book)) == 24
}

test "a route with no truck clears nothing" {
  (book, north) = village_with([plow(main_street, :forward)], none)
  expect percent_cleared(book) == 0
  expect cause_of(book, lane(main_street, :forward)) == :no_truck(north)
}

expect percent_cleared(Book()) is none
