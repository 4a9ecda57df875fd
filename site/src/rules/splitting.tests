import ./refusal { Refusal }
import ./roads { Place }
import ./village { drive, main_street, medium, plow, river_road, village_with }

test "a route follows both parts, in the order that it meets them" {
  steps = [plow(main_street, :forward, lane: 2), drive(main_street, :backward)]
  var (book, north) = village_with(steps, medium)
  far = book.split(main_street, 0.5, "School")

  expect book.routes[north].steps == [
    plow(main_street, :forward, lane: 2), plow(far, :forward, lane: 2),
    drive(far, :backward), drive(main_street, :backward),
  ]
  expect book.routes[north].length(book.roads) == 4 and book.roads.segments[far].length == 1.5
  expect book.roads.junctions[book.roads.segments[far].from].place == Place { x: 50, y: 0 }
}

test "both parts keep a bridge's limit" {
  var (book, _) = village_with([], none)
  far = book.split(river_road, 2.99, "Dock")
  expect book.roads.segments[river_road].bridge_limit == 20
  expect book.roads.segments[far].bridge_limit == 20
}

test "a segment can't be split at its end" {
  var (book, _) = village_with([], none)
  expect book.split(river_road, 3, "Dock") fails Refusal.outside_segment
}
