import json
import ../sample
import ../words
import ./book { Book }
import ./refusal { Refusal }
import ./roads { Direction, Place }
import ./units { Miles }
import ./village { drive, main_street, medium, plow, river_road, village_with }

test "a route follows both parts, in the order that it meets them" {
  steps = [plow(main_street, :forward, lane: 2), drive(main_street, :backward)]
  var (book, north) = village_with(steps, medium)
  far = book.split(main_street, 0.5, "School")

  expect book.routes[north].steps == [
    plow(main_street, :forward, lane: 2), plow(far, :forward, lane: 2),
    drive(far, :backward), drive(main_street, :backward),
  ]
  expect book.routes[north].length(book.roads) == 4 and book.roads.segments[far].length == 1.5
  expect book.roads.junctions[book.roads.segments[far].from].place == Place { x: 50, y: 0 }
}

test "both parts keep a bridge's limit" {
  var (book, _) = village_with([], none)
  far = book.split(river_road, 2.99, "Dock")
  expect book.roads.segments[river_road].bridge_limit == 20
  expect book.roads.segments[far].bridge_limit == 20
}

test "a segment can't be split at its end" {
  var (book, _) = village_with([], none)
  expect book.split(river_road, 3, "Dock") fails Refusal.outside_segment
}

test "any of the sample's segments keeps its directions when it's split near either end" {
  before = sample.tamarack_county()
  for near, whole in before.roads.segments {
    for offset in [Miles(0.01), 0.02, 0.05] {
      for distance in [offset, whole.length - offset] {
        var book = copy before
        far = book.split(near, distance, "Bridge End")
        reloaded = json.decode<Book>(json.encode(book))
        for direction in Direction.all {
          expected = words.heading(before.roads, near, direction)
          expect words.heading(reloaded.roads, near, direction) == expected
          expect words.heading(reloaded.roads, far, direction) == expected
        }
      }
    }
  }
}
