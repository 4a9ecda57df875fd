import ./rules/continuity
import ./rules/coverage
import ./rules/salt

test "the sample has one gap, one route that's short of salt and four uncovered lanes" {
  book = tamarack_county()
  expect book.routes.map((_, route) => continuity.faults(book.roads, route).size) == [0, 0, 0, 1]
  expect book.routes.map((_, route) => salt.hopper_needed(book.roads, route))
    == [4160, 15_920, 9350, 6240]
  expect coverage.uncovered_lanes(book).size == 4
}
