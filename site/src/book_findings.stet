// What's wrong with the open book. It's worked out once here, for all the views that show it.
import ./problems
import ./rules/coverage
import ./rules/lateness
import ./rules/route { Step }
import ./store

live clearing = lateness.clearing(store.book)

pub live passes = @clearing.passes
pub live late = @clearing.late
pub live uncovered = coverage.uncovered_lanes(store.book)

pub live problem_count =
  store.book.routes.values().sum(route => problems.of_route(store.book, route).size)

live late_set = Set.of(@late)

pub fn plows_late_lane(step: Step) -> Bool {
  coverage.plowed_lane(step) is some(lane) and @late_set.has(lane)
}
