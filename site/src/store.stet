// The book that's open, and the figures that several parts of the page show.
import ./problems
import ./rules/coverage
import ./sample

pub var book = sample.tamarack_county()

pub live cleared = coverage.cleared_lanes(@book)
pub live uncovered = coverage.uncovered_lanes(@book)
pub live route_ids = @book.routes.keys().sorted()
pub live problem_count = @book.routes.values().sum(route => problems.of_route(@book, route).size)
