// The book that's open, and the figures that several parts of the page show.
import ./rules/coverage
import ./sample

pub var book = sample.tamarack_county()

pub live cleared = coverage.cleared_lanes(@book)
