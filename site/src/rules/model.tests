// Makes random changes to a book, and compares its answers with a slow model that's written apart.
import json
import ../sample
import ./book { Book }
import ./changes { Change, changed }
import ./continuity
import ./coverage { Lane }
import ./detours
import ./route { Route }
import ./salt
import ./truck { Truck }
import ./units { Miles }
import ./village { heavy, light, village_with, yard }

// In the village, changes often meet at one road or truck. The county has long routes.
type Origin = village | county

fn book_from(origin: Origin, edits: [Change]) -> Book {
  if origin == :county { return changed(sample.tamarack_county(), edits) }

  var (book, _) = village_with([], light)
  _ = book.add_route(Route { name: "South", start: yard, truck: heavy })
  changed(book, edits)
}

// Drives the route a hundredth of a mile at a time, with the hopper in hundredths of a pound.
fn mile_of_empty_hopper(book: Book, route: Route, truck: Truck) -> Miles? {
  full = truck.hopper.units * 200 * 100
  var left = full, driven = 0
  for step in route.steps {
    road = book.roads.segments[step.segment]
    start = if step.direction == :forward { road.from } else { road.to }
    if book.roads.junctions[start].has_salt_shed { left = full }
    for _ in 0..road.length.units {
      if step.blade != :up { left -= route.salt_rate }
      if left < 0 { return Miles.units(driven) }
      driven += 1
    }
  }

  none
}

fn gaps(book: Book, route: Route) -> List<continuity.Fault> {
  continuity.faults(book.roads, route).map(it => it.1).filter(fault => fault is :gap(_, _))
}

fn miles_missed(book: Book) -> Miles {
  coverage.lane_miles(book.roads, coverage.uncovered_lanes(book))
}

test "salt runs out where a truck that drove the route would find" (
  origin: Origin,
  edits: List<Change>,
) {
  book = book_from(origin, edits)
  for _, route in book.routes {
    for _, truck in book.trucks {
      expect salt.first_shortage(book.roads, route, truck)?.mile
        == mile_of_empty_hopper(book, route, truck)
    }
  }
}

test "a split changes no gap, no shortage and no lane's coverage" (
  origin: Origin,
  edits: List<Change>,
  segment: u8,
  hundredths: u16,
) {
  before = book_from(origin, edits)
  choices = before.roads.segments.keys().filter(id => before.roads.segments[id].length > 0.01)
  if choices.is_empty() { return }

  near = choices[Int(segment) % choices.size]
  distance = Miles.units(Int(hundredths) % (before.roads.segments[near].length.units - 1) + 1)
  var after = copy before
  far = after.split(near, distance, "Middle")

  missed = coverage.uncovered_lanes(before)
  beyond = missed.filter(lane => lane.segment == near).map(lane => Lane { ..lane, segment: far })
  expect Set.of(coverage.uncovered_lanes(after)) == Set.of(missed + beyond)
  expect miles_missed(after) == miles_missed(before)
  for id, was in before.routes {
    now = after.routes[id]
    expect gaps(after, now) == gaps(before, was)
    expect salt.total(after.roads, now) == salt.total(before.roads, was)
    for _, truck in before.trucks {
      expect mile_of_empty_hopper(after, now, truck) == mile_of_empty_hopper(before, was, truck)
    }
  }
}

test "an offer is allowed, clears just its lane, and adds no fault" (
  origin: Origin,
  edits: List<Change>,
  number: u8,
) {
  book = book_from(origin, edits)
  uncovered = coverage.uncovered_lanes(book)
  expect Set.of(uncovered).size == uncovered.size
  if uncovered.is_empty() { return }

  lane = uncovered[Int(number) % uncovered.size]
  for offer in detours.offers(book, lane) {
    var mended = copy book
    mended.update_route(offer.route, offer.revised)
    expect coverage.uncovered_lanes(mended) == uncovered.filter(other => other != lane)
    expect continuity.faults(book.roads, offer.revised).size
      <= continuity.faults(book.roads, book.routes[offer.route]).size
  }
}

test "a saved book reads back as it was" (origin: Origin, edits: List<Change>) {
  book = book_from(origin, edits)
  expect json.try_decode<Book>(json.encode(book)) == book
}
