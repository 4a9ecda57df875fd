// Makes random changes to a book, and compares its answers with a slow model that's written apart.
import json
import ./book { Book }
import ./continuity
import ./coverage
import ./detours
import ./roads { Direction, Junction, LaneCount, Segment, SegmentId }
import ./route { Route, SaltRate, Step }
import ./salt
import ./truck { Truck }
import ./units { Miles, Tons }
import ./village { heavy, light, village_with, yard }

// Each u8 picks one of the book's routes, segments, junctions or trucks.
type Change =
  | add_step(route: u8, segment: u8, direction: Direction, lane: u8)
  | split(segment: u8, hundredths: u8)
  | post_limit(segment: u8, tenths: u8)
  | repaint(segment: u8, lanes: LaneCount)
  | build_shed(junction: u8)
  | assign(route: u8, truck: u8)
  | set_rate(route: u8, rate: SaltRate)

fn pick<K: Key + Copy, V>(choices: Map<K, V>, number: u8) -> K {
  choices.key_at(Int(number) % choices.size)
}

fn revise(edit book: Book, number: u8, make: fn(edit Route)) {
  id = pick(book.routes, number)
  var route = copy book.routes[id]
  make(edit route)
  book.update_route(id, route)
}

fn rebuild(edit book: Book, number: u8, make: fn(edit Segment)) {
  id = pick(book.roads.segments, number)
  var segment = copy book.roads.segments[id]
  make(edit segment)
  book.update_segment(id, segment)
}

fn apply(edit book: Book, change: Change) {
  match change {
    :add_step(route, number, direction, lane) => {
      segment = pick(book.roads.segments, number)
      step = Step {
        segment,
        direction,
        blade: if lane % 3 == 2 { :up } else { :down(Int(lane) % 3 + 1) },
      }

      revise(edit book, route, it => it.steps.push(step))
    }
    :split(number, hundredths) =>
      _ = book.split(pick(book.roads.segments, number), Miles.units(Int(hundredths) + 1), "New")
    :post_limit(segment, tenths) =>
      rebuild(edit book, segment, it => it.bridge_limit = Tons.units(Int(tenths) + 1))
    :repaint(segment, lanes) => rebuild(edit book, segment, it => it.forward_lanes = lanes % 3)
    :build_shed(number) => {
      id = pick(book.roads.junctions, number)
      book.update_junction(id, Junction { ..book.roads.junctions[id], has_salt_shed: true })
    }
    :assign(route, number) => {
      truck = pick(book.trucks, number)
      revise(edit book, route, it => it.truck = truck)
    }
    :set_rate(route, rate) => revise(edit book, route, it => it.salt_rate = rate)
  }
}

fn changed_village(changes: [Change]) -> Book {
  var (book, _) = village_with([], light)
  _ = book.add_route(Route { name: "South", start: yard, truck: heavy })
  for change in changes {
    // A dispatcher's changes get refused too.
    apply(edit book, change) catch _ { continue }
  }

  book
}

// Drives the route a hundredth of a mile at a time, with the hopper in hundredths of a pound.
fn mile_of_empty_hopper(book: Book, route: Route, truck: Truck) -> Miles? {
  full = truck.hopper.units * 200 * 100
  var left = full, driven = 0
  for step in route.steps {
    road = book.roads.segments[step.segment]
    start = if step.direction == :forward { road.from } else { road.to }
    if book.roads.junctions[start].has_salt_shed { left = full }
    for _ in 0..road.length.units {
      if step.blade != :up { left -= route.salt_rate }
      if left < 0 { return Miles.units(driven) }
      driven += 1
    }
  }

  none
}

fn gaps(book: Book, route: Route) -> List<continuity.Fault> {
  continuity.faults(book.roads, route).map(it => it.1).filter(fault => fault is :gap(_, _))
}

fn miles_missed(book: Book) -> Miles {
  coverage.lane_miles(book.roads, coverage.uncovered_lanes(book))
}

test "salt runs out where a truck that drove the route would find" (changes: List<Change>) {
  book = changed_village(changes)
  for _, route in book.routes {
    for _, truck in book.trucks {
      expect salt.first_shortage(book.roads, route, truck)?.mile
        == mile_of_empty_hopper(book, route, truck)
    }
  }
}

test "a split changes no gap, no shortage and no coverage" (
  changes: List<Change>,
  segment: u8,
  hundredths: u8,
) {
  before = changed_village(changes)
  after = changed_village(changes + [Change.split(segment, hundredths)])
  expect miles_missed(after) == miles_missed(before)
  for id, was in before.routes {
    (now, truck) = (after.routes[id], before.trucks[light])
    expect gaps(after, now) == gaps(before, was)
    expect salt.total(after.roads, now) == salt.total(before.roads, was)
    expect mile_of_empty_hopper(after, now, truck) == mile_of_empty_hopper(before, was, truck)
  }
}

test "an offer is allowed, clears just its lane, and adds no fault" (
  changes: List<Change>,
  number: u8,
) {
  book = changed_village(changes)
  uncovered = coverage.uncovered_lanes(book)
  expect Set.of(uncovered).size == uncovered.size
  if uncovered.is_empty() { return }

  lane = uncovered[Int(number) % uncovered.size]
  for offer in detours.offers(book, lane) {
    var mended = copy book
    mended.update_route(offer.route, offer.revised)
    expect coverage.uncovered_lanes(mended) == uncovered.filter(other => other != lane)
    expect continuity.faults(book.roads, offer.revised).size
      <= continuity.faults(book.roads, book.routes[offer.route]).size
  }
}

test "a saved book reads back as it was" (changes: List<Change>) {
  book = changed_village(changes)
  expect json.try_decode<Book>(json.encode(book)) == book
}
