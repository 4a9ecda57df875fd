// Makes random changes to a book, and compares its answers with a slow model that's written apart.
import json
import ../sample
import ./book { Book }
import ./changes { Change, changed }
import ./clock
import ./continuity
import ./coverage { Lane }
import ./detours
import ./lateness { Pass }
import ./planning
import ./progress
import ./roads { JunctionId, Segment, SegmentId }
import ./route { Route, RouteId, Step }
import ./salt
import ./truck { Truck }
import ./units { Miles }
import ./village { heavy, light, village_with, yard }

// In the village, changes often meet at one road or truck. The county has long routes.
type Origin = village | county

fn book_from(origin: Origin, edits: [Change]) -> Book {
  if origin == :county { return changed(sample.tamarack_county(), edits) }

  var (book, _) = village_with([], light)
  _ = book.add_route(Route { name: "South", start: yard, truck: heavy })
  changed(book, edits)
}

fn ends(book: Book, step: Step) -> (JunctionId, JunctionId) {
  road = book.roads.segments[step.segment]
  if step.direction == :forward { (road.from, road.to) } else { (road.to, road.from) }
}

// `left` is in hundredths of a pound, and goes below zero if the truck is short.
data Reading { position: Size, left: Int }

// Drives the route, and reads the hopper after each hundredth of a mile.
fn readings(book: Book, route: Route, truck: Truck) -> List<Reading> {
  full = truck.hopper.units * 200 * 100
  var left = full, found = List<Reading>()
  for position, step in route.steps {
    if book.roads.junctions[ends(book, step).0].has_salt_shed { left = full }
    for _ in 0..book.roads.segments[step.segment].length.units {
      if step.blade != :up { left -= route.salt_rate }
      found.push(Reading { position, left })
    }
  }

  found
}

fn mile_of_empty_hopper(book: Book, route: Route, truck: Truck) -> Miles? {
  Miles.units(try readings(book, route, truck).find_where(it => it.left < 0))
}

fn is_too_heavy(truck: Truck?, road: Segment) -> Bool {
  truck is some(it) and road.bridge_limit is some(limit) and it.empty_weight + it.hopper > limit
}

// The shortest legal drive between each two junctions that have one, by Floyd and Warshall's
// method.
fn distances(book: Book, truck: Truck?) -> Map<(JunctionId, JunctionId), Miles> {
  var best = Map<(JunctionId, JunctionId), Miles>()
  junctions = book.roads.junctions.keys()
  for id in junctions { best[(id, id)] = 0 }
  for _, road in book.roads.segments {
    if is_too_heavy(truck, road) { continue }
    if road.forward_lanes > 0 { shorten(edit best, (road.from, road.to), road.length) }
    if road.backward_lanes > 0 { shorten(edit best, (road.to, road.from), road.length) }
  }

  for via in junctions {
    for from in junctions {
      first = copy (best.get((from, via)) else continue)
      for to in junctions {
        whole = first + (best.get((via, to)) else continue)
        shorten(edit best, (from, to), whole)
      }
    }
  }

  best
}

fn shorten(
  edit best: Map<(JunctionId, JunctionId), Miles>,
  pair: (JunctionId, JunctionId),
  length: Miles,
) {
  best[pair] = min(length, best.get(pair) else length)
}

// The fewest miles that the route would have to add to plow the lane, if it can at all.
fn least_extra(book: Book, route: Route, lane: Lane) -> Miles? {
  (truck, road) = (book.trucks[try route.truck], book.roads.segments[lane.segment])
  if is_too_heavy(truck, road) { return none }

  passing = Step { segment: lane.segment, direction: lane.direction, blade: :up }
  if route.steps.has(passing) { return 0 }

  between = distances(book, truck)
  (entry, exit) = ends(book, passing)
  arrivals = [route.start] + route.steps.map(step => ends(book, step).1)
  var extras = List<Miles>()
  for at, arrival in arrivals {
    departure = if at < route.steps.size { ends(book, route.steps[at]).0 } else { arrival }
    way_out = between.get((arrival, entry)) else continue
    way_back = between.get((exit, departure)) else continue
    extras.push(way_out + road.length + way_back)
  }

  extras.min()
}

// A number of minutes, as a fraction in its lowest terms.
data Time { above: Int = 0, below: Int = 1 }

fn Time.plus(self, above: Int, below: Int) -> Time {
  (top, bottom) = (i128(@above) * below + i128(above) * @below, i128(@below) * below)
  var divisor = top, rest = bottom
  while rest != 0 { (divisor, rest) = (rest, divisor % rest) }
  Time { above: Int(top / divisor), below: Int(bottom / divisor) }
}

fn Time.after_going(self, length: Miles, mph: Int) -> Time { @plus(length.units * 60, 100 * mph) }

fn Time.rounded_up(self) -> Int { (@above + @below - 1) / @below }

// When each step is done, by the ticket's words. `between` is `distances` for the route's truck.
fn step_times(book: Book, route: Route, between: Between) -> List<Time> {
  var now = Time {}, here = route.start, called_for = 0, times = List<Time>()
  for step in route.steps {
    (start, end) = ends(book, step)
    now = now.after_going(between.get((here, start)) else 0, route.driving_speed)
    if book.roads.junctions[start].has_salt_shed {
      now = now.plus(called_for * book.timing.loading, 2000 * 100)
      called_for = 0
    }

    length = book.roads.segments[step.segment].length
    if step.blade == :up {
      now = now.after_going(length, route.driving_speed)
    } else {
      now = now.after_going(length, route.plowing_speed)
      called_for += length.units * route.salt_rate
    }

    here = end
    times.push(now)
  }

  times
}

type Between = Map<(JunctionId, JunctionId), Miles>

// The distances for each route that has a truck.
fn all_distances(book: Book) -> Map<RouteId, Between> {
  Map.of_pairs(
    book.routes.filter_map((id, route) => book.truck_on(route).map(it => (id, distances(book, it))))
  )
}

// Of every pass that any truck makes in each real lane, the first.
fn first_passes(book: Book, between: Map<RouteId, Between>) -> Map<Lane, Pass> {
  var made = List<(Lane, Pass)>()
  for id in between.keys().sorted() {
    route = book.routes[id]
    for at, time in step_times(book, route, between[id]) {
      Step { segment, direction, blade } = route.steps[at]
      if blade is :down(number) and number <= book.roads.segments[segment].lane_count(direction) {
        made.push(
          (Lane { segment, direction, number }, Pass { route: id, minute: time.rounded_up() })
        )
      }
    }
  }

  var first = Map<Lane, Pass>()
  for (lane, pass) in made.sorted_by(it => it.1.minute) { _ = first.get_or_insert(lane, pass) }
  first
}

fn urgency(book: Book, lane: Lane) -> Int {
  ["emergency", "arterial", "collector", "local"].find(
    book.roads.segments[lane.segment].priority.name
  ) else panic("a new priority")
}

fn is_late(book: Book, lane: Lane, pass: Pass) -> Bool {
  timing = book.timing
  pass.minute
    > [timing.emergency, timing.arterial, timing.collector, timing.local][urgency(book, lane)]
}

fn finish(book: Book, route: Route) -> clock.Ticks? { clock.legs(book, route).last()?.done }

fn gaps(book: Book, route: Route) -> List<continuity.Fault> {
  continuity.faults(book.roads, route).map(it => it.1).filter(fault => fault is :gap(_, _))
}

fn miles_missed(book: Book) -> Miles {
  coverage.lane_miles(book.roads, coverage.uncovered_lanes(book))
}

test "salt runs out where a truck that drove the route would find" (
  origin: Origin,
  edits: List<Change>,
) {
  book = book_from(origin, edits)
  for _, route in book.routes {
    for _, truck in book.trucks {
      expect salt.first_shortage(book.roads, route, truck)?.mile
        == mile_of_empty_hopper(book, route, truck)
    }
  }
}

test "each step is done just when a truck that drove the route would finish it" (
  origin: Origin,
  edits: List<Change>,
) {
  book = book_from(origin, edits)
  for _, route in book.routes {
    expected = step_times(book, route, distances(book, book.truck_on(route)))
    legs = clock.legs(book, route)
    expect legs.map(leg => Time {}.plus(leg.done, clock.ticks_per_minute(route))) == expected
    expect legs.map(leg => leg.minute) == expected.map(time => time.rounded_up())
  }
}

test "a lane's minute is its first pass's, and the late ones are listed in order" (
  origin: Origin,
  edits: List<Change>,
) {
  book = book_from(origin, edits)
  (found, expected) = (lateness.clearing(book), first_passes(book, all_distances(book)))
  for lane in coverage.all_lanes(book.roads) { expect found.passes.get(lane) == expected.get(lane) }

  late = expected.keys().filter(lane => is_late(book, lane, expected[lane]))
  expect Set.of(found.late) == Set.of(late)
  expect found.late.map(lane => (urgency(book, lane), -expected[lane].minute))
    == late.map(lane => (urgency(book, lane), -expected[lane].minute)).sorted()
}

test "a rehearsal has the step and the salt of a truck that drove that long" (
  origin: Origin,
  edits: List<Change>,
  hundredths: u16,
) {
  book = book_from(origin, edits)
  for _, route in book.routes {
    truck = book.truck_on(route) else continue
    driven = readings(book, route, truck)
    if driven.is_empty() { continue }

    at = Int(hundredths) % driven.size
    position = driven[at].position
    step = route.steps[position]
    ahead = Miles.units(driven[at + 1..].count(it => it.position == position))
    mph = if step.blade == :up { route.driving_speed } else { route.plowing_speed }
    time = step_times(book, route, distances(book, truck))[position]

    moves = progress.moves(book, route)
    minutes = F64(time.above) / F64(time.below) - F64(ahead) * 60.0 / F64(mph)
    now = progress.after(route, moves, minutes) else panic("the route has steps")
    expect moves[now.position].step == step
    expect moves[now.position].done == clock.legs(book, route)[position].done
    expect (now.share - 1.0 + F64(ahead) / F64(step.length(book.roads))).abs() < 0.000001
    expect now.salt_left.units == max(driven[at].left, 0)
  }
}

test "a rehearsal's way across a gap takes just the time that the clock allows" (
  origin: Origin,
  edits: List<Change>,
) {
  book = book_from(origin, edits)
  for _, route in book.routes {
    if route.truck is none { continue }

    moves = progress.moves(book, route)
    for leg in clock.legs(book, route) {
      expect (moves.last_where(move => move.done < leg.done)?.done else 0) == leg.arrives
    }
  }
}

test "a way is found just when there is one, and is legal and the shortest" (
  origin: Origin,
  edits: List<Change>,
) {
  book = book_from(origin, edits)
  for _, route in book.routes {
    truck = book.truck_on(route)
    between = distances(book, truck)
    for goal, _ in book.roads.junctions {
      steps = planning.way_to(book, route, 0, goal) catch _ {
        expect not between.has((route.start, goal))
        continue
      }

      way = Route { ..route, steps }
      expect between.get((route.start, goal)) == way.length(book.roads)
      expect continuity.faults(book.roads, way).is_empty()
      expect continuity.last_junction(book.roads, way) == goal
      expect not steps.any(step => is_too_heavy(truck, book.roads.segments[step.segment]))
    }
  }
}

test "a lane is offered to each route that can reach it, for the fewest miles" (
  origin: Origin,
  edits: List<Change>,
  number: u8,
) {
  book = book_from(origin, edits)
  uncovered = coverage.uncovered_lanes(book)
  if uncovered.is_empty() { return }

  lane = uncovered[Int(number) % uncovered.size]
  expected =
    book.routes.filter_map((id, route) => least_extra(book, route, lane).map(it => (id, it)))
  expect detours.offers(book, lane).map(it => (it.route, it.extra)).sorted() == expected.sorted()
}

test "a split changes no gap, no shortage, no time and no lane's coverage" (
  origin: Origin,
  edits: List<Change>,
  segment: u8,
  hundredths: u16,
) {
  before = book_from(origin, edits)
  choices = before.roads.segments.keys().filter(id => before.roads.segments[id].length > 0.01)
  if choices.is_empty() { return }

  near = choices[Int(segment) % choices.size]
  distance = Miles.units(Int(hundredths) % (before.roads.segments[near].length.units - 1) + 1)
  var after = copy before
  far = after.split(near, distance, "Middle")

  missed = coverage.uncovered_lanes(before)
  beyond = missed.filter(lane => lane.segment == near).map(lane => Lane { ..lane, segment: far })
  expect Set.of(coverage.uncovered_lanes(after)) == Set.of(missed + beyond)
  expect miles_missed(after) == miles_missed(before)
  was_late = lateness.clearing(before).late
  for lane in lateness.clearing(after).late {
    expect was_late.has(if lane.segment == far { Lane { ..lane, segment: near } } else { lane })
  }

  for id, was in before.routes {
    now = after.routes[id]
    expect now.truck == was.truck and gaps(after, now) == gaps(before, was)
    expect finish(after, now) == finish(before, was)
    expect salt.total(after.roads, now) == salt.total(before.roads, was)
    for _, truck in before.trucks {
      expect mile_of_empty_hopper(after, now, truck) == mile_of_empty_hopper(before, was, truck)
    }
  }
}

// Each lane, by the junction that it leads to.
fn by_goal(book: Book, lanes: [Lane]) -> Set<(SegmentId, JunctionId, Int)> {
  Set.of(lanes.map(it => (it.segment, ends(book, it.driving_step()).1, Int(it.number))))
}

fn missed_lanes(book: Book) -> Set<(SegmentId, JunctionId, Int)> {
  by_goal(book, coverage.uncovered_lanes(book))
}

fn late_lanes(book: Book) -> Set<(SegmentId, JunctionId, Int)> {
  by_goal(book, lateness.clearing(book).late)
}

test "swapping a segment's ends changes no route's figures, faults or truck, and no lane's coverage" (
  origin: Origin,
  edits: List<Change>,
) {
  before = book_from(origin, edits)
  for id, road in before.roads.segments {
    var after = copy before
    after.update_segment(id, Segment {
      ..road,
      from: road.to,
      to: road.from,
      forward_lanes: road.backward_lanes,
      backward_lanes: road.forward_lanes,
    })

    expect missed_lanes(after) == missed_lanes(before)
    expect late_lanes(after) == late_lanes(before)
    for key, was in before.routes {
      now = after.routes[key]
      expect now.truck == was.truck and now.length(after.roads) == was.length(before.roads)
      expect continuity.faults(after.roads, now) == continuity.faults(before.roads, was)
      expect clock.legs(after, now) == clock.legs(before, was)
      expect salt.used_since_refill(after.roads, now) == salt.used_since_refill(before.roads, was)
    }
  }
}

test "an offer is allowed, clears just its lane, and adds no fault" (
  origin: Origin,
  edits: List<Change>,
  number: u8,
) {
  book = book_from(origin, edits)
  uncovered = coverage.uncovered_lanes(book)
  expect Set.of(uncovered).size == uncovered.size
  if uncovered.is_empty() { return }

  lane = uncovered[Int(number) % uncovered.size]
  for offer in detours.offers(book, lane) {
    var mended = copy book
    mended.update_route(offer.route, offer.revised)
    expect coverage.uncovered_lanes(mended) == uncovered.filter(other => other != lane)
    expect continuity.faults(book.roads, offer.revised).size
      <= continuity.faults(book.roads, book.routes[offer.route]).size
  }
}

test "a saved book reads back as it was" (origin: Origin, edits: List<Change>) {
  book = book_from(origin, edits)
  expect json.try_decode<Book>(json.encode(book)) == book
}
