// Makes random changes to a book, and compares its answers with a slow model that's written apart.
import json
import ../sample
import ./book { Book }
import ./changes { Change, changed }
import ./clock
import ./continuity
import ./coverage { Lane }
import ./detours { Offer }
import ./lateness { Pass }
import ./planning
import ./progress
import ./roads { Direction, JunctionId, Segment, SegmentId }
import ./route { Route, RouteId, Speed, Step }
import ./salt
import ./timing { Timing }
import ./truck { Truck }
import ./units { Miles, Tons }
import ./village { heavy, light, village_with, yard }

// In the village, changes often meet at one road or truck. The county has long routes.
type Origin = village | county

fn book_from(origin: Origin, edits: [Change]) -> Book {
  if origin == :county { return changed(sample.tamarack_county(), edits) }

  var (book, _) = village_with([], light)
  _ = book.add_route(Route { name: "South", start: yard, truck: heavy })
  changed(book, edits)
}

fn ends(book: Book, step: Step) -> (JunctionId, JunctionId) {
  road = book.roads.segments[step.segment]
  if step.direction == :forward { (road.from, road.to) } else { (road.to, road.from) }
}

// `left` is in hundredths of a pound, and goes below zero if the truck is short.
data Reading { position: Size, left: Int }

// Drives the route, and reads the hopper after each hundredth of a mile.
fn readings(book: Book, route: Route, truck: Truck) -> List<Reading> {
  full = (truck.hopper.units + route.heap.units) * 200 * 100
  var left = full, found = List<Reading>()
  for position, step in route.steps {
    if book.roads.junctions[ends(book, step).0].has_salt_shed { left = full }
    for _ in 0..book.roads.segments[step.segment].length.units {
      if step.blade != :up { left -= route.salt_rate }
      found.push(Reading { position, left })
    }
  }

  found
}

fn mile_of_empty_hopper(book: Book, route: Route, truck: Truck) -> Miles? {
  Miles.units(try readings(book, route, truck).find_where(it => it.left < 0))
}

// What the scales would read as the route's truck left.
fn weight_on(book: Book, route: Route) -> Tons? {
  truck = book.trucks[try route.truck]
  truck.empty_weight + truck.hopper + route.heap
}

fn is_too_heavy(weight: Tons?, road: Segment) -> Bool {
  weight is some(it) and road.bridge_limit is some(limit) and it > limit
}

// The shortest legal drive between each two junctions that have one, by Floyd and Warshall's
// method.
fn distances(book: Book, weight: Tons?) -> Map<(JunctionId, JunctionId), Miles> {
  var best = Map<(JunctionId, JunctionId), Miles>()
  junctions = book.roads.junctions.keys()
  for id in junctions { best[(id, id)] = 0 }
  for _, road in book.roads.segments {
    if is_too_heavy(weight, road) { continue }
    if road.forward_lanes > 0 { shorten(edit best, (road.from, road.to), road.length) }
    if road.backward_lanes > 0 { shorten(edit best, (road.to, road.from), road.length) }
  }

  for via in junctions {
    for from in junctions {
      first = copy (best.get((from, via)) else continue)
      for to in junctions {
        whole = first + (best.get((via, to)) else continue)
        shorten(edit best, (from, to), whole)
      }
    }
  }

  best
}

fn shorten(
  edit best: Map<(JunctionId, JunctionId), Miles>,
  pair: (JunctionId, JunctionId),
  length: Miles,
) {
  best[pair] = min(length, best.get(pair) else length)
}

// Every shortest legal drive from one junction to another.
fn shortest_ways(
  book: Book,
  weight: Tons,
  between: Between,
  from: JunctionId,
  to: JunctionId,
) -> List<List<Step>> {
  if from == to { return [[]] }

  whole = between.get((from, to)) else return []
  var found = List<List<Step>>()
  for segment, road in book.roads.segments {
    for direction in Direction.all {
      step = Step { segment, direction, blade: :up }
      (start, end) = ends(book, step)
      if start != from or road.lane_count(direction) == 0 or is_too_heavy(weight, road) { continue }
      if between.get((end, to)) != whole - road.length { continue }
      found += shortest_ways(book, weight, between, end, to).map(rest => [step] + rest)
    }
  }

  found
}

// The steps that a route could have in order to plow the lane. Those in one group differ only in
// which of several equally short ways they take.
fn choices(book: Book, route: Route, between: Between, lane: Lane) -> List<List<List<Step>>> {
  weight = weight_on(book, route) else return []
  if is_too_heavy(weight, book.roads.segments[lane.segment]) { return [] }

  passing = Step { segment: lane.segment, direction: lane.direction, blade: :up }
  plowing = Step { ..passing, blade: :down(lane.number) }
  (entry, exit) = ends(book, passing)
  var groups = List<List<List<Step>>>()
  for at, arrival in [route.start] + route.steps.map(step => ends(book, step).1) {
    (done, rest) = (route.steps[..at], route.steps[at..])
    if rest.first() == passing { groups.push([done + [plowing] + rest[1..]]) }

    departure = if rest.first() is some(next) { ends(book, next).0 } else { arrival }
    ways_back = shortest_ways(book, weight, between, exit, departure)
    group = shortest_ways(book, weight, between, arrival, entry)
      .flat_map(way_out => ways_back.map(way_back => done + way_out + [plowing] + way_back + rest))
    if not group.is_empty() { groups.push(group) }
  }

  groups
}

// Gives the route these steps, and sees what's true then. It's none if a late lane is still late.
fn tried_out(
  book: Book,
  between: Map<RouteId, Between>,
  id: RouteId,
  steps: [Step],
  lane: Lane,
) -> Offer? {
  revised = Route { ..book.routes[id], steps }
  var after = copy book
  after.update_route(id, revised)
  (was, now) = (first_passes(book, between), first_passes(after, between))
  late = now.keys().filter(it => is_late(after, it, now[it]))
  if was.has(lane) and late.has(lane) { return none }

  truck = book.truck_on(revised) else panic("only a route with a truck has choices")
  Offer {
    route: id,
    extra: revised.length(book.roads) - book.routes[id].length(book.roads),
    is_short_of_salt: salt.first_shortage(book.roads, revised, truck) is not none,
    minute: now[lane].minute,
    is_late: late.has(lane),
    made_late: late.count(it => was.get(it) is some(pass) and not is_late(book, it, pass)),
    late_left: late.size,
    revised,
  }
}

fn merit(it: Offer) -> List<Int> {
  [if it.is_short_of_salt { 1 } else { 0 }, it.late_left, it.extra.units, it.minute, Int(it.route)]
}

// A missed or a late lane, if there is one.
fn lane_to_mend(book: Book, number: u8) -> Lane? {
  lanes = coverage.uncovered_lanes(book) + lateness.clearing(book).late
  if lanes.is_empty() { none } else { lanes[Int(number) % lanes.size] }
}

// A number of minutes, as a fraction in its lowest terms.
data Time { above: Int = 0, below: Int = 1 }

fn Time.plus(self, above: Int, below: Int) -> Time {
  (top, bottom) = (i128(@above) * below + i128(above) * @below, i128(@below) * below)
  var divisor = top, rest = bottom
  while rest != 0 { (divisor, rest) = (rest, divisor % rest) }
  Time { above: Int(top / divisor), below: Int(bottom / divisor) }
}

fn Time.after_going(self, length: Miles, mph: Int) -> Time { @plus(length.units * 60, 100 * mph) }

fn Time.rounded_up(self) -> Int { (@above + @below - 1) / @below }

// When each step is done, by README's rules. `between` is `distances` for the route's truck.
fn step_times(book: Book, route: Route, between: Between) -> List<Time> {
  var now = Time {}, here = route.start, called_for = 0, times = List<Time>()
  for step in route.steps {
    (start, end) = ends(book, step)
    now = now.after_going(between.get((here, start)) else 0, route.driving_speed)
    if book.roads.junctions[start].has_salt_shed {
      now = now.plus(called_for * book.timing.loading, 2000 * 100)
      called_for = 0
    }

    length = book.roads.segments[step.segment].length
    if step.blade == :up {
      now = now.after_going(length, route.driving_speed)
    } else {
      now = now.after_going(length, route.plowing_speed)
      called_for += length.units * route.salt_rate
    }

    here = end
    times.push(now)
  }

  times
}

type Between = Map<(JunctionId, JunctionId), Miles>

// The distances for each route that has a truck.
fn all_distances(book: Book) -> Map<RouteId, Between> {
  Map.of_pairs(
    book.routes.filter_map(
      (id, route) => weight_on(book, route).map(it => (id, distances(book, it)))
    )
  )
}

// Of every pass that any truck makes in each real lane, the first.
fn first_passes(book: Book, between: Map<RouteId, Between>) -> Map<Lane, Pass> {
  var made = List<(Lane, Pass)>()
  for id in between.keys().sorted() {
    route = book.routes[id]
    for at, time in step_times(book, route, between[id]) {
      Step { segment, direction, blade } = route.steps[at]
      if blade is :down(number) and number <= book.roads.segments[segment].lane_count(direction) {
        made.push(
          (Lane { segment, direction, number }, Pass { route: id, minute: time.rounded_up() })
        )
      }
    }
  }

  var first = Map<Lane, Pass>()
  for (lane, pass) in made.sorted_by(it => it.1.minute) { _ = first.get_or_insert(lane, pass) }
  first
}

fn urgency(book: Book, lane: Lane) -> Int {
  ["emergency", "arterial", "collector", "local"].find(
    book.roads.segments[lane.segment].priority.name
  ) else panic("a new priority")
}

fn is_late(book: Book, lane: Lane, pass: Pass) -> Bool {
  timing = book.timing
  pass.minute
    > [timing.emergency, timing.arterial, timing.collector, timing.local][urgency(book, lane)]
}

fn finish(book: Book, route: Route) -> clock.Ticks? { clock.legs(book, route).last()?.done }

fn gaps(book: Book, route: Route) -> List<continuity.Fault> {
  continuity.faults(book.roads, route).map(it => it.1).filter(fault => fault is :gap(_, _))
}

fn miles_missed(book: Book) -> Miles {
  coverage.lane_miles(book.roads, coverage.uncovered_lanes(book))
}

test "salt runs out where a truck that drove the route would find" (
  origin: Origin,
  edits: List<Change>,
) {
  book = book_from(origin, edits)
  for _, route in book.routes {
    for _, truck in book.trucks {
      expect salt.first_shortage(book.roads, route, truck)?.mile
        == mile_of_empty_hopper(book, route, truck)
    }
  }
}

test "each step is done just when a truck that drove the route would finish it" (
  origin: Origin,
  edits: List<Change>,
) {
  book = book_from(origin, edits)
  for _, route in book.routes {
    expected = step_times(book, route, distances(book, weight_on(book, route)))
    legs = clock.legs(book, route)
    expect legs.map(leg => Time {}.plus(leg.done, clock.ticks_per_minute(route))) == expected
    expect legs.map(leg => leg.minute) == expected.map(time => time.rounded_up())
  }
}

test "a lane's minute is its first pass's, and the late ones are listed in order" (
  origin: Origin,
  edits: List<Change>,
) {
  book = book_from(origin, edits)
  (found, expected) = (lateness.clearing(book), first_passes(book, all_distances(book)))
  for lane in coverage.all_lanes(book.roads) { expect found.passes.get(lane) == expected.get(lane) }

  late = expected.keys().filter(lane => is_late(book, lane, expected[lane]))
  expect Set.of(found.late) == Set.of(late)
  expect found.late.map(lane => (urgency(book, lane), -expected[lane].minute))
    == late.map(lane => (urgency(book, lane), -expected[lane].minute)).sorted()
}

test "a rehearsal has the step and the salt of a truck that drove that long" (
  origin: Origin,
  edits: List<Change>,
  hundredths: u16,
) {
  book = book_from(origin, edits)
  for _, route in book.routes {
    truck = book.truck_on(route) else continue
    driven = readings(book, route, truck)
    if driven.is_empty() { continue }

    at = Int(hundredths) % driven.size
    position = driven[at].position
    step = route.steps[position]
    ahead = Miles.units(driven[at + 1..].count(it => it.position == position))
    mph = if step.blade == :up { route.driving_speed } else { route.plowing_speed }
    time = step_times(book, route, distances(book, weight_on(book, route)))[position]

    moves = progress.moves(book, route)
    minutes = F64(time.above) / F64(time.below) - F64(ahead) * 60.0 / F64(mph)
    now = progress.after(route, moves, minutes) else panic("the route has steps")
    expect moves[now.position].step == step
    expect moves[now.position].done == clock.legs(book, route)[position].done
    expect (now.share - 1.0 + F64(ahead) / F64(step.length(book.roads))).abs() < 0.000001
    expect now.salt_left.units == max(driven[at].left, 0)
  }
}

test "a rehearsal's way across a gap takes just the time that the clock allows" (
  origin: Origin,
  edits: List<Change>,
) {
  // With no loading, a truck leaves as soon as it's across.
  var book = book_from(origin, edits)
  book.set_timing(Timing { loading: 0 })
  for _, route in book.routes {
    if route.truck is none { continue }

    moves = progress.moves(book, route)
    for leg in clock.legs(book, route) {
      expect (moves.last_where(move => move.done < leg.done)?.done else 0) == leg.leaves
    }
  }
}

test "a way is found just when there is one, and is legal and the shortest" (
  origin: Origin,
  edits: List<Change>,
) {
  book = book_from(origin, edits)
  for _, route in book.routes {
    weight = weight_on(book, route)
    between = distances(book, weight)
    for goal, _ in book.roads.junctions {
      steps = planning.way_to(book, route, 0, goal) catch _ {
        expect not between.has((route.start, goal))
        continue
      }

      way = Route { ..route, steps }
      expect between.get((route.start, goal)) == way.length(book.roads)
      expect continuity.faults(book.roads, way).is_empty()
      expect continuity.last_junction(book.roads, way) == goal
      expect not steps.any(step => is_too_heavy(weight, book.roads.segments[step.segment]))
    }
  }
}

fn expect_best_offers(book: Book, lane: Lane) {
  (between, found) = (all_distances(book), detours.offers(book, lane))
  expect found.map(merit) == found.map(merit).sorted()
  expect Set.of(found.map(it => it.route)).size == found.size
  expect found.all(it => between.has(it.route))
  for id, lengths in between {
    groups = choices(book, book.routes[id], lengths, lane)
      .map(group => group.map(steps => tried_out(book, between, id, steps, lane)))
    offer = found.first_where(it => it.route == id)
    if offer is some(it) { expect groups.any(group => group.has(it)) }

    // Any of a group's ways will do, so the offer only has to be as good as one of them.
    for group in groups {
      expect group.any(
        choice => choice is not some(other) or (offer is some(it) and merit(it) <= merit(other))
      )
    }
  }
}

test "each route offers its best choice, and says what's true once it's accepted" (
  origin: Origin,
  edits: List<Change>,
  number: u8,
) {
  set_time_limit(2m)
  book = book_from(origin, edits)
  expect_best_offers(book, lane_to_mend(book, number) else return)
}

test "the same holds all over the sample, though plowing be quicker than driving" {
  set_time_limit(2m)
  (plowing, driving) = each<(Speed, Speed)>((25, 35), (60, 5))
  var edits = List.filled_by(4, route => Change.set_speeds(u8(route), plowing, driving))
  edits.push(each(Change.set_timing(59, 89, 119, 179, 2), :set_timing(39, 49, 69, 79, 9)))
  book = book_from(:county, edits)
  for lane in coverage.uncovered_lanes(book) + lateness.clearing(book).late {
    expect_best_offers(book, lane)
  }
}

test "a split changes no gap, no shortage, no time and no lane's coverage" (
  origin: Origin,
  edits: List<Change>,
  segment: u8,
  hundredths: u16,
) {
  before = book_from(origin, edits)
  choices = before.roads.segments.keys().filter(id => before.roads.segments[id].length > 0.01)
  if choices.is_empty() { return }

  near = choices[Int(segment) % choices.size]
  distance = Miles.units(Int(hundredths) % (before.roads.segments[near].length.units - 1) + 1)
  var after = copy before
  far = after.split(near, distance, "Middle")

  missed = coverage.uncovered_lanes(before)
  beyond = missed.filter(lane => lane.segment == near).map(lane => Lane { ..lane, segment: far })
  expect Set.of(coverage.uncovered_lanes(after)) == Set.of(missed + beyond)
  expect miles_missed(after) == miles_missed(before)
  was_late = lateness.clearing(before).late
  for lane in lateness.clearing(after).late {
    expect was_late.has(if lane.segment == far { Lane { ..lane, segment: near } } else { lane })
  }

  for id, was in before.routes {
    now = after.routes[id]
    expect now.truck == was.truck and gaps(after, now) == gaps(before, was)
    expect finish(after, now) == finish(before, was)
    expect salt.total(after.roads, now) == salt.total(before.roads, was)
    for _, truck in before.trucks {
      expect mile_of_empty_hopper(after, now, truck) == mile_of_empty_hopper(before, was, truck)
    }
  }
}

// Each lane, by the junction that it leads to.
fn by_goal(book: Book, lanes: [Lane]) -> Set<(SegmentId, JunctionId, Int)> {
  Set.of(lanes.map(it => (it.segment, ends(book, it.driving_step()).1, Int(it.number))))
}

fn missed_lanes(book: Book) -> Set<(SegmentId, JunctionId, Int)> {
  by_goal(book, coverage.uncovered_lanes(book))
}

fn late_lanes(book: Book) -> Set<(SegmentId, JunctionId, Int)> {
  by_goal(book, lateness.clearing(book).late)
}

test "swapping a segment's ends changes no route's figures, faults or truck, and no lane's coverage" (
  origin: Origin,
  edits: List<Change>,
) {
  before = book_from(origin, edits)
  for id, road in before.roads.segments {
    var after = copy before
    after.update_segment(id, Segment {
      ..road,
      from: road.to,
      to: road.from,
      forward_lanes: road.backward_lanes,
      backward_lanes: road.forward_lanes,
    })

    expect missed_lanes(after) == missed_lanes(before)
    expect late_lanes(after) == late_lanes(before)
    for key, was in before.routes {
      now = after.routes[key]
      expect now.truck == was.truck and now.length(after.roads) == was.length(before.roads)
      expect continuity.faults(after.roads, now) == continuity.faults(before.roads, was)
      expect clock.legs(after, now) == clock.legs(before, was)
      expect salt.used_since_refill(after.roads, now) == salt.used_since_refill(before.roads, was)
    }
  }
}

test "an offer is allowed, clears just its lane, and adds no fault" (
  origin: Origin,
  edits: List<Change>,
  number: u8,
) {
  book = book_from(origin, edits)
  uncovered = coverage.uncovered_lanes(book)
  expect Set.of(uncovered).size == uncovered.size

  lane = lane_to_mend(book, number) else return
  for offer in detours.offers(book, lane) {
    var mended = copy book
    mended.update_route(offer.route, offer.revised)
    expect coverage.uncovered_lanes(mended) == uncovered.filter(other => other != lane)
    expect continuity.faults(book.roads, offer.revised).size
      <= continuity.faults(book.roads, book.routes[offer.route]).size
  }
}

test "a saved book reads back as it was" (origin: Origin, edits: List<Change>) {
  book = book_from(origin, edits)
  expect json.try_decode<Book>(json.encode(book)) == book
}
