// When a truck finishes each step of its route. It leaves full at minute 0.
import ./book { Book }
import ./continuity
import ./distances { shortest }
import ./exits { Exits, Segments }
import ./gaps
import ./roads { JunctionId, Roads }
import ./route { Blade, Route }
import ./salt
import ./truck { LoadedTruck }
import ./units { Miles, Pounds }

// Each route's time is counted in ticks of its own. They're so small that a hundredth of a mile at
// either speed, or loading a hundredth of a pound, takes a whole number, so nothing is rounded.
pub type Ticks = Int

pub fn ticks_per_minute(route: Route) -> Ticks {
  200_000 * route.plowing_speed * route.driving_speed
}

pub fn ticks_to_cover(route: Route, length: Miles, blade: Blade) -> Ticks {
  claim result == travel(route, length.units, blade)

  length.units * 120_000 * if blade is :up { route.plowing_speed } else { route.driving_speed }
}

fn ticks_to_load(book: Book, route: Route, amount: Pounds) -> Ticks {
  claim result == wait(route, book.timing.loading, amount.units)

  amount.units * book.timing.loading * route.plowing_speed * route.driving_speed
}

fn minute_at(route: Route, time: Ticks) -> Int {
  claim result == rounded_up(route, time)

  time.ceil_div(ticks_per_minute(route))
}

// One step's times. The truck `leaves` its start once it has crossed any gap and loaded any salt.
// `minute` is `done`, rounded up.
pub data Leg { leaves: Ticks, done: Ticks, minute: Int }

// How far the route's truck has to drive across each gap, by the gap's two junctions.
pub type GapLengths = Map<(JunctionId, JunctionId), Miles>

pub fn gap_lengths(book: Book, route: Route) -> GapLengths {
  claim are_true(book, route, result)

  found = gaps.gaps_in(book.roads, route)
  if found.is_empty() { return Map() }

  // A gap with no way across takes no time.
  open_roads = Exits(book.roads.segments, book.loaded_truck_on(route))
  Map.of(found, gap => ((gap.from, gap.to), distances.across(open_roads, gap.from, gap.to) else 0))
}

pub fn legs(book: Book, route: Route) -> List<Leg> {
  claim are_timed(book, route, result)

  legs_across(book, route, gap_lengths(book, route))
}

// The same, if the gaps have been measured already.
pub fn legs_across(book: Book, route: Route, lengths: GapLengths) -> List<Leg> {
  proved require are_true(book, route, lengths)
  claim are_timed(book, route, result)

  roads = book.roads
  used = salt.used_since_refill(roads, route)
  var found = List<Leg>(), done: Ticks = 0
  for at, step in route.steps {
    invariant found.size == at and done == ticks_after(book, route, at)
    invariant every it in 0..at { is_timed(book, route, it, found[it]) }

    gap: Miles = continuity.gap_at(roads, route, at).map(it => lengths[(it.from, it.to)]) else 0
    refill: Pounds = if at > 0 and salt.refills_before(roads, step) { used[at - 1] } else { 0 }

    leaves = done + ticks_to_cover(route, gap, :up) + ticks_to_load(book, route, refill)
    done = leaves + ticks_to_cover(route, step.length(roads), step.blade)
    found.push(Leg { leaves, done, minute: minute_at(route, done) })
  }

  found
}

// A route's time ends with its last step, so there's no refill after that.
pub fn minutes_for(book: Book, route: Route) -> Int {
  claim result == minute_after(book, route, route.steps.size)

  legs(book, route).last()?.minute else 0
}

spec fn are_timed(book: Book, route: Route, found: [Leg]) -> Bool {
  found.size == route.steps.size
    and every at in 0..found.size { is_timed(book, route, at, found[at]) }
}

spec fn is_timed(book: Book, route: Route, at: Int, leg: Leg) -> Bool {
  leg.done == ticks_after(book, route, at + 1) and leg.minute == minute_after(book, route, at + 1)
}

pub spec fn are_true(book: Book, route: Route, lengths: GapLengths) -> Bool {
  every ends, length in lengths {
    length.units == gap_length(book.roads.segments, truck_of(book, route), ends.0, ends.1)
  }
}

// In hundredths of a mile. A gap with no way across takes no time.
pub spec fn gap_length(
  segments: Segments,
  truck: LoadedTruck?,
  from: JunctionId,
  to: JunctionId,
) -> Int {
  shortest(segments, truck, from, to) else 0
}

pub spec fn truck_of(book: Book, route: Route) -> LoadedTruck? {
  book.trucks.get(try route.truck)?.loaded(route.heap)
}

pub spec fn minute_after(book: Book, route: Route, count: Int) -> Int {
  rounded_up(route, ticks_after(book, route, count))
}

pub spec fn ticks_after(book: Book, route: Route, count: Int) -> Int {
  elapsed(book.roads, book.timing.loading, truck_of(book, route), route, count)
}

// Before each step the truck crosses any gap, and then at a shed it loads all that's missing.
pub spec fn elapsed(
  roads: Roads,
  loading: Int,
  truck: LoadedTruck?,
  route: Route,
  count: Int,
) -> Int {
  if count <= 0 or count > route.steps.size { return 0 }

  elapsed(roads, loading, truck, route, count - 1)
    + step_time(roads, loading, truck, route, count - 1)
}

pub spec fn step_time(
  roads: Roads,
  loading: Int,
  truck: LoadedTruck?,
  route: Route,
  at: Int,
) -> Int {
  step = route.steps.get(at) else return 0
  road = roads.segments.get(step.segment) else return 0
  here = gaps.arrival(roads.segments, route.start, route.steps[..at])
  gap = gap_length(roads.segments, truck, here, road.start(step.direction))
  refill = if salt.leaves_shed(roads, step) { salt.missing_after(roads, route, at) } else { 0 }
  travel(route, gap, :up)
    + wait(route, loading, refill)
    + travel(route, road.length.units, step.blade)
}

pub spec fn a_minute(route: Route) -> Int { 200_000 * route.plowing_speed * route.driving_speed }

pub spec fn rounded_up(route: Route, ticks: Int) -> Int {
  opaque

  claim (result - 1) * a_minute(route) < ticks <= result * a_minute(route)

  ticks.ceil_div(a_minute(route))
}

// The claims of these two say that their ticks are exactly the time that it takes.
pub spec fn travel(route: Route, hundredths: Int, blade: Blade) -> Int {
  spec mph = if blade is :down(_) { route.plowing_speed } else { route.driving_speed }
  claim result * mph * 100 == hundredths * 60 * a_minute(route)

  hundredths * 120_000 * if blade is :down(_) { route.driving_speed } else { route.plowing_speed }
}

pub spec fn wait(route: Route, minutes_a_ton: Int, hundredths_of_pounds: Int) -> Int {
  claim result * 2000 * 100 == hundredths_of_pounds * minutes_a_ton * a_minute(route)

  hundredths_of_pounds * minutes_a_ton * route.plowing_speed * route.driving_speed
}

// No step is done sooner than the one before it.
pub proof fn never_runs_back(book: Book, route: Route, count: Int) {
  require 0 <= count < route.steps.size
  claim minute_after(book, route, count) <= minute_after(book, route, count + 1)

  prove salt.missing_after(book.roads, route, count) >= 0
}
