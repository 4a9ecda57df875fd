// When a truck finishes each step of its route. It leaves full at minute 0.
import ./book { Book }
import ./continuity
import ./distances { Distances }
import ./gaps
import ./roads { JunctionId }
import ./route { Blade, Route }
import ./salt
import ./units { Miles, Pounds }

// Each route's time is counted in ticks of its own. They're so small that a hundredth of a mile at
// either speed, or loading a hundredth of a pound, takes a whole number, so nothing is rounded.
pub type Ticks = Int

pub fn ticks_per_minute(route: Route) -> Ticks {
  200_000 * route.plowing_speed * route.driving_speed
}

pub fn ticks_to_cover(route: Route, length: Miles, blade: Blade) -> Ticks {
  length.units * 120_000 * if blade is :up { route.plowing_speed } else { route.driving_speed }
}

fn ticks_to_load(book: Book, route: Route, amount: Pounds) -> Ticks {
  amount.units * book.timing.loading * route.plowing_speed * route.driving_speed
}

// One step's times. The truck `arrives` at its start once it has crossed any gap, and `leaves` once
// it has loaded any salt. `minute` is `done`, rounded up.
pub data Leg { arrives: Ticks, leaves: Ticks, done: Ticks, minute: Int }

// How far the route's truck has to drive across each gap, by the gap's two junctions.
pub type GapLengths = Map<(JunctionId, JunctionId), Miles>

pub fn gap_lengths(book: Book, route: Route) -> GapLengths {
  found = gaps.gaps_in(book.roads, route)
  if found.is_empty() { return Map() }

  // A gap with no way across takes no time.
  open_roads = Distances(book.roads.segments, book.truck_on(route))
  Map.of(found, gap => ((gap.from, gap.to), open_roads.shortest(gap.from, gap.to) else 0))
}

pub fn legs(book: Book, route: Route) -> List<Leg> {
  legs_across(book, route, gap_lengths(book, route))
}

// The same, if the gaps have been measured already.
pub fn legs_across(book: Book, route: Route, lengths: GapLengths) -> List<Leg> {
  roads = book.roads
  used = salt.used_since_refill(roads, route)
  var found = List<Leg>(), done: Ticks = 0
  for at, step in route.steps {
    (from, to) = (continuity.junction_after(roads, route, at), step.start(roads))
    gap: Miles = if from == to { 0 } else { lengths[(from, to)] }
    refill: Pounds = if at > 0 and salt.refills_before(roads, step) { used[at - 1] } else { 0 }

    arrives = done + ticks_to_cover(route, gap, :up)
    leaves = arrives + ticks_to_load(book, route, refill)
    done = leaves + ticks_to_cover(route, step.length(roads), step.blade)
    found.push(Leg { arrives, leaves, done, minute: done.ceil_div(ticks_per_minute(route)) })
  }

  found
}

// A route's time ends with its last step, so there's no refill after that.
pub fn minutes_in(route_legs: [Leg]) -> Int { route_legs.last()?.minute else 0 }
