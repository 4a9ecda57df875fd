// Suggests how each route could take on a lane that's missed or late.
import ./book { Book }
import ./clock { GapLengths }
import ./continuity
import ./coverage { Lane, is_cleared, plows }
import ./lateness { finishes, promised, target_of }
import ./roads { Roads }
import ./route { Route, RouteId, Step, total_length }
import ./salt
import ./stakes { Stakes, Standing }
import ./truck { LoadedTruck }
import ./units { Miles }
import ./ways { Ways }

// `minute` and `is_late` are the lane's. `made_late` counts the on-time lanes that would be late,
// and `late_left` all that would be.
pub data Offer {
  key route: RouteId,
  revised: Route,
  extra: Miles,
  is_short_of_salt: Bool,
  minute: Int,
  is_late: Bool,
  made_late: Int,
  late_left: Int,
}

// Routes are listed in the order of their ids.
fn rank(it: Offer) -> (Bool, Int, Miles, Int, RouteId) {
  (it.is_short_of_salt, it.late_left, it.extra, it.minute, it.route)
}

// Each route's best offer, with the best first. A lane that's on time gets none.
pub fn offers(book: Book, lane: Lane) -> List<Offer> {
  claim if coverage.all_lanes(book.roads) returns lanes {
    every it in result { is_true_offer(book, lanes, lane, it) }
  }

  claim every it in result { not (it.is_late and is_cleared(book, lane)) }
  claim result.is_empty() or not lateness.is_on_time(book, lane)
  claim every i in 1..result.size { is_no_worse(result[i - 1], result[i]) }

  (standing, lanes) = (Standing(book), coverage.all_lanes(book.roads))
  if standing.is_on_time(lane) { return [] }

  var found = List<Offer>()
  for id, _ in book.routes {
    invariant every it in found {
      is_true_offer(book, lanes, lane, it) and not (it.is_late and is_cleared(book, lane))
    }

    if best_offer(book, standing, lanes, id, lane) is some(best) { found.push(best) }
  }

  found.sorted_by(rank)
}

fn best_offer(book: Book, standing: Standing, lanes: [Lane], id: RouteId, lane: Lane) -> Offer? {
  proved require identical(standing.book, book)
  claim if result is some(it) {
    is_true_offer(book, lanes, lane, it) and not (it.is_late and is_cleared(book, lane))
  }

  route = book.routes[id]
  truck = try book.loaded_truck_on(route)
  (at_stake, gap_lengths) = (standing.stakes(lanes, id, lane), clock.gap_lengths(book, route))

  var best: Offer? = none
  for revision in revisions(book.roads, route, truck, lane) {
    steps = revision.applied_to(route.steps, lane)
    found = offer(book, id, steps, lane, at_stake, gap_lengths, proof_only(lanes))
    if found.is_late and standing.is_cleared(lane) { continue }
    if best is some(it) and rank(it) <= rank(found) { continue }
    best = found
  }

  best
}

// What's true of the route with these steps. A revision leaves no gap that the route didn't have.
fn offer(
  book: Book,
  id: RouteId,
  take steps: List<Step>,
  lane: Lane,
  at_stake: Stakes,
  gap_lengths: GapLengths,
  lanes: ProofOnly<List<Lane>>,
) -> Offer {
  proved require book.routes.get(id) is some(it)
    and also_plows(it.steps, steps, lane)
    and clock.are_true(book, it, gap_lengths)
  proved require stakes.are_stakes(book, lanes, id, lane, at_stake)
  claim is_true_offer(book, lanes, lane, result)

  route = book.routes[id]
  truck = book.truck_on(route) else panic("only a route with a truck makes offers")
  revised = Route { ..route, steps }
  minutes = lateness.plowing_minutes(book, revised, gap_lengths)
  proof stakes.stakes_add_up(book, lanes, id, revised, lane, minutes)

  made_late = stakes.count_late(book, at_stake.to_keep, minutes)
  Offer {
    route: id,
    extra: revised.length(book.roads) - route.length(book.roads),
    is_short_of_salt: salt.first_shortage(book.roads, revised, truck) is not none,
    minute: minutes[lane],
    is_late: minutes[lane] > target_of(book, lane),
    made_late,
    late_left: made_late + stakes.count_late(book, at_stake.to_win, minutes) + at_stake.lost,
    revised,
  }
}

// Each case has the position of a step, which a detour goes before.
type Revision =
  | lowered_blade(at: Size)
  | detour(at: Size, way_out: List<Step>, way_back: List<Step>)

fn Revision.applied_to(self, steps: [Step], lane: Lane) -> List<Step> {
  proved require plows_nothing(self, steps)
  claim also_plows(steps, result, lane)

  (at, resumes, added): (Size, Size, List<Step>) = match self {
    :lowered_blade(at) => (at, at + 1, [lane.plowing_step()])
    :detour(at, way_out, way_back) => (at, at, way_out + [lane.plowing_step()] + way_back)
  }

  steps[..at] + added + steps[resumes..]
}

// Lowering the blade on each step that drives by, and then a detour from each point in the route.
fn revisions(roads: Roads, route: Route, truck: LoadedTruck, lane: Lane) -> List<Revision> {
  claim every it in result { plows_nothing(it, route.steps) }

  if not truck.can_cross(roads.segments[lane.segment]) { return [] }

  passing = lane.driving_step()
  var found = List<Revision>()
  for at, step in route.steps {
    if step == passing { found.push(:lowered_blade(at)) }
  }

  // A detour rejoins the route where it left, except that one at a gap closes the gap.
  arrivals = List.filled_by(route.steps.size + 1, at => continuity.junction_after(roads, route, at))
  departures = route.steps.map(step => step.start(roads)) + [continuity.last_junction(roads, route)]
  open_ways = Ways(roads, truck)
  ways_out = open_ways.closing_in(arrivals, passing.start(roads))
  ways_back = open_ways.fanning_out(passing.end(roads), departures)
  for at in 0..=route.steps.size {
    if ways_out[at] is some(way_out) and ways_back[at] is some(way_back) {
      found.push(:detour(at, way_out, way_back))
    }
  }

  found
}

// The blade is up on the step that's replaced, or on the ways out and back.
spec fn plows_nothing(revision: Revision, steps: [Step]) -> Bool {
  match revision {
    :lowered_blade(at) => steps.get(at) is some(step) and step.blade is :up
    :detour(_, way_out, way_back) => (every step in way_out { step.blade is :up })
      and every step in way_back { step.blade is :up }
  }
}

// Only the route's steps change, and each of the offer's figures is true of the new ones. `lanes`
// are all of the county's.
pub spec fn is_true_offer(book: Book, lanes: [Lane], lane: Lane, it: Offer) -> Bool {
  route = book.routes.get(it.route) else return false
  truck_id = route.truck else return false
  truck = book.trucks.get(truck_id) else return false
  steps = it.revised.steps

  it.revised == Route { ..route, steps }
    and also_plows(route.steps, steps, lane)
    and it.extra.units == total_length(book.roads, steps) - total_length(book.roads, route.steps)
    and it.is_short_of_salt == not salt.lasts(book.roads, it.revised, truck)
    and (every minute: Int {
      finishes(book, it.revised, lane, minute) == (it.minute <= minute)
    })
    and it.is_late == (it.minute > promised(book, lane))
    and it.made_late == stakes.made_late(book, lanes, it.route, it.revised)
    and it.late_left == stakes.late_left(book, lanes, it.route, it.revised)
}

// Mending one lane never uncovers another, or plows one.
spec fn also_plows(was: [Step], now: [Step], lane: Lane) -> Bool {
  (every step in was { step.blade is :up or now.has(step) })
    and every other: Lane { plows(now, other) == (other == lane or plows(was, other)) }
}

spec fn is_no_worse(first: Offer, second: Offer) -> Bool {
  if first.is_short_of_salt != second.is_short_of_salt { return second.is_short_of_salt }
  if first.late_left != second.late_left { return first.late_left < second.late_left }
  if first.extra != second.extra { return first.extra < second.extra }
  if first.minute != second.minute { return first.minute < second.minute }
  Int(first.route) <= Int(second.route)
}
