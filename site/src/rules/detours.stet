// Suggests how each route could take on a lane that nobody clears.
import ./book { Book }
import ./continuity
import ./coverage { Lane, plows }
import ./roads { JunctionId, Roads }
import ./route { Route, RouteId, Step, total_length }
import ./salt
import ./truck { Truck }
import ./units { Miles }
import ./ways { Ways }

pub data Offer { key route: RouteId, revised: Route, extra: Miles, is_short_of_salt: Bool }

// Those that have enough salt come first, and then those that add the least.
pub fn offers(book: Book, lane: Lane) -> List<Offer> {
  claim every it in result { is_true_offer(book, lane, it) }
  claim every i in 1..result.size { is_no_worse(result[i - 1], result[i]) }

  found = book.routes.filter_map((id, route) => offer(book, id, route, lane))
  found.sorted_by(it => (it.is_short_of_salt, it.extra))
}

fn offer(book: Book, id: RouteId, route: Route, lane: Lane) -> Offer? {
  claim if result is some(it) and book.routes.get(id) == route { is_true_offer(book, lane, it) }

  truck = try book.truck_on(route)
  revised = Route { ..route, steps: try steps_plowing(book.roads, route, truck, lane) }
  Offer {
    route: id,
    extra: revised.length(book.roads) - route.length(book.roads),
    is_short_of_salt: salt.first_shortage(book.roads, revised, truck) is not none,
    revised,
  }
}

// A truck that drives by already only has to lower its blade.
fn steps_plowing(roads: Roads, route: Route, truck: Truck, lane: Lane) -> List<Step>? {
  claim if result is some(steps) { also_plows(route.steps, steps, lane) }

  if not truck.can_cross(roads.segments[lane.segment]) { return none }

  step = lane.plowing_step()
  at = route.steps.find(lane.driving_step()) else return with_detour(roads, route, truck, step)
  route.steps[..at] + [step] + route.steps[at + 1..]
}

// Leaves the route wherever the trip out to `step` and back is shortest.
fn with_detour(roads: Roads, route: Route, truck: Truck, step: Step) -> List<Step>? {
  claim if result is some(steps) {
    steps.has(step) and every kept in route.steps { steps.has(kept) }
  }

  open_ways = Ways(roads, truck)
  outward = open_ways.distances_to(step.start(roads))
  homeward = open_ways.distances_from(step.end(roads))

  var costs = List<(Miles, Size)>()
  for position in 0..=route.steps.size {
    (leaves, rejoins) = seam(roads, route, position)
    costs.push(
      ((outward.get(leaves) else continue) + (homeward.get(rejoins) else continue), position)
    )
  }

  (_, best) = try costs.min()
  (from, to) = seam(roads, route, best)
  way_out = try open_ways.between(from, step.start(roads))
  way_back = try open_ways.between(step.end(roads), to)
  spec plowed_at = best + way_out.size
  revised = route.steps[..best] + way_out + [step] + way_back + route.steps[best..]
  prove revised[plowed_at] == step
  revised
}

// Where a detour before this step would leave the route, and rejoin it. They differ at a gap.
fn seam(roads: Roads, route: Route, position: Size) -> (JunctionId, JunctionId) {
  arrival = continuity.junction_after(roads, route, position)
  (arrival, route.steps.get(position)?.start(roads) else arrival)
}

// Only the route's steps change, and the offer's miles and its warning are true of the new ones.
spec fn is_true_offer(book: Book, lane: Lane, it: Offer) -> Bool {
  route = book.routes.get(it.route) else return false
  truck_id = route.truck else return false
  truck = book.trucks.get(truck_id) else return false
  steps = it.revised.steps

  it.revised == Route { ..route, steps }
    and also_plows(route.steps, steps, lane)
    and it.extra.units == total_length(book.roads, steps) - total_length(book.roads, route.steps)
    and it.is_short_of_salt == not salt.lasts(book.roads, it.revised, truck)
}

// Mending one lane never uncovers another.
spec fn also_plows(was: [Step], now: [Step], lane: Lane) -> Bool {
  plows(now, lane) and every step in was { step.blade is :up or now.has(step) }
}

spec fn is_no_worse(first: Offer, second: Offer) -> Bool {
  if first.is_short_of_salt == second.is_short_of_salt {
    first.extra <= second.extra
  } else {
    second.is_short_of_salt
  }
}
