// Suggests how each route could take on a lane that nobody clears.
import ./book { Book }
import ./continuity
import ./coverage { Lane }
import ./roads { JunctionId, Roads }
import ./route { Route, RouteId, Step }
import ./salt
import ./truck { Truck }
import ./units { Miles }
import ./ways { Ways }

pub data Offer { key route: RouteId, revised: Route, extra: Miles, is_short_of_salt: Bool }

// Those that have enough salt come first, and then those that add the least.
pub fn offers(book: Book, lane: Lane) -> List<Offer> {
  found = book.routes.filter_map((id, route) => offer(book, id, route, lane))
  found.sorted_by(it => (it.is_short_of_salt, it.extra))
}

fn offer(book: Book, id: RouteId, route: Route, lane: Lane) -> Offer? {
  truck = try book.truck_on(route)
  revised = Route { ..route, steps: try steps_plowing(book.roads, route, truck, lane) }
  Offer {
    route: id,
    extra: revised.length(book.roads) - route.length(book.roads),
    is_short_of_salt: salt.first_shortage(book.roads, revised, truck) is not none,
    revised,
  }
}

// A truck that drives by already only has to lower its blade.
fn steps_plowing(roads: Roads, route: Route, truck: Truck, lane: Lane) -> List<Step>? {
  if not truck.can_cross(roads.segments[lane.segment]) { return none }

  step = lane.plowing_step()
  at = route.steps.find(lane.driving_step()) else return with_detour(roads, route, truck, step)
  route.steps[..at] + [step] + route.steps[at + 1..]
}

// Leaves the route wherever the trip out to `step` and back is shortest.
fn with_detour(roads: Roads, route: Route, truck: Truck, step: Step) -> List<Step>? {
  open_ways = Ways(roads, truck)
  outward = open_ways.distances_to(step.start(roads))
  homeward = open_ways.distances_from(step.end(roads))

  var costs = List<(Miles, Size)>()
  for position in 0..=route.steps.size {
    (leaves, rejoins) = seam(roads, route, position)
    costs.push(
      ((outward.get(leaves) else continue) + (homeward.get(rejoins) else continue), position)
    )
  }

  (_, best) = try costs.min()
  (from, to) = seam(roads, route, best)
  way_out = try open_ways.between(from, step.start(roads))
  way_back = try open_ways.between(step.end(roads), to)
  route.steps[..best] + way_out + [step] + way_back + route.steps[best..]
}

// Where a detour before this step would leave the route, and rejoin it. They differ at a gap.
fn seam(roads: Roads, route: Route, position: Size) -> (JunctionId, JunctionId) {
  arrival = continuity.junction_after(roads, route, position)
  (arrival, route.steps.get(position)?.start(roads) else arrival)
}
