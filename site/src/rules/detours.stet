// Suggests how each route could take on a lane that's missed or late.
import ./book { Book }
import ./clock
import ./continuity
import ./coverage { Lane }
import ./lateness { target_of }
import ./roads { Roads }
import ./route { Route, RouteId, Step }
import ./salt
import ./stakes { Standing }
import ./truck { Truck }
import ./units { Miles }
import ./ways { Ways }

// `minute` and `is_late` are the lane's. `made_late` counts the on-time lanes that would be late,
// and `late_left` all that would be.
pub data Offer {
  key route: RouteId,
  revised: Route,
  extra: Miles,
  is_short_of_salt: Bool,
  minute: Int,
  is_late: Bool,
  made_late: Int,
  late_left: Int,
}

// Routes are listed in the order of their ids.
fn rank(it: Offer) -> (Bool, Int, Miles, Int, RouteId) {
  (it.is_short_of_salt, it.late_left, it.extra, it.minute, it.route)
}

// Each route's best offer, with the best first. A lane that's on time gets none.
pub fn offers(book: Book, lane: Lane) -> List<Offer> {
  standing = Standing(book)
  if standing.is_on_time(lane) { return [] }

  found = book.routes.filter_map((id, route) => best_offer(book, standing, id, route, lane))
  found.sorted_by(rank)
}

fn best_offer(book: Book, standing: Standing, id: RouteId, route: Route, lane: Lane) -> Offer? {
  truck = try book.truck_on(route)
  stakes = standing.stakes(id, lane)
  gap_lengths = clock.gap_lengths(book, route)
  length = route.length(book.roads)

  var best: Offer? = none
  for revision in revisions(book.roads, route, truck, lane) {
    revised = Route { ..route, steps: revision.applied_to(route.steps) }
    minutes = lateness.plowing_minutes(book, revised, gap_lengths)
    is_late = minutes[lane] > target_of(book, lane)
    if is_late and standing.is_cleared(lane) { continue }

    (made_late, late_left) = stakes.outcome(book, minutes)
    found = Offer {
      route: id,
      extra: revised.length(book.roads) - length,
      is_short_of_salt: salt.first_shortage(book.roads, revised, truck) is not none,
      minute: minutes[lane],
      is_late,
      made_late,
      late_left,
      revised,
    }

    if best is some(it) and rank(it) <= rank(found) { continue }
    best = found
  }

  best
}

// `steps` take the place of the route's from `from` up to `to`.
data Revision { from: Size, to: Size, steps: List<Step> }

fn Revision.applied_to(self, steps: [Step]) -> List<Step> { steps[..@from] + @steps + steps[@to..] }

// Lowering the blade on each step that drives by, and then a detour from each point in the route.
fn revisions(roads: Roads, route: Route, truck: Truck, lane: Lane) -> List<Revision> {
  if not truck.can_cross(roads.segments[lane.segment]) { return [] }

  pass = lane.plowing_step()
  var found = List<Revision>()
  for at, step in route.steps {
    if step == lane.driving_step() { found.push(Revision { from: at, to: at + 1, steps: [pass] }) }
  }

  // A detour rejoins the route where it left, except that one at a gap closes the gap.
  arrivals = List.filled_by(route.steps.size + 1, at => continuity.junction_after(roads, route, at))
  departures = route.steps.map(step => step.start(roads)) + [continuity.last_junction(roads, route)]
  open_ways = Ways(roads, truck)
  ways_out = open_ways.closing_in(arrivals, pass.start(roads))
  ways_back = open_ways.fanning_out(pass.end(roads), departures)
  for at in 0..=route.steps.size {
    if ways_out[at] is some(way_out) and ways_back[at] is some(way_back) {
      found.push(Revision { from: at, to: at, steps: way_out + [pass] + way_back })
    }
  }

  found
}
