// Which spare trucks could take a route. A spare is in service, and has no route of its own.
import ./book { Book, is_spare }
import ./roads { Roads, SegmentId }
import ./route { Route, RouteId, bears, is_too_weak }
import ./salt
import ./truck { Truck, TruckId }

// A truck that's short of salt may still be given the route, but one that's too heavy may not.
pub type Fit = fits | short_of_salt(salt.Shortage) | too_heavy(bridge: SegmentId)

pub data Candidate { key truck: TruckId, fit: Fit }

pub fn fit_of(roads: Roads, route: Route, truck: Truck) -> Fit {
  claim is_true_verdict(roads, route, truck, result)

  if route.weak_bridge(roads, truck) is some(bridge) { return :too_heavy(bridge) }
  if salt.first_shortage(roads, route, truck) is some(shortage) { return :short_of_salt(shortage) }
  :fits
}

// Every spare, with the best fits first.
pub fn candidates(book: Book, route: Route) -> List<Candidate> {
  claim every id, _ in book.trucks {
    if is_spare(book, id) { result.any(it => it.truck == id) }
  }

  claim every candidate in result { is_rightly_judged(book, route, candidate) }
  claim result.all_distinct(it => it.truck)
  claim every i in 1..result.size {
    (if result[i].fit is :fits { result[i - 1].fit is :fits })
      and if result[i - 1].fit is :too_heavy(_) { result[i].fit is :too_heavy(_) }
  }

  var found = List<Candidate>()
  for id, truck in book.trucks {
    invariant every candidate in found { is_rightly_judged(book, route, candidate) }

    if truck.is_retired or book.route_of(id) is not none { continue }
    found.push(Candidate { truck: id, fit: fit_of(book.roads, route, truck) })
  }

  found.sorted_by(candidate => rank(candidate.fit))
}

table rank(fit: Fit) -> Int {
  :fits             => 0
  :short_of_salt(_) => 1
  :too_heavy(_)     => 2
}

spec fn is_rightly_judged(book: Book, route: Route, candidate: Candidate) -> Bool {
  truck = book.trucks.get(candidate.truck) else return false
  is_spare(book, candidate.truck) and is_true_verdict(book.roads, route, truck, candidate.fit)
}

spec fn is_true_verdict(roads: Roads, route: Route, truck: Truck, fit: Fit) -> Bool {
  match fit {
    :fits => bears(roads, route, truck) and salt.lasts(roads, route, truck)
    :short_of_salt(shortage) =>
      bears(roads, route, truck) and salt.runs_out_at(roads, route, truck, shortage)
    :too_heavy(bridge) => is_too_weak(roads, route, truck, bridge)
  }
}

// Nobody picks a spare from the list only to have it refused. Unless it's listed as too heavy, it
// gets the route, whether it's assigned or takes over from a truck that retires.
pub proof fn listed_spares_are_accepted(book: Book, id: RouteId, candidate: Candidate) {
  require book.routes.has(id)

  spec is_offered = candidate.fit is not :too_heavy(_)
  claim if candidates(book, book.routes[id]) returns listed and listed.has(candidate) {
    (if gets_by_assignment(book, id, candidate.truck) returns got { got == is_offered })
      and if book.routes[id].truck is some(retiring) {
        if gets_by_handover(book, id, retiring, candidate.truck) returns got { got == is_offered }
      }
  }
}

// A claim can't make a change itself, so these two try one on a copy of the book.
fn gets_by_assignment(take book: Book, id: RouteId, spare: TruckId) -> Bool {
  book.update_route(id, Route { ..copy book.routes[id], truck: spare }) catch _ { return false }
  book.routes[id].truck == spare
}

fn gets_by_handover(take book: Book, id: RouteId, retiring: TruckId, spare: TruckId) -> Bool {
  book.retire(retiring, spare) catch _ { return false }
  book.routes[id].truck == spare
}
