// Which spare trucks could take a route. A spare is in service, and has no route of its own.
import ./book { Book, is_spare }
import ./roads { Roads, SegmentId }
import ./route { Route, bears }
import ./salt
import ./truck { Truck, TruckId }

// A truck that's short of salt may still be given the route, but one that's too heavy may not.
pub type Fit = fits | short_of_salt(salt.Shortage) | too_heavy(bridge: SegmentId)

pub data Candidate { key truck: TruckId, fit: Fit }

pub fn fit_of(roads: Roads, route: Route, truck: Truck) -> Fit {
  claim (result is :too_heavy(_)) == not bears(roads, route, truck)

  if route.weak_bridge(roads, truck) is some(bridge) { return :too_heavy(bridge) }
  if salt.first_shortage(roads, route, truck) is some(shortage) { return :short_of_salt(shortage) }
  :fits
}

// Every spare, with the best fits first.
pub fn candidates(book: Book, route: Route) -> List<Candidate> {
  claim every id, _ in book.trucks {
    if is_spare(book, id) { result.any(it => it.truck == id) }
  }

  claim every candidate in result { is_rightly_judged(book, route, candidate) }

  var found = List<Candidate>()
  for id, truck in book.trucks {
    invariant every candidate in found { is_rightly_judged(book, route, candidate) }

    if truck.is_retired or book.route_of(id) is not none { continue }
    found.push(Candidate { truck: id, fit: fit_of(book.roads, route, truck) })
  }

  found.sorted_by(candidate => rank(candidate.fit))
}

table rank(fit: Fit) -> Int {
  :fits             => 0
  :short_of_salt(_) => 1
  :too_heavy(_)     => 2
}

// It's a spare, and it's called too heavy just when it is.
spec fn is_rightly_judged(book: Book, route: Route, candidate: Candidate) -> Bool {
  truck = book.trucks.get(candidate.truck) else return false
  is_spare(book, candidate.truck)
    and (candidate.fit is :too_heavy(_)) == not bears(book.roads, route, truck)
}
