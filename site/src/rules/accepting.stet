// The proof that whatever an offer says is true once it's accepted.
import ./book { Book, sets_route }
import ./coverage { Lane, is_real }
import ./detours { Offer }
import ./lateness { Pass, finishes, is_late, is_on_time }
import ./route { Route, RouteId, total_length }
import ./salt
import ./stakes { would_be_late }

// The first condition is what Book.update_route claims, when it's given the offer's route.
pub proof fn offers_come_true(before: Book, after: Book, lane: Lane, it: Offer) {
  require sets_route(before, after, it.route, it.revised)
  require is_real(before.roads, lane)

  claim if detours.offers(before, lane) returns listed
      and listed.has(it)
      and coverage.all_lanes(before.roads) returns lanes
      and lateness.clearing(after) returns now {
    now.passes.get(lane) == Pass { route: it.route, minute: it.minute }
      and now.late.has(lane) == it.is_late
      and now.late.size == it.late_left
      and lanes.count(other => is_on_time(before, other) and is_late(after, other)) == it.made_late
      and total_length(after.roads, after.routes[it.route].steps)
        == total_length(before.roads, before.routes[it.route].steps) + it.extra.units
      and after.routes[it.route].truck is some(id)
      and after.trucks.get(id) is some(truck)
      and salt.lasts(after.roads, after.routes[it.route], truck) == not it.is_short_of_salt
  }

  if detours.offers(before, lane) returns listed
      and listed.has(it)
      and coverage.all_lanes(before.roads) returns lanes
      and lateness.clearing(after) returns now {
    counts_as_foreseen(before, after, lanes, it.route, it.revised)
    comes_first(before, after, lanes, lane, it, now.passes)
  }
}

// A route's times don't depend on the other routes.
proof fn same_clock(before: Book, after: Book, id: RouteId, revised: Route) {
  require sets_route(before, after, id, revised)
  claim every route: Route {
    every lane: Lane {
      every minute: Int {
        finishes(after, route, lane, minute) == finishes(before, route, lane, minute)
      }
    }
  }
}

proof fn late_as_foreseen(before: Book, after: Book, id: RouteId, revised: Route, lane: Lane) {
  require sets_route(before, after, id, revised) and revised.truck is not none
  require is_real(before.roads, lane)
  claim is_late(after, lane) == would_be_late(before, id, revised, lane)

  same_clock(before, after, id, revised)
}

proof fn counts_as_foreseen(before: Book, after: Book, lanes: [Lane], id: RouteId, revised: Route) {
  require sets_route(before, after, id, revised) and revised.truck is not none
  require every lane in lanes { is_real(before.roads, lane) }
  claim lanes.count(lane => is_late(after, lane)) == stakes.late_left(before, lanes, id, revised)
  claim lanes.count(lane => is_on_time(before, lane) and is_late(after, lane))
    == stakes.made_late(before, lanes, id, revised)

  prove every lane in lanes {
    is_late(after, lane) == would_be_late(before, id, revised, lane)
  } by {
    late_as_foreseen(before, after, id, revised, lane)
  }
}

// No other route clears a missed lane, and none clears a late one as soon as an offer does.
proof fn comes_first(
  before: Book,
  after: Book,
  lanes: [Lane],
  lane: Lane,
  it: Offer,
  passes: Map<Lane, Pass>,
) {
  require sets_route(before, after, it.route, it.revised) and lateness.are_first(after, passes)
  require detours.is_true_offer(before, lanes, lane, it)
  require not is_on_time(before, lane) and not (it.is_late and coverage.is_cleared(before, lane))
  claim passes.get(lane) == Pass { route: it.route, minute: it.minute }
  claim is_on_time(after, lane) == not it.is_late

  same_clock(before, after, it.route, it.revised)
  prove finishes(after, after.routes[it.route], lane, it.minute)
}
