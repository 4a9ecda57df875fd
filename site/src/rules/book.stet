// The route book, and every way to change it. Other files can read a Book but can't write its
// fields, so the claims below hold for every book that the page ever has.
import json { Json }
import ./refusal { Refusal }
import ./roads { Junction, JunctionId, Roads, Segment, SegmentId }
import ./route { Route, RouteId, bears, total_length, total_plowed }
import ./splitting
import ./truck { Truck, TruckId }
import ./units { Length, Weight }

pub type Book {
  pub readonly roads: Roads,
  pub readonly trucks: Map<TruckId, Truck>,
  pub readonly routes: Map<RouteId, Route>,
  next_id: Int,
}
  // A route only names junctions and segments that exist, and a truck that's in service.
  claim every _, route in @routes { @roads.junctions.has(route.start) }
  claim every _, route in @routes {
    every step in route.steps { @roads.segments.has(step.segment) }
  }
  claim every _, route in @routes {
    if route.truck is some(id) { @trucks.get(id) is some(truck) and not truck.is_retired }
  }
  // A truck is never assigned a route with a bridge that it's too heavy for.
  claim every _, route in @routes {
    if route.truck is some(id) and @trucks.get(id) is some(truck) {
      every step in route.steps {
        if @roads.segments.get(step.segment) is some(segment)
            and segment.bridge_limit is some(limit) {
          truck.empty_weight + truck.hopper <= limit
        }
      }
    }
  }
  // All the routes go out at once, so no truck has two.
  // allow(slow-guard): A county has tens of routes, or at most hundreds.
  claim every id, route in @routes {
    every other_id, other in @routes {
      id == other_id or route.truck is none or route.truck != other.truck
    }
  }
  // A new id never replaces something that's there.
  claim every id, _ in @trucks { Int(id) < @next_id }
  claim every id, _ in @routes { Int(id) < @next_id }
  // A change that's refused leaves the book as it was.
  claim every pub method {
    if fails { self == old self }
  }

// Reading a book tests the claims above, so a saved one can't get around them.
pub Book is Json

pub fn Book.new() -> Book {
  Book { roads: Roads(), trucks: Map(), routes: Map(), next_id: 1 }
}

pub fn Book.route_of(self, truck: TruckId) -> RouteId? {
  for id, route in @routes {
    if route.truck == truck { return id }
  }

  none
}

pub fn Book.truck_on(self, route: Route) -> Truck? { @trucks[try route.truck] }

pub fn Book.add_junction(edit self, take junction: Junction) -> JunctionId {
  @roads.add_junction(junction)
}

pub fn Book.update_junction(edit self, id: JunctionId, take junction: Junction) {
  @roads.update_junction(id, junction)
}

pub fn Book.remove_junction(edit self, id: JunctionId) {
  for _, route in @routes {
    if route.start == id { fail Refusal.route_starts_here(route.name) }
  }

  @roads.remove_junction(id)
}

pub fn Book.add_segment(edit self, take segment: Segment) -> SegmentId {
  @roads.add_segment(segment)
}

// A bridge's new limit is a fact that the book has to accept, so it's the trucks that give way.
pub fn Book.update_segment(edit self, id: SegmentId, segment: Segment) {
  claim if succeeds { @roads.segments.get(id) == segment }
  claim if succeeds {
    every key, route in old @routes { @routes.get(key) == released(route, @roads, @trucks) }
  }

  @roads.update_segment(id, segment)
  release_overweight_trucks(edit @routes, @roads, @trucks)
}

pub fn Book.remove_segment(edit self, id: SegmentId) {
  for _, route in @routes {
    if route.follows(id) { fail Refusal.segment_in_use(route.name) }
  }

  @roads.remove_segment(id)
}

// Every trip along the segment becomes a trip along each of its parts. Returns the far part.
pub fn Book.split(edit self, id: SegmentId, distance: Length, junction_name: Str) -> SegmentId {
  // Every route keeps its length, the length that it plows, and its truck.
  claim every key, route in old @routes {
    @routes.get(key) is some(now)
      and total_length(@roads, now.steps) == total_length(old @roads, route.steps)
      and total_plowed(@roads, now.steps) == total_plowed(old @roads, route.steps)
      and now.truck == route.truck
  }

  claim succeeds == ((old @roads).segments.get(id) is some(whole) and distance < whole.length)

  splitting.split(edit @roads, edit @routes, id, distance, junction_name)
}

pub fn Book.add_truck(edit self, take truck: Truck) -> TruckId {
  id = TruckId(@next_id)
  @next_id += 1
  @trucks[id] = truck
  id
}

// A truck that has become too heavy for its route comes off it.
pub fn Book.update_truck(edit self, id: TruckId, name: Str, empty_weight: Weight, hopper: Weight) {
  claim if succeeds {
    every key, route in old @routes { @routes.get(key) == released(route, @roads, @trucks) }
  }

  truck = @trucks.get(id) else fail Refusal.missing
  @trucks[id] = Truck { name, empty_weight, hopper, is_retired: truck.is_retired }
  release_overweight_trucks(edit @routes, @roads, @trucks)
}

// The truck's route, if it has one, goes to `successor`, or else is left with no truck.
pub fn Book.retire(edit self, id: TruckId, successor: TruckId?) {
  claim if succeeds { @trucks.get(id) is some(retired) and retired.is_retired }
  claim if succeeds {
    every route_id, route in old @routes {
      @routes.get(route_id)
        == if route.truck == id { Route { ..route, truck: successor } } else { route }
    }
  }

  truck = @trucks.get(id) else fail Refusal.missing
  if successor == id { fail Refusal.retired(truck.name) }
  if @route_of(id) is some(route_id) {
    handed_over = Route { ..copy @routes[route_id], truck: successor }
    @check_route(route_id, handed_over)
    @routes[route_id] = handed_over
  }

  @trucks[id].is_retired = true
}

pub fn Book.return_to_service(edit self, id: TruckId) {
  if not @trucks.has(id) { fail Refusal.missing }
  @trucks[id].is_retired = false
}

pub fn Book.remove_truck(edit self, id: TruckId) {
  if @route_of(id) is some(route_id) { fail Refusal.busy(@trucks[id].name, @routes[route_id].name) }
  @trucks.swap_remove(id)
}

pub fn Book.add_route(edit self, take route: Route) -> RouteId {
  id = RouteId(@next_id)
  @check_route(id, route)
  @next_id += 1
  @routes[id] = route
  id
}

// This is also how a route gets its truck and its steps.
pub fn Book.update_route(edit self, id: RouteId, route: Route) {
  claim succeeds == ((old @routes).has(id) and is_allowed(old self, id, route))
  claim if succeeds { @routes.get(id) == route }

  if not @routes.has(id) { fail Refusal.missing }
  @check_route(id, route)
  @routes[id] = route
}

pub fn Book.remove_route(edit self, id: RouteId) { @routes.swap_remove(id) }

fn Book.check_route(self, id: RouteId, route: Route) {
  claim succeeds == is_allowed(self, id, route)

  if not @roads.junctions.has(route.start) { fail Refusal.missing }
  if not route.steps.all(step => @roads.segments.has(step.segment)) { fail Refusal.missing }

  truck = @trucks.get(route.truck else return) else fail Refusal.missing
  if truck.is_retired { fail Refusal.retired(truck.name) }
  for other_id, other in @routes {
    if other_id != id and other.truck == route.truck { fail Refusal.busy(truck.name, other.name) }
  }

  if route.weak_bridge(@roads, truck) is some(bridge) {
    fail Refusal.too_heavy(truck.name, @roads.segments[bridge].name)
  }
}

fn release_overweight_trucks(
  edit routes: Map<RouteId, Route>,
  roads: Roads,
  trucks: Map<TruckId, Truck>,
) {
  claim every id, _ in routes { (old routes).has(id) }
  claim every id, route in old routes { routes.get(id) == released(route, roads, trucks) }

  for _, edit route in routes {
    invariant every key, before in old routes {
      routes.get(key) == if _rest.has(key) { before } else { released(before, roads, trucks) }
    }

    if route.truck is some(id) and route.weak_bridge(roads, trucks[id]) is not none {
      route.truck = none
    }
  }
}

// The route as it was, except that it has lost its truck if that's too heavy for it.
spec fn released(route: Route, roads: Roads, trucks: Map<TruckId, Truck>) -> Route {
  id = route.truck else return route
  truck = trucks.get(id) else return route
  if bears(roads, route, truck) { route } else { Route { ..route, truck: none } }
}

spec fn is_allowed(book: Book, id: RouteId, route: Route) -> Bool {
  if not book.roads.junctions.has(route.start) { return false }
  if not route.steps.all(step => book.roads.segments.has(step.segment)) { return false }

  truck_id = route.truck else return true
  truck = book.trucks.get(truck_id) else return false
  is_free = every other_id, other in book.routes { other_id == id or other.truck != route.truck }
  is_free and not truck.is_retired and bears(book.roads, route, truck)
}
