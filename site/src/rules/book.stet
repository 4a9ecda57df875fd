// The route book, and every way to change it. Other files can read a Book but can't write its
// fields, so the claims below hold for every book that the page ever has.
import ./gaps
import ./refusal { Refusal }
import ./roads { Junction, JunctionId, Roads, Segment, SegmentId, keeps_headings }
import ./route { Route, RouteId, bears, total_length, total_plowed }
import ./saved_book { SavedBook }
import ./splitting { Cut }
import ./timing { Timing }
import ./truck { LoadedTruck, Truck, TruckId }
import ./turning
import ./units { Length, Weight }

pub type Book {
  pub readonly roads: Roads,
  pub readonly trucks: Map<TruckId, Truck>,
  pub readonly routes: Map<RouteId, Route>,
  pub readonly next_id: Int,
  pub readonly timing: Timing,
}
  // A route only names junctions and segments that exist, and a truck that's in service.
  claim every _, route in @routes { @roads.junctions.has(route.start) }
  claim every _, route in @routes {
    every step in route.steps { @roads.segments.has(step.segment) }
  }
  claim every _, route in @routes {
    if route.truck is some(id) { @trucks.get(id) is some(truck) and not truck.is_retired }
  }
  // A truck is never assigned a route with a bridge that it's too heavy for, heap and all.
  claim every _, route in @routes {
    if route.truck is some(id) and @trucks.get(id) is some(truck) {
      every step in route.steps {
        if @roads.segments.get(step.segment) is some(segment)
            and segment.bridge_limit is some(limit) {
          truck.empty_weight + truck.hopper + route.heap <= limit
        }
      }
    }
  }
  // That includes one that its driver couldn't avoid in crossing a gap.
  claim every _, route in @routes {
    if route.truck is some(id) and @trucks.get(id) is some(truck) {
      gaps.are_passable(@roads.segments, truck.loaded(route.heap), route.start, route.steps)
    }
  }
  // All the routes go out at once, so no truck has two.
  claim every id, route in @routes {
    every other_id, other in @routes {
      id == other_id or route.truck is none or route.truck != other.truck
    }
  }
  // A new id never replaces something that's there.
  claim every id, _ in @trucks { Int(id) < @next_id }
  claim every id, _ in @routes { Int(id) < @next_id }
  // A change that's refused leaves the book as it was.
  claim every pub method {
    if fails { self == old self }
  }

// Reading one this way gives no word of a truck that came off, so the page reads a SavedBook.
pub Book is StandIn {
  fn stand_in(self) -> SavedBook { SavedBook.of(self) }

  fn from_stand_in(take saved: SavedBook) -> Book? { Book.from_saved(saved) }
}

// A truck that was saved with a bridge in a gap that it's too heavy for comes off its route.
pub fn Book.from_saved(saved: SavedBook) -> Book {
  claim identical(result.roads, saved.roads) and identical(result.trucks, saved.trucks)
  claim releases_only_overweight(saved.routes, result)
  claim result.timing == saved.timing

  var routes = saved.routes
  release_overweight_trucks(edit routes, saved.roads, saved.trucks)
  Book {
    roads: saved.roads,
    trucks: saved.trucks,
    routes,
    next_id: saved.next_id,
    timing: saved.timing,
  }
}

pub fn Book.new() -> Book {
  Book { roads: Roads(), trucks: Map(), routes: Map(), next_id: 1, timing: Timing {} }
}

pub fn Book.route_of(self, truck: TruckId) -> RouteId? {
  claim every id: RouteId {
    (result == id) == (@routes.get(id) is some(route) and route.truck == truck)
  }

  for id, route in @routes {
    if route.truck == truck { return id }
  }

  none
}

pub fn Book.truck_on(self, route: Route) -> Truck? {
  claim result == if route.truck is some(id) { @trucks.get(id) } else { none }

  @trucks[try route.truck]
}

pub fn Book.loaded_truck_on(self, route: Route) -> LoadedTruck? {
  @truck_on(route)?.loaded(route.heap)
}

pub fn Book.add_junction(edit self, take junction: Junction) -> JunctionId {
  claim not (old @roads).junctions.has(result)
    and sets_junction(old self, self, result, old junction)

  @roads.add_junction(junction)
}

pub fn Book.update_junction(edit self, id: JunctionId, take junction: Junction) {
  claim succeeds == (old @roads).junctions.has(id)
  claim if succeeds { sets_junction(old self, self, id, old junction) }

  @roads.update_junction(id, junction)
}

pub fn Book.remove_junction(edit self, id: JunctionId) {
  spec has_road = any _, segment in (old @roads).segments { segment.from == id or segment.to == id }
  claim fails == (has_road or any _, route in old @routes { route.start == id })
  claim if succeeds { sets_junction(old self, self, id, none) }

  for _, route in @routes {
    if route.start == id { fail Refusal.route_starts_here(route.name) }
  }

  @roads.remove_junction(id)
}

// A new road can open a way across a gap, by a bridge that's too weak for the route's truck.
pub fn Book.add_segment(edit self, take segment: Segment) -> SegmentId {
  claim succeeds == is_road(old @roads, old segment)
  claim if succeeds {
    not (old @roads).segments.has(result) and sets_segment(old self, self, result, old segment)
  }

  claim if succeeds { releases_only_overweight(old @routes, self) }

  id = @roads.add_segment(segment)
  release_overweight_trucks(edit @routes, @roads, @trucks)
  id
}

// A bridge's new limit is a fact that the book has to accept, so it's the trucks that give way.
pub fn Book.update_segment(edit self, id: SegmentId, segment: Segment) {
  claim succeeds == ((old @roads).segments.has(id) and is_road(old @roads, segment))
  claim if succeeds { sets_segment(old self, self, id, segment) }
  claim if succeeds { follow_edit(old self, self, id) }

  was = copy (@roads.segments.get(id) else fail Refusal.missing)
  @roads.update_segment(id, segment)
  turning.follow(edit @routes, id, was, segment)
  release_overweight_trucks(edit @routes, @roads, @trucks)
}

// The segment may have been a truck's only way around a bridge in a gap.
pub fn Book.remove_segment(edit self, id: SegmentId) {
  claim fails == any _, route in old @routes {
    any step in route.steps { step.segment == id }
  }

  claim if succeeds { sets_segment(old self, self, id, none) }
  claim if succeeds { releases_only_overweight(old @routes, self) }

  for _, route in @routes {
    if route.follows(id) { fail Refusal.segment_in_use(route.name) }
  }

  @roads.remove_segment(id)
  release_overweight_trucks(edit @routes, @roads, @trucks)
}

// Every trip along the segment becomes a trip along each of its parts. Returns the far part.
pub fn Book.split(edit self, id: SegmentId, distance: Length, junction_name: Str) -> SegmentId {
  // Every route keeps its length, the length that it plows, and its truck.
  claim every key, route in old @routes {
    @routes.get(key) is some(now)
      and total_length(@roads, now.steps) == total_length(old @roads, route.steps)
      and total_plowed(@roads, now.steps) == total_plowed(old @roads, route.steps)
      and now.truck == route.truck
  }

  claim succeeds == ((old @roads).segments.get(id) is some(whole) and distance < whole.length)

  spec made = Cut { near: id, far: result, distance, name: junction_name }
  claim if succeeds { splitting.is_cut(old @roads, @roads, made) }
  claim if succeeds { splitting.follow_both_parts(old @routes, @routes, made) }
  claim if succeeds { keeps_headings(old @roads, @roads, id, result) }
  claim identical(@trucks, old @trucks) and @timing == old @timing

  far = splitting.split(edit @roads, edit @routes, id, distance, junction_name)
  prove every key, route in old @routes {
    if route.truck is some(truck) {
      gaps.are_passable(
        @roads.segments,
        @trucks[truck].loaded(route.heap),
        route.start,
        @routes[key].steps,
      )
    }
  } by {
    if route.truck is some(it) and @trucks.get(it) is some(truck) {
      splitting.split_bars_no_gap(
        old @roads,
        @roads,
        Cut { near: id, far, distance, name: junction_name },
        truck.loaded(route.heap),
        route.start,
        route.steps,
      )
    }
  }

  far
}

pub fn Book.add_truck(edit self, take truck: Truck) -> TruckId {
  claim not (old @trucks).has(result) and sets_truck(old self, self, result, old truck)
  claim identical(@routes, old @routes)

  id = TruckId(@next_id)
  @next_id += 1
  @trucks[id] = truck
  id
}

// A truck that has become too heavy for its route comes off it.
pub fn Book.update_truck(edit self, id: TruckId, name: Str, empty_weight: Weight, hopper: Weight) {
  claim succeeds == (old @trucks).has(id)
  claim if (old @trucks).get(id) is some(was) {
    sets_truck(old self, self, id, Truck { ..was, name, empty_weight, hopper })
  }

  claim if succeeds { releases_only_overweight(old @routes, self) }

  truck = @trucks.get(id) else fail Refusal.missing
  @trucks[id] = Truck { name, empty_weight, hopper, is_retired: truck.is_retired }
  release_overweight_trucks(edit @routes, @roads, @trucks)
}

// The truck's route, if it has one, goes to `successor`, or else is left with no truck.
pub fn Book.retire(edit self, id: TruckId, successor: TruckId?) {
  spec can_hand_over = every _, route in old @routes {
    if route.truck == id and successor is some(next) { may_take(old self, next, route) }
  }

  claim succeeds == ((old @trucks).has(id) and successor != id and can_hand_over)
  claim if succeeds and (old @trucks).get(id) is some(was) {
    sets_truck(old self, self, id, Truck { ..was, is_retired: true })
  }

  claim every route_id, _ in @routes { (old @routes).has(route_id) }
  claim if succeeds {
    every route_id, route in old @routes {
      @routes.get(route_id)
        == if route.truck == id { Route { ..route, truck: successor } } else { route }
    }
  }

  truck = @trucks.get(id) else fail Refusal.missing
  if successor == id { fail Refusal.retired(truck.name) }
  if @route_of(id) is some(route_id) {
    handed_over = Route { ..copy @routes[route_id], truck: successor }
    @check_route(route_id, handed_over)
    @routes[route_id] = handed_over
  }

  @trucks[id].is_retired = true
}

pub fn Book.return_to_service(edit self, id: TruckId) {
  claim succeeds == (old @trucks).has(id)
  claim if (old @trucks).get(id) is some(was) {
    sets_truck(old self, self, id, Truck { ..was, is_retired: false })
  }

  claim identical(@routes, old @routes)

  if not @trucks.has(id) { fail Refusal.missing }
  @trucks[id].is_retired = false
}

pub fn Book.remove_truck(edit self, id: TruckId) {
  claim fails == any _, route in old @routes { route.truck == id }
  claim if succeeds { sets_truck(old self, self, id, none) }
  claim identical(@routes, old @routes)

  if @route_of(id) is some(route_id) { fail Refusal.busy(@trucks[id].name, @routes[route_id].name) }
  @trucks.swap_remove(id)
}

pub fn Book.add_route(edit self, take route: Route) -> RouteId {
  claim succeeds == is_allowed(old self, none, old route)
  claim if succeeds {
    not (old @routes).has(result) and sets_route(old self, self, result, old route)
  }

  id = RouteId(@next_id)
  @check_route(id, route)
  @next_id += 1
  @routes[id] = route
  id
}

// This is also how a route gets its truck and its steps.
pub fn Book.update_route(edit self, id: RouteId, route: Route) {
  claim succeeds == ((old @routes).has(id) and is_allowed(old self, id, route))
  claim if succeeds { sets_route(old self, self, id, route) }

  if not @routes.has(id) { fail Refusal.missing }
  @check_route(id, route)
  @routes[id] = route
}

pub fn Book.remove_route(edit self, id: RouteId) {
  claim sets_route(old self, self, id, none)

  @routes.swap_remove(id)
}

// Nothing is refused for lateness.
pub fn Book.set_timing(edit self, timing: Timing) {
  claim @timing == timing
  claim identical(@roads, old @roads) and identical(@trucks, old @trucks)
  claim identical(@routes, old @routes)

  @timing = timing
}

fn Book.check_route(self, id: RouteId, route: Route) {
  claim succeeds == is_allowed(self, id, route)

  if not @roads.junctions.has(route.start) { fail Refusal.missing }
  if not route.steps.all(step => @roads.segments.has(step.segment)) { fail Refusal.missing }

  truck = @trucks.get(route.truck else return) else fail Refusal.missing
  if truck.is_retired { fail Refusal.retired(truck.name) }
  for other_id, other in @routes {
    if other_id != id and other.truck == route.truck { fail Refusal.busy(truck.name, other.name) }
  }

  if route.weak_bridge(@roads, truck) is some(bridge) {
    road = @roads.segments[bridge]
    if truck.loaded(0).can_cross(road) { fail Refusal.too_heavy_with_heap(truck.name, road.name) }
    fail Refusal.too_heavy(truck.name, road.name)
  }
}

fn release_overweight_trucks(
  edit routes: Map<RouteId, Route>,
  roads: Roads,
  trucks: Map<TruckId, Truck>,
) {
  claim every id, _ in routes { (old routes).has(id) }
  claim every id, route in old routes { routes.get(id) == released(route, roads, trucks) }

  for _, edit route in routes {
    invariant every key, before in old routes {
      routes.get(key) == if _rest.has(key) { before } else { released(before, roads, trucks) }
    }

    if route.truck is some(id) and route.weak_bridge(roads, trucks[id]) is not none {
      route.truck = none
    }
  }
}

// `key` has `value` now, or is gone if that's none, and every other key is as it was.
spec fn sets_only<K: Key, V: Equal + Copy>(
  before: Map<K, V>,
  after: Map<K, V>,
  key: K,
  value: V?,
) -> Bool {
  after.get(key) == value
    and every other: K { other == key or after.get(other) == before.get(other) }
}

spec fn sets_junction(before: Book, after: Book, id: JunctionId, junction: Junction?) -> Bool {
  sets_only(before.roads.junctions, after.roads.junctions, id, junction)
    and identical(after.roads.segments, before.roads.segments)
    and identical(after.trucks, before.trucks)
    and identical(after.routes, before.routes)
    and after.timing == before.timing
}

pub spec fn sets_route(before: Book, after: Book, id: RouteId, route: Route?) -> Bool {
  sets_only(before.routes, after.routes, id, route)
    and identical(after.roads, before.roads)
    and identical(after.trucks, before.trucks)
    and after.timing == before.timing
}

// A change to a segment or a truck may affect routes, so these two leave them to another claim.
pub spec fn sets_segment(before: Book, after: Book, id: SegmentId, segment: Segment?) -> Bool {
  sets_only(before.roads.segments, after.roads.segments, id, segment)
    and identical(after.roads.junctions, before.roads.junctions)
    and identical(after.trucks, before.trucks)
    and after.timing == before.timing
}

spec fn sets_truck(before: Book, after: Book, id: TruckId, truck: Truck?) -> Bool {
  sets_only(before.trucks, after.trucks, id, truck)
    and identical(after.roads, before.roads)
    and after.timing == before.timing
}

spec fn is_road(roads: Roads, segment: Segment) -> Bool {
  roads.junctions.has(segment.from)
    and roads.junctions.has(segment.to)
    and segment.from != segment.to
    and (segment.forward_lanes > 0 or segment.backward_lanes > 0)
}

spec fn releases_only_overweight(before: Map<RouteId, Route>, after: Book) -> Bool {
  (every id, _ in after.routes { before.has(id) }) and every id, route in before {
    after.routes.get(id) == released(route, after.roads, after.trucks)
  }
}

// Each route follows the segment's ends, and then loses its truck if that's too heavy for it.
pub spec fn follow_edit(before: Book, after: Book, id: SegmentId) -> Bool {
  was = before.roads.segments.get(id) else return false
  segment = after.roads.segments.get(id) else return false
  (every key, _ in after.routes { before.routes.has(key) }) and every key, route in before.routes {
    after.routes.get(key) is some(now)
      and turning.follow_ends(route.steps, now.steps, id, was, segment)
      and now == released(Route { ..route, steps: now.steps }, after.roads, after.trucks)
  }
}

// The route as it was, except that it has lost its truck if that's too heavy for it.
spec fn released(route: Route, roads: Roads, trucks: Map<TruckId, Truck>) -> Route {
  id = route.truck else return route
  truck = trucks.get(id) else return route
  if bears(roads, route, truck) { route } else { Route { ..route, truck: none } }
}

// A spare is in service, and has no route of its own.
pub spec fn is_spare(book: Book, id: TruckId) -> Bool {
  truck = book.trucks.get(id) else return false
  not truck.is_retired and every _, route in book.routes { route.truck != id }
}

spec fn may_take(book: Book, id: TruckId, route: Route) -> Bool {
  is_spare(book, id) and bears(book.roads, route, book.trucks[id])
}

// Whether the book may keep the route under `id`, which is none for a new one.
spec fn is_allowed(book: Book, id: RouteId?, route: Route) -> Bool {
  if not book.roads.junctions.has(route.start) { return false }
  if not route.steps.all(step => book.roads.segments.has(step.segment)) { return false }

  truck_id = route.truck else return true
  truck = book.trucks.get(truck_id) else return false
  is_free = every other_id, other in book.routes { other_id == id or other.truck != route.truck }
  is_free and not truck.is_retired and bears(book.roads, route, truck)
}
