// Compares the rules for gaps with a slow model, which lists every way across.
import ../problems
import ./book { Book }
import ./changes { Change, changed }
import ./refusal { Refusal }
import ./roads { Direction, Junction, Place, Roads, Segment }
import ./route { Route }
import ./spares
import ./truck { Truck }
import ./units { HeapWeight, Miles, Tons }
import ./valley { creek_road, heavy, light, valley, valley_book }
import ./village { drive }

// Every way that obeys one-way roads, and passes no junction twice.
fn ways_across(
  roads: Roads,
  from: JunctionId,
  to: JunctionId,
  passed: [JunctionId],
) -> List<List<SegmentId>> {
  if from == to { return [[]] }
  if passed.has(from) { return [] }

  var found = List<List<SegmentId>>()
  for id, road in roads.segments {
    for (entry, exit, lanes) in [
      (road.from, road.to, road.forward_lanes),
      (road.to, road.from, road.backward_lanes),
    ] {
      if entry != from or lanes == 0 { continue }
      for rest in ways_across(roads, exit, to, passed + [from]) { found.push([id] + rest) }
    }
  }

  found
}

// The ways from where the truck is to where the step at `at` begins.
fn ways_before(roads: Roads, route: Route, at: Size) -> List<List<SegmentId>> {
  var stops = [route.start] + route.steps.flat_map(step => {
    road = roads.segments[step.segment]
    if step.direction == :forward { [road.from, road.to] } else { [road.to, road.from] }
  })

  ways_across(roads, stops[2 * at], stops[2 * at + 1], [])
}

fn weight_on(route: Route, truck: Truck) -> Tons { truck.empty_weight + truck.hopper + route.heap }

fn weak_among(roads: Roads, weight: Tons, way: [SegmentId]) -> List<SegmentId> {
  way.filter(id => roads.segments[id].bridge_limit is some(limit) and weight > limit)
}

fn weak_on_shortest(roads: Roads, weight: Tons, ways: [List<SegmentId>]) -> List<SegmentId> {
  least = ways.map(way => way.sum(id => roads.segments[id].length.units)).min()
  shortest = ways.filter(way => way.sum(id => roads.segments[id].length.units) == least)
  shortest.flat_map(way => weak_among(roads, weight, way))
}

// The bridges that the truck could rightly be called too heavy for.
fn blamable(roads: Roads, route: Route, truck: Truck) -> List<SegmentId> {
  weight = weight_on(route, truck)
  var found = weak_among(roads, weight, route.steps.map(step => step.segment))
  for at in 0..route.steps.size {
    ways = ways_before(roads, route, at)
    if ways.all(way => not weak_among(roads, weight, way).is_empty()) {
      found += weak_on_shortest(roads, weight, ways)
    }
  }

  found
}

// With so few lengths and limits, ways often tie, and a limit often parts the two trucks.
type Limit = no_limit | bears_both | bears_light | bears_neither
data Road { from: u8, to: u8, is_long: Bool, is_one_way: Bool, limit: Limit }

// The model's time grows steeply with the number of roads.
type Added = List<Road> where it.size <= 7
type Edits = List<Change> where it.size <= 24

table tons_of(limit: Limit) -> Tons? {
  :no_limit      => none
  :bears_both    => 20.1
  :bears_light   => 20
  :bears_neither => 19.9
}

fn built(take book: Book, road: Road) -> Book {
  _ = book.add_segment(Segment {
    name: "Road {book.roads.segments.size}",
    from: book.roads.junctions.key_at(Int(road.from) % book.roads.junctions.size),
    to: book.roads.junctions.key_at(Int(road.to) % book.roads.junctions.size),
    length: if road.is_long { 2 } else { 1 },
    backward_lanes: if road.is_one_way { 0 } else { 1 },
    bridge_limit: tons_of(road.limit),
  }) catch _ {
    return book
  }

  book
}

// The valley with more roads, and two junctions that only those can reach.
fn wider_valley(added: Added) -> Book {
  var book = changed(valley_book(), [Change.add_junction(10, 10), :add_junction(20, 10)])
  for road in added { book = built(book, road) }
  book
}

// A route with no truck, which has a gap before its one step unless that begins at its start. Its
// heap makes the light truck weigh what the heavy one does.
fn one_step_routes(roads: Roads, is_heaped: Bool) -> List<Route> {
  heap: HeapWeight = if is_heaped { 0.1 } else { 0 }
  var routes = List<Route>()
  for start, _ in roads.junctions {
    for id, _ in roads.segments {
      routes.extend(Direction.all.map(it => Route {
        name: "",
        start,
        heap,
        steps: [drive(id, it)],
      }))
    }
  }

  routes
}

// The heap is only to blame if the truck could cross the bridge without it.
fn too_heavy(roads: Roads, truck: Truck, bridge: SegmentId) -> Refusal {
  if weak_among(roads, truck.empty_weight + truck.hopper, [bridge]).is_empty() {
    :too_heavy_with_heap(truck.name, roads.segments[bridge].name)
  } else {
    :too_heavy(truck.name, roads.segments[bridge].name)
  }
}

test "a truck is called too heavy, and is refused, just when it can't avoid a weak bridge" (
  added: Added,
  edits: Edits,
  is_heaped: Bool,
) {
  set_time_limit(2m)
  var book = changed(wider_valley(added), edits)
  routes = book.routes.values() + one_step_routes(book.roads, is_heaped)
  for id in book.routes.keys() { book.remove_route(id) }

  for route in routes {
    for id, truck in book.trucks {
      bridges = blamable(book.roads, route, truck)
      match spares.fit_of(book.roads, route, truck) {
        :too_heavy(bridge) => expect bridges.has(bridge)
        else => expect bridges.is_empty()
      }

      if truck.is_retired { continue }
      var trial = copy book
      _ = trial.add_route(Route { ..route, truck: id }) catch refusal {
        expect bridges.any(it => refusal == too_heavy(book.roads, truck, it))
        continue
      }

      expect bridges.is_empty()
    }
  }
}

test "a gap's report names just the weak bridges on its shortest ways, once each" (
  added: Added,
  is_heaped: Bool,
) {
  book = wider_valley(added)
  for route in one_step_routes(book.roads, is_heaped) {
    expect not problems.of_route(book, route).any(it => it.contains("bridge"))
    for id, truck in book.trucks {
      report = problems.of_route(book, Route { ..route, truck: id }).join(" ")
      named = report.split_text("Don't cross the bridge on ").list()[1..].map(it => it.cut('.').0)
      weak = Set.of(
        weak_on_shortest(book.roads, weight_on(route, truck), ways_before(book.roads, route, 0))
      )
      expect named.sorted() == weak.keys().map(it => book.roads.segments[it].name[..]).sorted()
    }
  }
}

test "the way across a gap is a shortest of those that the truck may use, if there's any" (
  added: Added,
  is_heaped: Bool,
) {
  book = wider_valley(added)
  roads = book.roads
  for route in one_step_routes(roads, is_heaped) {
    for truck in [none, some(book.trucks[light]), some(book.trucks[heavy])] {
      open = ways_before(roads, route, 0).filter(
        way => truck is not some(it) or weak_among(roads, weight_on(route, it), way).is_empty()
      )
      crossing = crossings(roads, route, truck?.loaded(route.heap)).get(0) else {
        expect open == [[]]
        continue
      }

      steps = crossing.way else {
        expect open.is_empty()
        continue
      }

      closed = Route { ..route, steps: steps + route.steps }
      expect gaps_in(roads, closed).is_empty() and open.has(steps.map(step => step.segment))
      expect steps.sum(step => step.length(roads).units)
        == open.map(way => way.sum(id => roads.segments[id].length.units)).min()
    }
  }
}

test "a bridge's road is named once, though it has been split" {
  var book =
    wider_valley([Road { from: 1, to: 2, is_long: true, is_one_way: false, limit: :no_limit }])
  book.retire(light, heavy)
  _ = book.split(creek_road, 0.5, "Ford")
  expect problems.of_route(book, book.routes[valley])
    == ["Step 2: There's a gap from Mill to Farm. Don't cross the bridge on Creek Road."]
}

fn expect_only_overweight_released(before: Book, after: Book) {
  for id, route in after.routes {
    truck = before.routes.get(id)?.truck else continue
    expect (route.truck == truck) == blamable(after.roads, route, after.trucks[truck]).is_empty()
  }
}

test "any change takes off just the trucks that then can't avoid a weak bridge" (
  added: Added,
  edits: Edits,
  has_creek_road: Bool,
) {
  var book = changed(valley_book(), [Change.add_junction(10, 10)])
  if not has_creek_road { book.remove_segment(creek_road) }
  for road in added {
    after = built(book, road)
    expect_only_overweight_released(book, after)
    book = after
  }

  for change in edits {
    after = changed(book, [change])
    if change is not (:assign(_, _) | :retire(_, _)) {
      expect_only_overweight_released(book, after)
    }

    book = after

    // Whoever is free goes back on, so that the next change has a truck to take off.
    for truck in 0..2 { book = changed(book, [Change.assign(0, u8(truck))]) }
    for _, route in book.routes {
      expect blamable(book.roads, route, book.truck_on(route) else continue).is_empty()
    }
  }
}
