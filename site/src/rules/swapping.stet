// The proof that a segment is the same road when its ends are swapped.
import ./book { Book, follow_edit, sets_segment }
import ./clock
import ./continuity
import ./coverage { Lane }
import ./distances { is_within, shortest }
import ./gaps { are_passable, arrival }
import ./lateness { finishes }
import ./reach
import ./roads { JunctionId, Roads, Segment, SegmentId }
import ./route { Route, RouteId, Step, bears, total_length, total_plowed }
import ./salt
import ./truck { LoadedTruck }

// What Book.update_segment claims, when it's given the same segment the other way around.
spec fn is_swap(before: Book, after: Book, id: SegmentId) -> Bool {
  road = before.roads.segments.get(id) else return false
  swapped = Segment {
    ..road,
    from: road.to,
    to: road.from,
    forward_lanes: road.backward_lanes,
    backward_lanes: road.forward_lanes,
  }

  sets_segment(before, after, id, swapped) and follow_edit(before, after, id)
}

// A swap changes no route's length, salt, faults or truck.
pub proof fn swap_keeps_route(before: Book, after: Book, id: SegmentId, key: RouteId) {
  require is_swap(before, after, id) and before.routes.has(key)

  spec was = before.routes[key]
  spec now = after.routes[key]
  claim now == Route { ..was, steps: now.steps }
  claim total_length(after.roads, now.steps) == total_length(before.roads, was.steps)
  claim total_plowed(after.roads, now.steps) == total_plowed(before.roads, was.steps)
  claim every count: Int {
    salt.missing_after(after.roads, now, count) == salt.missing_after(before.roads, was, count)
  }

  claim every at: Size {
    every fault: continuity.Fault {
      continuity.has_fault(after.roads, now, at, fault)
        == continuity.has_fault(before.roads, was, at, fault)
    }
  }

  same_totals(before.roads, was.steps, after.roads, now.steps)
  prove every count: Int {
    salt.missing_after(after.roads, now, count) == salt.missing_after(before.roads, was, count)
  } by {
    same_salt(before.roads, was, after.roads, now, count)
  }

  if was.truck is some(it) and before.trucks.get(it) is some(truck) {
    spec loaded = truck.loaded(was.heap)

    // Whether a gap is barred depends on the ways for this truck, and on those for any.
    swap_joins_the_same(before, after, id, loaded)
    swap_joins_the_same(before, after, id, none)
    same_gaps(before.roads, was.steps, after.roads, now.steps, loaded, was.start)
    prove bears(after.roads, Route { ..was, steps: now.steps }, truck)
  }
}

// Nor does it change which lanes are cleared. A lane that was forward is now called backward.
pub proof fn swap_keeps_coverage(
  before: Book,
  after: Book,
  id: SegmentId,
  lane: Lane,
  renamed: Lane,
) {
  require is_swap(before, after, id)
  require renamed == Lane { ..lane, direction: renamed.direction }
  require (renamed.direction != lane.direction) == (lane.segment == id)
  claim if coverage.uncovered_lanes(before) returns was
      and coverage.uncovered_lanes(after) returns now {
    now.has(renamed) == was.has(lane)
  }

  prove every key, route in before.routes {
    after.routes[key].truck == route.truck
      and coverage.plows(after.routes[key].steps, renamed) == coverage.plows(route.steps, lane)
  } by {
    swap_keeps_route(before, after, id, key)
  }

  prove coverage.is_cleared(after, renamed) == coverage.is_cleared(before, lane)
  prove coverage.is_real(after.roads, renamed) == coverage.is_real(before.roads, lane)
}

// Nor does it change when any step is done.
pub proof fn swap_keeps_times(before: Book, after: Book, id: SegmentId, key: RouteId, count: Int) {
  require is_swap(before, after, id) and before.routes.has(key)

  spec was = before.routes[key]
  spec now = after.routes[key]
  claim clock.ticks_after(after, now, count) == clock.ticks_after(before, was, count)
  claim clock.minute_after(after, now, count) == clock.minute_after(before, was, count)

  spec truck = clock.truck_of(before, was)
  swap_keeps_route(before, after, id, key)
  prove every from: JunctionId {
    every to: JunctionId {
      shortest(after.roads.segments, truck, from, to)
        == shortest(before.roads.segments, truck, from, to)
    }
  } by {
    swap_keeps_shortest(before, after, id, truck, from, to)
  }

  same_time(before.roads, was, after.roads, now, before.timing.loading, truck, count)
}

// So the same lanes are late.
pub proof fn swap_keeps_lateness(
  before: Book,
  after: Book,
  id: SegmentId,
  lane: Lane,
  renamed: Lane,
) {
  require is_swap(before, after, id)
  require renamed == Lane { ..lane, direction: renamed.direction }
  require (renamed.direction != lane.direction) == (lane.segment == id)
  claim if lateness.clearing(before) returns was and lateness.clearing(after) returns now {
    now.late.has(renamed) == was.late.has(lane)
  }

  spec target = lateness.promised(before, lane)
  prove every key, route in before.routes {
    after.routes[key].truck == route.truck
      and coverage.plows(after.routes[key].steps, renamed) == coverage.plows(route.steps, lane)
      and finishes(after, after.routes[key], renamed, target)
        == finishes(before, route, lane, target)
  } by {
    swap_keeps_passes(before, after, id, key, lane, renamed, target)
  }

  prove lateness.promised(after, renamed) == target
  prove coverage.is_cleared(after, renamed) == coverage.is_cleared(before, lane)
  prove lateness.is_on_time(after, renamed) == lateness.is_on_time(before, lane)
  prove coverage.is_real(after.roads, renamed) == coverage.is_real(before.roads, lane)
}

proof fn swap_keeps_passes(
  before: Book,
  after: Book,
  id: SegmentId,
  key: RouteId,
  lane: Lane,
  renamed: Lane,
  minute: Int,
) {
  require is_swap(before, after, id) and before.routes.has(key)
  require renamed == Lane { ..lane, direction: renamed.direction }
  require (renamed.direction != lane.direction) == (lane.segment == id)

  spec was = before.routes[key]
  spec now = after.routes[key]
  claim now.truck == was.truck
  claim coverage.plows(now.steps, renamed) == coverage.plows(was.steps, lane)
  claim finishes(after, now, renamed, minute) == finishes(before, was, lane, minute)

  swap_keeps_route(before, after, id, key)
  prove now.steps.size == was.steps.size
  prove every at in 0..was.steps.size {
    lateness.is_pass(now.steps[at], renamed) == lateness.is_pass(was.steps[at], lane)
  }

  prove every at in 0..was.steps.size {
    clock.minute_after(after, now, at + 1) == clock.minute_after(before, was, at + 1)
  } by {
    swap_keeps_times(before, after, id, key, at + 1)
  }
}

proof fn swap_keeps_shortest(
  before: Book,
  after: Book,
  id: SegmentId,
  truck: LoadedTruck?,
  from: JunctionId,
  to: JunctionId,
) {
  require is_swap(before, after, id)

  spec was = before.roads.segments
  spec now = after.roads.segments
  claim shortest(now, truck, from, to) == shortest(was, truck, from, to)

  prove every limit: Int {
    is_within(now, truck, from, to, limit) == is_within(was, truck, from, to, limit)
  } by {
    distances.same_links_keep_limits(was, now, truck, from, to, limit)
  }
}

proof fn same_time(
  before: Roads,
  was: Route,
  after: Roads,
  now: Route,
  loading: Int,
  truck: LoadedTruck?,
  count: Int,
) {
  require are_same_trips(before, was.steps, after, now.steps)
  require now == Route { ..was, steps: now.steps } and identical(after.junctions, before.junctions)
  require every from: JunctionId {
    every to: JunctionId {
      shortest(after.segments, truck, from, to) == shortest(before.segments, truck, from, to)
    }
  }

  claim clock.elapsed(after, loading, truck, now, count)
    == clock.elapsed(before, loading, truck, was, count)

  if 0 < count <= was.steps.size {
    same_time(before, was, after, now, loading, truck, count - 1)
    same_salt(before, was, after, now, count - 1)
    prove arrival(after.segments, now.start, now.steps[..count - 1])
      == arrival(before.segments, was.start, was.steps[..count - 1])
  }
}

spec fn are_same_trips(before: Roads, was: [Step], after: Roads, now: [Step]) -> Bool {
  now.size == was.size and every at in 0..was.size { is_same_trip(before, was[at], after, now[at]) }
}

spec fn is_same_trip(before: Roads, was: Step, after: Roads, now: Step) -> Bool {
  old_road = before.segments.get(was.segment) else return false
  road = after.segments.get(now.segment) else return false
  now.blade == was.blade
    and road.start(now.direction) == old_road.start(was.direction)
    and road.end(now.direction) == old_road.end(was.direction)
    and road.lane_count(now.direction) == old_road.lane_count(was.direction)
    and road.length == old_road.length
    and road.bridge_limit == old_road.bridge_limit
}

proof fn same_totals(before: Roads, was: [Step], after: Roads, now: [Step]) {
  require are_same_trips(before, was, after, now)
  claim total_length(after, now) == total_length(before, was)
  claim total_plowed(after, now) == total_plowed(before, was)

  if was.size > 0 {
    same_totals(before, was[..was.size - 1], after, now[..now.size - 1])
  }
}

proof fn same_salt(before: Roads, was: Route, after: Roads, now: Route, count: Int) {
  require are_same_trips(before, was.steps, after, now.steps)
  require now.salt_rate == was.salt_rate and identical(after.junctions, before.junctions)
  claim salt.missing_after(after, now, count) == salt.missing_after(before, was, count)

  if count > 0 { same_salt(before, was, after, now, count - 1) }
}

proof fn swap_joins_the_same(before: Book, after: Book, id: SegmentId, truck: LoadedTruck?) {
  require is_swap(before, after, id)
  claim reach.join_the_same(before.roads.segments, after.roads.segments, truck)
}

proof fn same_gaps(
  before: Roads,
  was: [Step],
  after: Roads,
  now: [Step],
  truck: LoadedTruck,
  start: JunctionId,
) {
  require are_same_trips(before, was, after, now)
  require reach.join_the_same(before.segments, after.segments, truck)
  require reach.join_the_same(before.segments, after.segments, none)
  claim are_passable(after.segments, truck, start, now)
    == are_passable(before.segments, truck, start, was)

  prove every from: JunctionId {
    every to: JunctionId {
      gaps.is_barred(after.segments, truck, from, to)
        == gaps.is_barred(before.segments, truck, from, to)
    }
  } by {
    reach.same_joins_keep_ways(before.segments, after.segments, truck, from, to)
    reach.same_joins_keep_ways(before.segments, after.segments, none, from, to)
  }
}
