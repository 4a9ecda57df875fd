// How routes follow a segment that's split in two, and the proof that they keep their lengths.
import ./gaps { are_passable, arrival }
import ./reach
import ./roads { JunctionId, Roads, Segment, SegmentId, keeps_headings }
import ./route { Route, RouteId, Step, total_length, total_plowed }
import ./truck { LoadedTruck }
import ./units { Length }

// One split, as the claims and proofs describe it. The segment `near` was cut `distance` from its
// start, at a new junction called `name`. Its near part keeps that id, and `far` is the other's.
pub data Cut { near: SegmentId, far: SegmentId, distance: Length, name: Text }

pub fn split(
  edit roads: Roads,
  edit routes: Map<RouteId, Route>,
  near: SegmentId,
  distance: Length,
  junction_name: Str,
) -> SegmentId {
  proved require every _, route in routes { are_on(roads, route.steps) }
  claim succeeds == ((old roads).segments.get(near) is some(whole) and distance < whole.length)
  claim if fails {
    identical(roads, old roads) and identical(routes, old routes)
  }

  spec made = Cut { near, far: result, distance, name: junction_name }
  claim if succeeds { is_cut(old roads, roads, made) }
  claim if succeeds { follow_both_parts(old routes, routes, made) }
  claim if succeeds { keeps_headings(old roads, roads, near, result) }
  claim every id, _ in (old roads).junctions { roads.junctions.has(id) }
  claim every id, _ in routes { (old routes).has(id) }
  claim every id, was in old routes {
    routes.get(id) is some(now)
      and now == Route { ..was, steps: now.steps }
      and is_same_trip(old roads, was.steps, roads, now.steps)
  }

  far = roads.split(near, distance, junction_name)
  spec cut = Cut { near, far, distance, name: junction_name }
  prove is_cut(old roads, roads, cut)
  for _, edit route in routes {
    invariant every id, was in old routes {
      routes.get(id) is some(now)
        and now == Route { ..was, steps: now.steps }
        and if _rest.has(id) {
          now == was
        } else {
          is_same_trip(old roads, was.steps, roads, now.steps)
            and now.steps == over_both_parts(was.steps, cut)
        }
    }

    proof split_keeps_trip(old roads, roads, route.steps, cut)
    route.steps = route.steps.flat_map(step => parts_of(step, near, far))
  }

  far
}

fn parts_of(step: Step, near: SegmentId, far: SegmentId) -> List<Step> {
  if step.segment != near { return [step] }

  far_step = Step { ..step, segment: far }
  if step.direction == :forward { [step, far_step] } else { [far_step, step] }
}

// The two parts meet at a new junction that has no salt shed. They differ from the whole only in
// their ends and lengths, and no other segment or junction has changed.
pub spec fn is_cut(before: Roads, after: Roads, cut: Cut) -> Bool {
  whole = before.segments.get(cut.near) else return false
  far_part = after.segments.get(cut.far) else return false
  middle = far_part.from
  junction = after.junctions.get(middle) else return false

  after.segments.get(cut.near) == Segment { ..whole, to: middle, length: cut.distance }
    and far_part == Segment { ..whole, from: middle, length: far_part.length }
    and cut.distance + far_part.length == whole.length
    and junction.name == cut.name
    and not junction.has_salt_shed
    and not before.segments.has(cut.far)
    and not before.junctions.has(middle)
    and (every id: SegmentId {
      id == cut.near or id == cut.far or after.segments.get(id) == before.segments.get(id)
    })
    and every id: JunctionId {
      id == middle or after.junctions.get(id) == before.junctions.get(id)
    }
}

// The routes are the same ones, and only their trips along the split segment have changed.
pub spec fn follow_both_parts(
  before: Map<RouteId, Route>,
  after: Map<RouteId, Route>,
  cut: Cut,
) -> Bool {
  (every id, _ in after { before.has(id) }) and every id, was in before {
    after.get(id) is some(now)
      and now == Route { ..was, steps: now.steps }
      and now.steps == over_both_parts(was.steps, cut)
  }
}

// A truck meets the parts in the order that it's going, with its blade as it was on the whole.
pub spec fn over_both_parts(steps: [Step], cut: Cut) -> [Step] {
  steps.flat_map(step => match (step.segment == cut.near, step.direction) {
    (false, _) => [step]
    (true, :forward) => [step, Step { segment: cut.far, direction: :forward, blade: step.blade }]
    (true, :backward) => [Step { segment: cut.far, direction: :backward, blade: step.blade }, step]
  })
}

spec fn are_on(roads: Roads, steps: [Step]) -> Bool {
  every step in steps { roads.segments.has(step.segment) }
}

// The new steps go as far as the old ones, plow as much, and meet no new weight limit.
spec fn is_same_trip(before: Roads, was: [Step], after: Roads, now: [Step]) -> Bool {
  are_on(before, was)
    and are_on(after, now)
    and total_length(after, now) == total_length(before, was)
    and total_plowed(after, now) == total_plowed(before, was)
    and every step in now {
      any other in was {
        after.segments[step.segment].bridge_limit == before.segments[other.segment].bridge_limit
      }
    }
}

proof fn split_keeps_trip(before: Roads, after: Roads, steps: [Step], cut: Cut) {
  require is_cut(before, after, cut) and are_on(before, steps)
  claim is_same_trip(
    before,
    steps,
    after,
    steps.flat_map(step => parts_of(step, cut.near, cut.far)),
  )

  // By induction, it holds for all but the last step, whose own parts add up to it.
  if steps.size > 0 {
    (earlier, last) = (steps[..steps.size - 1], steps[steps.size - 1])
    split_keeps_trip(before, after, earlier, cut)
    prove total_length(after, parts_of(last, cut.near, cut.far)) == total_length(before, [last])
    prove total_plowed(after, parts_of(last, cut.near, cut.far)) == total_plowed(before, [last])
  }
}

// A route has the same gaps after a split, and a truck can get across the same ones.
pub proof fn split_bars_no_gap(
  before: Roads,
  after: Roads,
  cut: Cut,
  truck: LoadedTruck,
  start: JunctionId,
  steps: [Step],
) {
  require is_cut(before, after, cut)
  require before.junctions.has(start) and are_on(before, steps)

  spec now = over_both_parts(steps, cut)
  claim arrival(after.segments, start, now) == arrival(before.segments, start, steps)
  claim if are_passable(before.segments, truck, start, steps) {
    are_passable(after.segments, truck, start, now)
  }

  if steps.last() is some(last) {
    spec earlier = steps[..steps.size - 1]
    spec done = over_both_parts(earlier, cut)
    spec parts = over_both_parts([last], cut)
    spec middle = after.segments[cut.far].from
    spec (from, to) = (arrival(before.segments, start, earlier), last.start(before))
    split_bars_no_gap(before, after, cut, truck, start, earlier)
    prove steps == earlier + [last] and now == done + parts

    split_only_adds(before, after, cut, truck)
    split_only_adds(before, after, cut, none)
    reach.new_junction_keeps_ways(before.segments, after.segments, truck, middle, from, to)
    reach.new_junction_keeps_ways(before.segments, after.segments, none, middle, from, to)
    gaps.with_step(before.segments, truck, start, earlier, last)
    gaps.with_step(after.segments, truck, start, done, parts[0])
    if last.segment == cut.near {
      reach.stays_put(after.segments, truck, middle)
      gaps.with_step(after.segments, truck, start, done + [parts[0]], parts[1])
      prove now == done + [parts[0]] + [parts[1]]
    } else {
      prove now == done + [parts[0]]
    }
  }
}

proof fn split_only_adds(before: Roads, after: Roads, cut: Cut, truck: LoadedTruck?) {
  require is_cut(before, after, cut)
  claim reach.only_adds(before.segments, after.segments, truck, after.segments[cut.far].from)
}
