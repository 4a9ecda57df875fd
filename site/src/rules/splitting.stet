// How routes follow a segment that's split in two, and the proof that they keep their lengths.
import ./roads { Roads, SegmentId }
import ./route { Route, RouteId, Step, total_length, total_plowed }
import ./units { Length }

pub fn split(
  edit roads: Roads,
  edit routes: Map<RouteId, Route>,
  near: SegmentId,
  distance: Length,
  junction_name: Str,
) -> SegmentId {
  proved require every _, route in routes { are_on(roads, route.steps) }
  claim succeeds == ((old roads).segments.get(near) is some(whole) and distance < whole.length)
  claim if fails {
    identical(roads, old roads) and identical(routes, old routes)
  }

  claim every id, _ in (old roads).junctions { roads.junctions.has(id) }
  claim every id, _ in routes { (old routes).has(id) }
  claim every id, was in old routes {
    routes.get(id) is some(now)
      and now == Route { ..was, steps: now.steps }
      and is_same_trip(old roads, was.steps, roads, now.steps)
  }

  far = roads.split(near, distance, junction_name)
  prove is_split(old roads, roads, near, far)
  for _, edit route in routes {
    invariant every id, was in old routes {
      routes.get(id) is some(now)
        and now == Route { ..was, steps: now.steps }
        and if _rest.has(id) {
          now == was
        } else {
          is_same_trip(old roads, was.steps, roads, now.steps)
        }
    }

    proof split_keeps_trip(old roads, roads, route.steps, near, far)
    route.steps = route.steps.flat_map(step => parts_of(step, near, far))
  }

  far
}

fn parts_of(step: Step, near: SegmentId, far: SegmentId) -> List<Step> {
  if step.segment != near { return [step] }

  far_step = Step { ..step, segment: far }
  if step.direction == :forward { [step, far_step] } else { [far_step, step] }
}

spec fn are_on(roads: Roads, steps: [Step]) -> Bool {
  every step in steps { roads.segments.has(step.segment) }
}

// The two parts are as long as the whole was and have its limit, and nothing else has changed.
spec fn is_split(before: Roads, after: Roads, near: SegmentId, far: SegmentId) -> Bool {
  whole = before.segments.get(near) else return false
  near_part = after.segments.get(near) else return false
  far_part = after.segments.get(far) else return false
  near_part.length + far_part.length == whole.length
    and near_part.bridge_limit == whole.bridge_limit
    and far_part.bridge_limit == whole.bridge_limit
    and every id, segment in before.segments { id == near or after.segments.get(id) == segment }
}

// The new steps go as far as the old ones, plow as much, and meet no new weight limit.
spec fn is_same_trip(before: Roads, was: [Step], after: Roads, now: [Step]) -> Bool {
  are_on(before, was)
    and are_on(after, now)
    and total_length(after, now) == total_length(before, was)
    and total_plowed(after, now) == total_plowed(before, was)
    and every step in now {
      any other in was {
        after.segments[step.segment].bridge_limit == before.segments[other.segment].bridge_limit
      }
    }
}

proof fn split_keeps_trip(
  before: Roads,
  after: Roads,
  steps: [Step],
  near: SegmentId,
  far: SegmentId,
) {
  require is_split(before, after, near, far) and are_on(before, steps)
  claim is_same_trip(before, steps, after, steps.flat_map(step => parts_of(step, near, far)))

  // By induction, it holds for all but the last step, whose own parts add up to it.
  if steps.size > 0 {
    (earlier, last) = (steps[..steps.size - 1], steps[steps.size - 1])
    split_keeps_trip(before, after, earlier, near, far)
    prove total_length(after, parts_of(last, near, far)) == total_length(before, [last])
    prove total_plowed(after, parts_of(last, near, far)) == total_plowed(before, [last])
  }
}
