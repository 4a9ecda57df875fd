// The bridges that a driver would meet in crossing a route's gaps.
import ./roads { JunctionId, Segment, SegmentId }
import ./route { Step }
import ./truck { Truck }

// No gap between `start` and the last step is barred to the truck.
pub spec fn are_passable(
  segments: Map<SegmentId, Segment>,
  truck: Truck,
  start: JunctionId,
  steps: [Step],
) -> Bool {
  every at in 0..steps.size {
    if segments.get(steps[at].segment) is some(road) {
      not is_barred(
        segments,
        truck,
        arrival(segments, start, steps[..at]),
        road.start(steps[at].direction),
      )
    }
  }
}

spec fn arrival(segments: Map<SegmentId, Segment>, start: JunctionId, steps: [Step]) -> JunctionId {
  last = steps.last() else return start
  segments.get(last.segment)?.end(last.direction) else start
}

// There's a way across, and every such way has a bridge that's too weak for the truck.
spec fn is_barred(
  segments: Map<SegmentId, Segment>,
  truck: Truck,
  from: JunctionId,
  to: JunctionId,
) -> Bool {
  has_way(segments, none, from, to) and not has_way(segments, truck, from, to)
}

spec data Way { steps: List<Step> }

spec fn has_way(
  segments: Map<SegmentId, Segment>,
  truck: Truck?,
  from: JunctionId,
  to: JunctionId,
) -> Bool {
  any way: Way { leads(segments, truck, way.steps, from, to) }
}

// The steps join up, and the truck may drive each of them.
spec fn leads(
  segments: Map<SegmentId, Segment>,
  truck: Truck?,
  steps: [Step],
  from: JunctionId,
  to: JunctionId,
) -> Bool {
  last = steps.last() else return from == to
  road = segments.get(last.segment) else return false
  (entry, exit, lanes) = match last.direction {
    :forward => (road.from, road.to, road.forward_lanes)
    :backward => (road.to, road.from, road.backward_lanes)
  }

  exit == to
    and lanes > 0
    and is_within_limit(road, truck)
    and leads(segments, truck, steps[..steps.size - 1], from, entry)
}

// With no truck, every bridge is open.
spec fn is_within_limit(road: Segment, truck: Truck?) -> Bool {
  if truck is some(it) and road.bridge_limit is some(limit) { it.empty_weight + it.hopper <= limit }
}
