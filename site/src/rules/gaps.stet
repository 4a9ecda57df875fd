// The bridges that a driver would meet in crossing a route's gaps.
import graph
import ./continuity
import ./roads { JunctionId, Roads, Segment, SegmentId }
import ./route { Route, Step }
import ./truck { Truck }
import ./ways { Ways }

// A bridge that's too weak for the truck, in the first gap where it can't avoid one.
pub fn unavoidable_bridge(roads: Roads, route: Route, truck: Truck) -> SegmentId? {
  claim (result is none) == are_passable(roads.segments, truck, route.start, route.steps)
  claim if result is some(bridge) {
    roads.segments.get(bridge) is some(road) and not is_within_limit(road, truck)
  }

  for at, step in route.steps {
    (from, to) = (continuity.junction_after(roads, route, at), step.start(roads))
    if can_get(roads.segments, truck, from, to) or not can_get(roads.segments, none, from, to) {
      continue
    }

    return bridges_to_avoid(roads, truck, from, to).first()
      else panic("every way has a weak bridge")
  }

  none
}

// Each bridge that's too weak for the truck and is on any shortest way across, nearest first.
pub fn bridges_to_avoid(
  roads: Roads,
  truck: Truck,
  from: JunctionId,
  to: JunctionId,
) -> List<SegmentId> {
  if roads.segments.all((_, road) => truck.can_cross(road)) { return [] }

  direct = Ways(roads, none).along_shortest(roads, from, to).map(step => step.segment)
  direct.filter(id => not truck.can_cross(roads.segments[id]))
}

fn can_get(
  segments: Map<SegmentId, Segment>,
  truck: Truck?,
  from: JunctionId,
  to: JunctionId,
) -> Bool {
  claim result == has_way(segments, truck, from, to)

  if from == to { return true }

  exits = exits_for(segments, truck)
  graph.reachable([from], here => exits.get(here) else []).has(to)
}

// For each junction, those that the truck can drive to by one segment.
fn exits_for(
  segments: Map<SegmentId, Segment>,
  truck: Truck?,
) -> Map<JunctionId, List<JunctionId>> {
  var exits = Map<JunctionId, List<JunctionId>>()
  for _, road in segments {
    if truck is some(it) and not it.can_cross(road) { continue }
    if road.forward_lanes > 0 { exits.get_or_insert(road.from, []).push(road.to) }
    if road.backward_lanes > 0 { exits.get_or_insert(road.to, []).push(road.from) }
  }

  exits
}

// No gap between `start` and the last step is barred to the truck.
pub spec fn are_passable(
  segments: Map<SegmentId, Segment>,
  truck: Truck,
  start: JunctionId,
  steps: [Step],
) -> Bool {
  every at in 0..steps.size {
    if segments.get(steps[at].segment) is some(road) {
      not is_barred(
        segments,
        truck,
        arrival(segments, start, steps[..at]),
        road.start(steps[at].direction),
      )
    }
  }
}

spec fn arrival(segments: Map<SegmentId, Segment>, start: JunctionId, steps: [Step]) -> JunctionId {
  last = steps.last() else return start
  segments.get(last.segment)?.end(last.direction) else start
}

// There's a way across, and every such way has a bridge that's too weak for the truck.
spec fn is_barred(
  segments: Map<SegmentId, Segment>,
  truck: Truck,
  from: JunctionId,
  to: JunctionId,
) -> Bool {
  has_way(segments, none, from, to) and not has_way(segments, truck, from, to)
}

spec data Way { steps: List<Step> }

spec fn has_way(
  segments: Map<SegmentId, Segment>,
  truck: Truck?,
  from: JunctionId,
  to: JunctionId,
) -> Bool {
  any way: Way { leads(segments, truck, way.steps, from, to) }
}

// The steps join up, and the truck may drive each of them.
spec fn leads(
  segments: Map<SegmentId, Segment>,
  truck: Truck?,
  steps: [Step],
  from: JunctionId,
  to: JunctionId,
) -> Bool {
  last = steps.last() else return from == to
  road = segments.get(last.segment) else return false
  (entry, exit, lanes) = match last.direction {
    :forward => (road.from, road.to, road.forward_lanes)
    :backward => (road.to, road.from, road.backward_lanes)
  }

  exit == to
    and lanes > 0
    and is_within_limit(road, truck)
    and leads(segments, truck, steps[..steps.size - 1], from, entry)
}

// With no truck, every bridge is open.
spec fn is_within_limit(road: Segment, truck: Truck?) -> Bool {
  if truck is some(it) and road.bridge_limit is some(limit) { it.empty_weight + it.hopper <= limit }
}
