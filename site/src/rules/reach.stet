// Whether a truck can get from one junction to another at all, obeying one-way roads and bridge
// limits. Its answers are proved, and ways.stet's aren't.
import ./roads { JunctionId, Segment, SegmentId }
import ./truck { Truck }

pub type Segments = Map<SegmentId, Segment>

// For each junction, those that the truck can drive to by one segment.
pub type Reach {
  exits: Map<JunctionId, List<JunctionId>>,
  pub readonly segments: ProofOnly<Segments>,
  pub readonly truck: ProofOnly<Truck?>,
}
  claim every from: JunctionId {
    every to: JunctionId {
      lists(@exits, from, to) == joins(@segments, @truck, from, to)
    }
  }

// With no truck, every bridge is open.
pub fn Reach.new(segments: Segments, truck: Truck?) -> Reach {
  claim identical(result.segments, segments) and result.truck == truck

  var exits = Map<JunctionId, List<JunctionId>>()
  for _, road in segments {
    if truck is some(it) and not it.can_cross(road) { continue }
    if road.forward_lanes > 0 { exits.get_or_insert(road.from, []).push(road.to) }
    if road.backward_lanes > 0 { exits.get_or_insert(road.to, []).push(road.from) }
  }

  Reach { exits, segments: proof_only(segments), truck: proof_only(truck) }
}

// The search goes outward, so a short gap is quick even in a large county.
pub fn Reach.connects(self, from: JunctionId, to: JunctionId) -> Bool {
  claim result == has_way(@segments, @truck, from, to)

  var seen = Set.of([from]), queue: List<JunctionId> = [from], done: Size = 0
  while queue.get(done) is some(here) {
    if here == to { return true }

    if @exits.get(here) is some(ahead) {
      for next in ahead {
        if not seen.has(next) {
          seen.add(next)
          queue.push(next)
        }
      }
    }

    done += 1
  }

  false
}

spec fn lists(exits: Map<JunctionId, List<JunctionId>>, from: JunctionId, to: JunctionId) -> Bool {
  exits.get(from) is some(ahead) and ahead.has(to)
}

// The junctions that a way sets off from, in order.
spec data Way { stops: List<JunctionId> }

pub spec fn has_way(segments: Segments, truck: Truck?, from: JunctionId, to: JunctionId) -> Bool {
  any way: Way { leads(segments, truck, way.stops, from, to) }
}

spec fn leads(
  segments: Segments,
  truck: Truck?,
  stops: [JunctionId],
  from: JunctionId,
  to: JunctionId,
) -> Bool {
  last = stops.last() else return from == to
  joins(segments, truck, last, to) and leads(segments, truck, stops[..stops.size - 1], from, last)
}

pub spec fn joins(segments: Segments, truck: Truck?, from: JunctionId, to: JunctionId) -> Bool {
  any _, road in segments { carries(road, truck, from, to) }
}

// The road has a lane that way, and bears the loaded truck.
spec fn carries(road: Segment, truck: Truck?, from: JunctionId, to: JunctionId) -> Bool {
  is_within_limit(road, truck)
    and ((road.from == from and road.to == to and road.forward_lanes > 0)
      or (road.to == from and road.from == to and road.backward_lanes > 0))
}

pub spec fn is_within_limit(road: Segment, truck: Truck?) -> Bool {
  if truck is some(it) and road.bridge_limit is some(limit) { it.empty_weight + it.hopper <= limit }
}
