// Whether a truck can get from one junction to another at all, obeying one-way roads and bridge
// limits. Its answers are proved, and ways.stet's aren't.
import ./roads { JunctionId, Segment, SegmentId }
import ./truck { LoadedTruck }

pub type Segments = Map<SegmentId, Segment>

// For each junction, those that the truck can drive to by one segment.
pub type Reach {
  exits: Map<JunctionId, List<JunctionId>>,
  pub readonly segments: ProofOnly<Segments>,
  pub readonly truck: ProofOnly<LoadedTruck?>,
}
  claim every from: JunctionId {
    every to: JunctionId {
      lists(@exits, from, to) == joins(@segments, @truck, from, to)
    }
  }

// With no truck, every bridge is open.
pub fn Reach.new(segments: Segments, truck: LoadedTruck?) -> Reach {
  claim identical(result.segments, segments) and result.truck == truck

  var exits = Map<JunctionId, List<JunctionId>>()
  for _, road in segments {
    invariant every from: JunctionId {
      every to: JunctionId {
        lists(exits, from, to)
          == any id, done in segments { not _rest.has(id) and carries(done, truck, from, to) }
      }
    }

    if truck is some(it) and not it.can_cross(road) { continue }
    if road.forward_lanes > 0 { exits.get_or_insert(road.from, []).push(road.to) }
    if road.backward_lanes > 0 { exits.get_or_insert(road.to, []).push(road.from) }
  }

  Reach { exits, segments: proof_only(segments), truck: proof_only(truck) }
}

// The search goes outward, so a short gap is quick even in a large county.
pub fn Reach.connects(self, from: JunctionId, to: JunctionId) -> Bool {
  claim result == has_way(@segments, @truck, from, to)

  proof stays_put(@segments, @truck, from)
  var seen = Set.of([from]), queue: List<JunctionId> = [from], done: Size = 0
  while queue.get(done) is some(here) {
    invariant done <= queue.size and seen.has(from)
    invariant every it: JunctionId { seen.has(it) == queue.has(it) }
    invariant every it in queue { has_way(@segments, @truck, from, it) }
    invariant every it in queue[..done] {
      it != to and every next: JunctionId {
        if lists(@exits, it, next) { seen.has(next) }
      }
    }

    if here == to { return true }

    if @exits.get(here) is some(ahead) {
      spec (was_seen, was_queued) = (seen, queue)
      for at, next in ahead {
        invariant every it: JunctionId {
          if was_seen.has(it) or ahead[..at].has(it) { seen.has(it) }
        }

        invariant every it in queue { has_way(@segments, @truck, from, it) }
        invariant queue.size >= was_queued.size and queue[..was_queued.size] == was_queued

        proof goes_on(@segments, @truck, from, here, next)
        if not seen.has(next) {
          seen.add(next)
          queue.push(next)
        }
      }
    }

    done += 1
  }

  prove every way: Way { not leads(@segments, @truck, way.stops, from, to) } by {
    never_leaves(@segments, @truck, seen, way.stops, from, to)
  }

  false
}

spec fn lists(exits: Map<JunctionId, List<JunctionId>>, from: JunctionId, to: JunctionId) -> Bool {
  exits.get(from) is some(ahead) and ahead.has(to)
}

// The junctions that a way sets off from, in order.
spec data Way { stops: List<JunctionId> }

pub spec fn has_way(
  segments: Segments,
  truck: LoadedTruck?,
  from: JunctionId,
  to: JunctionId,
) -> Bool {
  any way: Way { leads(segments, truck, way.stops, from, to) }
}

spec fn leads(
  segments: Segments,
  truck: LoadedTruck?,
  stops: [JunctionId],
  from: JunctionId,
  to: JunctionId,
) -> Bool {
  last = stops.last() else return from == to
  joins(segments, truck, last, to) and leads(segments, truck, stops[..stops.size - 1], from, last)
}

pub spec fn joins(
  segments: Segments,
  truck: LoadedTruck?,
  from: JunctionId,
  to: JunctionId,
) -> Bool {
  any _, road in segments { carries(road, truck, from, to) }
}

// The road has a lane that way, and bears the loaded truck.
pub spec fn carries(road: Segment, truck: LoadedTruck?, from: JunctionId, to: JunctionId) -> Bool {
  is_within_limit(road, truck)
    and ((road.from == from and road.to == to and road.forward_lanes > 0)
      or (road.to == from and road.from == to and road.backward_lanes > 0))
}

pub spec fn is_within_limit(road: Segment, truck: LoadedTruck?) -> Bool {
  if truck is some(it) and road.bridge_limit is some(limit) {
    it.empty_weight + it.hopper + it.heap <= limit
  }
}

proof fn is_a_way(
  segments: Segments,
  truck: LoadedTruck?,
  way: Way,
  from: JunctionId,
  to: JunctionId,
) {
  claim if leads(segments, truck, way.stops, from, to) { has_way(segments, truck, from, to) }
}

pub proof fn stays_put(segments: Segments, truck: LoadedTruck?, here: JunctionId) {
  claim has_way(segments, truck, here, here)
}

proof fn goes_on(
  segments: Segments,
  truck: LoadedTruck?,
  from: JunctionId,
  via: JunctionId,
  to: JunctionId,
) {
  claim if has_way(segments, truck, from, via) and joins(segments, truck, via, to) {
    has_way(segments, truck, from, to)
  }

  prove every way: Way {
    if leads(segments, truck, way.stops, from, via) and joins(segments, truck, via, to) {
      has_way(segments, truck, from, to)
    }
  } by {
    is_a_way(segments, truck, Way { stops: way.stops + [via] }, from, to)
  }
}

// If no segment leads out of some junctions, then no way does.
proof fn never_leaves(
  segments: Segments,
  truck: LoadedTruck?,
  inside: Set<JunctionId>,
  stops: [JunctionId],
  from: JunctionId,
  to: JunctionId,
) {
  require inside.has(from)
  require every here in inside {
    every next: JunctionId {
      if joins(segments, truck, here, next) { inside.has(next) }
    }
  }

  claim if leads(segments, truck, stops, from, to) { inside.has(to) }

  if stops.last() is some(last) {
    never_leaves(segments, truck, inside, stops[..stops.size - 1], from, last)
  }
}

// The same junctions are joined as before, though some are now joined by way of a new one.
pub spec fn only_adds(
  before: Segments,
  after: Segments,
  truck: LoadedTruck?,
  middle: JunctionId,
) -> Bool {
  not joins(after, truck, middle, middle) and every from: JunctionId {
    not joins(before, truck, middle, from) and every to: JunctionId {
      if from != to and from != middle and to != middle {
        joins(before, truck, from, to)
          == (joins(after, truck, from, to)
            or (joins(after, truck, from, middle) and joins(after, truck, middle, to)))
      }
    }
  }
}

pub proof fn new_junction_keeps_ways(
  before: Segments,
  after: Segments,
  truck: LoadedTruck?,
  middle: JunctionId,
  from: JunctionId,
  to: JunctionId,
) {
  require only_adds(before, after, truck, middle) and from != middle and to != middle
  claim has_way(after, truck, from, to) == has_way(before, truck, from, to)

  prove every way: Way {
    (if leads(before, truck, way.stops, from, to) { has_way(after, truck, from, to) })
      and if leads(after, truck, way.stops, from, to) { has_way(before, truck, from, to) }
  } by {
    way_survives(before, after, truck, middle, way.stops, from, to)
    way_was_there(before, after, truck, middle, way.stops, from, to)
  }
}

proof fn way_survives(
  before: Segments,
  after: Segments,
  truck: LoadedTruck?,
  middle: JunctionId,
  stops: [JunctionId],
  from: JunctionId,
  to: JunctionId,
) {
  require only_adds(before, after, truck, middle) and to != middle
  claim if leads(before, truck, stops, from, to) { has_way(after, truck, from, to) }

  if stops.last() is some(last) and last != middle {
    way_survives(before, after, truck, middle, stops[..stops.size - 1], from, last)

    // The last segment is either still there, or is now two that meet at the new junction.
    goes_on(after, truck, from, last, to)
    goes_on(after, truck, from, last, middle)
    goes_on(after, truck, from, middle, to)
  }
}

proof fn way_was_there(
  before: Segments,
  after: Segments,
  truck: LoadedTruck?,
  middle: JunctionId,
  stops: [JunctionId],
  from: JunctionId,
  to: JunctionId,
) {
  require only_adds(before, after, truck, middle) and from != middle and to != middle
  claim if leads(after, truck, stops, from, to) { has_way(before, truck, from, to) }

  // By induction, there was a way to the last stop that isn't the new junction.
  stays_put(before, truck, from)
  spec earlier = if stops.last() == middle { stops[..stops.size - 1] } else { stops }
  if earlier.last() is some(last) and last != middle {
    way_was_there(before, after, truck, middle, earlier[..earlier.size - 1], from, last)
    goes_on(before, truck, from, last, to)
  }
}

pub proof fn same_joins_keep_ways(
  before: Segments,
  after: Segments,
  truck: LoadedTruck?,
  from: JunctionId,
  to: JunctionId,
) {
  require join_the_same(before, after, truck)
  claim has_way(after, truck, from, to) == has_way(before, truck, from, to)

  prove every way: Way {
    leads(after, truck, way.stops, from, to) == leads(before, truck, way.stops, from, to)
  } by {
    lead_the_same(before, after, truck, way.stops, from, to)
  }
}

pub spec fn join_the_same(before: Segments, after: Segments, truck: LoadedTruck?) -> Bool {
  every from: JunctionId {
    every to: JunctionId {
      joins(after, truck, from, to) == joins(before, truck, from, to)
    }
  }
}

proof fn lead_the_same(
  before: Segments,
  after: Segments,
  truck: LoadedTruck?,
  stops: [JunctionId],
  from: JunctionId,
  to: JunctionId,
) {
  require join_the_same(before, after, truck)
  claim leads(after, truck, stops, from, to) == leads(before, truck, stops, from, to)

  if stops.last() is some(last) {
    lead_the_same(before, after, truck, stops[..stops.size - 1], from, last)
  }
}
