// Whether a truck can get from one junction to another at all. exits.stet says how this search
// differs from the other two.
import ./exits { Exit, Exits, Segments, carries, lists }
import ./roads { JunctionId }
import ./truck { LoadedTruck }

// The search goes outward, so a short gap is quick even in a large county.
pub fn connects(open: Exits, from: JunctionId, to: JunctionId) -> Bool {
  claim result == has_way(open.segments, open.truck, from, to)

  proof stays_put(open.segments, open.truck, from)
  var seen = Set.of([from]), queue: List<JunctionId> = [from], done: Size = 0
  while queue.get(done) is some(here) {
    invariant done <= queue.size and seen.has(from)
    invariant every it: JunctionId { seen.has(it) == queue.has(it) }
    invariant every it in queue { has_way(open.segments, open.truck, from, it) }
    invariant every it in queue[..done] {
      it != to and every exit: Exit {
        if lists(open.by_junction, it, exit) { seen.has(exit.to) }
      }
    }

    if here == to { return true }

    if open.by_junction.get(here) is some(ahead) {
      spec (was_seen, was_queued) = (seen, queue)
      for at, exit in ahead {
        invariant every it in was_seen { seen.has(it) }
        invariant every it in ahead[..at] { seen.has(it.to) }
        invariant every it in queue { has_way(open.segments, open.truck, from, it) }
        invariant queue.size >= was_queued.size and queue[..was_queued.size] == was_queued

        proof goes_on(open.segments, open.truck, from, here, exit.to)
        if not seen.has(exit.to) {
          seen.add(exit.to)
          queue.push(exit.to)
        }
      }
    }

    done += 1
  }

  // Each road that the truck may take from a junction that was seen is one of its exits.
  prove every here in seen {
    every _, road in open.segments {
      every next: JunctionId {
        if carries(road, open.truck, here, next) {
          lists(open.by_junction, here, Exit { to: next, length: road.length })
        }
      }
    }
  }

  prove every way: Way { not leads(open.segments, open.truck, way.stops, from, to) } by {
    never_leaves(open.segments, open.truck, seen, way.stops, from, to)
  }

  false
}

// The junctions that a way sets off from, in order.
spec data Way { stops: List<JunctionId> }

pub spec fn has_way(
  segments: Segments,
  truck: LoadedTruck?,
  from: JunctionId,
  to: JunctionId,
) -> Bool {
  any way: Way { leads(segments, truck, way.stops, from, to) }
}

spec fn leads(
  segments: Segments,
  truck: LoadedTruck?,
  stops: [JunctionId],
  from: JunctionId,
  to: JunctionId,
) -> Bool {
  last = stops.last() else return from == to
  joins(segments, truck, last, to) and leads(segments, truck, stops[..stops.size - 1], from, last)
}

pub spec fn joins(
  segments: Segments,
  truck: LoadedTruck?,
  from: JunctionId,
  to: JunctionId,
) -> Bool {
  any _, road in segments { carries(road, truck, from, to) }
}

proof fn is_a_way(
  segments: Segments,
  truck: LoadedTruck?,
  way: Way,
  from: JunctionId,
  to: JunctionId,
) {
  claim if leads(segments, truck, way.stops, from, to) { has_way(segments, truck, from, to) }
}

pub proof fn stays_put(segments: Segments, truck: LoadedTruck?, here: JunctionId) {
  claim has_way(segments, truck, here, here)
}

proof fn goes_on(
  segments: Segments,
  truck: LoadedTruck?,
  from: JunctionId,
  via: JunctionId,
  to: JunctionId,
) {
  claim if has_way(segments, truck, from, via) and joins(segments, truck, via, to) {
    has_way(segments, truck, from, to)
  }

  prove every way: Way {
    if leads(segments, truck, way.stops, from, via) and joins(segments, truck, via, to) {
      has_way(segments, truck, from, to)
    }
  } by {
    is_a_way(segments, truck, Way { stops: way.stops + [via] }, from, to)
  }
}

// If no segment leads out of some junctions, then no way does.
proof fn never_leaves(
  segments: Segments,
  truck: LoadedTruck?,
  inside: Set<JunctionId>,
  stops: [JunctionId],
  from: JunctionId,
  to: JunctionId,
) {
  require inside.has(from)
  require every here in inside {
    every next: JunctionId {
      if joins(segments, truck, here, next) { inside.has(next) }
    }
  }

  claim if leads(segments, truck, stops, from, to) { inside.has(to) }

  if stops.last() is some(last) {
    never_leaves(segments, truck, inside, stops[..stops.size - 1], from, last)
  }
}

// The same junctions are joined as before, though some are now joined by way of a new one.
pub spec fn only_adds(
  before: Segments,
  after: Segments,
  truck: LoadedTruck?,
  middle: JunctionId,
) -> Bool {
  not joins(after, truck, middle, middle) and every from: JunctionId {
    not joins(before, truck, middle, from) and every to: JunctionId {
      if from != to and from != middle and to != middle {
        joins(before, truck, from, to)
          == (joins(after, truck, from, to)
            or (joins(after, truck, from, middle) and joins(after, truck, middle, to)))
      }
    }
  }
}

pub proof fn new_junction_keeps_ways(
  before: Segments,
  after: Segments,
  truck: LoadedTruck?,
  middle: JunctionId,
  from: JunctionId,
  to: JunctionId,
) {
  require only_adds(before, after, truck, middle) and from != middle and to != middle
  claim has_way(after, truck, from, to) == has_way(before, truck, from, to)

  prove every way: Way {
    (if leads(before, truck, way.stops, from, to) { has_way(after, truck, from, to) })
      and if leads(after, truck, way.stops, from, to) { has_way(before, truck, from, to) }
  } by {
    way_survives(before, after, truck, middle, way.stops, from, to)
    way_was_there(before, after, truck, middle, way.stops, from, to)
  }
}

proof fn way_survives(
  before: Segments,
  after: Segments,
  truck: LoadedTruck?,
  middle: JunctionId,
  stops: [JunctionId],
  from: JunctionId,
  to: JunctionId,
) {
  require only_adds(before, after, truck, middle) and to != middle
  claim if leads(before, truck, stops, from, to) { has_way(after, truck, from, to) }

  if stops.last() is some(last) and last != middle {
    way_survives(before, after, truck, middle, stops[..stops.size - 1], from, last)

    // The last segment is either still there, or is now two that meet at the new junction.
    goes_on(after, truck, from, last, to)
    goes_on(after, truck, from, last, middle)
    goes_on(after, truck, from, middle, to)
  }
}

proof fn way_was_there(
  before: Segments,
  after: Segments,
  truck: LoadedTruck?,
  middle: JunctionId,
  stops: [JunctionId],
  from: JunctionId,
  to: JunctionId,
) {
  require only_adds(before, after, truck, middle) and from != middle and to != middle
  claim if leads(after, truck, stops, from, to) { has_way(before, truck, from, to) }

  // By induction, there was a way to the last stop that isn't the new junction.
  stays_put(before, truck, from)
  spec earlier = if stops.last() == middle { stops[..stops.size - 1] } else { stops }
  if earlier.last() is some(last) and last != middle {
    way_was_there(before, after, truck, middle, earlier[..earlier.size - 1], from, last)
    goes_on(before, truck, from, last, to)
  }
}

pub proof fn same_joins_keep_ways(
  before: Segments,
  after: Segments,
  truck: LoadedTruck?,
  from: JunctionId,
  to: JunctionId,
) {
  require join_the_same(before, after, truck)
  claim has_way(after, truck, from, to) == has_way(before, truck, from, to)

  prove every way: Way {
    leads(after, truck, way.stops, from, to) == leads(before, truck, way.stops, from, to)
  } by {
    lead_the_same(before, after, truck, way.stops, from, to)
  }
}

pub spec fn join_the_same(before: Segments, after: Segments, truck: LoadedTruck?) -> Bool {
  every from: JunctionId {
    every to: JunctionId {
      joins(after, truck, from, to) == joins(before, truck, from, to)
    }
  }
}

proof fn lead_the_same(
  before: Segments,
  after: Segments,
  truck: LoadedTruck?,
  stops: [JunctionId],
  from: JunctionId,
  to: JunctionId,
) {
  require join_the_same(before, after, truck)
  claim leads(after, truck, stops, from, to) == leads(before, truck, stops, from, to)

  if stops.last() is some(last) {
    lead_the_same(before, after, truck, stops[..stops.size - 1], from, last)
  }
}
