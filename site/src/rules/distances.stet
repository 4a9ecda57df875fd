// How far it is from one junction to another by the shortest way. exits.stet says how this search
// differs from the other two.
import ./exits { Exits, Segments, links }
import ./roads { JunctionId }
import ./truck { LoadedTruck }
import ./units { Length, Miles }

// The search has got to `junction` in `hundredths` of a mile.
data Visit { hundredths: Int, junction: JunctionId }

fn is_nearer(first: Visit, second: Visit) -> Bool { first.hundredths < second.hundredths }

// By Dijkstra's method, so a short gap is quick even in a large county. It's none if there's no
// way.
pub fn across(open: Exits, from: JunctionId, to: JunctionId) -> Miles? {
  claim result?.units == shortest(open.segments, open.truck, from, to)

  var best = Map<JunctionId, Int>(), queue = Heap<Visit>()
  best[from] = 0
  queue.push(Visit { hundredths: 0, junction: from }, is_nearer)
  while queue.pop(is_nearer) is some(here) {
    invariant is_heap(queue.items(), is_nearer)
    invariant best.get(from) == 0
    invariant every it in queue.items() {
      is_within(open.segments, open.truck, from, it.junction, it.hundredths)
    }

    invariant every junction, hundredths in best {
      queue.items().has(Visit { hundredths, junction })
        or (junction != to and is_settled(open.segments, open.truck, best, junction, hundredths))
    }

    if here.junction == to {
      prove every limit in 0..here.hundredths {
        not is_within(open.segments, open.truck, from, to, limit)
      } by {
        nothing_is_missed(open.segments, open.truck, best, queue.items() + [here], from, to, limit)
      }

      return Miles.units(here.hundredths)
    }

    ahead = open.by_junction.get(here.junction) else continue
    for at, exit in ahead {
      invariant is_heap(queue.items(), is_nearer)
      invariant best.get(from) == 0
      invariant every it in queue.items() {
        is_within(open.segments, open.truck, from, it.junction, it.hundredths)
      }

      invariant every junction, hundredths in best {
        Visit { hundredths, junction } == here
          or queue.items().has(Visit { hundredths, junction })
          or (junction != to and is_settled(open.segments, open.truck, best, junction, hundredths))
      }

      invariant every done in ahead[..at] {
        best.get(done.to) is some(known) and known <= here.hundredths + done.length.units
      }

      hundredths = here.hundredths + exit.length.units
      if best.get(exit.to) is some(known) and known <= hundredths { continue }
      proof goes_on(
        open.segments, open.truck, from, here.junction, exit.to, here.hundredths, exit.length,
      )
      best[exit.to] = hundredths
      queue.push(Visit { hundredths, junction: exit.to }, is_nearer)
    }
  }

  prove every limit: Int { not is_within(open.segments, open.truck, from, to, limit) } by {
    nothing_is_missed(open.segments, open.truck, best, queue.items(), from, to, limit)
  }

  none
}

// The length of the shortest way in hundredths of a mile, or none if there's no way.
pub spec fn shortest(
  segments: Segments,
  truck: LoadedTruck?,
  from: JunctionId,
  to: JunctionId,
) -> Int? {
  opaque

  claim (if result is some(length) { length >= 0 }) and (from != to or result == 0)

  least_limit(segments, truck, from, to, 0)
}

// Tries each length in turn, for as far as code can count.
spec fn least_limit(
  segments: Segments,
  truck: LoadedTruck?,
  from: JunctionId,
  to: JunctionId,
  least: Int,
) -> Int? {
  decreases Int.max_value() + 1 - least
  claim match result {
    some(length) => least <= length <= Int.max_value()
      and is_within(segments, truck, from, to, length)
      and every limit in least..length { not is_within(segments, truck, from, to, limit) }
    none => every limit in least..=Int.max_value() {
      not is_within(segments, truck, from, to, limit)
    }
  }

  if least > Int.max_value() { return none }
  if is_within(segments, truck, from, to, least) {
    least
  } else {
    least_limit(segments, truck, from, to, least + 1)
  }
}

// There's a way that's no longer than `limit` hundredths of a mile.
pub spec fn is_within(
  segments: Segments,
  truck: LoadedTruck?,
  from: JunctionId,
  to: JunctionId,
  limit: Int,
) -> Bool {
  decreases limit

  limit >= 0
    and (from == to or any via: JunctionId {
      any length: Length {
        links(segments, truck, via, to, length)
          and is_within(segments, truck, from, via, limit - length.units)
      }
    })
}

// No segment from this junction would be a shorter way to anywhere than the best that's known.
spec fn is_settled(
  segments: Segments,
  truck: LoadedTruck?,
  best: Map<JunctionId, Int>,
  here: JunctionId,
  hundredths: Int,
) -> Bool {
  every next: JunctionId {
    every length: Length {
      if links(segments, truck, here, next, length) {
        best.get(next) is some(known) and known <= hundredths + length.units
      }
    }
  }
}

pub proof fn goes_on(
  segments: Segments,
  truck: LoadedTruck?,
  from: JunctionId,
  via: JunctionId,
  to: JunctionId,
  limit: Int,
  length: Length,
) {
  claim if is_within(segments, truck, from, via, limit)
      and links(segments, truck, via, to, length) {
    is_within(segments, truck, from, to, limit + length.units)
  }
}

// Any way either passes a junction that's waiting in the queue, or has been matched already.
proof fn nothing_is_missed(
  segments: Segments,
  truck: LoadedTruck?,
  best: Map<JunctionId, Int>,
  waiting: [Visit],
  from: JunctionId,
  to: JunctionId,
  limit: Int,
) {
  require best.get(from) == 0
  require every junction, hundredths in best {
    waiting.has(Visit { hundredths, junction })
      or is_settled(segments, truck, best, junction, hundredths)
  }

  require every it in waiting { it.hundredths > limit }
  decreases limit
  claim if is_within(segments, truck, from, to, limit) {
    best.get(to) is some(known) and known <= limit
  }

  if limit >= 0 {
    prove every via: JunctionId {
      every length: Length {
        if is_within(segments, truck, from, via, limit - length.units) {
          best.get(via) is some(known) and known <= limit - length.units
        }
      }
    } by {
      nothing_is_missed(segments, truck, best, waiting, from, via, limit - length.units)
    }
  }
}

pub spec fn link_the_same(before: Segments, after: Segments, truck: LoadedTruck?) -> Bool {
  every from: JunctionId {
    every to: JunctionId {
      every length: Length {
        links(after, truck, from, to, length) == links(before, truck, from, to, length)
      }
    }
  }
}

pub proof fn same_links_keep_limits(
  before: Segments,
  after: Segments,
  truck: LoadedTruck?,
  from: JunctionId,
  to: JunctionId,
  limit: Int,
) {
  require link_the_same(before, after, truck)
  decreases limit
  claim is_within(after, truck, from, to, limit) == is_within(before, truck, from, to, limit)

  if limit >= 0 {
    prove every via: JunctionId {
      every length: Length {
        is_within(after, truck, from, via, limit - length.units)
          == is_within(before, truck, from, via, limit - length.units)
      }
    } by {
      same_links_keep_limits(before, after, truck, from, via, limit - length.units)
    }
  }
}

pub proof fn has_room(
  segments: Segments,
  truck: LoadedTruck?,
  from: JunctionId,
  to: JunctionId,
  limit: Int,
  more: Int,
) {
  require limit <= more
  decreases limit
  claim if is_within(segments, truck, from, to, limit) {
    is_within(segments, truck, from, to, more)
  }

  if limit >= 0 {
    prove every via: JunctionId {
      every length: Length {
        if is_within(segments, truck, from, via, limit - length.units) {
          is_within(segments, truck, from, via, more - length.units)
        }
      }
    } by {
      has_room(segments, truck, from, via, limit - length.units, more - length.units)
    }
  }
}
