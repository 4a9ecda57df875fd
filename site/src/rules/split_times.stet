// The proof that splitting a segment changes no route's time, and makes no on-time lane late.
import ./book { Book }
import ./clock { elapsed }
import ./coverage { Lane, whole_of }
import ./distances { is_within, shortest }
import ./exits { Segments, links }
import ./gaps { arrival }
import ./lateness { finishes, is_on_time, is_pass }
import ./roads { JunctionId, Roads }
import ./route { Blade, Route, RouteId, Step }
import ./salt { missing_after }
import ./splitting { Cut, is_cut, over_both_parts }
import ./truck { LoadedTruck }
import ./units { Length }

// What Book.split claims.
spec fn is_split(before: Book, after: Book, cut: Cut) -> Bool {
  is_cut(before.roads, after.roads, cut)
    and splitting.follow_both_parts(before.routes, after.routes, cut)
    and identical(after.trucks, before.trucks)
    and after.timing == before.timing
}

pub proof fn split_keeps_time(before: Book, after: Book, cut: Cut, key: RouteId) {
  require is_split(before, after, cut) and before.routes.has(key)

  spec was = before.routes[key]
  spec now = after.routes[key]
  claim clock.ticks_after(after, now, now.steps.size)
    == clock.ticks_after(before, was, was.steps.size)
  claim clock.minute_after(after, now, now.steps.size)
    == clock.minute_after(before, was, was.steps.size)

  same_time(
    before.roads,
    after.roads,
    cut,
    before.timing.loading,
    clock.truck_of(before, was),
    was,
    now,
    was.steps.size,
  )
}

// Each part of a lane that was on time still is, and so is every other such lane.
pub proof fn split_makes_nothing_late(before: Book, after: Book, cut: Cut, lane: Lane) {
  require is_split(before, after, cut)
  claim if is_on_time(before, whole_of(lane, cut)) { is_on_time(after, lane) }

  spec whole = whole_of(lane, cut)
  spec target = lateness.promised(before, whole)
  prove every key, route in before.routes {
    if finishes(before, route, whole, target) { finishes(after, after.routes[key], lane, target) }
  } by {
    prove every at in 0..route.steps.size {
      if is_pass(route.steps[at], whole) and clock.minute_after(before, route, at + 1) <= target {
        finishes(after, after.routes[key], lane, target)
      }
    } by {
      part_is_no_later(before, after, cut, key, at, lane, target)
    }
  }
}

proof fn part_is_no_later(
  before: Book,
  after: Book,
  cut: Cut,
  key: RouteId,
  at: Int,
  lane: Lane,
  minute: Int,
) {
  require is_split(before, after, cut) and before.routes.has(key)

  spec was = before.routes[key]
  spec now = after.routes[key]

  require 0 <= at < was.steps.size and is_pass(was.steps[at], whole_of(lane, cut))
  require clock.minute_after(before, was, at + 1) <= minute

  claim finishes(after, now, lane, minute)

  spec truck = clock.truck_of(before, was)
  spec first = parts_before(was, cut, at)
  spec end = parts_before(was, cut, at + 1)
  parts_in_place(was, now, cut, at)
  same_time(before.roads, after.roads, cut, before.timing.loading, truck, was, now, at + 1)
  prove clock.minute_after(after, now, end) <= minute
  if not is_pass(now.steps[end - 1], lane) {
    // It's the part that the truck meets first.
    prove is_pass(now.steps[first], lane) and end == first + 2
    clock.never_runs_back(after, now, first + 1)
  }
}

// How many steps the first `count` have become.
spec fn parts_before(was: Route, cut: Cut, count: Int) -> Int {
  if 0 <= count <= was.steps.size { over_both_parts(was.steps[..count], cut).size } else { 0 }
}

spec fn follows(was: Route, now: Route, cut: Cut) -> Bool {
  now == Route { ..was, steps: now.steps } and now.steps == over_both_parts(was.steps, cut)
}

proof fn parts_in_place(was: Route, now: Route, cut: Cut, at: Int) {
  require follows(was, now, cut) and 0 <= at < was.steps.size

  spec step = was.steps[at]
  spec far_step = Step { ..step, segment: cut.far }
  spec first = parts_before(was, cut, at)
  spec end = parts_before(was, cut, at + 1)
  claim 0 <= first < end <= now.steps.size
  claim if step.segment != cut.near {
    end == first + 1 and now.steps[first] == step
  } else if step.direction == :forward {
    end == first + 2 and now.steps[first] == step and now.steps[first + 1] == far_step
  } else {
    end == first + 2 and now.steps[first] == far_step and now.steps[first + 1] == step
  }

  prove was.steps == was.steps[..at + 1] + was.steps[at + 1..]
}

// After a step, or its last part, the truck is at the same place and time, with the same salt.
proof fn same_time(
  before: Roads,
  after: Roads,
  cut: Cut,
  loading: Int,
  truck: LoadedTruck?,
  was: Route,
  now: Route,
  count: Int,
) {
  require is_cut(before, after, cut) and follows(was, now, cut) and 0 <= count <= was.steps.size
  require before.junctions.has(was.start)
    and every step in was.steps { before.segments.has(step.segment) }

  spec end = parts_before(was, cut, count)
  claim 0 <= end <= now.steps.size
  claim arrival(after.segments, now.start, now.steps[..end])
    == arrival(before.segments, was.start, was.steps[..count])
  claim missing_after(after, now, end) == missing_after(before, was, count)
  claim elapsed(after, loading, truck, now, end) == elapsed(before, loading, truck, was, count)

  if count > 0 {
    spec at = count - 1
    spec first = parts_before(was, cut, at)
    spec step = was.steps[at]
    spec here = arrival(before.segments, was.start, was.steps[..at])
    same_time(before, after, cut, loading, truck, was, now, at)
    parts_in_place(was, now, cut, at)
    split_keeps_shortest(before, after, cut, truck, here, step.start(before))
    prove now.steps[first].start(after) == step.start(before)
    prove salt.leaves_shed(after, now.steps[first]) == salt.leaves_shed(before, step)
    if step.segment == cut.near {
      // There's no gap or shed between the parts.
      prove arrival(after.segments, now.start, now.steps[..first + 1])
        == now.steps[first + 1].start(after)
      prove not salt.leaves_shed(after, now.steps[first + 1])
      spec near = after.segments[cut.near].length.units
      spec far = after.segments[cut.far].length.units
      spec gap = clock.gap_length(before.segments, truck, here, step.start(before))
      spec refill = if salt.leaves_shed(before, step) { missing_after(before, was, at) } else { 0 }
      spec delay = clock.travel(was, gap, :up) + clock.wait(was, loading, refill)
      parts_take_as_long(was, near, far, step.blade)
      prove clock.step_time(before, loading, truck, was, at)
        == delay + clock.travel(was, near + far, step.blade)
      prove clock.step_time(after, loading, truck, now, first)
        == delay + clock.travel(was, now.steps[first].length(after).units, step.blade)
      prove clock.step_time(after, loading, truck, now, first + 1)
        == clock.travel(was, now.steps[first + 1].length(after).units, step.blade)
      prove missing_after(after, now, first + 2) == missing_after(before, was, count)
      prove clock.step_time(after, loading, truck, now, first)
          + clock.step_time(after, loading, truck, now, first + 1)
        == clock.step_time(before, loading, truck, was, at)
      prove elapsed(after, loading, truck, now, first + 1)
        == elapsed(after, loading, truck, now, first)
          + clock.step_time(after, loading, truck, now, first)
    } else {
      prove clock.step_time(after, loading, truck, now, first)
        == clock.step_time(before, loading, truck, was, at)
    }
  }
}

proof fn parts_take_as_long(route: Route, near: Int, far: Int, blade: Blade) {
  claim clock.travel(route, near, blade) + clock.travel(route, far, blade)
    == clock.travel(route, near + far, blade)
}

proof fn split_keeps_shortest(
  before: Roads,
  after: Roads,
  cut: Cut,
  truck: LoadedTruck?,
  from: JunctionId,
  to: JunctionId,
) {
  require is_cut(before, after, cut) and before.junctions.has(from) and before.junctions.has(to)
  claim shortest(after.segments, truck, from, to) == shortest(before.segments, truck, from, to)

  spec middle = after.segments[cut.far].from
  split_adds_a_stop(before, after, cut, truck)
  prove every limit: Int {
    is_within(after.segments, truck, from, to, limit)
      == is_within(before.segments, truck, from, to, limit)
  } by {
    way_survives(before.segments, after.segments, truck, middle, from, to, limit)
    way_was_there(before.segments, after.segments, truck, middle, from, to, limit)
  }
}

// Each link is still there, or is now two that meet at `middle` and are as long together.
spec fn keeps_links(
  before: Segments,
  after: Segments,
  truck: LoadedTruck?,
  middle: JunctionId,
) -> Bool {
  every from: JunctionId {
    every to: JunctionId {
      every length: Length {
        if links(before, truck, from, to, length) {
          from != middle
            and (links(after, truck, from, to, length) or any first: Length {
              any second: Length {
                links(after, truck, from, middle, first)
                  and links(after, truck, middle, to, second)
                  and first + second == length
              }
            })
        }
      }
    }
  }
}

// No link is new, and going by way of `middle` either follows an old one or turns back.
spec fn adds_no_link(
  before: Segments,
  after: Segments,
  truck: LoadedTruck?,
  middle: JunctionId,
) -> Bool {
  every from: JunctionId {
    every to: JunctionId {
      every first: Length {
        (if links(after, truck, from, to, first) {
          from != to and (from == middle or to == middle or links(before, truck, from, to, first))
        })
          and every second: Length {
            if links(after, truck, from, middle, first)
                and links(after, truck, middle, to, second) {
              from == to or any whole: Length {
                links(before, truck, from, to, whole) and whole == first + second
              }
            }
          }
      }
    }
  }
}

proof fn split_adds_a_stop(before: Roads, after: Roads, cut: Cut, truck: LoadedTruck?) {
  require is_cut(before, after, cut)

  spec middle = after.segments[cut.far].from
  claim keeps_links(before.segments, after.segments, truck, middle)
  claim adds_no_link(before.segments, after.segments, truck, middle)
}

proof fn way_survives(
  before: Segments,
  after: Segments,
  truck: LoadedTruck?,
  middle: JunctionId,
  from: JunctionId,
  to: JunctionId,
  limit: Int,
) {
  require keeps_links(before, after, truck, middle)
  decreases limit
  claim if is_within(before, truck, from, to, limit) { is_within(after, truck, from, to, limit) }

  if limit >= 0 {
    prove every via: JunctionId {
      every length: Length {
        if links(before, truck, via, to, length)
            and is_within(before, truck, from, via, limit - length.units) {
          is_within(after, truck, from, to, limit)
        }
      }
    } by {
      way_survives(before, after, truck, middle, from, via, limit - length.units)

      // The last link may now be two.
      prove every first: Length {
        every second: Length {
          if links(after, truck, via, middle, first)
              and links(after, truck, middle, to, second)
              and first + second == length {
            is_within(after, truck, from, to, limit)
          }
        }
      }
    }
  }
}

proof fn way_was_there(
  before: Segments,
  after: Segments,
  truck: LoadedTruck?,
  middle: JunctionId,
  from: JunctionId,
  to: JunctionId,
  limit: Int,
) {
  require adds_no_link(before, after, truck, middle) and from != middle and to != middle
  decreases limit
  claim if is_within(after, truck, from, to, limit) { is_within(before, truck, from, to, limit) }

  if limit >= 0 {
    // By induction, there was a way to the last stop that isn't the new junction.
    prove every via: JunctionId {
      every length: Length {
        if via != middle
            and links(after, truck, via, to, length)
            and is_within(after, truck, from, via, limit - length.units) {
          is_within(before, truck, from, to, limit)
        }
      }
    } by {
      way_was_there(before, after, truck, middle, from, via, limit - length.units)
    }

    prove every second: Length {
      if links(after, truck, middle, to, second)
          and is_within(after, truck, from, middle, limit - second.units) {
        is_within(before, truck, from, to, limit)
      }
    } by {
      prove every via: JunctionId {
        every first: Length {
          if links(after, truck, via, middle, first)
              and is_within(after, truck, from, via, limit - second.units - first.units) {
            is_within(before, truck, from, to, limit)
          }
        }
      } by {
        way_was_there(before, after, truck, middle, from, via, limit - second.units - first.units)
        distances.has_room(before, truck, from, via, limit - second.units - first.units, limit)
      }
    }
  }
}
