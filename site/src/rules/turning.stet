// How routes follow a segment whose ends are changed.
import ./roads { Segment, SegmentId }
import ./route { Route, RouteId, Step }

// Whether an end has moved to the other box, so that what was forward is now backward.
pub fn is_turned(was: Segment, now: Segment) -> Bool { now.from == was.to or now.to == was.from }

// Makes each route follow a segment that has changed from `was` to `now`.
pub fn follow(edit routes: Map<RouteId, Route>, id: SegmentId, was: Segment, now: Segment) {
  proved require was.from != was.to and now.from != now.to
  claim every key, _ in routes { (old routes).has(key) }
  claim every key, before in old routes {
    routes.get(key) is some(after)
      and after == Route { ..before, steps: after.steps }
      and follow_ends(before.steps, after.steps, id, was, now)
  }

  if not is_turned(was, now) { return }

  for _, edit route in routes {
    invariant every key, before in old routes {
      routes.get(key) is some(after)
        and after == Route { ..before, steps: after.steps }
        and if _rest.has(key) {
          after == before
        } else {
          follow_ends(before.steps, after.steps, id, was, now)
        }
    }

    route.steps = route.steps.map(step => if step.segment == id { turned(step) } else { step })
  }
}

fn turned(step: Step) -> Step {
  Step { ..step, direction: if step.direction == :forward { :backward } else { :forward } }
}

// The steps are the same, except that those along the segment have followed its ends.
pub spec fn follow_ends(
  before: [Step],
  after: [Step],
  id: SegmentId,
  was: Segment,
  now: Segment,
) -> Bool {
  after.size == before.size and every at in 0..before.size {
    if before[at].segment == id {
      keeps_parts(before[at], after[at], was, now)
    } else {
      after[at] == before[at]
    }
  }
}

// A step still leaves, or arrives at, each end that the segment still has. If both ends are new,
// the new `from` stands for the old one.
spec fn keeps_parts(before: Step, after: Step, was: Segment, now: Segment) -> Bool {
  (left, reached) = (was.start(before.direction), was.end(before.direction))
  after.segment == before.segment
    and after.blade == before.blade
    and (if now.meets(left) { now.start(after.direction) == left })
    and (if now.meets(reached) { now.end(after.direction) == reached })
    and (now.meets(left) or now.meets(reached) or after.direction == before.direction)
}
