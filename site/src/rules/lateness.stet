// When each lane gets cleared, and which ones that's too late for.
import ./book { Book }
import ./clock { GapLengths }
import ./coverage { Lane, is_cleared, is_real, plows, rank }
import ./route { Route, RouteId, Step }
import ./timing { Target }

// The route that clears a lane first, and the minute when it has.
pub data Pass { route: RouteId, minute: Int }

// `late` has the most urgent roads first, and among those the latest lanes.
pub data Clearing { passes: Map<Lane, Pass>, late: List<Lane> }

pub fn clearing(book: Book) -> Clearing {
  claim every lane: Lane { result.late.has(lane) == is_late(book, lane) }
  claim result.late.all_distinct(lane => lane)
  claim if coverage.all_lanes(book.roads) returns lanes {
    result.late.size == lanes.count(lane => is_late(book, lane))
  }

  claim every i in 1..result.late.size {
    is_in_order(book, result.passes, result.late[i - 1], result.late[i])
  }

  claim are_first(book, result.passes)

  passes = first_passes(book)
  lanes = coverage.all_lanes(book.roads)
  var overdue = List<Lane>()
  for at, lane in lanes {
    invariant overdue == lanes[..at].filter(it => is_late(book, it))

    prove is_late(book, lane)
      == (passes.get(lane) is some(pass) and pass.minute > promised(book, lane))
    if passes.get(lane) is some(pass) and pass.minute > target_of(book, lane) { overdue.push(lane) }
  }

  late = overdue.sorted_by(
    lane => (Int(book.roads.segments[lane.segment].priority), -passes[lane].minute)
  )
  Clearing { passes, late }
}

pub fn target_of(book: Book, lane: Lane) -> Target {
  claim result == promised(book, lane)

  book.timing.target(book.roads.segments[lane.segment].priority)
}

// Routes are listed in the order of their ids, so the lowest wins a tie.
fn first_passes(book: Book) -> Map<Lane, Pass> {
  claim are_first(book, result)

  var passes = Map<Lane, Pass>()
  for id, route in book.routes {
    invariant every lane, pass in passes { is_made(book, lane, pass) }
    invariant every key, done in book.routes {
      if not _rest.has(key) and done.truck is not none { is_counted(book, passes, key, done) }
    }

    if route.truck is none { continue }
    keep_earlier(edit passes, id, plowing_minutes(book, route, clock.gap_lengths(book, route)))
  }

  passes
}

fn keep_earlier(edit passes: Map<Lane, Pass>, id: RouteId, minutes: Map<Lane, Int>) {
  claim every lane: Lane {
    passes.get(lane) == earlier((old passes).get(lane), id, minutes.get(lane))
  }

  for lane, minute in minutes {
    invariant every it: Lane {
      passes.get(it)
        == if _rest.has(it) {
          (old passes).get(it)
        } else {
          earlier((old passes).get(it), id, minutes.get(it))
        }
    }

    if passes.get(lane) is some(best) and (best.minute, best.route) <= (minute, id) { continue }
    passes[lane] = Pass { route: id, minute }
  }
}

spec fn earlier(best: Pass?, id: RouteId, found: Int?) -> Pass? {
  minute = found else return best
  if best is some(it) and is_no_later(it, id, minute) { best } else { Pass { route: id, minute } }
}

spec fn is_no_later(pass: Pass, id: RouteId, minute: Int) -> Bool {
  pass.minute < minute or (pass.minute == minute and Int(pass.route) <= Int(id))
}

// The minute when the route first finishes each lane that it plows.
pub fn plowing_minutes(book: Book, route: Route, gap_lengths: GapLengths) -> Map<Lane, Int> {
  proved require clock.are_true(book, route, gap_lengths)
  claim are_earliest(book, route, result)

  legs = clock.legs_across(book, route, gap_lengths)
  var minutes = Map<Lane, Int>()
  for at, step in route.steps {
    invariant every lane, minute in minutes {
      any done in 0..at {
        is_pass(route.steps[done], lane) and legs[done].minute == minute
      }
    }

    invariant every done in 0..at {
      every lane: Lane {
        if is_pass(route.steps[done], lane) {
          minutes.get(lane) is some(minute) and minute <= legs[done].minute
        }
      }
    }

    lane = coverage.plowed_lane(step) else continue
    if minutes.get(lane) is some(first) and first <= legs[at].minute { continue }
    minutes[lane] = legs[at].minute
  }

  minutes
}

// It's cleared, but no route with a truck finishes plowing it by its target.
pub spec fn is_late(book: Book, lane: Lane) -> Bool {
  is_real(book.roads, lane) and is_cleared(book, lane) and not is_on_time(book, lane)
}

pub spec fn is_on_time(book: Book, lane: Lane) -> Bool {
  is_cleared_by(book, lane, promised(book, lane))
}

pub spec fn is_cleared_by(book: Book, lane: Lane, minute: Int) -> Bool {
  any _, route in book.routes {
    route.truck is not none and finishes(book, route, lane, minute)
  }
}

// Some step plows that very lane, in that direction, and is done by that minute.
pub spec fn finishes(book: Book, route: Route, lane: Lane, minute: Int) -> Bool {
  opaque

  claim if result { plows(route.steps, lane) }

  any at in 0..route.steps.size {
    is_pass(route.steps[at], lane) and clock.minute_after(book, route, at + 1) <= minute
  }
}

pub proof fn stays_finished(book: Book, route: Route, lane: Lane, minute: Int, later: Int) {
  about finishes(book, route, lane, minute), finishes(book, route, lane, later)
  claim if finishes(book, route, lane, minute) and minute <= later {
    finishes(book, route, lane, later)
  }
}

pub spec fn is_pass(step: Step, lane: Lane) -> Bool {
  step.segment == lane.segment
    and step.direction == lane.direction
    and step.blade == :down(lane.number)
}

pub spec fn promised(book: Book, lane: Lane) -> Int {
  segment = book.roads.segments.get(lane.segment) else return 0
  match segment.priority {
    :emergency => book.timing.emergency
    :arterial => book.timing.arterial
    :collector => book.timing.collector
    :local => book.timing.local
  }
}

pub spec fn are_earliest(book: Book, route: Route, minutes: Map<Lane, Int>) -> Bool {
  every lane: Lane {
    minutes.has(lane) == plows(route.steps, lane) and every minute: Int {
      finishes(book, route, lane, minute) == (minutes.get(lane) is some(first) and first <= minute)
    }
  }
}

// Each pass is made, and no route with a truck makes an earlier one, or ties and is listed first.
pub spec fn are_first(book: Book, passes: Map<Lane, Pass>) -> Bool {
  (every lane, pass in passes { is_made(book, lane, pass) }) and every id, route in book.routes {
    if route.truck is not none { is_counted(book, passes, id, route) }
  }
}

spec fn is_made(book: Book, lane: Lane, pass: Pass) -> Bool {
  route = book.routes.get(pass.route) else return false
  route.truck is not none and finishes(book, route, lane, pass.minute)
}

spec fn is_counted(book: Book, passes: Map<Lane, Pass>, id: RouteId, route: Route) -> Bool {
  every lane: Lane {
    (if plows(route.steps, lane) { passes.has(lane) }) and every minute: Int {
      if finishes(book, route, lane, minute) {
        passes.get(lane) is some(pass) and is_no_later(pass, id, minute)
      }
    }
  }
}

spec fn is_in_order(book: Book, passes: Map<Lane, Pass>, first: Lane, second: Lane) -> Bool {
  if rank(book.roads, first) != rank(book.roads, second) {
    return rank(book.roads, first) < rank(book.roads, second)
  }

  passes.get(first) is some(a) and passes.get(second) is some(b) and a.minute >= b.minute
}

// The harm: nobody is told that a lane is fine when no blade gets there by its target.
pub proof fn every_broken_promise_is_listed(book: Book, lane: Lane) {
  require is_real(book.roads, lane)
  claim if clearing(book) returns found and coverage.uncovered_lanes(book) returns missed {
    (missed.has(lane) or found.late.has(lane)) == not is_on_time(book, lane)
      and not (missed.has(lane) and found.late.has(lane))
  }
}
