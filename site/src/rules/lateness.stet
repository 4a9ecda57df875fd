// When each lane gets cleared, and which ones that's too late for.
import ./book { Book }
import ./clock { Leg }
import ./coverage { Lane }
import ./route { RouteId, Step }
import ./timing { Target }

// The route that clears a lane first, and the minute when it has.
pub data Pass { route: RouteId, minute: Int }

// `late` has the most urgent roads first, and among those the latest lanes.
pub data Clearing { passes: Map<Lane, Pass>, late: List<Lane> }

pub fn clearing(book: Book) -> Clearing {
  passes = first_passes(book)
  late = coverage.all_lanes(book.roads)
    .filter(lane => passes.get(lane) is some(pass) and pass.minute > target_of(book, lane))
    .sorted_by(lane => (Int(book.roads.segments[lane.segment].priority), -passes[lane].minute))
  Clearing { passes, late }
}

pub fn target_of(book: Book, lane: Lane) -> Target {
  book.timing.target(book.roads.segments[lane.segment].priority)
}

// Routes are listed in the order of their ids, so the lowest wins a tie.
fn first_passes(book: Book) -> Map<Lane, Pass> {
  var passes = Map<Lane, Pass>()
  for id, route in book.routes {
    if route.truck is none { continue }

    for lane, minute in plowing_minutes(route.steps, clock.legs(book, route)) {
      if passes.get(lane) is some(best) and (best.minute, best.route) <= (minute, id) { continue }
      passes[lane] = Pass { route: id, minute }
    }
  }

  passes
}

// The minute when these steps first finish each lane that they plow.
pub fn plowing_minutes(steps: [Step], legs: [Leg]) -> Map<Lane, Int> {
  var minutes = Map<Lane, Int>()
  for at, step in steps {
    lane = coverage.plowed_lane(step) else continue
    if minutes.get(lane) is some(earlier) and earlier <= legs[at].minute { continue }
    minutes[lane] = legs[at].minute
  }

  minutes
}
