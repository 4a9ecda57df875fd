// Counts the lanes that would be late if one route were revised, without timing the others again.
import ./book { Book }
import ./clock
import ./coverage { Lane }
import ./lateness { target_of }
import ./route { RouteId }

// For each lane that's cleared, the routes that clear it, and those that do so by its target.
pub type Standing {
  lanes: List<Lane>,
  clearers: Map<Lane, List<RouteId>>,
  in_time: Map<Lane, List<RouteId>>,
}

pub fn Standing.new(book: Book) -> Standing {
  var clearers = Map<Lane, List<RouteId>>(), in_time = Map<Lane, List<RouteId>>()
  for id, route in book.routes {
    if route.truck is none { continue }

    for lane, minute in lateness.plowing_minutes(book, route, clock.gap_lengths(book, route)) {
      clearers.get_or_insert(lane, []).push(id)
      if minute <= target_of(book, lane) { in_time.get_or_insert(lane, []).push(id) }
    }
  }

  Standing { lanes: coverage.all_lanes(book.roads), clearers, in_time }
}

pub fn Standing.is_cleared(self, lane: Lane) -> Bool { @clearers.has(lane) }

pub fn Standing.is_on_time(self, lane: Lane) -> Bool { @in_time.has(lane) }

// A lane that's on time only if the revised route gets there soon enough.
data Stake { lane: Lane, was_on_time: Bool }

// `late_anyway` counts the late lanes that the route has nothing to do with.
pub type Stakes { lanes: List<Stake>, late_anyway: Int }

// What depends on a route that's to plow `added`, and all that it does now.
pub fn Standing.stakes(self, id: RouteId, added: Lane) -> Stakes {
  var lanes = List<Stake>(), late_anyway = 0
  for lane in @lanes {
    if @in_time.get(lane) is some(ids) and ids.any(other => other != id) { continue }

    if lane == added or (@clearers.get(lane) is some(ids) and ids.has(id)) {
      lanes.push(Stake { lane, was_on_time: @is_on_time(lane) })
    } else if @is_cleared(lane) {
      late_anyway += 1
    }
  }

  Stakes { lanes, late_anyway }
}

// How many on-time lanes would become late, and how many would be late in all, if the route cleared
// its lanes at these minutes.
pub fn Stakes.outcome(self, book: Book, minutes: Map<Lane, Int>) -> (Int, Int) {
  late = @lanes.filter(it => minutes[it.lane] > target_of(book, it.lane))
  (late.count(it => it.was_on_time), @late_anyway + late.size)
}
