// Counts the lanes that would be late if one route were revised, without timing the others again.
import ./book { Book }
import ./clock
import ./coverage { Lane, plows }
import ./lateness { are_earliest, finishes, promised, target_of }
import ./route { Route, RouteId }

type RoutesByLane = Map<Lane, List<RouteId>>

// For each lane, the routes that clear it, and those that do so by its target.
pub type Standing {
  clearers: RoutesByLane,
  in_time: RoutesByLane,
  pub readonly book: ProofOnly<Book>,
}
  claim every lane: Lane {
    every id: RouteId {
      lists(@clearers, lane, id) == clears(@book, id, lane)
        and lists(@in_time, lane, id) == is_in_time(@book, id, lane)
    }
  }

pub fn Standing.new(book: Book) -> Standing {
  claim identical(result.book, book)

  var clearers = RoutesByLane(), in_time = RoutesByLane()
  for id, route in book.routes {
    invariant every lane: Lane {
      every key: RouteId {
        lists(clearers, lane, key) == (not _rest.has(key) and clears(book, key, lane))
          and lists(in_time, lane, key) == (not _rest.has(key) and is_in_time(book, key, lane))
      }
    }

    if route.truck is none { continue }
    minutes = lateness.plowing_minutes(book, route, clock.gap_lengths(book, route))
    enter(edit clearers, edit in_time, book, id, minutes)
  }

  Standing { clearers, in_time, book: proof_only(book) }
}

fn enter(
  edit clearers: RoutesByLane,
  edit in_time: RoutesByLane,
  book: Book,
  id: RouteId,
  minutes: Map<Lane, Int>,
) {
  claim every lane: Lane {
    every key: RouteId {
      lists(clearers, lane, key)
          == (lists(old clearers, lane, key) or (key == id and minutes.has(lane)))
        and lists(in_time, lane, key)
          == (lists(old in_time, lane, key) or (key == id and meets(book, minutes, lane)))
    }
  }

  for lane, minute in minutes {
    invariant every it: Lane {
      every key: RouteId {
        lists(clearers, it, key)
            == (lists(old clearers, it, key)
              or (key == id and minutes.has(it) and not _rest.has(it)))
          and lists(in_time, it, key)
            == (lists(old in_time, it, key)
              or (key == id and meets(book, minutes, it) and not _rest.has(it)))
      }
    }

    clearers.get_or_insert(lane, []).push(id)
    if minute <= target_of(book, lane) { in_time.get_or_insert(lane, []).push(id) }
  }
}

pub fn Standing.is_cleared(self, lane: Lane) -> Bool {
  claim result == coverage.is_cleared(@book, lane)

  first = @clearers.get(lane)?.first() else return false
  prove lists(@clearers, lane, first)
  true
}

pub fn Standing.is_on_time(self, lane: Lane) -> Bool {
  claim result == lateness.is_on_time(@book, lane)

  first = @in_time.get(lane)?.first() else return false
  prove lists(@in_time, lane, first)
  true
}

// What a revised route can do to a lane.
// - It's `safe` if another route clears it on time, or if it will still be missed.
// - It's `lost` if it's late, and the route has nothing to do with it.
// - Otherwise it depends on the route, which may `keep` it on time or `win` it.
type Stake = safe | lost | keep | win

fn Standing.stake(self, id: RouteId, added: Lane, lane: Lane) -> Stake {
  claim result == stake_of(@book, id, added, lane)

  prove every key, _ in @book.routes { lists(@in_time, lane, key) == is_in_time(@book, key, lane) }
  if @in_time.get(lane) is some(ids) and ids.first_where(it => it != id) is some(other) {
    prove lists(@in_time, lane, other)
    return :safe
  }

  prove lists(@clearers, lane, id) == clears(@book, id, lane)
  if lane == added or (@clearers.get(lane) is some(ids) and ids.has(id)) {
    if @is_on_time(lane) { :keep } else { :win }
  } else {
    if @is_cleared(lane) { :lost } else { :safe }
  }
}

pub data Stakes { to_keep: List<Lane>, to_win: List<Lane>, lost: Int }

// Which of `lanes` depend on a route that's to plow `added`, as well as all that it does now.
pub fn Standing.stakes(self, lanes: [Lane], id: RouteId, added: Lane) -> Stakes {
  claim are_stakes(@book, lanes, id, added, result)

  var found = Stakes { to_keep: [], to_win: [], lost: 0 }
  for lane in lanes {
    match @stake(id, added, lane) {
      :safe => {}
      :lost => found.lost += 1
      :keep => found.to_keep.push(lane)
      :win => found.to_win.push(lane)
    }
  }

  found
}

// How many of the lanes a route would be too late for, if it cleared them at these minutes.
pub fn count_late(book: Book, lanes: [Lane], minutes: Map<Lane, Int>) -> Int {
  claim result == lanes.count(lane => not meets(book, minutes, lane))

  var count = 0
  for lane in lanes {
    if minutes[lane] > target_of(book, lane) { count += 1 }
  }

  count
}

spec fn lists(routes: RoutesByLane, lane: Lane, id: RouteId) -> Bool {
  routes.get(lane) is some(ids) and ids.has(id)
}

spec fn clears(book: Book, id: RouteId, lane: Lane) -> Bool {
  book.routes.get(id) is some(route) and route.truck is not none and plows(route.steps, lane)
}

spec fn is_in_time(book: Book, id: RouteId, lane: Lane) -> Bool {
  book.routes.get(id) is some(route)
    and route.truck is not none
    and finishes(book, route, lane, promised(book, lane))
}

pub spec fn meets(book: Book, minutes: Map<Lane, Int>, lane: Lane) -> Bool {
  minutes.get(lane) is some(minute) and minute <= promised(book, lane)
}

spec fn stake_of(book: Book, id: RouteId, added: Lane, lane: Lane) -> Stake {
  if any other, _ in book.routes { other != id and is_in_time(book, other, lane) } { return :safe }
  if lane == added or clears(book, id, lane) {
    if lateness.is_on_time(book, lane) { :keep } else { :win }
  } else {
    if coverage.is_cleared(book, lane) { :lost } else { :safe }
  }
}

pub spec fn are_stakes(book: Book, lanes: [Lane], id: RouteId, added: Lane, it: Stakes) -> Bool {
  it.to_keep == lanes.filter(lane => stake_of(book, id, added, lane) == :keep)
    and it.to_win == lanes.filter(lane => stake_of(book, id, added, lane) == :win)
    and it.lost == lanes.count(lane => stake_of(book, id, added, lane) == :lost)
}

// The lane would be cleared but not on time, if `revised` took the place of the route `id`.
pub spec fn would_be_late(book: Book, id: RouteId, revised: Route, lane: Lane) -> Bool {
  opaque

  is_cleared = plows(revised.steps, lane)
    or any other, _ in book.routes { other != id and clears(book, other, lane) }
  is_on_time = finishes(book, revised, lane, promised(book, lane))
    or any other, _ in book.routes { other != id and is_in_time(book, other, lane) }
  is_cleared and not is_on_time
}

// The route has a truck, and `revised` plows just `added` and what it did before.
pub spec fn only_adds(book: Book, id: RouteId, revised: Route, added: Lane) -> Bool {
  route = book.routes.get(id) else return false
  route.truck is not none and every lane: Lane {
    plows(revised.steps, lane) == (lane == added or plows(route.steps, lane))
  }
}

proof fn stake_decides(
  book: Book,
  id: RouteId,
  revised: Route,
  added: Lane,
  minutes: Map<Lane, Int>,
  lane: Lane,
) {
  require only_adds(book, id, revised, added) and are_earliest(book, revised, minutes)

  spec stake = stake_of(book, id, added, lane)
  claim would_be_late(book, id, revised, lane)
    == (stake == :lost or (stake != :safe and not meets(book, minutes, lane)))
  claim stake == :safe or (stake == :keep) == lateness.is_on_time(book, lane)

  prove finishes(book, revised, lane, promised(book, lane)) == meets(book, minutes, lane)
}

// Counting the lanes at stake comes to the same as counting the whole county's.
pub proof fn stakes_add_up(
  book: Book,
  lanes: [Lane],
  id: RouteId,
  revised: Route,
  added: Lane,
  minutes: Map<Lane, Int>,
) {
  require only_adds(book, id, revised, added) and are_earliest(book, revised, minutes)

  spec not_kept = lanes
    .filter(lane => stake_of(book, id, added, lane) == :keep)
    .count(lane => not meets(book, minutes, lane))
  spec not_won = lanes
    .filter(lane => stake_of(book, id, added, lane) == :win)
    .count(lane => not meets(book, minutes, lane))
  spec lost = lanes.count(lane => stake_of(book, id, added, lane) == :lost)
  claim made_late(book, lanes, id, revised) == not_kept
  claim late_left(book, lanes, id, revised) == not_kept + not_won + lost

  if lanes.last() is some(last) {
    stakes_add_up(book, lanes[..lanes.size - 1], id, revised, added, minutes)
    stake_decides(book, id, revised, added, minutes, last)
  }
}

pub spec fn made_late(book: Book, lanes: [Lane], id: RouteId, revised: Route) -> Int {
  lanes.count(lane => lateness.is_on_time(book, lane) and would_be_late(book, id, revised, lane))
}

pub spec fn late_left(book: Book, lanes: [Lane], id: RouteId, revised: Route) -> Int {
  lanes.count(lane => would_be_late(book, id, revised, lane))
}
