// How far a truck has got with its route at some moment.
import ./book { Book }
import ./clock { Ticks }
import ./gaps
import ./route { Route, Step }
import ./salt
import ./units { Pounds }

// One of the route's steps, or a part of the way across a gap. The truck waits at its start until
// it `leaves`. `salt_left` is for its end, and is below zero if the hopper has run out.
pub data Move { step: Step, leaves: Ticks, done: Ticks, salt_left: Pounds }

// A route with no truck makes none.
pub fn moves(book: Book, route: Route) -> List<Move> {
  truck = book.loaded_truck_on(route) else return []
  (roads, full) = (book.roads, truck.salt())
  crossings = gaps.crossings(roads, route, truck)
  used = salt.used_since_refill(roads, route)

  var found = List<Move>(), now: Ticks = 0, salt_left = full
  for at, leg in clock.legs(book, route) {
    for step in crossings.get(at)?.way else [] {
      done = now + clock.ticks_to_cover(route, step.length(roads), :up)
      found.push(Move { step, leaves: now, done, salt_left })
      now = done
    }

    (now, salt_left) = (leg.done, full - used[at])
    found.push(Move { step: route.steps[at], leaves: leg.leaves, done: leg.done, salt_left })
  }

  found
}

pub type Activity = waiting | loading | moving

// The truck has done `share` of the move at `position`. It waits at minute 0, and once it's done.
pub data Progress { position: Size, share: F64, salt_left: Pounds, activity: Activity }

// It's none if there are no moves.
pub fn after(route: Route, all_moves: [Move], minutes: F64) -> Progress? {
  last = try all_moves.last()
  now = (minutes * F64(clock.ticks_per_minute(route))).round().to_int_clamped(0, last.done)
  position = try all_moves.find_where(it => now <= it.done)
  move = all_moves[position]

  ahead = move.done - max(now, move.leaves)
  unspread = if move.step.blade is :up {
    0
  } else {
    ahead * route.salt_rate / clock.ticks_to_cover(route, 0.01, move.step.blade)
  }

  Progress {
    position,
    share: 1.0 - F64(ahead) / F64(move.done - move.leaves),
    salt_left: max(move.salt_left + Pounds.units(unspread), 0),
    activity: if now == 0 or now == last.done {
      :waiting
    } else if now < move.leaves {
      :loading
    } else {
      :moving
    },
  }
}
