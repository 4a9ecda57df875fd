import ./timing { Timing }
import ./village {
  drive, heavy, hill_road, light, main_street, medium, plow, river_road, village_with,
}

const river_north = Lane { segment: river_road, direction: :backward, number: 1 }
const out_and_back: List<Step> = [plow(main_street, :forward), drive(main_street, :backward)]

test "a detour leaves from the nearest junction, and comes back to it" {
  (book, _) = village_with(out_and_back, medium)
  [found] = offers(book, river_north) else panic("there should be one offer")
  expect found.extra == 6 and not found.is_short_of_salt
  expect found.revised.steps[1..3] == [drive(river_road, :forward), plow(river_road, :backward)]
}

test "a truck that drives by lowers its blade, even if its salt won't last" {
  (book, _) = village_with([drive(hill_road, :forward)], light)
  found = offers(book, Lane { segment: hill_road, direction: :forward, number: 1 })
  expect found.map(it => (it.extra.units, it.is_short_of_salt)) == [(0, true)]
}

test "no lane is offered to a truck that's too heavy for it, or to a route with no truck" {
  expect offers(village_with(out_and_back, heavy).0, river_north).is_empty()
  expect offers(village_with(out_and_back, none).0, river_north).is_empty()
}

test "no offer takes a truck over a bridge that it could only cross without the heap" {
  var (book, north) = village_with(out_and_back, medium)
  book.update_route(north, Route { ..copy book.routes[north], heap: 0.1 })
  expect offers(book, river_north).is_empty()

  // River Road would be the short way to Farm.
  [found] = offers(book, Lane { segment: hill_road, direction: :backward, number: 1 })
    else panic("there should be one offer")
  expect found.extra == 14 and not found.revised.follows(river_road)
}

test "a longer detour is offered if only it has enough salt" {
  // Light holds 2,000 pounds, and Main Street takes 800 a pass. It only refills at Yard.
  steps = [plow(main_street, :forward), plow(river_road, :forward)]
  (book, _) = village_with(steps, light)
  [found] = offers(book, Lane { segment: main_street, direction: :forward, number: 2 })
    else panic("there should be one offer")
  expect not found.is_short_of_salt and found.revised.steps[2..] == steps
}

test "a late lane's old pass stays, and a lane that's on time gets no offer" {
  steps = [plow(hill_road, :forward), plow(river_road, :backward)]
  var (book, _) = village_with(steps, medium)
  expect offers(book, river_north).is_empty()

  // By way of Mill, it's 5 miles at 35 mph and 3 at 25, where it was 10 at 25.
  book.set_timing(Timing { emergency: 16 })
  [found] = offers(book, river_north) else panic("there should be one offer")
  expect found.minute == 16 and not found.is_late and found.revised.steps[4..] == steps

  book.set_timing(Timing { emergency: 15 })
  expect offers(book, river_north).is_empty()
}
