import ./roads { Junction }
import ./valley { creek_road, farm, farm_lane, heavy, long_way, mill_road, timed_valley, valley }
import ./village { drive, hill_road, light, main_street, plow, river_road, village_with }

test "salt goes only while the blade is down, and never below empty" {
  steps = [plow(main_street, :forward), drive(river_road, :forward), plow(hill_road, :backward)]
  (book, north) = village_with(steps, light)
  route = Route { ..book.routes[north], driving_speed: 30 }
  expect [0.0, 1.2, 7.8, 99.0].filter_map(minutes => after(route, moves(book, route), minutes)) == [
    Progress { position: 0, share: 0.0, salt_left: 2000, activity: :waiting },
    Progress { position: 0, share: 0.25, salt_left: 1800, activity: :moving },
    Progress { position: 1, share: 0.5, salt_left: 1200, activity: :moving },
    Progress { position: 2, share: 1.0, salt_left: 0, activity: :waiting },
  ]
}

test "a truck drives across a gap by a way that bears it, and then waits to load" {
  var book = timed_valley()
  book.update_junction(farm, Junction { ..book.roads.junctions[farm], has_salt_shed: true })
  expect moves(book, book.routes[valley])[1].step == drive(creek_road, :forward)

  route = Route { ..book.routes[valley], truck: heavy }
  found = moves(book, route)
  expect found.map(it => it.step)
    == [plow(mill_road, :forward), drive(long_way, :forward), plow(farm_lane, :forward)]
  expect [6.0, 9.2, 10.9].filter_map(minutes => after(route, found, minutes)) == [
    Progress { position: 1, share: 0.5, salt_left: 9600, activity: :moving },
    Progress { position: 2, share: 0.0, salt_left: 10_000, activity: :loading },
    Progress { position: 2, share: 0.5, salt_left: 9800, activity: :moving },
  ]
}

test "a heap can send a truck the long way across a gap" {
  book = timed_valley()
  route = Route { ..book.routes[valley], heap: 0.1 }
  expect moves(book, route)[1].step == drive(long_way, :forward)
  expect (clock.minutes_for(book, book.routes[valley]), clock.minutes_for(book, route)) == (8, 12)
}
