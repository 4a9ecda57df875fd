import ./units { HeapWeight }
import ./village { drive, hill_road, light, main_street, plow, river_road, village_with }

// Light holds 2,000 pounds, which lasts five miles at the usual 400 pounds a mile.
fn shortage_on(steps: List<Step>) -> Shortage? {
  (book, north) = village_with(steps, light)
  first_shortage(book.roads, book.routes[north], book.trucks[light])
}

test "driving spreads no salt, and the last grain is enough" {
  steps = [plow(main_street, :forward), plow(river_road, :forward), drive(hill_road, :backward)]
  expect shortage_on(steps) is none
}

test "the mile at which salt runs out counts the driving too" {
  steps = [drive(main_street, :forward), plow(river_road, :forward), plow(hill_road, :backward)]
  expect shortage_on(steps) == Shortage { position: 2, mile: 7 }
}

test "a salt shed fills the hopper, so a route can take more than one load" {
  steps = [
    plow(main_street, :forward), plow(main_street, :backward),
    plow(main_street, :forward, lane: 2), plow(river_road, :forward),
  ]
  (book, north) = village_with(steps, light)
  expect total(book.roads, book.routes[north]) == 3600
  expect hopper_needed(book.roads, book.routes[north]) == 2000
  expect shortage_on(steps) is none
}

test "the heap is taken on at every refill, and comes off the hopper that's needed" {
  steps = [plow(main_street, :forward), plow(main_street, :backward), plow(hill_road, :forward)]
  (book, north) = village_with(steps, light)
  (heap, needed, mile) = each<(HeapWeight, Pounds, Miles?)>(
    (0, 2800, 9),
    (0.3, 2200, 10.5),
    (0.4, 2000, none),
    (3, 0, none),
  )
  route = Route { ..book.routes[north], heap }
  expect first_shortage(book.roads, route, book.trucks[light])?.mile == mile
  expect hopper_needed(book.roads, route) == needed and total(book.roads, route) == 4400
}

test "the largest hopper can have the largest heap" {
  (book, north) = village_with(List.filled(29, plow(hill_road, :backward)), none)
  route = Route { ..book.routes[north], salt_rate: 2000, heap: 3 }
  giant = Truck { name: "Giant", empty_weight: 200, hopper: 200 }
  expect first_shortage(book.roads, route, giant) is none
  expect first_shortage(book.roads, Route { ..route, heap: 2.9 }, giant)?.mile == 202.9
}
