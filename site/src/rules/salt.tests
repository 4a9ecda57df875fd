import ./village { drive, hill_road, light, main_street, plow, river_road, village_with }

// Light holds 2,000 pounds, which lasts five miles at the usual 400 pounds a mile.
fn shortage_on(steps: List<Step>) -> Shortage? {
  (book, north) = village_with(steps, light)
  first_shortage(book.roads, book.routes[north], book.trucks[light])
}

test "driving spreads no salt, and the last grain is enough" {
  steps = [plow(main_street, :forward), plow(river_road, :forward), drive(hill_road, :backward)]
  expect shortage_on(steps) is none
}

test "the mile at which salt runs out counts the driving too" {
  steps = [drive(main_street, :forward), plow(river_road, :forward), plow(hill_road, :backward)]
  expect shortage_on(steps) == Shortage { position: 2, mile: 7 }
}

test "a salt shed fills the hopper, so a route can take more than one load" {
  steps = [
    plow(main_street, :forward), plow(main_street, :backward),
    plow(main_street, :forward, lane: 2), plow(river_road, :forward),
  ]
  (book, north) = village_with(steps, light)
  expect total(book.roads, book.routes[north]) == 3600
  expect hopper_needed(book.roads, book.routes[north]) == 2000
  expect shortage_on(steps) is none
}
