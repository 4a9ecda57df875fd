import ./village { drive, hill_road, light, main_street, plow, river_road, village_with }

test "salt goes only while the blade is down, and never below empty" {
  steps = [plow(main_street, :forward), drive(river_road, :forward), plow(hill_road, :backward)]
  (book, north) = village_with(steps, light)
  miles: List<Miles> = [0, 0.5, 3.5, 99]
  expect miles.filter_map(mile => after(book.roads, book.routes[north], book.trucks[light], mile))
    == [
      Progress { position: 0, share: 0.0, salt_left: 2000 },
      Progress { position: 0, share: 0.25, salt_left: 1800 },
      Progress { position: 1, share: 0.5, salt_left: 1200 },
      Progress { position: 2, share: 1.0, salt_left: 0 },
    ]
}
