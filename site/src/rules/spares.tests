import ./village { drive, heavy, hill_road, light, medium, plow, river_road, village_with }

test "each spare is judged by the route's bridges and its salt" {
  (book, north) = village_with([plow(hill_road, :forward), drive(river_road, :backward)], none)
  expect candidates(book, book.routes[north]) == [
    Candidate { truck: medium, fit: :fits },
    Candidate { truck: light, fit: :short_of_salt(salt.Shortage { position: 0, mile: 5 }) },
    Candidate { truck: heavy, fit: :too_heavy(river_road) },
  ]
}

test "a truck that's busy or retired isn't a spare" {
  var (book, north) = village_with([], medium)
  book.retire(heavy, none)
  expect candidates(book, book.routes[north]) == [Candidate { truck: light, fit: :fits }]
}
