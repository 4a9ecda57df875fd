import ../rules/village { main_street, mill, plow, village_book, yard }

test "eastbound lanes are south of the center line, with lane 1 at the shoulder" {
  layout = Layout(village_book().roads, 0.5)
  outer = layout.lane_line(Lane { segment: main_street, direction: :forward, number: 1 })
  inner = layout.lane_line(Lane { segment: main_street, direction: :forward, number: 2 })
  west = layout.lane_line(Lane { segment: main_street, direction: :backward, number: 1 })
  expect outer == Line { from: Point { x: 0.0, y: 12.0 }, to: Point { x: 100.0, y: 12.0 } }
  expect inner.from.y == 4.0 and west.from == Point { x: 100.0, y: -4.0 }
}

test "a second road between two junctions doesn't hide the first" {
  var book = village_book()
  alley = book.add_segment(Segment { name: "Alley", from: mill, to: yard, length: 2 })
  expect Layout(book.roads, 0.5).center_line(alley, :forward).from.y == 28.0
}

test "plowing a lane that isn't there doesn't paint over one that is" {
  layout = Layout(village_book().roads, 0.5)
  expect layout.step_line(plow(main_street, :backward, lane: 2)).from.y == -12.0
}
