fn add_corner(edit roads: Roads, name: Str) -> JunctionId {
  roads.add_junction(Junction { name, place: Place { x: 0, y: 0 } })
}

test "a segment needs two different junctions that exist, and a lane" {
  var roads = Roads {}
  (from, to) = (add_corner(edit roads, "Ash"), add_corner(edit roads, "Birch"))
  road = Segment { name: "Mill Road", from, to, length: 1.5 }

  expect roads.add_segment(Segment { ..road, to: from }) fails Refusal.same_ends
  expect roads.add_segment(Segment { ..road, to: JunctionId(99) }) fails Refusal.missing
  expect roads.add_segment(Segment {
    ..road,
    forward_lanes: 0,
    backward_lanes: 0,
  }) fails Refusal.no_lanes

  expect roads.segments.is_empty()

  id = roads.add_segment(road)
  expect roads.segments[id].start(:backward) == to and roads.segments[id].end(:backward) == from
}

test "a junction can't be removed while a road meets it" {
  var roads = Roads {}
  (from, to) = (add_corner(edit roads, "Ash"), add_corner(edit roads, "Birch"))
  lonely = add_corner(edit roads, "Cedar")
  _ = roads.add_segment(Segment { name: "Mill Road", from, to, length: 1.5 })

  expect roads.remove_junction(to) fails Refusal.junction_has_road("Mill Road")
  roads.remove_junction(lonely)
  expect roads.junctions.keys() == [from, to]
}
