import ./units { Miles }

fn add_corner(edit roads: Roads, name: Str) -> JunctionId {
  roads.add_junction(Junction { name, place: Place { x: 0, y: 0 } })
}

test "a segment needs two different junctions that exist, and a lane" {
  var roads = Roads {}
  (from, to) = (add_corner(edit roads, "Ash"), add_corner(edit roads, "Birch"))
  road = Segment { name: "Mill Road", from, to, length: 1.5 }

  expect roads.add_segment(Segment { ..road, to: from }) fails Refusal.same_ends
  expect roads.add_segment(Segment { ..road, to: JunctionId(99) }) fails Refusal.missing
  expect roads.add_segment(Segment {
    ..road,
    forward_lanes: 0,
    backward_lanes: 0,
  }) fails Refusal.no_lanes

  expect roads.segments.is_empty()

  id = roads.add_segment(road)
  expect roads.segments[id].start(:backward) == to and roads.segments[id].end(:backward) == from
}

test "a junction can't be removed while a road meets it" {
  var roads = Roads {}
  (from, to) = (add_corner(edit roads, "Ash"), add_corner(edit roads, "Birch"))
  lonely = add_corner(edit roads, "Cedar")
  _ = roads.add_segment(Segment { name: "Mill Road", from, to, length: 1.5 })

  expect roads.remove_junction(to) fails Refusal.junction_has_road("Mill Road")
  roads.remove_junction(lonely)
  expect roads.junctions.keys() == [from, to]
}

test "a split's junction is drawn within a hundredth of a mile of its rounded place" (
  east: i8,
  south: i8,
  near: u8,
  far: u8,
) {
  var roads = Roads {}
  (part, whole) = (Int(near) + 1, Int(near) + Int(far) + 2)
  from = add_corner(edit roads, "Ash")
  to = roads.add_junction(Junction { name: "Birch", place: Place { x: east, y: south } })
  id = roads.add_segment(Segment { name: "Mill Road", from, to, length: Miles.units(whole) })
  _ = roads.split(id, Miles.units(part), "Cedar")

  place = roads.junctions[roads.segments[id].to].place
  expect (place.x - Int(east) * part / whole).abs() <= 1
  expect (place.y - Int(south) * part / whole).abs() <= 1
}

test "where the drawing can't settle it, a part that's a dot or a diagonal runs east and west" {
  (place, headings) = each<(Place, List<Heading>)>(
    (Place { x: 0, y: 1 }, [:eastbound, :southbound]),
    (Place { x: -100, y: -101 }, [:westbound, :northbound]),
  )
  var roads = Roads {}
  (from, to) =
    (add_corner(edit roads, "Ash"), roads.add_junction(Junction { name: "Birch", place }))
  near = roads.add_segment(Segment { name: "Mill Road", from, to, length: 2 })
  far = roads.split(near, 1, "Cedar")
  expect [roads.heading(near, :forward), roads.heading(far, :forward)] == headings
}
