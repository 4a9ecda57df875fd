// The sample county after a bad year. The sample's figures are round and its roads are the same
// both ways, which would hide a view that showed the wrong one. This has every kind of finding.
import ./rules/book { Book }
import ./rules/roads { JunctionId, Segment, SegmentId }
import ./rules/route { Route, RouteId }
import ./rules/truck { Truck, TruckId }
import ./rules/village { drive, plow }
import ./sample

pub fn junction_named(book: Book, name: Str) -> JunctionId {
  book.roads.junctions.keys().first_where(id => book.roads.junctions[id].name == name)
    else panic("no such junction")
}

pub fn truck_named(book: Book, name: Str) -> TruckId {
  book.trucks.keys().first_where(id => book.trucks[id].name == name) else panic("no such truck")
}

pub fn route_named(book: Book, name: Str) -> RouteId {
  book.routes.keys().first_where(id => book.routes[id].name == name) else panic("no such route")
}

pub fn segment_between(book: Book, from: Str, to: Str) -> SegmentId {
  for id, segment in book.roads.segments {
    if segment.from == junction_named(book, from) and segment.to == junction_named(book, to) {
      return id
    }
  }

  panic("no such segment")
}

pub fn rough_county() -> Book {
  var book = sample.tamarack_county()
  rebuild(edit book, "County Yard", "Courthouse", it => Segment {
    ..it,
    forward_lanes: 3,
    backward_lanes: 1,
  })

  rebuild(edit book, "High School", "South Fork", it => Segment { ..it, backward_lanes: 0 })
  rebuild(edit book, "Loon Lake", "Eastport", it => Segment {
    ..it,
    length: 4.17,
    bridge_limit: 22.5,
  })

  _ = book.split(segment_between(book, "Pine Hollow", "North Gate"), 1.23, "Summit")

  book.retire(truck_named(book, "Truck 7"), none)
  book.update_truck(truck_named(book, "Truck 11"), "Truck 11", 19, 2.1)
  north_ridge = route_named(book, "North Ridge")
  book.update_route(north_ridge, Route { ..copy book.routes[north_ridge], heap: 0.7 })
  pickup = book.add_truck(Truck { name: "Pickup", empty_weight: 3.3, hopper: 0.4 })
  (swamp, school) = (
    segment_between(book, "Old Mill", "Cedar Swamp"),
    segment_between(book, "Old Mill", "High School"),
  )
  _ = book.add_route(Route {
    name: "Bog Run",
    start: junction_named(book, "Cedar Swamp"),
    color: :pink,
    salt_rate: 333,
    plowing_speed: 13,
    driving_speed: 41,
    truck: pickup,
    steps: [plow(swamp, :backward), drive(school, :forward)],
  })

  book
}

fn rebuild(edit book: Book, from: Str, to: Str, make: fn(Segment) -> Segment) {
  id = segment_between(book, from, to)
  book.update_segment(id, make(book.roads.segments[id]))
}
