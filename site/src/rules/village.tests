// A small book that the tests share, whose figures are easy to work out by hand.
// - Main Street runs 2 miles east from Yard to Mill, with two lanes east and one west.
// - River Road runs 3 miles south from Mill to Farm, over a 20-ton bridge.
// - Hill Road runs 7 miles from Yard to Farm.
import ./book { Book }
import ./roads { Direction, Junction, JunctionId, Place, Segment, SegmentId }
import ./route { LaneNumber, Route, RouteId, Step }
import ./truck { Truck, TruckId }

pub const yard = JunctionId(1)
pub const mill = JunctionId(2)
pub const farm = JunctionId(3)
pub const main_street = SegmentId(4)
pub const river_road = SegmentId(5)
pub const hill_road = SegmentId(6)
pub const heavy = TruckId(1)
pub const medium = TruckId(2)
pub const light = TruckId(3)

pub fn village_book() -> Book {
  var book = Book()
  for junction in [
    Junction { name: "Yard", place: Place { x: 0, y: 0 }, has_salt_shed: true },
    Junction { name: "Mill", place: Place { x: 200, y: 0 } },
    Junction { name: "Farm", place: Place { x: 200, y: 300 } },
  ] {
    _ = book.add_junction(junction)
  }

  for segment in [
    Segment {
      name: "Main Street",
      from: yard,
      to: mill,
      length: 2,
      forward_lanes: 2,
      priority: :arterial,
    },
    Segment {
      name: "River Road",
      from: mill,
      to: farm,
      length: 3,
      bridge_limit: 20,
      priority: :emergency,
    },
    Segment { name: "Hill Road", from: yard, to: farm, length: 7 },
  ] {
    _ = book.add_segment(segment)
  }

  _ = book.add_truck(Truck { name: "Heavy", empty_weight: 15.1, hopper: 5 })
  _ = book.add_truck(Truck { name: "Medium", empty_weight: 17, hopper: 3 })
  _ = book.add_truck(Truck { name: "Light", empty_weight: 5, hopper: 1 })
  book
}

pub fn plow(segment: SegmentId, direction: Direction, lane: LaneNumber = 1) -> Step {
  Step { segment, direction, blade: :down(lane) }
}

pub fn drive(segment: SegmentId, direction: Direction) -> Step {
  Step { segment, direction, blade: :up }
}

// The village with one route, North, which starts at the yard.
pub fn village_with(steps: List<Step>, truck: TruckId?) -> (Book, RouteId) {
  var book = village_book()
  id = book.add_route(Route { name: "North", start: yard, truck, steps })
  (book, id)
}
