// A book whose one route has a gap over a bridge.
// - Mill Road, Creek Road and Farm Lane run in a row, from Yard to Mill, Farm and Orchard.
// - The route, Valley, plows Mill Road and Farm Lane, and leaves out Creek Road's 20-ton bridge.
// - Light has the route, and weighs 20 tons loaded. Heavy is a spare, and weighs 20.1.
import ./book { Book }
import ./roads { Junction, JunctionId, Place, Segment, SegmentId }
import ./route { Route, RouteId }
import ./timing { Timing }
import ./truck { Truck, TruckId }
import ./village { plow }

pub const yard = JunctionId(1)
pub const mill = JunctionId(2)
pub const farm = JunctionId(3)
pub const orchard = JunctionId(4)
pub const mill_road = SegmentId(5)
pub const creek_road = SegmentId(6)
pub const farm_lane = SegmentId(7)
pub const long_way = SegmentId(8)
pub const light = TruckId(1)
pub const heavy = TruckId(2)
pub const valley = RouteId(3)

pub fn valley_book() -> Book {
  var book = Book()
  for at, name in ["Yard", "Mill", "Farm", "Orchard"] {
    _ = book.add_junction(Junction {
      name,
      place: Place { x: at * 100, y: 0 },
      has_salt_shed: at == 0,
    })
  }

  for segment in [
    Segment { name: "Mill Road", from: yard, to: mill, length: 1 },
    Segment { name: "Creek Road", from: mill, to: farm, length: 1, bridge_limit: 20 },
    Segment { name: "Farm Lane", from: farm, to: orchard, length: 1 },
  ] {
    _ = book.add_segment(segment)
  }

  _ = book.add_truck(Truck { name: "Light", empty_weight: 15, hopper: 5 })
  _ = book.add_truck(Truck { name: "Heavy", empty_weight: 15.1, hopper: 5 })
  steps = [plow(mill_road, :forward), plow(farm_lane, :forward)]
  _ = book.add_route(Route { name: "Valley", start: yard, truck: light, steps })
  book
}

// With a 3-mile way around the bridge, a local target of 8, and speeds of 20 and 30 mph.
pub fn timed_valley() -> Book {
  var book = valley_book()
  _ = book.add_segment(Segment { name: "Long Way", from: mill, to: farm, length: 3 })
  book.set_timing(Timing { local: 8 })
  book.update_route(valley, Route {
    ..copy book.routes[valley],
    plowing_speed: 20,
    driving_speed: 30,
  })

  book
}
