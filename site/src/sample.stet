// Tamarack County, the made-up book that a first visit opens. Last year's dispatcher left it with a
// gap, a route that runs out of salt and some uncovered lanes, so that there's something to mend.
import ./rules/book { Book }
import ./rules/roads {
  Direction, Junction, JunctionId, Place, Priority, Segment, LaneCount, SegmentId,
}
import ./rules/route { Blade, Color, Route, SaltRate, Step }
import ./rules/truck { Truck, TruckId }
import ./rules/units { Length, Weight }

table Spot  | label: Str      | x: Int | y: Int {
  yard      | "County Yard"   | 380    | 400
  birch     | "Birch Corners" | 30     | 60
  pine      | "Pine Hollow"   | 400    | 10
  gate      | "North Gate"    | 770    | 70
  quarry    | "Quarry"        | 1150   | 10
  westfield | "Westfield"     | -10    | 430
  court     | "Courthouse"    | 730    | 440
  hospital  | "Hospital"      | 1030   | 400
  eastport  | "Eastport"      | 1370   | 560
  farm      | "Miller Farm"   | 70     | 810
  mill      | "Old Mill"      | 400    | 780
  school    | "High School"   | 760    | 750
  lake      | "Loon Lake"     | 1090   | 860
  swamp     | "Cedar Swamp"   | 310    | 1050
  fork      | "South Fork"    | 720    | 1070
}

const segments: List<Segment> = [
  road("Highway 12", :westfield, :yard, 4.0, :arterial),
  road("Highway 12", :yard, :court, 3.6, :emergency, lanes: 2),
  road("Highway 12", :court, :hospital, 3.0, :emergency, lanes: 2),
  road("Highway 12", :hospital, :eastport, 3.8, :arterial),
  road("State Road 7", :gate, :court, 3.8, :arterial),
  road("State Road 7", :court, :school, 3.2, :arterial),
  road("State Road 7", :school, :fork, 3.2, :collector),
  road("Ridge Road", :birch, :pine, 3.8, :local),
  road("Ridge Road", :pine, :gate, 3.9, :collector),
  road("Ridge Road", :gate, :quarry, 4.0, :collector),
  road("Quarry Road", :quarry, :hospital, 4.2, :collector, bridge_limit: 28),
  road("Town Line Road", :birch, :westfield, 3.8, :local),
  road("Town Line Road", :westfield, :farm, 3.9, :local),
  road("Hollow Road", :pine, :yard, 4.0, :collector),
  road("Mill Road", :yard, :mill, 3.8, :collector),
  road("Creek Road", :farm, :mill, 3.4, :local, bridge_limit: 18),
  road("School Road", :mill, :school, 3.6, :collector),
  road("Lake Road", :school, :lake, 3.5, :local),
  road("Lake Road", :lake, :eastport, 4.1, :local, bridge_limit: 24),
  road("Swamp Lane", :mill, :swamp, 2.9, :local),
]

pub fn tamarack_county() -> Book {
  var book = Book()
  for spot in Spot.all {
    place = Place { x: spot.x, y: spot.y }
    _ = book.add_junction(Junction {
      name: spot.label,
      place,
      has_salt_shed: spot is :yard | :eastport,
    })
  }

  for segment in segments {
    _ = book.add_segment(segment) catch _ { panic("a sample road was refused") }
  }

  add_fleet(edit book) catch _ { panic("a sample route was refused") }
  book
}

fn add_fleet(edit book: Book) {
  crews = [
    (Truck { name: "Truck 11", empty_weight: 19, hopper: 10 }, highway()),
    (Truck { name: "Truck 14", empty_weight: 14, hopper: 6 }, north_ridge()),
    (Truck { name: "Truck 7", empty_weight: 11, hopper: 5.5 }, west_farms()),
    (Truck { name: "Truck 16", empty_weight: 15, hopper: 7 }, lakeside()),
  ]
  for (truck, route) in crews {
    id = book.add_truck(truck)
    _ = book.add_route(Route { ..route, truck: id })
  }

  _ = book.add_truck(Truck { name: "Truck 21", empty_weight: 18, hopper: 9 })
  _ = book.add_truck(Truck { name: "Truck 5", empty_weight: 10, hopper: 5 })
  _ = book.add_truck(Truck { name: "Truck 3", empty_weight: 7, hopper: 3 })
}

fn highway() -> Route {
  steps = along([:yard, :court, :hospital, :eastport, :hospital, :court, :yard, :westfield, :yard])
    + along([:yard, :court, :hospital], blade: :down(2))
    + along([:hospital, :court], blade: :up)
    + along([:court, :yard], blade: :down(2))
  from_yard("Highway", :blue, 400, steps)
}

fn north_ridge() -> Route {
  steps =
    along([:yard, :pine, :gate, :quarry, :hospital, :quarry, :gate, :court, :gate, :pine, :yard])
  from_yard("North Ridge", :purple, 400, steps)
}

fn west_farms() -> Route {
  steps =
    along([:yard, :mill, :farm, :westfield, :birch, :pine, :birch, :westfield, :farm, :mill, :yard])
  from_yard("West Farms", :green, 250, steps)
}

fn lakeside() -> Route {
  steps = along([:yard, :mill], blade: :up)
    + along([:mill, :school, :lake, :eastport, :lake, :school, :court])
    + along([:school, :fork, :school, :mill])
    + along([:mill, :yard], blade: :up)
  from_yard("Lakeside", :teal, 300, steps)
}

fn from_yard(name: Str, color: Color, salt_rate: SaltRate, take steps: List<Step>) -> Route {
  Route { name, start: Spot.yard.id(), color, salt_rate, steps }
}

// The book numbers its junctions, and then its segments, in the order that they're added above.
fn Spot.id(self) -> JunctionId { JunctionId(Int(self) + 1) }

fn segment_id(position: Size) -> SegmentId { SegmentId(Spot.all.size + position + 1) }

fn road(
  name: Str,
  from: Spot,
  to: Spot,
  length: Length,
  priority: Priority,
  lanes: LaneCount = 1,
  bridge_limit: Weight? = none,
) -> Segment {
  Segment {
    name,
    from: from.id(),
    to: to.id(),
    length,
    forward_lanes: lanes,
    backward_lanes: lanes,
    priority,
    bridge_limit,
  }
}

fn along(spots: [Spot], blade: Blade = :down(1)) -> List<Step> {
  List.filled_by(spots.size - 1, at => step_between(spots[at].id(), spots[at + 1].id(), blade))
}

fn step_between(from: JunctionId, to: JunctionId, blade: Blade) -> Step {
  at = segments.find_where(it => it.meets(from) and it.meets(to)) else panic("no such sample road")
  direction: Direction = if segments[at].from == from { :forward } else { :backward }
  Step { segment: segment_id(at), direction, blade }
}
