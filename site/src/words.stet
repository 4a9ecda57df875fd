// How the page writes the book's figures, and names its roads and lanes.
import ./rules/book { Book }
import ./rules/clock
import ./rules/coverage { Lane }
import ./rules/roads { Direction, Roads, SegmentId }
import ./rules/route { Route }
import ./rules/truck { LoadedTruck }
import ./rules/units { Miles, Pounds, Tons }

pub fn miles(length: Miles) -> Text { "{length} mi" }

// Salt is rounded up, so a route that needs more than its hopper holds never looks as if it fits.
pub fn pounds(salt: Pounds) -> Text { "{salt.units.ceil_div(100).with_commas()} lb" }

pub fn tons(weight: Tons) -> Text {
  if weight.units % 10 == 0 { "{weight.units / 10} t" } else { "{weight} t" }
}

pub fn time(book: Book, route: Route) -> Text { "{clock.minutes_for(book, route)} min" }

pub fn speeds(route: Route) -> Text {
  "It plows at {route.plowing_speed} mph, and drives at {route.driving_speed} mph."
}

pub fn heap(route: Route) -> Text {
  "Take on a heap of {tons(route.heap)} above a full hopper, at the start and at each refill."
}

pub fn capitalized(word: Str) -> Text { word[..1].upper_ascii() + word[1..] }

pub fn load(truck: LoadedTruck) -> Text {
  whole = "{tons(truck.weight())} loaded, with {pounds(truck.salt())} of salt"
  if truck.heap == 0 {
    whole
  } else {
    "{whole} (hopper {tons(truck.hopper)}, heap {tons(truck.heap)})"
  }
}

pub fn ends(roads: Roads, id: SegmentId, direction: Direction = :forward) -> Text {
  segment = roads.segments[id]
  "{roads.junctions[segment.start(direction)].name} to {roads.junctions[segment.end(direction)].name}"
}

// Several segments usually share a road's name, so their ends tell them apart.
pub fn segment(roads: Roads, id: SegmentId, direction: Direction = :forward) -> Text {
  "{roads.segments[id].name}, {ends(roads, id, direction: direction)}"
}

pub fn heading(roads: Roads, id: SegmentId, direction: Direction) -> Text {
  roads.heading(id, direction).name
}

// A lane's number is only given if there are others beside it.
pub fn lane(roads: Roads, lane: Lane) -> Text {
  way = heading(roads, lane.segment, lane.direction)
  if roads.segments[lane.segment].lane_count(lane.direction) > 1 {
    "{way} lane {lane.number}"
  } else {
    way
  }
}

// Why an uncovered lane doesn't get cleared.
pub fn cause(book: Book, lane: Lane) -> Text {
  match coverage.cause_of(book, lane) {
    :no_truck(route) => "{book.routes[route].name} has no truck"
    :blade_up(route) => "{book.routes[route].name} drives by, blade up"
    :no_route => "No route plows it"
  }
}

expect pounds(2000.01) == "2,001 lb"
expect tons(20) == "20 t" and tons(20.5) == "20.5 t"
