// What's wrong with a route, in a dispatcher's words.
import ./rules/book { Book }
import ./rules/continuity { Fault }
import ./rules/gaps
import ./rules/roads { Roads, SegmentId }
import ./rules/route { Route, Step }
import ./rules/salt
import ./words

pub const no_truck = "No truck is assigned, so it clears nothing."

pub fn of_route(book: Book, route: Route) -> List<Text> {
  var found = List<Text>()
  if route.truck is none { found.push(no_truck) }
  bridges = bridges_to_avoid(book, route)
  for (position, fault) in continuity.faults(book.roads, route) {
    report = describe(book.roads, route.steps[position], fault, bridges.get(position) else [])
    found.push("Step {position + 1}: {report}")
  }

  if salt_warning(book, route) is some(warning) { found.push(warning) }
  found
}

pub fn salt_warning(book: Book, route: Route) -> Text? {
  short = try shortage(book, route)
  road = book.roads.segments[route.steps[short.position].segment].name
  "Salt runs out at mile {short.mile} of {route.length(book.roads)}, on {road}."
}

// Where the route's own truck runs out of salt.
pub fn shortage(book: Book, route: Route) -> salt.Shortage? {
  salt.first_shortage(book.roads, route, try book.truck_on(route))
}

pub fn describe(roads: Roads, step: Step, fault: Fault, weak_bridges: [SegmentId]) -> Text {
  road = roads.segments[step.segment].name
  way = words.heading(roads, step.segment, step.direction)
  match fault {
    :gap(from, to) =>
      "There's a gap from {roads.junctions[from].name} to {roads.junctions[to].name}."
        + bridge_warnings(roads, weak_bridges)
    :wrong_way => "{road} is one-way, and can't be driven {way}."
    :no_such_lane => "{road} has no such lane {way}."
  }
}

// The bridges that the route's own truck mustn't cross in the gap before each step.
pub fn bridges_to_avoid(book: Book, route: Route) -> Map<Size, List<SegmentId>> {
  gaps.bridges_to_avoid(book.roads, route, book.loaded_truck_on(route) else return Map())
}

// Both parts of a split segment have its name and its limit, and one warning does for them.
fn bridge_warnings(roads: Roads, bridges: [SegmentId]) -> Text {
  names = Set.of(bridges.map(id => copy roads.segments[id].name))
  names.keys().map(name => " Don't cross the bridge on {name}.").join("")
}
