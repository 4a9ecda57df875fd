// What's wrong with a route, in a dispatcher's words.
import ./rules/book { Book }
import ./rules/continuity { Fault }
import ./rules/roads { Roads }
import ./rules/route { Route, Step }
import ./rules/salt
import ./words

pub fn of_route(book: Book, route: Route) -> List<Text> {
  var found = List<Text>()
  if route.truck is none { found.push("No truck is assigned, so it clears nothing.") }
  for (position, fault) in continuity.faults(book.roads, route) {
    found.push("Step {position + 1}: {describe(book.roads, route.steps[position], fault)}")
  }

  if shortage(book, route) is some(short) {
    road = book.roads.segments[route.steps[short.position].segment].name
    found.push("Salt runs out at mile {short.mile} of {route.length(book.roads)}, on {road}.")
  }

  found
}

// Where the route's own truck runs out of salt.
pub fn shortage(book: Book, route: Route) -> salt.Shortage? {
  salt.first_shortage(book.roads, route, book.trucks[try route.truck])
}

pub fn describe(roads: Roads, step: Step, fault: Fault) -> Text {
  road = roads.segments[step.segment].name
  way = words.heading(roads, step.segment, step.direction)
  match fault {
    :gap(from, to) =>
      "There's a gap from {roads.junctions[from].name} to {roads.junctions[to].name}."
    :wrong_way => "{road} is one-way, and can't be driven {way}."
    :no_such_lane => "{road} has no such lane {way}."
  }
}
