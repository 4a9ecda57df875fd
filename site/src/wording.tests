// What the page should say of the rules' answers. It's written apart from words.stet and
// problems.stet, so that a slip in those shows up as a difference.
import ./rules/book { Book }
import ./rules/clock
import ./rules/continuity { Fault }
import ./rules/coverage { Lane }
import ./rules/gaps
import ./rules/planning
import ./rules/roads { Direction, Junction, SegmentId }
import ./rules/route { Route, Step }
import ./rules/salt
import ./rules/truck { Truck }
import ./rules/units { Pounds, Tons }

pub fn pounds(amount: Pounds) -> Text { "{((amount.units + 99) / 100).with_commas()} lb" }

pub fn tons(weight: Tons) -> Text { "{weight} t".replace(".0 ", " ") }

pub fn load(route: Route, truck: Truck) -> Text {
  carried = truck.hopper + route.heap
  parts: Text = if route.heap > 0 {
    " (hopper {tons(truck.hopper)}, heap {tons(route.heap)})"
  } else {
    ""
  }

  "{tons(truck.empty_weight + carried)} loaded, with {(carried.units * 200).with_commas()} lb of salt{parts}"
}

// One direction of a segment.
pub data Way { road: Text, from: Junction, to: Junction, lanes: Int, heading: Text }

pub fn way(book: Book, id: SegmentId, direction: Direction) -> Way {
  road = book.roads.segments[id]
  (from, to) = (book.roads.junctions[road.from], book.roads.junctions[road.to])
  (east, south) = (to.place.x - from.place.x, to.place.y - from.place.y)
  (there, back) = match (south.abs() > east.abs(), east < 0, south < 0) {
    (false, false, _) => ("eastbound", "westbound")
    (false, true, _) => ("westbound", "eastbound")
    (true, _, false) => ("southbound", "northbound")
    (true, _, true) => ("northbound", "southbound")
  }

  match direction {
    :forward => Way { road: road.name, from, to, lanes: road.forward_lanes, heading: there }
    :backward => Way {
      road: road.name,
      from: to,
      to: from,
      lanes: road.backward_lanes,
      heading: back,
    }
  }
}

pub fn Way.ends(self) -> Text { "{@from.name} to {@to.name}" }

pub fn Way.lane(self, number: Int) -> Text {
  if @lanes == 1 { @heading } else { "{@heading} lane {number}" }
}

pub fn cause(book: Book, lane: Lane) -> Text {
  match coverage.cause_of(book, lane) {
    :no_truck(id) => "{book.routes[id].name} has no truck"
    :blade_up(id) => "{book.routes[id].name} drives by, blade up"
    :no_route => "No route plows it"
  }
}

pub fn fault(book: Book, route: Route, at: Size, kind: Fault) -> Text {
  step = route.steps[at]
  along = way(book, step.segment, step.direction)
  match kind {
    :gap(from, to) => {
      var report =
        "There's a gap from {book.roads.junctions[from].name} to {book.roads.junctions[to].name}."
      truck = book.trucks[route.truck else return report]
      for id in gaps.bridges_to_avoid(book.roads, route, truck.loaded(route.heap)).get(at) else [] {
        warning = " Don't cross the bridge on {book.roads.segments[id].name}."
        if not report.contains(warning) { report += warning }
      }

      report
    }
    :wrong_way => "{along.road} is one-way, and can't be driven {along.heading}."
    :no_such_lane => "{along.road} has no such lane {along.heading}."
  }
}

// The way that Close the gap would take to the step at `at`. It's empty if there's no gap there.
pub fn crossing(book: Book, route: Route, at: Size) -> List<Text> {
  from = continuity.junction_after(book.roads, route, at)
  to = route.steps[at].start(book.roads)
  if from == to { return [] }

  steps = planning.way_to(book, route, at, to) catch _ {
    ends = "{book.roads.junctions[from].name} to {book.roads.junctions[to].name}"
    return ["Before step {at + 1}, there's no way across the gap from {ends}."]
  }

  turns =
    steps.map(it => way(book, it.segment, it.direction)).map(it => "{it.road} to {it.to.name}")
  ["Before step {at + 1}, drive across the gap: {turns.join(", then ")}."]
}

pub fn shortage(book: Book, route: Route) -> salt.Shortage? {
  salt.first_shortage(book.roads, route, book.trucks[try route.truck])
}

// It's empty if the salt lasts.
pub fn salt_warning(book: Book, route: Route) -> List<Text> {
  short = shortage(book, route) else return []
  road = book.roads.segments[route.steps[short.position].segment]
  ["Salt runs out at mile {short.mile} of {route.length(book.roads)}, on {road.name}."]
}

pub fn problems(book: Book, route: Route) -> List<Text> {
  var found = continuity.faults(book.roads, route)
    .map(((at, kind)) => "Step {at + 1}: {fault(book, route, at, kind)}")
  if route.truck is none {
    found.insert(0, "No truck is assigned, so it clears nothing.")
  }

  found + salt_warning(book, route)
}

pub fn truck_name(book: Book, route: Route) -> Text {
  if route.truck is some(id) { book.trucks[id].name } else { "No truck" }
}

pub fn time(book: Book, route: Route) -> Text {
  "{clock.legs(book, route).map(leg => leg.minute).max() else 0} min"
}

pub fn speeds(route: Route) -> Text {
  "It plows at {route.plowing_speed} mph, and drives at {route.driving_speed} mph."
}

// It's empty if the route has no heap.
pub fn heap(route: Route) -> List<Text> {
  if route.heap == 0 { return [] }
  ["Take on a heap of {tons(route.heap)} above a full hopper, at the start and at each refill."]
}

pub fn card(book: Book, route: Route) -> Text {
  figures = "{route.length(book.roads)} mi · {time(book, route)} · {pounds(salt.total(book.roads, route))} of salt"
  (["{route.name} {truck_name(book, route)} · {figures}"] + problems(book, route)).join(" ")
}

pub fn oldest_first(book: Book) -> List<Route> {
  book.routes.keys().sorted().map(id => book.routes[id])
}
