// How much salt a route takes, and where a hopper runs out. A truck leaves full, spreads salt only
// while its blade is down, and fills up whenever it sets off from a junction with a salt shed.
// Each time, it takes on the route's heap too.
import ./book { Book }
import ./roads { Roads }
import ./route { Route, RouteId, Step, total_length, total_plowed }
import ./truck { Truck }
import ./units { Miles, Pounds, pounds_in }

pub fn for_step(roads: Roads, route: Route, step: Step) -> Pounds {
  claim result.units == spread(roads, route, step)

  Pounds.units(step.plowed_length(roads).units * route.salt_rate)
}

pub fn total(roads: Roads, route: Route) -> Pounds {
  claim result.units == total_plowed(roads, route.steps) * route.salt_rate

  Pounds.units(route.steps.sum(step => for_step(roads, route, step).units))
}

// A route that has no truck yet still counts, since it will need its salt.
pub fn for_all_routes(book: Book) -> Pounds {
  claim result.units
    == book.routes.values().sum(route => total_plowed(book.roads, route.steps) * route.salt_rate)

  Pounds.units(book.routes.values().sum(route => total(book.roads, route).units))
}

pub fn refills_before(roads: Roads, step: Step) -> Bool {
  claim result == leaves_shed(roads, step)

  roads.junctions[step.start(roads)].has_salt_shed
}

// For each step, how much has been spread by its end since the hopper was last full.
pub fn used_since_refill(roads: Roads, route: Route) -> List<Pounds> {
  claim result.size == route.steps.size
  claim every at in 0..result.size { result[at].units == missing_after(roads, route, at + 1) }

  var amounts = List<Pounds>(), used: Pounds = 0
  for at, step in route.steps {
    invariant amounts.size == at and used.units == missing_after(roads, route, at)

    if refills_before(roads, step) { used = 0 }
    used += for_step(roads, route, step)
    amounts.push(used)
  }

  amounts
}

// The least that a hopper and the heap have to come to, to finish the route.
pub fn load_needed(roads: Roads, route: Route) -> Pounds {
  claim is_enough(roads, route, result.units)
  claim result == 0 or not is_enough(roads, route, result.units - 1)

  used_since_refill(roads, route).max() else 0
}

// The least that a hopper has to hold. It's 0 if the heap alone is enough.
pub fn hopper_needed(roads: Roads, route: Route) -> Pounds {
  claim result >= 0 and is_enough(roads, route, result.units + heaped(route))
  claim result == 0 or not is_enough(roads, route, result.units + heaped(route) - 1)

  max(load_needed(roads, route) - pounds_in(route.heap), 0)
}

// The hopper is empty partway through the step at `position`, and `mile` miles into the route.
pub data Shortage { position: Size, mile: Miles }

// A hopper that empties just as it gets to a shed, or to the end, hasn't run out.
pub fn first_shortage(roads: Roads, route: Route, truck: Truck) -> Shortage? {
  claim (result is none) == lasts(roads, route, truck)
  claim if result is some(shortage) { runs_out_at(roads, route, truck, shortage) }

  capacity = truck.loaded(route.heap).salt()
  used = used_since_refill(roads, route)
  position = try used.find_where(amount => amount > capacity)

  unsalted = (used[position] - capacity).units.ceil_div(route.salt_rate)
  Shortage { position, mile: route.miles_before(roads, position + 1) - Miles.units(unsalted) }
}

pub spec fn lasts(roads: Roads, route: Route, truck: Truck) -> Bool {
  is_enough(roads, route, full_load(route, truck))
}

// The salt lasts up to that step and that mile, and not for another hundredth of a mile.
pub spec fn runs_out_at(roads: Roads, route: Route, truck: Truck, shortage: Shortage) -> Bool {
  position = shortage.position
  if position >= route.steps.size { return false }

  lacking = missing_after(roads, route, position + 1) - full_load(route, truck)
  unsalted = total_length(roads, route.steps[..position + 1]) - shortage.mile.units
  lacking > 0
    and (unsalted - 1) * route.salt_rate < lacking <= unsalted * route.salt_rate
    and every at in 0..position {
      missing_after(roads, route, at + 1) <= full_load(route, truck)
    }
}

// No stretch between refills takes more than `load`.
spec fn is_enough(roads: Roads, route: Route, load: Int) -> Bool {
  every at in 0..route.steps.size { missing_after(roads, route, at + 1) <= load }
}

// A tenth of a ton is 20,000 hundredths of a pound.
spec fn full_load(route: Route, truck: Truck) -> Int { truck.hopper.units * 20_000 + heaped(route) }

spec fn heaped(route: Route) -> Int { route.heap.units * 20_000 }

// What a bottomless hopper would be missing after `count` steps, in hundredths of a pound.
pub spec fn missing_after(roads: Roads, route: Route, count: Int) -> Int {
  if count <= 0 or count > route.steps.size { return 0 }

  step = route.steps[count - 1]
  before = if leaves_shed(roads, step) { 0 } else { missing_after(roads, route, count - 1) }
  before + spread(roads, route, step)
}

spec fn spread(roads: Roads, route: Route, step: Step) -> Int {
  segment = roads.segments.get(step.segment) else return 0
  if step.blade is :down(_) { segment.length.units * route.salt_rate } else { 0 }
}

pub spec fn leaves_shed(roads: Roads, step: Step) -> Bool {
  segment = roads.segments.get(step.segment) else return false
  junction = roads.junctions.get(if step.direction == :forward { segment.from } else { segment.to })
    else return false
  junction.has_salt_shed
}

// The harm: a route is never said to have enough salt on the strength of a load that one of its
// bridges wouldn't bear.
pub proof fn enough_salt_breaks_no_bridge(book: Book, id: RouteId, step: Step, truck: Truck) {
  require book.routes.get(id) is some(it) and it.steps.has(step) and book.truck_on(it) == truck

  spec route = book.routes[id]
  claim if first_shortage(book.roads, route, truck) returns shortage
      and shortage is none
      and load_needed(book.roads, route) returns load
      and book.roads.segments[step.segment].bridge_limit is some(limit) {
    truck.empty_weight.units * 20_000 + load.units <= limit.units * 20_000
  }
}
