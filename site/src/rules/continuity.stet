// Whether a driver could follow a route as it's written. The book keeps a route that has faults,
// since any route has some while it's being revised.
import ./roads { JunctionId, Roads }
import ./route { Route }

pub type Fault = gap(from: JunctionId, to: JunctionId) | wrong_way | no_such_lane

// Where the truck is once it has taken `count` steps.
pub fn junction_after(roads: Roads, route: Route, count: Size) -> JunctionId {
  if count == 0 { route.start } else { route.steps[count - 1].end(roads) }
}

pub fn last_junction(roads: Roads, route: Route) -> JunctionId {
  junction_after(roads, route, route.steps.size)
}

// `position` is that of the step after the gap.
pub data Gap { position: Size, from: JunctionId, to: JunctionId }

// The gap before the step at this position, if that step doesn't begin where the truck is.
pub fn gap_at(roads: Roads, route: Route, position: Size) -> Gap? {
  (from, to) = (junction_after(roads, route, position), route.steps[position].start(roads))
  if from == to { none } else { Gap { position, from, to } }
}

// What's wrong with the step at this position.
pub fn faults_at(roads: Roads, route: Route, at: Size) -> List<Fault> {
  claim result.is_empty() == is_drivable(roads, route, at)
  claim every fault: Fault { result.has(fault) == has_fault(roads, route, at, fault) }
  claim result.all_distinct(fault => fault)

  step = route.steps[at]
  lane_count = roads.segments[step.segment].lane_count(step.direction)

  var found = List<Fault>()
  if gap_at(roads, route, at) is some(gap) { found.push(:gap(gap.from, gap.to)) }
  if lane_count == 0 {
    found.push(:wrong_way)
  } else if step.blade is :down(lane) and lane > lane_count {
    found.push(:no_such_lane)
  }

  found
}

// Every fault in the route, with the position of its step.
pub fn faults(roads: Roads, route: Route) -> List<(Size, Fault)> {
  claim result.is_empty() == every at in 0..route.steps.size { is_drivable(roads, route, at) }
  claim every at: Size {
    every fault: Fault {
      result.has((at, fault)) == has_fault(roads, route, at, fault)
    }
  }

  // None is listed twice, and they're in the order of their steps.
  claim result.all_distinct(it => it)
  claim every i in 1..result.size { result[i - 1].0 <= result[i].0 }

  var found = List<(Size, Fault)>()
  for at in 0..route.steps.size {
    invariant every it in found { it.0 < at and has_fault(roads, route, it.0, it.1) }
    invariant every done in 0..at {
      every fault: Fault {
        if has_fault(roads, route, done, fault) { found.has((done, fault)) }
      }
    }

    found.append(faults_at(roads, route, at).map(fault => (at, fault)))
  }

  found
}

pub spec fn has_fault(roads: Roads, route: Route, at: Int, fault: Fault) -> Bool {
  step = route.steps.get(at) else return false
  road = roads.segments.get(step.segment) else return false
  (departure, lane_count) = match step.direction {
    :forward => (road.from, road.forward_lanes)
    :backward => (road.to, road.backward_lanes)
  }

  match fault {
    :gap(from, to) => stands_at(roads, route, at, from) and to == departure and from != to
    :wrong_way => lane_count == 0
    :no_such_lane => step.blade is :down(lane) and 0 < lane_count < lane
  }
}

// The truck is at this junction when the step at `at` is next.
spec fn stands_at(roads: Roads, route: Route, at: Int, junction: JunctionId) -> Bool {
  last = route.steps.get(at - 1) else return junction == route.start
  road = roads.segments.get(last.segment) else return false
  junction == if last.direction == :forward { road.to } else { road.from }
}

// The step begins where the truck is, and uses a lane that exists in its direction.
spec fn is_drivable(roads: Roads, route: Route, at: Int) -> Bool {
  step = route.steps.get(at) else return false
  road = roads.segments.get(step.segment) else return false
  lane_count = if step.direction == :forward { road.forward_lanes } else { road.backward_lanes }
  if lane_count < if step.blade is :down(lane) { lane } else { 1 } { return false }

  departure = if step.direction == :forward { road.from } else { road.to }
  if at == 0 { return departure == route.start }

  last = route.steps[at - 1]
  last_road = roads.segments.get(last.segment) else return false
  departure == if last.direction == :forward { last_road.to } else { last_road.from }
}
