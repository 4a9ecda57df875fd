// Which lanes get cleared. Each lane in each direction counts separately.
import ./book { Book }
import ./roads { Direction, LaneCount, Roads, Segment, SegmentId }
import ./route { LaneNumber, RouteId, Step }
import ./splitting { Cut }
import ./units { Miles }

pub data Lane { segment: SegmentId, direction: Direction, number: LaneNumber }

pub fn Lane.plowing_step(self) -> Step {
  Step { segment: @segment, direction: @direction, blade: :down(@number) }
}

pub fn Lane.driving_step(self) -> Step {
  Step { segment: @segment, direction: @direction, blade: :up }
}

pub fn plowed_lane(step: Step) -> Lane? {
  :down(number) = step.blade else return none
  Lane { segment: step.segment, direction: step.direction, number }
}

pub fn lanes_of(id: SegmentId, segment: Segment) -> List<Lane> {
  claim every lane: Lane {
    result.has(lane) == (lane.segment == id and lane.number <= segment.lane_count(lane.direction))
  }

  claim result.all_distinct(lane => lane)
  claim result.size == segment.forward_lanes + segment.backward_lanes

  lanes_going(id, :forward, segment.forward_lanes)
    + lanes_going(id, :backward, segment.backward_lanes)
}

fn lanes_going(segment: SegmentId, direction: Direction, count: LaneCount) -> List<Lane> {
  claim every lane: Lane {
    result.has(lane)
      == (lane.segment == segment and lane.direction == direction and lane.number <= count)
  }

  claim result.all_distinct(lane => lane) and result.size == count

  var lanes = List<Lane>()
  for number in 1..=count { lanes.push(Lane { segment, direction, number }) }
  lanes
}

pub fn all_lanes(roads: Roads) -> List<Lane> {
  claim every lane: Lane { result.has(lane) == is_real(roads, lane) }
  claim result.all_distinct(lane => lane)
  claim length_of(roads, result) == county_length(roads)

  var lanes = List<Lane>()
  for id, segment in roads.segments {
    invariant every lane: Lane {
      lanes.has(lane) == (is_real(roads, lane) and not _rest.has(lane.segment))
    }

    added = lanes_of(id, segment)
    proof side_by_side(roads, added, id)
    lanes.append(added)
  }

  lanes
}

// A route with no truck clears nothing.
fn cleared_lanes(book: Book) -> Set<Lane> {
  claim every lane: Lane { result.has(lane) == is_cleared(book, lane) }

  var cleared = Set<Lane>()
  for _, route in book.routes {
    if route.truck is not none { mark_plowed(edit cleared, route.steps) }
  }

  cleared
}

fn mark_plowed(edit cleared: Set<Lane>, steps: [Step]) {
  claim every lane: Lane {
    cleared.has(lane) == ((old cleared).has(lane) or plows(steps, lane))
  }

  for step in steps {
    if plowed_lane(step) is some(lane) { cleared.add(lane) }
  }
}

// The lanes that nobody clears, with the most urgent first.
pub fn uncovered_lanes(book: Book) -> List<Lane> {
  claim every lane: Lane {
    result.has(lane) == (is_real(book.roads, lane) and not is_cleared(book, lane))
  }

  claim result.all_distinct(lane => lane)
  claim length_of(book.roads, result) <= county_length(book.roads)
  claim every i in 1..result.size {
    rank(book.roads, result[i - 1]) <= rank(book.roads, result[i])
  }

  cleared = cleared_lanes(book)
  uncovered = all_lanes(book.roads).filter(lane => not cleared.has(lane))
  uncovered.sorted_by(lane => Int(book.roads.segments[lane.segment].priority))
}

pub fn lane_miles(roads: Roads, lanes: [Lane]) -> Miles {
  claim result.units == length_of(roads, lanes)

  Miles.units(lanes.sum(lane => roads.segments[lane.segment].length.units))
}

// The share of the county's lane-miles that get cleared. It's rounded down, so that 100 means all.
pub fn percent_cleared(book: Book) -> Int? {
  spec whole = county_length(book.roads)
  claim (result is none) == book.roads.segments.is_empty()
  claim if result is some(percent) and uncovered_lanes(book) returns missed {
    percent * whole <= (whole - length_of(book.roads, missed)) * 100 < (percent + 1) * whole
  }

  // However short a missed lane is, the county isn't called 100% clear.
  claim if result == 100 {
    every lane: Lane {
      if is_real(book.roads, lane) { is_cleared(book, lane) }
    }
  }

  total = lane_miles(book.roads, all_lanes(book.roads)).units
  if total == 0 { return none }
  cleared = total - lane_miles(book.roads, uncovered_lanes(book)).units
  cleared * 100 / total
}

// Why a lane is uncovered.
pub type Cause = no_truck(RouteId) | blade_up(RouteId) | no_route

pub fn cause_of(book: Book, lane: Lane) -> Cause {
  claim if not is_cleared(book, lane) { is_true_cause(book, lane, result) }

  for id, route in book.routes {
    if route.steps.has(lane.plowing_step()) { return :no_truck(id) }
  }

  for id, route in book.routes {
    if route.steps.has(lane.driving_step()) { return :blade_up(id) }
  }

  :no_route
}

pub spec fn is_real(roads: Roads, lane: Lane) -> Bool {
  segment = roads.segments.get(lane.segment) else return false
  lane.number
    <= if lane.direction == :forward { segment.forward_lanes } else { segment.backward_lanes }
}

// Some truck goes along that segment, in that direction, with its blade down in that very lane.
pub spec fn is_cleared(book: Book, lane: Lane) -> Bool {
  any _, route in book.routes { route.truck is not none and plows(route.steps, lane) }
}

pub spec fn plows(steps: [Step], lane: Lane) -> Bool {
  any step in steps {
    step.segment == lane.segment
      and step.direction == lane.direction
      and step.blade == :down(lane.number)
  }
}

spec fn drives_by(steps: [Step], lane: Lane) -> Bool {
  any step in steps {
    step.segment == lane.segment and step.direction == lane.direction and step.blade is :up
  }
}

// Where several causes apply, it's the one that comes first here.
spec fn is_true_cause(book: Book, lane: Lane, cause: Cause) -> Bool {
  is_planned = any _, route in book.routes { plows(route.steps, lane) }
  match cause {
    :no_truck(id) =>
      book.routes.get(id) is some(route) and route.truck is none and plows(route.steps, lane)
    :blade_up(id) =>
      not is_planned and book.routes.get(id) is some(route) and drives_by(route.steps, lane)
    :no_route => not is_planned
      and every _, route in book.routes { not drives_by(route.steps, lane) }
  }
}

// This doesn't rely on the order of Priority's rows, as the code does.
pub spec fn rank(roads: Roads, lane: Lane) -> Int {
  segment = roads.segments.get(lane.segment) else return 0
  match segment.priority {
    :emergency => 0
    :arterial => 1
    :collector => 2
    :local => 3
  }
}

// These two are in hundredths of a lane-mile.
spec fn length_of(roads: Roads, lanes: [Lane]) -> Int {
  lanes.sum(lane => if roads.segments.get(lane.segment) is some(road) {
    road.length.units
  } else {
    0
  })
}

spec fn county_length(roads: Roads) -> Int {
  roads.segments.values()
    .sum(road => road.length.units * (road.forward_lanes + road.backward_lanes))
}

// However much driving is done, nobody is told that a road is clear when no blade touches it.
pub proof fn driving_never_counts(book: Book, lane: Lane) {
  require is_real(book.roads, lane)
  require every _, route in book.routes {
    every step in route.steps { step.segment != lane.segment or step.blade is :up }
  }

  claim if uncovered_lanes(book) returns lanes { lanes.has(lane) }
}

// A split neither hides an uncovered lane nor makes one. Each lane of each part is listed just if
// that lane of the whole was. The two conditions are what Book.split claims.
pub proof fn split_keeps_coverage(before: Book, after: Book, cut: Cut, lane: Lane) {
  require splitting.is_cut(before.roads, after.roads, cut)
  require splitting.follow_both_parts(before.routes, after.routes, cut)

  spec whole = whole_of(lane, cut)
  claim if uncovered_lanes(before) returns was and uncovered_lanes(after) returns now {
    now.has(lane) == was.has(whole)
  }

  prove every id, route in before.routes {
    plows(after.routes[id].steps, lane) == plows(route.steps, whole)
  } by {
    parts_plow_the_same(route.steps, cut, lane)
  }

  prove is_cleared(after, lane) == is_cleared(before, whole)
}

// The lane that this one was before the split. Only those of the far part have changed.
pub spec fn whole_of(lane: Lane, cut: Cut) -> Lane {
  if lane.segment == cut.far { Lane { ..lane, segment: cut.near } } else { lane }
}

proof fn parts_plow_the_same(steps: [Step], cut: Cut, lane: Lane) {
  require every step in steps { step.segment != cut.far }
  claim plows(splitting.over_both_parts(steps, cut), lane) == plows(steps, whole_of(lane, cut))

  if steps.size > 0 { parts_plow_the_same(steps[..steps.size - 1], cut, lane) }
}

proof fn side_by_side(roads: Roads, lanes: [Lane], id: SegmentId) {
  require roads.segments.has(id) and every lane in lanes { lane.segment == id }
  claim length_of(roads, lanes) == roads.segments[id].length.units * lanes.size

  if lanes.size > 0 { side_by_side(roads, lanes[..lanes.size - 1], id) }
}
