// A plow route is the ordered list of roads that one truck follows.
import ./gaps
import ./roads { Direction, JunctionId, Roads, SegmentId }
import ./truck { Truck, TruckId }
import ./units { HeapWeight, Miles }

pub type RouteId = distinct Int

// Lanes are numbered from the shoulder toward the center line.
pub type LaneNumber = Int where 1 <= it <= 8

// A truck plows and salts one lane at a time. With the blade up, it's only driving.
pub type Blade = up | down(lane: LaneNumber)

// One trip along one segment.
pub data Step { segment: SegmentId, direction: Direction, blade: Blade }

// Pounds of salt for each mile of one lane.
pub type SaltRate = Int where 0 <= it <= 2000, "Give a rate from 0 to 2,000 pounds."

// In miles an hour.
pub type Speed = Int where 5 <= it <= 60, "Give a speed from 5 to 60 mph."

pub type Color = blue | green | purple | teal | brown | pink | olive | navy

pub data Route {
  name: Text,
  start: JunctionId,
  color: Color = :blue,
  salt_rate: SaltRate = 400,
  heap: HeapWeight = 0,
  plowing_speed: Speed = 25,
  driving_speed: Speed = 35,
  truck: TruckId? = none,
  steps: List<Step> = [],
}

pub fn Step.start(self, roads: Roads) -> JunctionId { roads.segments[@segment].start(@direction) }

pub fn Step.end(self, roads: Roads) -> JunctionId { roads.segments[@segment].end(@direction) }

pub fn Step.length(self, roads: Roads) -> Miles { roads.segments[@segment].length }

pub fn Step.plowed_length(self, roads: Roads) -> Miles {
  if @blade is :up { 0 } else { @length(roads) }
}

pub fn Route.length(self, roads: Roads) -> Miles {
  claim result.units == total_length(roads, @steps)

  Miles.units(@steps.sum(step => step.length(roads).units))
}

pub fn Route.plowed_length(self, roads: Roads) -> Miles {
  claim result.units == total_plowed(roads, @steps)

  Miles.units(@steps.sum(step => step.plowed_length(roads).units))
}

pub fn Route.miles_before(self, roads: Roads, position: Size) -> Miles {
  claim result.units == total_length(roads, @steps[..position])

  Miles.units(@steps[..position].sum(step => step.length(roads).units))
}

pub fn Route.follows(self, segment: SegmentId) -> Bool {
  @steps.any(step => step.segment == segment)
}

// A bridge on the route that the truck is too heavy for. It's the first that's plowed or driven, or
// else one that can't be avoided in a gap.
pub fn Route.weak_bridge(self, roads: Roads, truck: Truck) -> SegmentId? {
  claim (result is none) == bears(roads, self, truck)
  claim if result is some(bridge) { is_too_weak(roads, self, truck, bridge) }

  loaded = truck.loaded(@heap)
  for step in @steps {
    if not loaded.can_cross(roads.segments[step.segment]) { return step.segment }
  }

  gaps.unavoidable_bridge(roads, self, loaded)
}

// Whether the truck can get through the route, gaps and all, with a full hopper and the heap.
pub spec fn bears(roads: Roads, route: Route, truck: Truck) -> Bool {
  steps_bear(roads, route, truck) and gaps_bear(roads, route, truck)
}

spec fn gaps_bear(roads: Roads, route: Route, truck: Truck) -> Bool {
  gaps.are_passable(roads.segments, truck.loaded(route.heap), route.start, route.steps)
}

spec fn steps_bear(roads: Roads, route: Route, truck: Truck) -> Bool {
  every step in route.steps {
    if roads.segments.get(step.segment) is some(segment) and segment.bridge_limit is some(limit) {
      truck.empty_weight + truck.hopper + route.heap <= limit
    }
  }
}

// The loaded truck is over the bridge's limit. The bridge is on a step, or else a gap is barred.
pub spec fn is_too_weak(roads: Roads, route: Route, truck: Truck, bridge: SegmentId) -> Bool {
  limit = roads.segments.get(bridge)?.bridge_limit else return false
  is_on_step = any step in route.steps { step.segment == bridge }
  truck.empty_weight + truck.hopper + route.heap > limit
    and (is_on_step or not gaps_bear(roads, route, truck))
}

// These two are in hundredths of a mile.
pub spec fn total_length(roads: Roads, steps: [Step]) -> Int {
  steps.sum(step => if roads.segments.get(step.segment) is some(road) {
    road.length.units
  } else {
    0
  })
}

pub spec fn total_plowed(roads: Roads, steps: [Step]) -> Int {
  steps.sum(step => if step.blade is :down(_) and roads.segments.get(step.segment) is some(road) {
    road.length.units
  } else {
    0
  })
}
