// How a driver gets across a route's gaps, and the bridges that are in the way.
import ./continuity { Gap }
import ./exits { Exits, Segments, is_within_limit }
import ./reach { connects, has_way }
import ./roads { JunctionId, Roads, SegmentId }
import ./route { Route, Step }
import ./truck { LoadedTruck }
import ./ways { Ways, may_drive }

pub fn gaps_in(roads: Roads, route: Route) -> List<Gap> {
  claim every gap in result { gap_before(roads, route, gap.position) == gap }
  claim every at in 0..route.steps.size {
    if gap_before(roads, route, at) is some(gap) { result.has(gap) }
  }

  var found = List<Gap>()
  for at in 0..route.steps.size {
    if continuity.gap_at(roads, route, at) is some(gap) { found.push(gap) }
  }

  found
}

// `way` is none if there's no way across.
pub data Crossing { gap: Gap, way: List<Step>? }

// The shortest way across each gap that the truck may use, by the position of the step after it.
// With no truck, every bridge is open.
pub fn crossings(roads: Roads, route: Route, truck: LoadedTruck?) -> Map<Size, Crossing> {
  claim every at in 0..route.steps.size { result.get(at)?.gap == gap_before(roads, route, at) }
  claim every _, crossing in result {
    if crossing.way is some(steps) {
      every step in steps { may_drive(roads, truck, step) }
    }
  }

  gaps = gaps_in(roads, route)
  if gaps.is_empty() { return Map() }

  open_ways = Ways(roads, truck)
  Map.of(gaps, gap => (gap.position, Crossing { gap, way: open_ways.between(gap.from, gap.to) }))
}

// A bridge that's too weak for the truck, in the first gap where it can't avoid one.
pub fn unavoidable_bridge(roads: Roads, route: Route, truck: LoadedTruck) -> SegmentId? {
  claim (result is none) == are_passable(roads.segments, truck, route.start, route.steps)
  claim if result is some(bridge) {
    roads.segments.get(bridge) is some(road) and not is_within_limit(road, truck)
  }

  prove every here: JunctionId { has_way(roads.segments, truck, here, here) }

  gaps = gaps_in(roads, route)
  if gaps.is_empty() { return none }

  own = Exits(roads.segments, truck)
  barred = try gaps.first_where(gap => {
    not connects(own, gap.from, gap.to) and connects(Exits(roads.segments, none), gap.from, gap.to)
  })

  weak_bridges(roads, Ways(roads, none), truck, barred).first()
    else panic("every way across has a weak bridge")
}

// The bridges that the truck mustn't cross in each gap, by the position of the step after it.
pub fn bridges_to_avoid(
  roads: Roads,
  route: Route,
  truck: LoadedTruck,
) -> Map<Size, List<SegmentId>> {
  gaps = gaps_in(roads, route)
  if gaps.is_empty() or roads.segments.all((_, road) => truck.can_cross(road)) { return Map() }

  all_ways = Ways(roads, none)
  Map.of(gaps, gap => (gap.position, weak_bridges(roads, all_ways, truck, gap)))
}

// Each bridge that's too weak for the truck and is on any shortest way across, nearest first.
fn weak_bridges(roads: Roads, all_ways: Ways, truck: LoadedTruck, gap: Gap) -> List<SegmentId> {
  claim every id in result {
    roads.segments.get(id) is some(road) and not is_within_limit(road, truck)
  }

  direct = all_ways.along_shortest(gap.from, gap.to).map(step => step.segment)
  direct.filter(id => not truck.can_cross(roads.segments[id]))
}

spec fn gap_before(roads: Roads, route: Route, at: Size) -> Gap? {
  step = try route.steps.get(at)
  from = arrival(roads.segments, route.start, route.steps[..at])
  to = (try roads.segments.get(step.segment)).start(step.direction)
  if from == to { none } else { Gap { position: at, from, to } }
}

// No gap between `start` and the last step is barred to the truck.
pub spec fn are_passable(
  segments: Segments,
  truck: LoadedTruck,
  start: JunctionId,
  steps: [Step],
) -> Bool {
  opaque

  every at in 0..steps.size {
    if segments.get(steps[at].segment) is some(road) {
      not is_barred(
        segments,
        truck,
        arrival(segments, start, steps[..at]),
        road.start(steps[at].direction),
      )
    }
  }
}

pub spec fn arrival(segments: Segments, start: JunctionId, steps: [Step]) -> JunctionId {
  last = steps.last() else return start
  segments.get(last.segment)?.end(last.direction) else start
}

// There's a way across, and every such way has a bridge that's too weak for the truck.
pub spec fn is_barred(
  segments: Segments,
  truck: LoadedTruck,
  from: JunctionId,
  to: JunctionId,
) -> Bool {
  has_way(segments, none, from, to) and not has_way(segments, truck, from, to)
}

// One more step adds at most one more gap.
pub proof fn with_step(
  segments: Segments,
  truck: LoadedTruck,
  start: JunctionId,
  steps: [Step],
  step: Step,
) {
  require segments.has(step.segment)

  spec departure = segments[step.segment].start(step.direction)
  claim are_passable(segments, truck, start, steps + [step])
    == (are_passable(segments, truck, start, steps)
      and not is_barred(segments, truck, arrival(segments, start, steps), departure))
}
