// Where each road and junction is drawn at one scale. Places spread out as the map is zoomed, but
// lanes keep their width.
import ../rules/coverage { Lane }
import ../rules/roads { Direction, JunctionId, Place, Roads, Segment, SegmentId }
import ../rules/route { Step }
import ./geometry { Line, Point }

pub const lane_width = 8.0

// `bearings` has the angle at which each road leaves the junction.
pub data Hub { point: Point, radius: F64 = 10.0, bearings: List<F64> = [] }

data Ribbon { center: Line, segment: Segment }

pub type Layout {
  pub readonly hubs: Map<JunctionId, Hub> = Map(),
  ribbons: Map<SegmentId, Ribbon> = Map(),
}

// The scale at which a typical segment has room for its name.
pub fn roomy_scale(roads: Roads) -> F64 {
  lengths = Layout(roads, 1.0).ribbons.map((_, it) => it.center.length().to_int() else 0).sorted()
  typical = lengths.get(lengths.size / 2) else return 0.0
  150.0 / F64(max(typical, 10))
}

pub fn Layout.new(roads: Roads, scale: F64, dragged: (JunctionId, Place)? = none) -> Layout {
  var layout = Layout {}
  for id, junction in roads.junctions {
    place = if dragged is some((held, at)) and held == id { at } else { junction.place }
    layout.hubs[id] = Hub { point: geometry.point_of(place, scale) }
  }

  // Segments that join the same two junctions lie side by side, so that none is hidden.
  var taken_widths = Map<(JunctionId, JunctionId), F64>()
  for id, segment in roads.segments {
    ends = (min(segment.from, segment.to), max(segment.from, segment.to))
    reach = F64(max(segment.forward_lanes, segment.backward_lanes)) * lane_width + 2.0
    offset = if taken_widths.get(ends) is some(taken) { taken + reach } else { 0.0 }
    taken_widths[ends] = offset + reach
    layout.lay(
      id,
      segment,
      if segment.from < segment.to { offset } else { -offset },
      offset + reach,
    )
  }

  layout
}

fn Layout.lay(edit self, id: SegmentId, segment: Segment, shift: F64, reach: F64) {
  line = Line { from: @hubs[segment.from].point, to: @hubs[segment.to].point }
  @ribbons[id] = Ribbon { center: line.shifted(shift), segment }
  @hubs[segment.from].join(line, reach)
  @hubs[segment.to].join(line.reversed(), reach)
}

fn Hub.join(edit self, road: Line, reach: F64) {
  @radius = max(@radius, reach)
  @bearings.push(road.degrees())
}

// A step of length 1 toward the point of the compass that's farthest from any road.
pub fn Hub.open_side(self) -> Point {
  compass = [270.0, 90.0, 315.0, 45.0, 225.0, 135.0, 0.0, 180.0]
  best = compass.min_by(angle => @crowding(angle)) else 270.0
  Point { x: best.to_radians().cos(), y: best.to_radians().sin() }
}

// A road that's 75 degrees or more away doesn't crowd a name at all.
fn Hub.crowding(self, angle: F64) -> Int {
  @bearings
      .map(bearing => ((bearing - angle).to_radians().cos() * 100.0).to_int_clamped(25, 100))
      .max()
    else 0
}

pub fn Layout.center_line(self, id: SegmentId, direction: Direction) -> Line {
  if direction == :forward { @ribbons[id].center } else { @ribbons[id].center.reversed() }
}

// Traffic keeps to the right, and lane 1 is the farthest from the center.
pub fn Layout.lane_line(self, lane: Lane) -> Line {
  lanes_inside = max(0, @ribbons[lane.segment].segment.lane_count(lane.direction) - lane.number)
  @center_line(lane.segment, lane.direction).shifted((F64(lanes_inside) + 0.5) * lane_width)
}

// A step that only drives, or plows a lane that isn't there, is drawn just off the shoulder. So it
// can't be mistaken for clearing a lane.
pub fn Layout.step_line(self, step: Step) -> Line {
  lane_count = @ribbons[step.segment].segment.lane_count(step.direction)
  if coverage.plowed_lane(step) is some(lane) and lane.number <= lane_count {
    return @lane_line(lane)
  }

  @center_line(step.segment, step.direction).shifted(F64(lane_count) * lane_width + 4.0)
}
