// The county's junctions, and the road segments between them.
import json { Json }
import ./refusal { Refusal }
import ./units { Length, Weight }

pub type JunctionId = distinct Int
pub type SegmentId = distinct Int

const map_edge = 100_000

pub type Coordinate = Int where -map_edge <= it <= map_edge

// A place on the map, in hundredths of a mile to the east and to the south. It decides how things
// are drawn and a road's compass directions, but a segment has a length of its own.
pub data Place { x: Coordinate, y: Coordinate }

pub fn Place.nearest(x: F64, y: F64) -> Place {
  Place {
    x: x.round().to_int_clamped(-map_edge, map_edge),
    y: y.round().to_int_clamped(-map_edge, map_edge),
  }
}

pub type Heading = northbound | eastbound | southbound | westbound

table opposite(heading: Heading) -> Heading {
  :northbound => :southbound
  :eastbound  => :westbound
  :southbound => :northbound
  :westbound  => :eastbound
}

// An exact diagonal counts as east or west, and a place is east of itself.
fn Place.heading_to(self, other: Place) -> Heading {
  (east, south) = (other.x - @x, other.y - @y)
  if east.abs() >= south.abs() {
    if east >= 0 { :eastbound } else { :westbound }
  } else {
    if south >= 0 { :southbound } else { :northbound }
  }
}

// The place that's `part` out of `whole` of the way to `other`. Rounding can leave a short part
// with no length, or tip it over the diagonal, so the place gives a hundredth where that would
// change the part's heading.
fn Place.toward(self, other: Place, part: Int, whole: Int) -> Place {
  // The near part goes x across and y up or down, and the far part goes the rest.
  (wide, tall) = ((other.x - @x).abs(), (other.y - @y).abs())
  var x = wide * part / whole, y = tall * part / whole

  // A road that meets neither condition is too small or too nearly diagonal for any place to suit
  // both parts, so its place stays as it was rounded. keeps_headings has the same two exceptions.
  if wide >= max(tall, 2) {
    // The road runs east and west, and is wide enough for each part to go a hundredth across.
    x = x.clamp(1, wide - 1)

    // Neither part may be taller than it's wide. The far one sets the least y, and the near one
    // the most.
    y = y.clamp(tall - (wide - x), x)
  } else if tall >= wide + 2 {
    // The road runs north and south, so each part has to be a hundredth taller than it's wide, and
    // the whole has to be two. That takes at least a hundredth of height for each.
    y = y.clamp(1, tall - 1)

    // The far part sets the least x that leaves it that steep, and the near part the most.
    x = x.clamp(wide - (tall - y) + 1, y - 1)
  }

  Place {
    x: if other.x < @x { @x - x } else { @x + x },
    y: if other.y < @y { @y - y } else { @y + y },
  }
}

pub data Junction { name: Text, place: Place, has_salt_shed: Bool = false }

// The rows are in order of urgency.
pub table Priority | label: Str {
  emergency        | "Emergency"
  arterial         | "Arterial"
  collector        | "Collector"
  local            | "Local"
}

// Forward runs from a segment's `from` to its `to`.
pub type Direction = forward | backward

pub type LaneCount = Int where 0 <= it <= 8, "Give from 0 to 8 lanes."

pub data Segment {
  name: Text,
  from: JunctionId,
  to: JunctionId,
  length: Length,
  forward_lanes: LaneCount = 1,
  backward_lanes: LaneCount = 1,
  priority: Priority = :local,
  bridge_limit: Weight? = none,
}

pub fn Segment.lane_count(self, direction: Direction) -> LaneCount {
  if direction == :forward { @forward_lanes } else { @backward_lanes }
}

pub fn Segment.start(self, direction: Direction) -> JunctionId {
  if direction == :forward { @from } else { @to }
}

pub fn Segment.end(self, direction: Direction) -> JunctionId {
  if direction == :forward { @to } else { @from }
}

pub fn Segment.meets(self, junction: JunctionId) -> Bool { @from == junction or @to == junction }

pub type Roads {
  pub readonly junctions: Map<JunctionId, Junction> = Map(),
  pub readonly segments: Map<SegmentId, Segment> = Map(),
  next_id: Int = 1,
}
  // Every segment joins two different junctions that exist, and has a lane.
  claim every _, segment in @segments {
    @junctions.has(segment.from) and @junctions.has(segment.to) and segment.from != segment.to
  }
  claim every _, segment in @segments { segment.forward_lanes + segment.backward_lanes > 0 }
  // A new id never replaces something that's there.
  claim every id, _ in @junctions { Int(id) < @next_id }
  claim every id, _ in @segments { Int(id) < @next_id }

pub Roads is Json

pub fn Roads.new() -> Roads { Roads {} }

// No amount of work would use up this many, but a damaged file can.
pub const half_of_ids = Int.max_value() / 2

pub fn Roads.has_ids_to_spare(self) -> Bool { @next_id <= half_of_ids }

pub fn Roads.heading(self, id: SegmentId, direction: Direction) -> Heading {
  segment = @segments[id]
  forward = @junctions[segment.from].place.heading_to(@junctions[segment.to].place)
  if direction == :forward { forward } else { opposite(forward) }
}

pub fn Roads.add_junction(edit self, take junction: Junction) -> JunctionId {
  id = JunctionId(@next_id)
  @next_id += 1
  @junctions[id] = junction
  id
}

pub fn Roads.update_junction(edit self, id: JunctionId, take junction: Junction) {
  if not @junctions.has(id) { fail Refusal.missing }
  @junctions[id] = junction
}

pub fn Roads.remove_junction(edit self, id: JunctionId) {
  for _, segment in @segments {
    if segment.meets(id) { fail Refusal.junction_has_road(segment.name) }
  }

  @junctions.swap_remove(id)
}

fn Roads.check_segment(self, segment: Segment) {
  if not (@junctions.has(segment.from) and @junctions.has(segment.to)) { fail Refusal.missing }
  if segment.from == segment.to { fail Refusal.same_ends }
  if segment.forward_lanes + segment.backward_lanes == 0 { fail Refusal.no_lanes }
}

pub fn Roads.add_segment(edit self, take segment: Segment) -> SegmentId {
  @check_segment(segment)
  id = SegmentId(@next_id)
  @next_id += 1
  @segments[id] = segment
  id
}

pub fn Roads.update_segment(edit self, id: SegmentId, take segment: Segment) {
  if not @segments.has(id) { fail Refusal.missing }
  @check_segment(segment)
  @segments[id] = segment
}

pub fn Roads.remove_segment(edit self, id: SegmentId) { @segments.swap_remove(id) }

// Cuts a segment at a new junction that's `distance` from its start. The near part keeps the id,
// and the result is the far part's. Nothing says where a bridge is, so both parts keep its limit.
pub fn Roads.split(edit self, id: SegmentId, distance: Length, name: Str) -> SegmentId {
  claim if succeeds { keeps_headings(old self, self, id, result) }

  whole = copy (@segments.get(id) else fail Refusal.missing)
  if distance >= whole.length { fail Refusal.outside_segment }

  (from, to) = (@junctions[whole.from].place, @junctions[whole.to].place)
  place = from.toward(to, distance.units, whole.length.units)
  middle = @add_junction(Junction { name, place })
  @segments[id] = Segment { ..whole, to: middle, length: distance }
  @add_segment(Segment { ..whole, from: middle, length: whole.length - distance })
}

// Both parts of a split segment have the directions that the whole had. The drawing can't settle
// that if the ends are within a hundredth of a mile each way, or a hundredth steeper than diagonal.
pub spec fn keeps_headings(before: Roads, after: Roads, near: SegmentId, far: SegmentId) -> Bool {
  whole = before.segments.get(near) else return false
  if not (after.segments.has(near) and after.segments.has(far)) { return false }

  (from, to) = (before.junctions[whole.from].place, before.junctions[whole.to].place)
  (wide, tall) = ((to.x - from.x).abs(), (to.y - from.y).abs())
  max(wide, tall) <= 1 or tall == wide + 1 or every direction: Direction {
    after.heading(near, direction) == before.heading(near, direction)
      and after.heading(far, direction) == before.heading(near, direction)
  }
}
