// Where the map's names and signs stand, so that a flag can keep clear of them. The room that a
// name takes is estimated from its length.
import ../rules/roads { Junction, JunctionId, Segment, SegmentId }
import ../store
import ./camera
import ./geometry { Area, Line, Point }
import ./layout { Hub, lane_width }

pub live junction_font_size = min(12.5 / camera.shrink.sqrt(), 20.0)

live taken: List<Area> = store.book.roads.segments
    .map((id, it) => road_areas(id, it))
    .flat_map(it => it)
  + store.book.roads.junctions.filter_map((id, it) => junction_area(id, it))

// The line down the middle of a road's asphalt, and its width.
pub fn surface(id: SegmentId, segment: Segment) -> (Line, F64) {
  center = camera.drawing.center_line(id, :forward)
  (
    center.shifted(F64(segment.forward_lanes - segment.backward_lanes) * lane_width / 2.0),
    F64(segment.forward_lanes + segment.backward_lanes) * lane_width + 2.0,
  )
}

// The point that's this far below the middle of a road, as its name is read.
pub fn below(along: Line, distance: F64) -> Point {
  along.shifted(if along.to.x < along.from.x { -distance } else { distance }).at(0.5)
}

// The sign stands below the road, since the name is above it.
pub fn sign_point(along: Line, width: F64) -> Point { below(along, width / 2.0 + 26.0) }

// A name is left out if its segment is too short to hold it.
pub fn shows_name(name: Str, along: Line) -> Bool {
  camera.shows_road_names and along.length() > F64(name.char_count()) * 6.0 + 60.0
}

pub fn radius_of(hub: Hub, junction: Junction) -> F64 {
  if junction.has_salt_shed { max(hub.radius, 15.0) + 2.0 } else { hub.radius }
}

// Where a junction's name is anchored, from the junction's center.
pub fn name_offset(side: Point, radius: F64) -> Point {
  Point { x: side.x * (radius + 7.0), y: side.y * (radius * 1.8 + 6.0) + 4.0 }
}

fn road_areas(id: SegmentId, segment: Segment) -> List<Area> {
  (along, width) = surface(id, segment)
  var areas = List<Area>()
  if shows_name(segment.name, along) {
    name = Area {
      center: below(along, -width / 2.0 - 12.0),
      width: F64(segment.name.char_count()) * 6.5 + 4.0,
      height: 16.0,
    }

    areas.push(name.turned(along.degrees()))
  }

  if segment.bridge_limit is not none {
    areas.push(Area { center: sign_point(along, width), width: 42.0, height: 22.0 })
  }

  areas
}

fn junction_area(id: JunctionId, junction: Junction) -> Area? {
  if not camera.shows_junction_names { return none }

  hub = camera.drawing.hubs[id]
  side = hub.open_side()
  anchor = hub.point.plus(name_offset(side, radius_of(hub, junction)))
  width = (F64(junction.name.char_count()) * 0.65 + 0.5) * @junction_font_size

  // A name starts at its anchor on the east side, and ends there on the west.
  center = Point {
    x: anchor.x + side.x.round() * width / 2.0,
    y: anchor.y - @junction_font_size * 0.35,
  }

  Area { center, width, height: @junction_font_size * 1.5 }
}

// Where to put a flag's label, from the point that it marks. That's the nearest clear place, and
// above the point if it can be. On a crowded map, it's the place that covers the least.
pub fn flag_offset(point: Point, width: F64, height: F64) -> Point {
  var offsets = List<Point>()
  for gap in [9.0, 21.0, 33.0] {
    for (x, y) in [(0, -1), (1, 0), (-1, 0), (0, 1), (1, -1), (-1, -1), (1, 1), (-1, 1)] {
      across = if y == 0 { width / 2.0 + gap } else { width / 2.0 }
      offsets.push(Point { x: F64(x) * across, y: F64(y) * (height / 2.0 + gap) })
    }
  }

  around = Area { center: point, width: width * 2.0 + 66.0, height: height * 2.0 + 66.0 }
  nearby = @taken.filter(it => it.overlap(around) > 0)
  offsets.min_by(offset => {
    nearby.sum(it => it.overlap(Area { center: point.plus(offset), width, height }))
  }) else panic("there are places to try")
}
