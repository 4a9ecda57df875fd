// The roads, with a stripe for each lane, and the junctions between them. The empty
// `on.pointermove` handlers make a drag follow the pointer even outside the map.
import icons { Icon }
import ../book_findings
import ../navigation
import ../rules/coverage { Lane }
import ../rules/roads { Junction, JunctionId, Segment, SegmentId }
import ../rules/route { Step }
import ../rules/units { Tons }
import ../store
import ../words
import ./camera
import ./geometry { Line, Point }
import ./lettering
import ./pointer
import ./tools

pub view Stroke(along: Line, ...line) {
  <line x1={along.from.x} y1={along.from.y} x2={along.to.x} y2={along.to.y} .../>
}

pub view Road(id: SegmentId, segment: Segment) {
  (middle, width) = lettering.surface(id, segment)

  <g class="road">
    if navigation.detail == :segment(id) {
      <Stroke along={middle} class="glow" stroke-width={width + 16.0}/>
    }
    <Stroke along={middle} class="asphalt" stroke-width={width}/>
    for lane in coverage.lanes_of(id, segment) key lane { <LaneStripe lane={lane}/> }
    <RoadName name={segment.name} along={middle} width={width}/>
    if segment.bridge_limit is some(limit) {
      <BridgeSign limit={limit} along={middle} width={width}/>
    }
  </g>
}

view BridgeSign(limit: Tons, along: Line, width: F64) {
  sign = lettering.sign_point(along, width)

  <Stroke along={Line { from: lettering.below(along, width / 2.0), to: sign }} class="sign-post"/>
  <g class="bridge-sign" transform="translate({sign.x} {sign.y})">
    <rect x="-19" y="-9" width="38" height="18" rx="3"/>
    <text y="4">{words.tons(limit)}</text>
  </g>
}

view RoadName(name: Str, along: Line, width: F64) {
  if lettering.shows_name(name, along) {
    middle = along.at(0.5)
    <text
      class="road-name"
      y={-width / 2.0 - 8.0}
      transform="translate({middle.x} {middle.y}) rotate({along.text_degrees()})"
    >
      {name}
    </text>
  }
}

view LaneStripe(lane: Lane) {
  roads = store.book.roads
  line = camera.drawing.lane_line(lane)
  arrow = line.at(0.5)
  color = book_findings.passes.get(lane).map(pass => store.book.routes[pass.route].color)
  label =
    "{words.segment(roads, lane.segment, direction: lane.direction)}, {words.lane(roads, lane)}"

  <g
    class="lane"
    role="img"
    aria-label={label}
    on.pointerdown={pointer.hit(:lane(lane))}
    on.pointermove={}
    class.uncovered={color is none}
    data-color={color}
  >
    <title>{label}</title>
    <Stroke along={line} class="stripe"/>
    if color is none { <Stroke along={line} class="drifts"/> }
    <LateMark step={lane.plowing_step()}/>
    <path
      class="arrow"
      d="M-3 -2.5 L2 0 L-3 2.5"
      transform="translate({arrow.x} {arrow.y}) rotate({line.degrees()})"
    />
  </g>
}

// Dots along the lane that the step plows, if that's late. Whatever paints a lane draws these on
// it.
pub view LateMark(step: Step) {
  if book_findings.plows_late_lane(step) {
    Line { from, to } = camera.drawing.step_line(step)
    <g class="late-mark">
      <path class="rim" d="M{from.x} {from.y} L{to.x} {to.y}"/>
      <path d="M{from.x} {from.y} L{to.x} {to.y}"/>
    </g>
  }
}

pub view JunctionMark(id: JunctionId, junction: Junction) {
  hub = camera.drawing.hubs[id]
  radius = lettering.radius_of(hub, junction)

  <g
    class="junction"
    role="img"
    aria-label={junction.name}
    on.pointerdown={pointer.hit(:junction(id))}
    on.pointermove={}
    class.held={tools.road_start == id}
    class.shed={junction.has_salt_shed}
    transform="translate({hub.point.x} {hub.point.y})"
  >
    <circle r={radius}/>
    if junction.has_salt_shed {
      <g transform="translate(-9 -10) scale(0.75)"><Icon name={icons.warehouse}/></g>
    }
    if camera.shows_junction_names {
      <JunctionName name={junction.name} side={hub.open_side()} radius={radius}/>
    }
  </g>
}

view JunctionName(name: Str, side: Point, radius: F64) {
  anchor = lettering.name_offset(side, radius)

  <text
    x={anchor.x}
    y={anchor.y}
    text-anchor={if side.x > 0.1 { "start" } else if side.x < -0.1 { "end" } else { "middle" }}
  >
    {name}
  </text>
}
