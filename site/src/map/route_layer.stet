// What's drawn over the roads: the open route's steps, and where routes go wrong.
import icons { Icon }
import ../problems
import ../route_editor
import ../rules/continuity
import ../rules/route { Route }
import ../store
import ./camera
import ./geometry { Line, Point }
import ./lettering
import ./road_layer { LateMark, Stroke }

pub view RouteTrace(route: Route) {
  <g class="trace" data-color={route.color}>
    for position, step in route.steps key position {
      <Stroke
        along={camera.drawing.step_line(step)}
        class={if step.blade is :up { "driven" } else { "plowed" }}
      />
      <LateMark step={step}/>
    }
    for position, step in route.steps key position {
      // The numbers of several trips the same way along a segment stand in a row.
      earlier = route.steps[..position].count(
        it => it.segment == step.segment and it.direction == step.direction
      )
      point = camera.drawing.step_line(step).at(0.28 + F64(earlier % 5) * 0.14)
      <g class="step-number" transform="translate({point.x} {point.y})">
        <circle r="9"/>
        <text y="3.5">"{position + 1}"</text>
      </g>
    }
  </g>
}

// The truck stands at the junction that the next step will leave from.
pub view Cursor(route: Route) {
  point = camera.drawing.hubs[
    continuity.junction_after(store.book.roads, route, route_editor.cursor)
  ].point

  <TruckMark point={point}/>
}

pub view TruckMark(point: Point) {
  <g class="truck" transform="translate({point.x} {point.y})">
    <circle r="14"/>
    <g transform="translate(-8.4 -8.4) scale(0.7)"><Icon name={icons.truck}/></g>
  </g>
}

pub view Troubles(route: Route) {
  roads = store.book.roads

  for (position, fault) in continuity.faults(roads, route) key (position, fault) {
    :gap(from, to) = fault else continue
    <Gap
      across={Line { from: camera.drawing.hubs[from].point, to: camera.drawing.hubs[to].point }}
    />
  }

  if problems.shortage(store.book, route) is some(shortage) {
    step = route.steps[shortage.position]
    salted = shortage.mile - route.miles_before(roads, shortage.position)
    <Flag
      point={camera.drawing.step_line(step).at(F64(salted) / F64(step.length(roads)))}
      label="Out of salt"
    />
  }
}

view Gap(across: Line) {
  bend = across.shifted(80.0).at(0.5)

  <path
    class="gap"
    d="M{across.from.x} {across.from.y} Q{bend.x} {bend.y} {across.to.x} {across.to.y}"
  />
  <Flag point={across.shifted(40.0).at(0.5)} label="Gap"/>
}

view Flag(point: Point, label: Str) {
  width = F64(label.size * 5 + 22)
  center = lettering.flag_offset(point, width, 20.0)
  stem = Line { from: Point { x: 0.0, y: 0.0 }, to: center }

  <g class="flag" transform="translate({point.x} {point.y})">
    <rect x={center.x - width / 2.0} y={center.y - 10.0} width={width} height="20" rx="10"/>
    <path d="M3 0 L{stem.length()} -7 V7 Z" transform="rotate({stem.degrees()})"/>
    <circle r="4"/>
    <text x={center.x} y={center.y + 4.0}>{label}</text>
  </g>
}
