// The steps of the route that's open, which can be changed, removed and put in order.
import icons { Icon }
import extra/sortable { Sortable }
import ../book_findings
import ../problems
import ../route_editor
import ../rules/clock { Leg }
import ../rules/continuity
import ../rules/roads { Direction, SegmentId }
import ../rules/route { Blade, LaneNumber, Route, Step }
import ../rules/salt
import ../store
import ../words
import ./parts { IconButton }

// A step has no id of its own, so a row is known by its road and by how many such trips come first.
// That stays the same when the row is moved or its blade is changed, so it keeps the focus.
data Row { id: (SegmentId, Direction, Int), position: Size, step: Step, minute: Int }

fn rows_of(steps: [Step], legs: [Leg]) -> List<Row> {
  var trips = Map<(SegmentId, Direction), Int>(), rows = List<Row>()
  for position, step in steps {
    earlier = trips.get((step.segment, step.direction)) else 0
    trips[(step.segment, step.direction)] = earlier + 1
    rows.push(Row {
      id: (step.segment, step.direction, earlier),
      position,
      step,
      minute: legs[position].minute,
    })
  }

  rows
}

pub view StepList(route: Route) {
  live rows = rows_of(route.steps, clock.legs(store.book, route))
  live bridges = problems.bridges_to_avoid(store.book, route)
  live dry_position = problems.shortage(store.book, route)?.position

  <Sortable
    items={@rows}
    id={row => row.id}
    name={row => "step {row.position + 1}"}
    label="Steps"
    class="steps"
    by_handle_only={true}
    on.move={route_editor.move(value.from.index, value.to.index)}
  >
    view row(item) {
      <div class="step" id="step-{item.position}">
        <Notes
          route={route}
          position={item.position}
          weak_bridges={@bridges.get(item.position) else []}
        />
        <StepLine position={item.position} step={item.step} minute={item.minute}/>
        if @dry_position == item.position {
          <p class="note problem">"The salt runs out on this step."</p>
        }
      </div>
    }
  </Sortable>
}

// What a driver would meet before setting off on this step.
view Notes(route: Route, position: Size, weak_bridges: [SegmentId]) {
  roads = store.book.roads
  step = route.steps.get(position) else return

  for fault in continuity.faults_at(roads, route, position) key fault {
    <p class="note problem">
      <span>{problems.describe(roads, step, fault, weak_bridges)}</span>
      if fault is :gap(_, _) {
        <button class="small" on.click={route_editor.close_gap(position)}>"Close the gap"</button>
      }
    </p>
  }

  if position > 0 and salt.refills_before(roads, step) {
    <p class="refill">
      <Icon name={icons.warehouse}/>"Refill at {roads.junctions[step.start(roads)].name}"
    </p>
  }
}

view StepLine(position: Size, step: Step, minute: Int) {
  number = position + 1
  segment = store.book.roads.segments.get(step.segment) else return

  <div class="line" class.driven={step.blade is :up}>
    <button
      class="plain marker"
      aria-label="Add steps after step {number}"
      data-tip="Add steps after this one"
      aria-pressed={route_editor.cursor == number}
      on.click={route_editor.set_cursor(number)}
    >
      "{number}"
    </button>
    <div class="where">
      <strong>{segment.name}</strong>
      <small class="detail">
        {words.ends(store.book.roads, step.segment, direction: step.direction)}
      </small>
      <span class="done">
        <span>"Done at {minute} min"</span>
        if book_findings.plows_late_lane(step) { <span class="badge warning">"Late"</span> }
      </span>
    </div>
    <BladeField
      position={position}
      blade={step.blade}
      lane_count={segment.lane_count(step.direction)}
    />
    <IconButton
      label="Remove step {number}"
      icon={icons.x}
      on.click={route_editor.remove(position)}
    />
  </div>
}

// The options' values are lane numbers, with 0 for driving.
view BladeField(position: Size, blade: Blade, lane_count: Int) {
  fn choose(number: Int) {
    route_editor.set_blade(
      position,
      if LaneNumber.of(number) is some(lane) { :down(lane) } else { :up },
    )
  }

  chosen: Int = if blade is :down(lane) { lane } else { 0 }

  <select aria-label="Blade on step {position + 1}" value={chosen} on.change={choose(value)}>
    for number in 1..=lane_count {
      <option value={number}>
        if lane_count == 1 { "Plow" } else { "Plow lane {number}" }
      </option>
    }
    if chosen > lane_count {
      <option value={chosen} disabled>"No lane {chosen}"</option>
    }
    <option value="0">"Drive only"</option>
  </select>
}
