// A route's directions, to print and keep in the cab.
import fields
import icons { Icon }
import extra/data_table
import widgets/dialog
import ../book_findings
import ../navigation
import ../problems
import ../rules/clock { Leg }
import ../rules/gaps { Crossing }
import ../rules/roads { Direction, Roads }
import ../rules/route { Route, Step }
import ../rules/salt
import ../rules/units { Miles }
import ../store
import ../words

pub data Row is fields.Fields {
  number: Int,
  mile: Miles,
  road: Text,
  ends: Text,
  blade: Text,
  minute: Int,
  notes: Text,
}

fn row_of(roads: Roads, route: Route, position: Size, leg: Leg) -> Row {
  step = route.steps[position]
  segment = roads.segments[step.segment]

  var notes = List<Text>()
  if book_findings.plows_late_lane(step) { notes.push("Late.") }
  if position > 0 and salt.refills_before(roads, step) { notes.push("Refill first.") }
  if segment.bridge_limit is some(limit) { notes.push("Bridge, {words.tons(limit)}.") }

  Row {
    number: position + 1,
    mile: route.miles_before(roads, position),
    road: "{segment.name}, {words.heading(roads, step.segment, step.direction)}",
    ends: words.ends(roads, step.segment, direction: step.direction),
    blade: if step.blade is :down(lane) { "Plow lane {lane}" } else { "Drive only" },
    minute: leg.minute,
    notes: notes.join(" "),
  }
}

fn way_across(roads: Roads, crossing: Crossing) -> Text {
  gap = crossing.gap
  way = crossing.way else {
    ends = "{roads.junctions[gap.from].name} to {roads.junctions[gap.to].name}"
    return "Before step {gap.position + 1}, there's no way across the gap from {ends}."
  }

  turns = way.map(step => turn(roads, step))
  "Before step {gap.position + 1}, drive across the gap: {turns.join(", then ")}."
}

fn turn(roads: Roads, step: Step) -> Text {
  road = roads.segments[step.segment]
  named = "{road.name} to {roads.junctions[step.end(roads)].name}"
  if not has_namesake(roads, step) { return named }

  bridge = road.bridge_limit.map(it => "a bridge of {words.tons(it)}") else "no bridge limit"
  "{named} (the one of {words.miles(road.length)}, with {bridge})"
}

// Whether a driver who went by the names alone could take another road, which may be a weaker one.
fn has_namesake(roads: Roads, step: Step) -> Bool {
  (name, start) = (roads.segments[step.segment].name[..], step.start(roads))
  roads.segments.any((id, other) => {
    direction: Direction = if other.from == start { :forward } else { :backward }
    other.meets(start)
      and id != step.segment
      and other.lane_count(direction) > 0
      and other.name == name
      and roads.junctions[other.end(direction)].name == roads.junctions[step.end(roads)].name
  })
}

pub view DriverSheet(route: Route) {
  roads = store.book.roads
  truck: Text = store.book.truck_on(route)?.name else "No truck"

  <dialog.Dialog
    aria-label="Driver's sheet"
    class="driver-sheet"
    on.close={navigation.close_dialog()}
  >
    <h2>"{route.name} · {truck}"</h2>
    <p>
      "{words.miles(route.length(roads))}, with {words.pounds(salt.total(roads, route))} of salt at {route.salt_rate} lb a lane-mile. Lane 1 is at the shoulder."
      " The route takes {words.time(store.book, route)}. {words.speeds(route)}"
    </p>
    if route.heap > 0 { <p class="heap">{words.heap(route)}</p> }
    for at, problem in problems.of_route(store.book, route) key at {
      <p class="alert danger">{problem}</p>
    }
    <Directions route={route}/>
    <footer>
      <button on.click={navigation.close_dialog()}>"Close"</button>
      <button autofocus class="primary" on.click={Window.print()}>
        <Icon name={icons.printer}/>"Print"
      </button>
    </footer>
  </dialog.Dialog>
}

view Directions(route: Route) {
  live legs = clock.legs(store.book, route)
  live rows = List.filled_by(@legs.size, at => row_of(store.book.roads, route, at, @legs[at]))
  live crossings = gaps.crossings(store.book.roads, route, store.book.loaded_truck_on(route))
  live columns = [
    data_table.column("number", "Step", sortable: false, width: 64),
    data_table.column("mile", "At mile", sortable: false, width: 84),
    data_table.column("road", "Road", sortable: false, width: 300, cell_class: "wrap"),
    data_table.column("blade", "Blade", sortable: false, width: 112),
    data_table.column("minute", "Done at minute", sortable: false, width: 120),
    data_table.column("notes", "Notes", sortable: false, width: 150, cell_class: "wrap"),
  ]
  live table = data_table.table(@rows, row => "{row.number}", @columns, is_paged: false)

  <data_table.Table
    table={@table}
    label="Directions"
    empty="This route has no steps."
    cards={false}
    class="directions"
  >
    // A long table would only draw the rows that are in view, and paper needs them all.
    view body() {
      for index, row in @table.page key row.id {
        if @crossings.get(index) is some(crossing) {
          <tr class="crossing">
            <td colspan={@columns.size}>{way_across(store.book.roads, crossing)}</td>
          </tr>
        }
        <data_table.TableRow table={@table} index={index} row={row}>
          view cell(record, field) {
            "{@table.cell_text(record, field)}"
            if field == "road" { <small class="detail">{record.ends}</small> }
          }
        </data_table.TableRow>
      }
    }
  </data_table.Table>
}
