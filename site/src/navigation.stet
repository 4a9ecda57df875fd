// What the dispatcher has open.
import ./rules/roads { JunctionId, Place, SegmentId }
import ./rules/route { RouteId }
import ./rules/truck { TruckId }
import ./store

pub table Section | label: Str {
  findings        | "Findings"
  routes          | "Routes"
  roads           | "Roads"
  junctions       | "Junctions"
  trucks          | "Trucks"
}

// A detail covers its section's list until it's closed.
pub type Detail = route(RouteId) | segment(SegmentId)

// A form that has no id is for something new.
pub type Dialog =
  | truck_form(TruckId?)
  | retirement(TruckId)
  | route_form(RouteId?)
  | truck_choice(RouteId)
  | driver_sheet(RouteId)
  | new_segment(from: JunctionId, to: JunctionId)
  | edit_segment(SegmentId)
  | split(SegmentId)
  | new_junction(Place)
  | edit_junction(JunctionId)
  | timing_form

pub var section = Section.findings
pub var dialog: Dialog? = none

var chosen: Detail? = none

// What was chosen may since have been deleted, or its making undone.
pub live detail: Detail? = match @chosen {
  some(:route(id)) if store.book.routes.has(id) => @chosen
  some(:segment(id)) if store.book.roads.segments.has(id) => @chosen
  else => none
}

pub live open_route: RouteId? = if @detail is some(:route(id)) { id } else { none }

pub fn go_to(next: Section) { (@section, @chosen) = (next, none) }

pub fn open(next: Detail) { @chosen = next }

pub fn go_back() { @chosen = none }

pub fn open_dialog(next: Dialog) { @dialog = next }

pub fn close_dialog() { @dialog = none }
