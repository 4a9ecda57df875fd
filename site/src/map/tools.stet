// What a tap on the map does. That's up to the chosen tool, unless a route is open.
import ../navigation
import ../route_editor
import ../rules/coverage { Lane }
import ../rules/roads { JunctionId, Place }
import ../store

pub type Target = ground | junction(JunctionId) | lane(Lane)

pub table Tool | label: Str     | hint: Str {
  inspect      | "Inspect"      | "Click a road or a junction. Drag a junction to move it."
  junction     | "Add junction" | "Click open ground for a new junction, or a road to split it."
  road         | "Add road"     | "Click the junction where the road begins."
}

pub var tool = Tool.inspect

var first_tapped: JunctionId? = none

// Where the road that's being drawn begins. Undo may have taken that junction away.
pub live road_start: JunctionId? = if @first_tapped is some(id)
    and store.book.roads.junctions.has(id) {
  id
} else {
  none
}

pub live hint: Text = if @road_start is some(id) {
  "Now click where the road from {store.book.roads.junctions[id].name} ends."
} else {
  @tool.hint
}

task put_down_for_a_route {
  run while navigation.open_route is not none

  pick(:inspect)
}

pub fn pick(next: Tool) { (@tool, @first_tapped) = (next, none) }

pub fn tap(target: Target, place: Place) {
  if navigation.open_route is not none { return extend_route(target) }

  match (@tool, target) {
    (:inspect, :ground) => navigation.go_back()
    (:inspect, :lane(lane)) => navigation.open(:segment(lane.segment))
    (:junction, :ground) => navigation.open_dialog(:new_junction(place))
    (:junction, :lane(lane)) => navigation.open_dialog(:split(lane.segment))
    (:road, :junction(id)) => draw_road_to(id)
    (:road, _) => @first_tapped = none
    (_, :junction(id)) => navigation.open_dialog(:edit_junction(id))
  }
}

fn extend_route(target: Target) {
  match target {
    :junction(id) => route_editor.go_to(id)
    :lane(lane) => route_editor.go_plow(lane)
    :ground => {}
  }
}

fn draw_road_to(id: JunctionId) {
  start = @road_start else {
    @first_tapped = id
    return
  }

  @first_tapped = none
  if start != id { navigation.open_dialog(:new_segment(start, id)) }
}
