// What presses, drags and taps on the map do.
import extra/gestures
import ../navigation
import ../route_editor
import ../rules/coverage { Lane }
import ../rules/roads { JunctionId }
import ./camera

pub type Target = ground | junction(JunctionId) | lane(Lane)

var pointers = gestures.Pointers.new()
var last_hit = Target.ground
var pressed = Target.ground

// A lane or a junction hears a press first, and only says what was hit. The map then takes the
// press itself, since an event's position is measured from whichever element handles it.
pub fn hit(target: Target) { @last_hit = target }

pub fn press(event: PointerEvent) {
  target = replace(edit @last_hit, :ground)
  if event.button != 0 { return }

  @pointers.press(event)
  @pressed = target
}

pub fn move(event: PointerEvent) { camera.follow(@pointers.move(event) else return) }

pub fn lift(event: PointerEvent) {
  if @pointers.lift(event) { choose(copy @pressed) }
}

pub fn cancel(event: PointerEvent) { @pointers.cancel(event) }

fn choose(target: Target) {
  is_revising = navigation.open_route is not none
  match target {
    :junction(id) if is_revising => route_editor.go_to(id)
    :junction(id) => navigation.open_dialog(:edit_junction(id))
    :lane(lane) if is_revising => route_editor.go_plow(lane)
    :lane(lane) => navigation.open(:segment(lane.segment))
    :ground => {}
  }
}
