// Tells a tap on the map from a pan, and from a junction that's being dragged.
import extra/gestures
import ../navigation
import ../rules/refusal { Refusal }
import ../rules/roads { Junction, JunctionId, Place }
import ../store
import ./camera
import ./tools { Target }

var pointers = gestures.Pointers.new()
var last_hit = Target.ground
var pressed = Target.ground
var was_tap = false

// The book only hears of a drag at the drop, so it's one step to undo, and can be called off.
pub var dragged: (JunctionId, Place)? = none

// A lane or a junction hears a press first, and only says what was hit. The map then takes the
// press itself, since an event's position is measured from whichever element handles it.
pub fn hit(target: Target) { @last_hit = target }

pub fn press(event: PointerEvent) {
  target = replace(edit @last_hit, :ground)
  if event.button != 0 { return }

  @pointers.press(event)
  @pressed = target
  if @pointers.count() > 1 { let_go() }
}

pub fn move(event: PointerEvent) {
  motion = @pointers.move(event) else return
  if @pressed is :junction(id) and navigation.open_route is none and tools.tool != :road {
    camera.hold_still()
    @dragged = (id, camera.place_under(event))
  } else {
    camera.follow(motion)
  }
}

pub fn lift(event: PointerEvent) {
  @was_tap = @pointers.lift(event)
  (id, place) = @dragged.take() else return
  _ = store.attempt(book => {
    junction = copy (book.roads.junctions.get(id) else fail Refusal.missing)
    book.update_junction(id, Junction { ..junction, place })
  })
}

// A tap waits for its click. If it opened a dialog sooner, a finger's click could land in that.
pub fn click(event: PointerEvent) {
  if not replace(edit @was_tap, false) { return }
  if tools.tool == :junction { camera.hold_still() }
  tools.tap(copy @pressed, camera.place_under(event))
}

pub fn cancel(event: PointerEvent) {
  @pointers.cancel(event)
  let_go()
}

// A junction that's being dragged goes back to where it was.
pub fn let_go() { (@pressed, @dragged) = (:ground, none) }
