// Which part of the county the map shows.
import extra/gestures { Motion, Placement }
import ../rules/roads { Place }
import ../store
import ./layout { Layout }
import ./pointer

const min_scale = 0.01
const max_scale = 20.0
const toolbar_height = 48.0

var frame = (800.0, 600.0)

// This is none until the map is moved, and meanwhile it keeps the whole county in view.
var chosen: Placement? = none

pub live placement =
  @chosen else fitted(store.book.roads.junctions.map((_, it) => it.place), @frame)

live scale = @placement.scale

// Below this scale, lanes and names at their full size would bury the roads. So the map is laid out
// at this scale, and then shrunk as a whole.
live least_layout_scale = layout.roomy_scale(store.book.roads)
live layout_scale = max(@scale, @least_layout_scale)

pub live shrink = @scale / @layout_scale

// From far away, names are too small to read, and would only hide the lanes.
pub live shows_junction_names = @shrink >= 0.25
pub live shows_road_names = @shrink >= 0.65

pub live drawing = Layout(store.book.roads, @layout_scale, dragged: pointer.dragged)
pub live can_zoom_in = @scale < max_scale

pub fn set_frame(width: F64, height: F64) { @frame = (width, height) }

pub fn follow(motion: Motion) {
  var moved = @placement
  moved.follow(motion, min_scale: min_scale, max_scale: max_scale)
  @chosen = moved
}

pub fn follow_key(event: KeyEvent) {
  follow(gestures.key(event, @frame.0, @frame.1) else return)
  event.prevent_default()
}

// Stops the map from refitting under the pointer when a junction is added or moved.
pub fn hold_still() { @chosen = @placement }

pub fn place_under(event: PointerEvent) -> Place {
  (x, y) = @placement.point_under(event.x, event.y)
  Place.nearest(x, y)
}

pub fn show_all() { @chosen = none }

pub fn zoom(factor: F64) {
  follow(Motion { x: @frame.0 / 2.0, y: @frame.1 / 2.0, scale: factor })
}

fn fitted(places: [Place], size: (F64, F64)) -> Placement {
  (width, height) = size
  (middle_x, span_x) = extent(places.map(place => place.x))
  (middle_y, span_y) = extent(places.map(place => place.y))

  // The margins leave room for names at the edges, and for the map's buttons.
  room_x = width - min(200.0, width * 0.28)
  room_y = height - min(210.0, height * 0.34)
  fit = min(room_x / span_x, room_y / span_y).clamp(min_scale, max_scale)
  Placement {
    x: width / 2.0 - middle_x * fit,
    y: (height + toolbar_height) / 2.0 - middle_y * fit,
    scale: fit,
  }
}

// The middle of some coordinates, and how far they spread. A new county gets six miles to grow in.
fn extent(coordinates: [Int]) -> (F64, F64) {
  (low, high) = (coordinates.min() else 0, coordinates.max() else 0)
  (F64(low + high) / 2.0, F64(max(high - low, 600)))
}
