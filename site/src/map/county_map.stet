// The map of the county, which can be panned and zoomed.
import page
import extra/gestures
import extra/zoomable/buttons
import ../route_editor
import ../store
import ./camera
import ./legend { Legend }
import ./lettering
import ./pointer
import ./road_layer { JunctionMark, Road }
import ./route_layer { Cursor, RouteTrace, Troubles }
import ./storm
import ./storm_layer { Plow, Snowfall, Tracks }
import ./toolbar { Toolbar }
import ./tools

pub view CountyMap() {
  task measure {
    await page.watch_rect("#map", found => if found is some(box) {
      camera.set_frame(box.width, box.height)
    })
  }

  fn start_over() {
    pointer.let_go()
    tools.pick(:inspect)
  }

  <div class="map" class.snowing={storm.is_snowing} on.keydown.escape={start_over()}>
    <Toolbar/>
    // allow(a11y): Whatever a click on the map does, the panel has a button for.
    <svg
      id="map"
      role="group"
      aria-label="County map"
      tabindex="0"
      class.drawing={tools.tool != :inspect}
      class.revising={route_editor.current is not none}
      on.pointerdown={pointer.press(event)}
      on.pointermove={pointer.move(event)}
      on.pointerup={pointer.lift(event)}
      on.click={pointer.click(event)}
      on.pointercancel={pointer.cancel(event)}
      on.keydown={camera.follow_key(event)}
      on.wheel.prevent={camera.follow(gestures.wheel(event, always_zooms: true))}
    >
      <g
        transform="translate({camera.placement.x} {camera.placement.y}) scale({camera.shrink})"
        font-size={lettering.junction_font_size}
      >
        <Layers/>
      </g>
    </svg>
    if storm.is_snowing { <Snowfall/> } else { <Legend/> }
    <buttons.Buttons
      can_zoom_in={camera.can_zoom_in}
      can_zoom_out={true}
      on.zoom={if value == 0.0 { camera.show_all() } else { camera.zoom(value) }}
    />
  </div>
}

view Layers() {
  for id, segment in store.book.roads.segments key id { <Road id={id} segment={segment}/> }
  if route_editor.current is some(route) { <RouteTrace route={route}/> }
  if storm.is_on {
    for id, route in store.book.routes key id { <Tracks route={route}/> }
  }
  for id, junction in store.book.roads.junctions key id {
    <JunctionMark id={id} junction={junction}/>
  }
  if route_editor.current is some(route) {
    <Troubles route={route}/>
    <Cursor route={route}/>
  } else if storm.is_snowing {
    for id, route in store.book.routes key id { <Plow route={route}/> }
  } else {
    for id, route in store.book.routes key id { <Troubles route={route}/> }
  }
}
