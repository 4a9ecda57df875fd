// The map of the county, which can be panned and zoomed.
import page
import extra/gestures
import extra/zoomable/buttons
import ../store
import ./camera
import ./road_layer { JunctionMark, Road }

pub view CountyMap() {
  var pointers = gestures.Pointers.new()

  task measure {
    await page.watch_rect("#map", found => if found is some(box) {
      camera.set_frame(box.width, box.height)
    })
  }

  <div class="map">
    <svg
      id="map"
      role="group"
      aria-label="County map"
      tabindex="0"
      on.pointerdown={if event.button == 0 { @pointers.press(event) }}
      on.pointermove={if @pointers.move(event) is some(motion) { camera.follow(motion) }}
      on.pointerup={@pointers.lift(event)}
      on.pointercancel={@pointers.cancel(event)}
      on.wheel.prevent={camera.follow(gestures.wheel(event, always_zooms: true))}
    >
      <g transform="translate({camera.placement.x} {camera.placement.y})">
        for id, segment in store.book.roads.segments key id { <Road id={id} segment={segment}/> }
        for id, junction in store.book.roads.junctions key id {
          <JunctionMark id={id} junction={junction}/>
        }
      </g>
    </svg>
    <buttons.Buttons
      can_zoom_in={camera.can_zoom_in}
      can_zoom_out={true}
      on.zoom={if value == 0.0 { camera.show_all() } else { camera.zoom(value) }}
    />
  </div>
}
