// The buttons over the map, and a line that says what a click will do.
import icons { Icon }
import ../navigation
import ../route_editor
import ./storm
import ./storm_layer { StormControls }
import ./tools { Tool }

pub view Toolbar() {
  <div class="map-bar">
    if route_editor.current is some(route) {
      <p role="status">
        "Click a junction to send " <b>{route.name}</b> " there, or a lane to plow it."
      </p>
      <button on.click={navigation.go_back()}>"Done"</button>
    } else if storm.is_on {
      <StormControls/>
    } else {
      <div class="segmented" role="group" aria-label="Map tools">
        for tool in Tool.all {
          <button aria-pressed={tools.tool == tool} on.click={tools.pick(tool)}>
            {tool.label}
          </button>
        }
      </div>
      <p role="status" class.wide-only={tools.tool == :inspect}>{tools.hint}</p>
      <button
        class="primary"
        aria-label="Let it snow"
        data-tip="Watch every truck run its route"
        disabled={storm.last_minute == 0}
        on.click={storm.start()}
      >
        <Icon name={icons.cloud_snow}/><span class="wide-only">"Let it snow"</span>
      </button>
    }
  </div>
}
