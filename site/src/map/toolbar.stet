// The buttons over the map, and a line that says what a click will do.
import ../navigation
import ../route_editor
import ./tools { Tool }

pub view Toolbar() {
  <div class="map-bar">
    if route_editor.current is some(route) {
      <p role="status">
        "Click a junction to send " <b>{route.name}</b> " there, or a lane to plow it."
      </p>
      <button on.click={navigation.go_back()}>"Done"</button>
    } else {
      <div class="segmented" role="group" aria-label="Map tools">
        for tool in Tool.all {
          <button aria-pressed={tools.tool == tool} on.click={tools.pick(tool)}>
            {tool.label}
          </button>
        }
      </div>
      <p role="status" class.wide-only={tools.tool == :inspect}>{tools.hint}</p>
    }
  </div>
}
