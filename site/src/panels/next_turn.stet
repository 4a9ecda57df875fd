// The roads that a route could take next, as buttons.
import icons { Icon }
import ../route_editor
import ../rules/continuity
import ../rules/route { Route }
import ../rules/ways
import ../store

pub view NextTurn(route: Route) {
  roads = store.book.roads
  here = continuity.junction_after(roads, route, route_editor.cursor)
  turns = ways.legal_steps(roads).filter(step => step.start(roads) == here)

  <section class="next-turn stack">
    <h3>"Add step {route_editor.cursor + 1}, from {roads.junctions[here].name}"</h3>
    <div class="row" tabindex="-1">
      for step in turns key step {
        <button
          class="small"
          data-tip="By {roads.segments[step.segment].name}"
          on.click={route_editor.take_turn(step)}
        >
          <Icon
            name={
              if ways.is_open(roads, step, store.book.loaded_truck_on(route)) {
                icons.plus
              } else {
                icons.ban
              }
            }
          />
          "To {roads.junctions[step.end(roads)].name}"
        </button>
      }
      if turns.is_empty() { <p class="muted">"No road leaves this junction."</p> }
    </div>
    <label>
      <input
        type="checkbox"
        role="switch"
        checked={route_editor.lowers_blade}
        on.change={route_editor.set_lowers_blade(checked)}
      />
      "Plow lanes on the way that no route plows"
    </label>
  </section>
}
