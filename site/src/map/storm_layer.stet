// What a rehearsal draws: the lanes that are cleared so far, the trucks, and its controls.
import icons
import ../panels/parts { IconButton }
import ../rules/progress { Progress }
import ../rules/route { Route }
import ../store
import ../words
import ./camera
import ./geometry { Line }
import ./road_layer { LateMark, Stroke }
import ./route_layer { TruckMark }
import ./storm

fn progress_of(route: Route) -> Progress? {
  progress.after(store.book.roads, route, try store.book.truck_on(route), storm.driven)
}

pub view Tracks(route: Route) {
  live reached = progress_of(route)
  live steps_done: Size = @reached?.position else 0

  <g class="tracks" data-color={route.color}>
    for position, step in route.steps key position {
      if position < @steps_done and step.blade is not :up {
        <Stroke along={camera.drawing.step_line(step)}/>
        <LateMark step={step}/>
      }
    }
    if @reached is some(now) and route.steps[now.position].blade is not :up {
      line = camera.drawing.step_line(route.steps[now.position])
      <Stroke along={Line { from: line.from, to: line.at(now.share) }}/>
    }
  </g>
}

pub view Plow(route: Route) {
  now = progress_of(route) else return
  point = camera.drawing.step_line(route.steps[now.position]).at(now.share)

  <g class="plow" data-color={route.color}>
    <TruckMark point={point}/>
    if 0 < storm.driven < route.length(store.book.roads) {
      <g
        class="gauge"
        class.dry={now.salt_left == 0}
        transform="translate({point.x} {point.y - 26.0})"
      >
        <rect x="-31" y="-9" width="62" height="18" rx="9"/>
        <text y="4">
          if now.salt_left == 0 { "No salt" } else { {words.pounds(now.salt_left)} }
        </text>
      </g>
    }
  </g>
}

pub view Snowfall() {
  <div class="snowfall" class.paused={not storm.is_playing}></div>
}

pub view StormControls() {
  <IconButton
    label={if storm.is_playing { "Pause" } else { "Play" }}
    icon={if storm.is_playing { icons.pause } else { icons.play }}
    on.click={storm.play_or_pause()}
  />
  <input
    type="range"
    aria-label="Minutes since the trucks left"
    min="0"
    max={storm.last_minute}
    value={storm.minute}
    on.input={storm.skip_to(value)}
  />
  <span class="clock">"{storm.minute} min at {storm.miles_per_hour} mph"</span>
  <button on.click={storm.stop()}>"Done"</button>
}
