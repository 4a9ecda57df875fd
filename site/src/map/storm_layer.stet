// What a rehearsal draws: the lanes that are cleared so far, the trucks, and its controls.
import icons
import ../panels/parts { IconButton }
import ../rules/progress
import ../rules/route { Route }
import ../store
import ../words
import ./camera
import ./geometry { Line }
import ./road_layer { LateMark, Stroke }
import ./route_layer { TruckMark }
import ./storm

pub view Tracks(route: Route) {
  live moves = progress.moves(store.book, route)
  live reached = progress.after(route, @moves, storm.elapsed_minutes)
  live moves_done: Size = @reached?.position else 0

  <g class="tracks" data-color={route.color}>
    for position, move in @moves key position {
      if position < @moves_done and move.step.blade is not :up {
        <Stroke along={camera.drawing.step_line(move.step)}/>
        <LateMark step={move.step}/>
      }
    }
    if @reached is some(now) and @moves[now.position].step.blade is not :up {
      step = @moves[now.position].step
      line = camera.drawing.step_line(step)
      <Stroke along={Line { from: line.from, to: line.at(now.share) }}/>
      if now.share == 1.0 { <LateMark step={step}/> }
    }
  </g>
}

pub view Plow(route: Route) {
  live moves = progress.moves(store.book, route)

  now = progress.after(route, @moves, storm.elapsed_minutes) else return
  point = camera.drawing.step_line(@moves[now.position].step).at(now.share)

  <g class="plow" data-color={route.color}>
    <TruckMark point={point}/>
    if now.activity != :waiting {
      <g
        class="gauge"
        class.dry={now.salt_left == 0}
        transform="translate({point.x} {point.y - 26.0})"
      >
        <rect x="-31" y="-9" width="62" height="18" rx="9"/>
        <text y="4">
          if now.activity == :loading {
            "Loading"
          } else if now.salt_left == 0 {
            "No salt"
          } else {
            {words.pounds(now.salt_left)}
          }
        </text>
      </g>
    }
  </g>
}

pub view Snowfall() {
  <div class="snowfall" class.paused={not storm.is_playing}></div>
}

pub view StormControls() {
  <IconButton
    label={if storm.is_playing { "Pause" } else { "Play" }}
    icon={if storm.is_playing { icons.pause } else { icons.play }}
    on.click={storm.play_or_pause()}
  />
  <input
    type="range"
    aria-label="Minutes since the trucks left"
    min="0"
    max={storm.last_minute}
    value={storm.minute}
    on.input={storm.skip_to(value)}
  />
  <span class="clock">"{storm.minute} of {storm.last_minute} min"</span>
  <button on.click={storm.stop()}>"Done"</button>
}
