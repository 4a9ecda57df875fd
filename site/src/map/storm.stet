// The clock of a rehearsal, in which snow covers every lane and all the trucks go out at once.
import ../navigation
import ../rules/clock
import ../store
import ./tools

// How long the longest route takes on the screen.
const playing_ms = 16_000.0

pub var is_on = false
var is_paused = false
pub var elapsed_minutes = 0.0

pub live last_minute = store.book.routes.values()
    .filter(route => route.truck is not none)
    .map(route => clock.minutes_for(store.book, route))
    .max()
  else 0

pub live minute = @elapsed_minutes.to_int_clamped(0, @last_minute)
pub live is_over = @minute == @last_minute
pub live is_snowing = @is_on and not @is_over
pub live is_playing = @is_snowing and not @is_paused

task play {
  run while @is_playing

  var last_frame = await Window.next_frame()
  loop {
    now = await Window.next_frame()

    // A hidden tab gets no frames, and mustn't skip ahead when it comes back.
    @elapsed_minutes += min(now - last_frame, 250.0) / playing_ms * F64(@last_minute)
    last_frame = now
  }
}

task make_way_for_a_route {
  run while navigation.open_route is not none

  stop()
}

pub fn start() {
  tools.pick(:inspect)
  (@is_on, @is_paused, @elapsed_minutes) = (true, false, 0.0)
}

pub fn stop() { @is_on = false }

pub fn play_or_pause() {
  if @is_over { start() } else { @is_paused = not @is_paused }
}

pub fn skip_to(chosen_minute: Int) { (@is_paused, @elapsed_minutes) = (true, F64(chosen_minute)) }
