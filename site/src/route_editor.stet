// Changes to the steps of the route that's open, from its panel or from the map.
import ./navigation
import ./rules/coverage { Lane }
import ./rules/planning
import ./rules/refusal { Refusal }
import ./rules/roads { JunctionId }
import ./rules/route { Blade, Route, Step }
import ./store

pub var lowers_blade = true

// New steps go after the first `count` of `steps`. That's no guide to a route with any other steps.
pub type Mark { steps: List<Step>, count: Size }

pub var mark: Mark? = none

pub live current: Route? = navigation.open_route.map(id => store.book.routes[id])
live step_count: Size = @current?.steps.size else 0

live marked_count: Size? = if @mark is some(it) and @current?.steps == it.steps {
  it.count
} else {
  none
}

// How many steps come before the place where new ones go.
pub live cursor: Size = @marked_count else @step_count

task begin_each_route_at_its_end {
  restart on navigation.open_route

  @mark = none
}

pub fn set_lowers_blade(lowers: Bool) { @lowers_blade = lowers }

pub fn set_cursor(count: Size) {
  @mark = @current.map(route => Mark { steps: route.steps, count })
}

// Undo and Redo bring back the mark that went with the steps, if they've changed those.
pub fn restore_mark(take earlier: Mark?) {
  if @marked_count is none { @mark = earlier }
}

pub fn show_step(position: Size) { Window.scroll_into_view("step-{position}") }

pub fn take_turn(step: Step) { insert(@cursor, _ => as_chosen([step])) }

pub fn go_to(goal: JunctionId) {
  insert(@cursor, route => as_chosen(planning.way_to(store.book, route, @cursor, goal)))
}

pub fn go_plow(lane: Lane) {
  step = lane.plowing_step()
  insert(@cursor, route => {
    as_chosen(planning.way_to(store.book, route, @cursor, step.start(store.book.roads))) + [step]
  })
}

pub fn close_gap(position: Size) {
  insert(position, route => {
    goal = route.steps[position].start(store.book.roads)
    as_chosen(planning.way_to(store.book, route, position, goal))
  })
}

pub fn set_blade(position: Size, blade: Blade) {
  count = @cursor
  if revise(route => route.steps[position].blade = blade) { set_cursor(count) }
}

pub fn remove(position: Size) {
  count = @cursor
  if not revise(route => _ = route.steps.remove(position)) { return }
  set_cursor(if position < count { count - 1 } else { count })
}

pub fn move(from: Size, to: Size) {
  count = @cursor
  is_accepted = revise(route => {
    step = route.steps.remove(from)
    route.steps.insert(to, step)
  })

  if not is_accepted { return }
  set_cursor(if count == @step_count { count } else { count_after_move(count, from, to) })
}

// The cursor stays after the same step, even if that's the one that moved.
fn count_after_move(count: Size, from: Size, to: Size) -> Size {
  if from + 1 == count { return to + 1 }

  others = if from < count { count - 1 } else { count }
  if to < others { others + 1 } else { others }
}

fn as_chosen(steps: [Step]) -> List<Step> {
  if @lowers_blade { planning.plowing_where_needed(store.book, steps) } else { steps }
}

fn insert(position: Size, plan: fn(Route) -> List<Step> fails Refusal) {
  (count, old_size) = (@cursor, @step_count)
  is_accepted =
    revise(route => route.steps = route.steps[..position] + plan(route) + route.steps[position..])
  if not is_accepted { return }

  added = @step_count - old_size
  set_cursor(if position <= count { count + added } else { count })
  if added > 0 { show_step(position + added - 1) }
}

fn revise(make: fn(edit Route) fails Refusal) -> Bool {
  store.revise(navigation.open_route else return false, make)
}
