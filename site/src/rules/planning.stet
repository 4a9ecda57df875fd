// Suggests steps for a route. Nothing here is trusted, since the book checks each revised route.
import ./book { Book }
import ./continuity
import ./coverage { Lane }
import ./refusal { Refusal }
import ./roads { JunctionId }
import ./route { Route, Step }
import ./ways { Ways }

// The shortest drive to `goal`, from where the truck is after `position` steps.
pub fn way_to(book: Book, route: Route, position: Size, goal: JunctionId) -> List<Step> {
  from = continuity.junction_after(book.roads, route, position)
  Ways(book.roads, book.loaded_truck_on(route)).between(from, goal) else fail Refusal.no_way
}

// Lowers the blade on each step that passes a lane that no route plows yet. It takes the innermost
// such lane, since a plow pushes its snow toward the shoulder.
pub fn plowing_where_needed(book: Book, steps: [Step]) -> List<Step> {
  planned =
    Set.of(book.routes.values().flat_map(route => route.steps.filter_map(coverage.plowed_lane)))
  steps.map(step => {
    lanes = coverage.lanes_of(step.segment, book.roads.segments[step.segment])
    needed = lanes.last_where(lane => lane.direction == step.direction and not planned.has(lane))
    needed?.plowing_step() else step
  })
}
