// Changing a road or a truck, or opening an older book, can take a truck off its route. That
// mustn't go unnoticed.
import widgets/toasts
import ../rules/book { Book }
import ../rules/route { Route, RouteId }

pub fn announce(before: Map<RouteId, Route>, after: Book) {
  for id, route in after.routes {
    if route.truck is not none { continue }

    truck_id = before.get(id)?.truck else continue
    truck = after.trucks[truck_id]
    bridge = route.weak_bridge(after.roads, truck) else continue
    road = after.roads.segments[bridge].name
    toasts.show(
      "{truck.name} came off {route.name}. It's now too heavy for the bridge on {road}.",
      kind: :warning,
      duration: 15s,
    )
  }
}
