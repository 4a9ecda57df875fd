// A change to a bridge or a truck can take the truck off its route, which mustn't go unnoticed.
import widgets/toasts
import ../rules/book { Book }

pub fn announce(before: Book, after: Book) {
  for id, route in after.routes {
    truck_id = before.routes.get(id)?.truck else continue
    truck = after.trucks[truck_id]
    bridge = route.weak_bridge(after.roads, truck) else continue
    road = after.roads.segments[bridge].name
    toasts.show(
      "{truck.name} came off {route.name}. It's now too heavy for the bridge on {road}.",
      kind: :warning,
      duration: 15s,
    )
  }
}
