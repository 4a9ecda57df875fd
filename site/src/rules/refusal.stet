// Why the book turned a change down. A change that's refused leaves the book as it was.

pub type Refusal =
  | missing  // Something that the change names isn't in the book.
  | changed_elsewhere
  | changed_in_both_tabs
  | same_ends
  | no_lanes
  | outside_segment
  | junction_has_road(road: Text)
  | route_starts_here(route: Text)
  | segment_in_use(route: Text)
  | no_way
  | retired(truck: Text)
  | busy(truck: Text, route: Text)
  | too_heavy(truck: Text, road: Text)
  | too_heavy_with_heap(truck: Text, road: Text)

pub fn Refusal.explain(self) -> Text {
  match self {
    :missing => "That's no longer in the book."
    :changed_elsewhere => "The book just changed in another tab. Check it, and try again."
    :changed_in_both_tabs =>
      "Another tab has saved changes that this one lacks. Download a copy of this book, and reload."
    :same_ends => "A segment has to join two different junctions."
    :no_lanes => "A segment needs at least one lane."
    :outside_segment => "The new junction has to be between the ends of the segment."
    :junction_has_road(road) => "{road} still meets this junction."
    :route_starts_here(route) => "{route} still starts at this junction."
    :segment_in_use(route) => "{route} still follows this segment."
    :no_way => "No roads that this route's truck may use lead there."
    :retired(truck) => "{truck} is retired."
    :busy(truck, route) => "{truck} is assigned to {route}."
    :too_heavy(truck, road) => "{truck} is too heavy for the bridge on {road}."
    :too_heavy_with_heap(truck, road) =>
      "With the heap, {truck} is too heavy for the bridge on {road}."
  }
}
