// A book as it's written to the browser's storage, or to a file. It keeps all of a Book's rules but
// the one for gaps, which older versions of the page didn't have.
import json { Json }
import ./book { Book }
import ./roads { Roads, half_of_ids }
import ./route { Route, RouteId }
import ./timing { Timing }
import ./truck { Truck, TruckId }

pub type SavedBook {
  pub readonly roads: Roads,
  pub readonly trucks: Map<TruckId, Truck>,
  pub readonly routes: Map<RouteId, Route>,
  pub readonly next_id: Int,
  pub readonly timing: Timing = Timing {},
}
  claim every _, route in @routes { @roads.junctions.has(route.start) }
  claim every _, route in @routes {
    every step in route.steps { @roads.segments.has(step.segment) }
  }
  claim every _, route in @routes {
    if route.truck is some(id) { @trucks.get(id) is some(truck) and not truck.is_retired }
  }
  claim every _, route in @routes {
    if route.truck is some(id) and @trucks.get(id) is some(truck) {
      every step in route.steps {
        if @roads.segments.get(step.segment) is some(segment)
            and segment.bridge_limit is some(limit) {
          truck.empty_weight + truck.hopper + route.heap <= limit
        }
      }
    }
  }
  // allow(slow-guard): A county has tens of routes, or at most hundreds.
  claim every id, route in @routes {
    every other_id, other in @routes {
      id == other_id or route.truck is none or route.truck != other.truck
    }
  }
  claim every id, _ in @trucks { Int(id) < @next_id }
  claim every id, _ in @routes { Int(id) < @next_id }

// Reading one tests the claims above, so a saved book can't get around them.
pub SavedBook is Json

pub fn SavedBook.of(book: Book) -> SavedBook {
  claim if Book.from_saved(result) returns reopened { reopened == book }

  SavedBook {
    roads: book.roads,
    trucks: book.trucks,
    routes: book.routes,
    next_id: book.next_id,
    timing: book.timing,
  }
}

pub fn SavedBook.has_ids_to_spare(self) -> Bool {
  @next_id <= half_of_ids and @roads.has_ids_to_spare()
}
