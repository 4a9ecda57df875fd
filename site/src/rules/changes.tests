// Every kind of change that a dispatcher can make, from which tests generate books.
import ./book { Book }
import ./refusal { Refusal }
import ./roads { Direction, Junction, Place, Priority, Segment }
import ./route { Blade, Color, Route, SaltRate, Speed, Step }
import ./timing { LoadingTime, Timing }
import ./truck { Truck }
import ./units { HeapWeight, Length, Miles, Tons, Weight }

// A u8 that's named for a route, segment, junction, truck or step picks one of the book's.
pub type Change =
  | add_junction(x: i8, y: i8)
  | move_junction(junction: u8, x: i8, y: i8)
  | toggle_shed(junction: u8)
  | remove_junction(junction: u8)
  | add_segment(from: u8, to: u8, size: u8, priority: Priority)
  | move_ends(segment: u8, from: u8, to: u8)
  | resurvey(segment: u8, size: u8, priority: Priority)
  | repaint(segment: u8, forward: u8, backward: u8)
  | post_limit(segment: u8, size: u8?)
  | split(segment: u8, size: u8)
  | remove_segment(segment: u8)
  | add_truck(empty: u8, hopper: u8)
  | refit(truck: u8, empty: u8, hopper: u8)
  | retire(truck: u8, successor: u8?)
  | restore(truck: u8)
  | remove_truck(truck: u8)
  | add_route(start: u8, color: Color)
  | edit_route(route: u8, start: u8, rate: SaltRate)
  | assign(route: u8, truck: u8?)
  | add_steps(route: u8, trips: List<Trip>)
  | remove_step(route: u8, step: u8)
  | remove_route(route: u8)
  | set_speeds(route: u8, plowing: Speed, driving: Speed)
  | set_heap(route: u8, heap: HeapWeight)
  | set_timing(emergency: u8, arterial: u8, collector: u8, local: u8, loading: LoadingTime)

pub data Trip { segment: u8, direction: Direction, lane: u8 }

// Each change has a name of its own to give out, so that a page test can tell the rows apart.
pub fn changed(take book: Book, changes: [Change]) -> Book {
  for number, change in changes {
    // A dispatcher's changes get refused too.
    apply(edit book, change, "New {number}") catch _ { continue }
  }

  book
}

fn apply(edit book: Book, change: Change, name: Str) {
  match change {
    :add_junction(x, y) => _ = book.add_junction(Junction { name, place: place(x, y) })
    :move_junction(junction, x, y) => alter(edit book, junction, it => it.place = place(x, y))
    :toggle_shed(junction) =>
      alter(edit book, junction, it => it.has_salt_shed = not it.has_salt_shed)
    :remove_junction(junction) => book.remove_junction(pick(book.roads.junctions, junction))
    :add_segment(start, end, size, priority) => {
      (from, to) = (pick(book.roads.junctions, start), pick(book.roads.junctions, end))
      _ = book.add_segment(Segment { name, from, to, length: length(size), priority })
    }
    :move_ends(segment, start, end) => {
      (from, to) = (pick(book.roads.junctions, start), pick(book.roads.junctions, end))
      rebuild(edit book, segment, it => it = Segment { ..it, name, from, to })
    }
    :resurvey(segment, size, priority) =>
      rebuild(edit book, segment, it => it = Segment { ..it, length: length(size), priority })
    :repaint(segment, forward, backward) => rebuild(edit book, segment, it => {
      it.forward_lanes = Int(forward) % 3
      it.backward_lanes = Int(backward) % 3
    })
    :post_limit(segment, size) =>
      rebuild(edit book, segment, it => it.bridge_limit = size.map(weight))
    :split(segment, size) => _ = book.split(pick(book.roads.segments, segment), length(size), name)
    :remove_segment(segment) => book.remove_segment(pick(book.roads.segments, segment))
    :add_truck(empty, hopper) =>
      _ = book.add_truck(Truck { name, empty_weight: weight(empty), hopper: weight(hopper) })
    :refit(truck, empty, hopper) =>
      book.update_truck(pick(book.trucks, truck), name, weight(empty), weight(hopper))
    :retire(truck, successor) =>
      book.retire(pick(book.trucks, truck), successor.map(it => pick(book.trucks, it)))
    :restore(truck) => book.return_to_service(pick(book.trucks, truck))
    :remove_truck(truck) => book.remove_truck(pick(book.trucks, truck))
    :add_route(start, color) =>
      _ = book.add_route(Route { name, start: pick(book.roads.junctions, start), color })
    :edit_route(route, junction, salt_rate) => {
      start = pick(book.roads.junctions, junction)
      revise(edit book, route, it => it = Route { ..it, start, salt_rate })
    }
    :assign(route, number) => {
      truck = number.map(it => pick(book.trucks, it))
      revise(edit book, route, it => it.truck = truck)
    }
    :add_steps(route, trips) => for trip in trips {
      blade: Blade = if trip.lane % 3 == 2 { :up } else { :down(Int(trip.lane) % 3 + 1) }
      step = Step {
        segment: pick(book.roads.segments, trip.segment),
        direction: trip.direction,
        blade,
      }

      revise(edit book, route, it => it.steps.push(step))
    }
    :remove_step(route, step) => revise(edit book, route, it => {
      if not it.steps.is_empty() { _ = it.steps.remove(Int(step) % it.steps.size) }
    })
    :remove_route(route) => book.remove_route(pick(book.routes, route))
    :set_speeds(route, plowing_speed, driving_speed) =>
      revise(edit book, route, it => it = Route { ..it, plowing_speed, driving_speed })
    :set_heap(route, heap) => revise(edit book, route, it => it.heap = heap)
    :set_timing(emergency, arterial, collector, local, loading) => book.set_timing(Timing {
      emergency: Int(emergency) + 1,
      arterial: Int(arterial) + 1,
      collector: Int(collector) + 1,
      local: Int(local) + 1,
      loading,
    })
  }
}

fn pick<K: Key + Copy, V>(choices: Map<K, V>, number: u8) -> K {
  if choices.is_empty() { fail Refusal.missing }
  choices.key_at(Int(number) % choices.size)
}

fn place(x: i8, y: i8) -> Place { Place { x: Int(x) * 10, y: Int(y) * 10 } }

fn length(size: u8) -> Length { Miles.units(Int(size) + 1) }

fn weight(size: u8) -> Weight { Tons.units(Int(size) + 1) }

fn alter(edit book: Book, number: u8, make: fn(edit Junction)) {
  id = pick(book.roads.junctions, number)
  var junction = copy book.roads.junctions[id]
  make(edit junction)
  book.update_junction(id, junction)
}

fn rebuild(edit book: Book, number: u8, make: fn(edit Segment)) {
  id = pick(book.roads.segments, number)
  var segment = copy book.roads.segments[id]
  make(edit segment)
  book.update_segment(id, segment)
}

fn revise(edit book: Book, number: u8, make: fn(edit Route)) {
  id = pick(book.routes, number)
  var route = copy book.routes[id]
  make(edit route)
  book.update_route(id, route)
}
