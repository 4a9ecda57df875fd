// How far it is from one junction to another, obeying one-way roads and bridge limits. The clock
// relies on this, so it has a search of its own and doesn't use ways.stet's.
import ./reach { Segments }
import ./roads { JunctionId }
import ./truck { Truck }
import ./units { Length, Miles }

data Exit { to: JunctionId, length: Length }

// For each junction, the segments by which the truck can leave it.
pub type Distances { exits: Map<JunctionId, List<Exit>> }

// With no truck, every bridge is open.
pub fn Distances.new(segments: Segments, truck: Truck?) -> Distances {
  var exits = Map<JunctionId, List<Exit>>()
  for _, road in segments {
    if truck is some(it) and not it.can_cross(road) { continue }
    if road.forward_lanes > 0 {
      exits.get_or_insert(road.from, []).push(Exit { to: road.to, length: road.length })
    }

    if road.backward_lanes > 0 {
      exits.get_or_insert(road.to, []).push(Exit { to: road.from, length: road.length })
    }
  }

  Distances { exits }
}

// The search has got to `junction` in `hundredths` of a mile.
data Visit { hundredths: Int, junction: JunctionId }

fn is_nearer(first: Visit, second: Visit) -> Bool { first.hundredths < second.hundredths }

// By Dijkstra's method, so a short gap is quick even in a large county.
pub fn Distances.shortest(self, from: JunctionId, to: JunctionId) -> Miles? {
  var best = Map<JunctionId, Int>(), queue = Heap<Visit>()
  best[from] = 0
  queue.push(Visit { hundredths: 0, junction: from }, is_nearer)
  while queue.pop(is_nearer) is some(here) {
    if here.junction == to { return Miles.units(here.hundredths) }

    for exit in @exits.get(here.junction) else continue {
      hundredths = here.hundredths + exit.length.units
      if best.get(exit.to) is some(known) and known <= hundredths { continue }
      best[exit.to] = hundredths
      queue.push(Visit { hundredths, junction: exit.to }, is_nearer)
    }
  }

  none
}
