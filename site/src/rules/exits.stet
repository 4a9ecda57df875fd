// The roads by which one truck can leave each junction, obeying one-way roads and bridge limits.
//
// The rules search the roads in three ways, which stay apart because each does a job that the
// others can't.
// - reach.stet says whether there's any way, for the rule on bridges in gaps. It's proved. It's
//   asked about every gap after each change, and it's quickest since it ignores lengths.
// - distances.stet says how long the shortest way is, for the clock. It's proved too, but it keeps
//   no record of the roads that it took.
// - ways.stet says which roads to take, for the sheet, Close the gap and offers. It uses Stet's
//   graph library, which can search backward or for many goals at once, but needs a network of its
//   own. It's proved that the truck may use each road of a way between two junctions, and only
//   tested that a way is found, joins up and is the shortest. So the other two can't use it.
//
// The first two search the Exits that are built here.
import ./roads { JunctionId, Segment, SegmentId }
import ./truck { LoadedTruck }
import ./units { Length }

pub type Segments = Map<SegmentId, Segment>

pub data Exit { to: JunctionId, length: Length }

pub type Exits {
  pub readonly by_junction: Map<JunctionId, List<Exit>>,
  pub readonly segments: ProofOnly<Segments>,
  pub readonly truck: ProofOnly<LoadedTruck?>,
}
  claim every from: JunctionId {
    every exit: Exit {
      lists(@by_junction, from, exit) == links(@segments, @truck, from, exit.to, exit.length)
    }
  }

// With no truck, every bridge is open.
pub fn Exits.new(segments: Segments, truck: LoadedTruck?) -> Exits {
  claim identical(result.segments, segments) and result.truck == truck

  var found = Map<JunctionId, List<Exit>>()
  for _, road in segments {
    invariant every from: JunctionId {
      every exit: Exit {
        lists(found, from, exit) == any id, done in segments {
          not _rest.has(id) and carries(done, truck, from, exit.to) and done.length == exit.length
        }
      }
    }

    if truck is some(it) and not it.can_cross(road) { continue }
    if road.forward_lanes > 0 {
      found.get_or_insert(road.from, []).push(Exit { to: road.to, length: road.length })
    }

    if road.backward_lanes > 0 {
      found.get_or_insert(road.to, []).push(Exit { to: road.from, length: road.length })
    }
  }

  Exits { by_junction: found, segments: proof_only(segments), truck: proof_only(truck) }
}

pub spec fn lists(exits: Map<JunctionId, List<Exit>>, from: JunctionId, exit: Exit) -> Bool {
  exits.get(from) is some(ahead) and ahead.has(exit)
}

// Some road of that length carries the truck from one junction to the other.
pub spec fn links(
  segments: Segments,
  truck: LoadedTruck?,
  from: JunctionId,
  to: JunctionId,
  length: Length,
) -> Bool {
  any _, road in segments { carries(road, truck, from, to) and road.length == length }
}

// The road has a lane that way, and bears the loaded truck.
pub spec fn carries(road: Segment, truck: LoadedTruck?, from: JunctionId, to: JunctionId) -> Bool {
  is_within_limit(road, truck)
    and ((road.from == from and road.to == to and road.forward_lanes > 0)
      or (road.to == from and road.from == to and road.backward_lanes > 0))
}

pub spec fn is_within_limit(road: Segment, truck: LoadedTruck?) -> Bool {
  if truck is some(it) and road.bridge_limit is some(limit) {
    it.empty_weight + it.hopper + it.heap <= limit
  }
}
