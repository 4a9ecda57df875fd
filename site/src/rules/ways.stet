// The shortest ways between junctions for one truck, which obey one-way roads and bridge limits.
// exits.stet says how this search differs from the other two.
import graph
import ./exits { is_within_limit }
import ./roads { Direction, JunctionId, Roads }
import ./route { Step }
import ./truck { LoadedTruck }

// The network has an edge for each of `steps`, in the same order.
pub type Ways {
  nodes: Map<JunctionId, Size>,
  network: graph.Network,
  pub readonly steps: List<Step>,
  lengths: List<u32>,
}
  claim every step in @steps { step.blade is :up }

// With no truck, every bridge is open.
pub fn Ways.new(roads: Roads, truck: LoadedTruck?) -> Ways {
  claim every step in result.steps { may_drive(roads, truck, step) }

  var nodes = Map<JunctionId, Size>()
  for position, id in roads.junctions.keys() { nodes[id] = position }

  steps = legal_steps(roads).filter(step => is_open(roads, step, truck))
  edges: List<(Int, Int)> = steps.map(step => (nodes[step.start(roads)], nodes[step.end(roads)]))
  network = graph.Network.from_edges(nodes.size, edges) else panic("every segment's ends exist")
  Ways { nodes, network, lengths: steps.map(step => u32(step.length(roads).units)), steps }
}

// The steps have the blade up. It's none if the truck can't get there.
pub fn Ways.between(self, from: JunctionId, to: JunctionId) -> List<Step>? {
  claim if result is some(way) {
    every step in way { @steps.has(step) }
  }

  path = try @network.shortest_path(try @nodes.get(from), try @nodes.get(to), @lengths)
  path.edges.map(edge => @steps[edge])
}

// Each step that's part of a shortest way, nearest first. If several ways tie, they all count.
pub fn Ways.along_shortest(self, from: JunctionId, to: JunctionId) -> List<Step> {
  var search = graph.Search.new(@network.graph.node_count), nearer = List<(Size, Int)>()
  search.start([graph.Step { to: @nodes[from], cost: 0 }])
  while search.next() is some((node, cost)) {
    if node == @nodes[to] { break }
    nearer.push((node, cost))
    search.relax_out_edges(@network, @lengths, _ => 0)
  }

  // Working back from the end, a step counts if it loses no ground to a junction that counts.
  var on_the_way = Set.of([@nodes[to]]), found = List<Step>()
  for (node, cost) in reverse nearer {
    for at, edge in @network.out_edges(node) {
      next = Size(@network.successors(node)[at])
      if on_the_way.has(next) and search.paths.cost(next) == cost + @lengths[edge] {
        on_the_way.add(node)
        found.push(@steps[edge])
      }
    }
  }

  found.reversed()
}

// A shortest way to each of the goals that has one, from a single search.
pub fn Ways.fanning_out(self, from: JunctionId, goals: [JunctionId]) -> List<List<Step>?> {
  claim are_driven(result)

  paths = @network.shortest_paths([@nodes[from]], @lengths)
  goals.map(goal => paths.path(@nodes[goal]).map(path => path.edges.map(edge => @steps[edge])))
}

pub fn Ways.closing_in(self, starts: [JunctionId], to: JunctionId) -> List<List<Step>?> {
  claim are_driven(result)

  paths = @network.reversed().shortest_paths([@nodes[to]], @lengths)
  starts.map(
    start => paths.path(@nodes[start]).map(path => path.edges.reversed().map(edge => @steps[edge]))
  )
}

// A drive along each segment, in each direction that has a lane.
pub fn legal_steps(roads: Roads) -> List<Step> {
  claim every step in result { step.blade is :up and may_drive(roads, none, step) }

  var steps = List<Step>()
  for id, segment in roads.segments {
    for direction in Direction.all {
      if segment.lane_count(direction) > 0 {
        steps.push(Step { segment: id, direction, blade: :up })
      }
    }
  }

  steps
}

pub fn is_open(roads: Roads, step: Step, truck: LoadedTruck?) -> Bool {
  truck?.can_cross(roads.segments[step.segment]) else true
}

// The road has a lane that way, and bears the loaded truck.
pub spec fn may_drive(roads: Roads, truck: LoadedTruck?, step: Step) -> Bool {
  road = roads.segments.get(step.segment) else return false
  lanes = if step.direction == :forward { road.forward_lanes } else { road.backward_lanes }
  lanes > 0 and is_within_limit(road, truck)
}

pub spec fn are_driven(ways: [List<Step>?]) -> Bool {
  every way in ways {
    if way is some(steps) {
      every step in steps { step.blade is :up }
    }
  }
}
