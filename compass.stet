// Estimates how much it costs to get from a node to the nearest of a few targets, from where the
// nodes lie and what it costs to enter each target. However odd the positions are, the estimate is
// never more than the true cost, apart from `tie_break`, so it speeds a search up without making
// its paths dearer.

import ./graphs { Graph, Node }

// Each estimate looks at every target, so with more than this many it ignores where they lie.
internal const max_targets = 8

// On a grid, whole areas of nodes tie. Stretching the estimate by a part in a billion settles those
// ties in favor of the node that's nearest to its target, and the rest are never visited.
const tie_break = 1.000000001

type Point { x: F64, y: F64, z: F64 }

fn point_of(node: Node) -> Point { Point { x: F64(node.x), y: F64(node.y), z: F64(node.z) } }

fn distance(a: Point, b: Point) -> F64 { (a.x - b.x).abs() + (a.y - b.y).abs() + (a.z - b.z).abs() }

type Target { point: Point, toll: F64 }

internal type Compass {
  // The least that any step costs for each unit of distance that it covers.
  rate: F64,
  targets: List<Target> = [],
  // The estimate while there are no targets, or too many to list.
  least_toll: F64 = 0.0,
  // Each toll is worked out once, since many nets may end at one hub.
  tolls: Map<Int, F64> = Map(),
}

internal fn Compass.new(graph: Graph) -> Compass {
  var rate = F64.infinity()
  for edge in graph.edges {
    (from, to) = (graph.nodes[edge.from], graph.nodes[edge.to])
    length = distance(point_of(from), point_of(to))
    if length > 0.0 {
      rate = min(rate, (edge.search_cost() + F64(min(from.cost, to.cost))) / length)
    }
  }

  Compass { rate: if rate.is_finite() { rate * tie_break } else { 0.0 } }
}

// Returns the least that a step into the terminal costs, beyond the rate for its length. If the
// estimate left this out, a search would look at everything cheaper before it took a dear last
// step. It can be negative, since a search doesn't pay for the terminal itself.
fn toll_of(graph: Graph, rate: F64, terminal: Int) -> F64 {
  var toll = F64.infinity()
  edges = graph.network.out_edges(terminal)
  for at, from in graph.network.successors(terminal) {
    if from == terminal or graph.nodes[from].capacity == 0 { continue }
    length = distance(point_of(graph.nodes[from]), point_of(graph.nodes[terminal]))
    toll = min(toll, graph.edges[edges[at]].search_cost() - rate * length)
  }

  if toll.is_finite() { toll } else { 0.0 }
}

internal fn Compass.aim(edit self, graph: Graph, terminals: [Int]) {
  @targets.clear()
  for terminal in terminals {
    toll = @tolls.get(terminal) else toll_of(graph, @rate, terminal)
    @tolls[terminal] = toll
    @targets.push(Target { point: point_of(graph.nodes[terminal]), toll })
  }

  @least_toll = @targets.min_by(target => target.toll)?.toll else 0.0
  if @targets.size > max_targets { @targets.clear() }
}

// The node isn't one of the targets.
internal fn Compass.estimate(self, node: Node) -> F64 {
  if @targets.is_empty() { return @least_toll }

  var least = F64.infinity()
  for target in @targets {
    cost = distance(point_of(node), target.point) * @rate + target.toll
    if cost < least { least = cost }
  }

  least
}
