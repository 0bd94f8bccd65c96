// Estimates how much it costs to get from a node to the nearest of a few targets, from where the
// nodes lie. The estimate is never more than the true cost, however odd the positions are, so it
// speeds a search up without making its paths dearer.

import ./graphs { Graph, Node }

// Each estimate looks at every target, so a search with more than this many does without.
internal const max_targets = 8

// On a grid, whole areas of nodes tie. Stretching the estimate by a part in a billion settles those
// ties in favor of the node that's nearest to its target, and the rest are never visited.
const tie_break = 1.000000001

type Point { x: F64, y: F64, z: F64 }

fn point_of(node: Node) -> Point { Point { x: F64(node.x), y: F64(node.y), z: F64(node.z) } }

fn distance(a: Point, b: Point) -> F64 { (a.x - b.x).abs() + (a.y - b.y).abs() + (a.z - b.z).abs() }

internal type Compass {
  // The least that any step costs for each unit of distance that it covers.
  rate: F64,
  targets: List<Point> = [],
}

internal fn Compass.new(graph: Graph) -> Compass {
  var rate = F64.infinity()
  for edge in graph.edges {
    (from, to) = (graph.nodes[edge.from], graph.nodes[edge.to])
    length = distance(point_of(from), point_of(to))
    if length > 0.0 {
      rate = min(rate, F64(edge.cost + min(from.cost, to.cost)) / length)
    }
  }

  Compass { rate: if rate.is_finite() { rate * tie_break } else { 0.0 } }
}

internal fn Compass.aim(edit self, graph: Graph, targets: [Int]) {
  @targets = targets.map(target => point_of(graph.nodes[target]))
}

// It's 0 if there are no targets.
internal fn Compass.estimate(self, node: Node) -> F64 {
  if @targets.is_empty() { return 0.0 }

  var nearest = F64.infinity()
  for target in @targets {
    length = distance(point_of(node), target)
    if length < nearest { nearest = length }
  }

  nearest * @rate
}
