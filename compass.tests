import random
import ./graphs { Edge }

// If this holds for each step, it holds for each path, so no estimate is above the true cost.
test "no step lowers the estimate by more than it costs" (seed: Int) {
  var rng = random.new(seed)
  nodes = List.filled_by(20, _ => Node { cost: rng.below(9), x: rng.below(4), y: -rng.below(4) })
  edges = List.filled_by(40, _ => {
    Edge { from: rng.below(20), to: rng.below(20), cost: rng.below(1 << rng.below(10)) }
  })

  graph = Graph(nodes, edges)
  count = rng.between(1, max_targets + 4)
  var compass = Compass(graph)
  compass.aim(graph, List.filled_by(count, node => node))
  for edge in graph.edges {
    for (from, to) in [(edge.from, edge.to), (edge.to, edge.from)] {
      if from < count { continue }
      next = graph.nodes[to]
      rest = if to < count { 0.0 } else { F64(next.cost) + compass.estimate(next) }

      // This allows for `tie_break`.
      expect compass.estimate(graph.nodes[from]) <= edge.search_cost() + rest + 1e-6
    }
  }
}
