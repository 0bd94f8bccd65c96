import random
import ./graphs { Edge }
import ./trees { Tree }

// If this holds for each step, it holds for each path, so no estimate is above the true cost.
test "no step lowers the estimate by more than it costs" (seed: Int) {
  var rng = random.new(seed)
  nodes = List.filled_by(20, _ => Node { cost: rng.below(9), x: rng.below(4), y: -rng.below(4) })
  edges = List.filled_by(40, _ => {
    Edge { from: rng.below(20), to: rng.below(20), cost: rng.below(1 << rng.below(10)) }
  })

  graph = Graph(nodes, edges)
  count = rng.between(1, max_targets + 4)
  var compass = Compass(graph)

  // Half of the time, the net has an earlier route.
  var path = List<Int>()
  for edge in graph.edges[..rng.below(2) * 40] {
    if path.is_empty() { path.push(edge.from) }
    if path.last() == edge.from {
      path.push_unique(edge.to)
    } else if path.last() == edge.to {
      path.push_unique(edge.from)
    }
  }

  discount = Discount(Tree.of_path(path))
  compass.start_net(graph, List.filled_by(count, node => node), discount)

  // Some targets are scouted, and some more than once.
  for _ in 0..rng.below(2 * count) {
    compass.scout(graph, rng.below(count), rng.below(100), node => F64(graph.nodes[node].cost))
  }

  compass.aim(graph, List.filled_by(count, node => node))
  for index, edge in graph.edges {
    for (from, to) in [(edge.from, edge.to), (edge.to, edge.from)] {
      if from < count { continue }
      rest = if to < count {
        -compass.refund(to)
      } else {
        discount.node_price(graph, to, F64(graph.nodes[to].cost)) + compass.estimate(graph, to)
      }

      // This allows for `tie_break`.
      expect compass.estimate(graph, from)
        <= discount.search_cost(graph, from, to, index) + rest + 1e-6
    }
  }
}
