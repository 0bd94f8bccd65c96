// Boards on which the nodes around each terminal are dear, to keep other nets away from it.

import random
import wireroute { Graph, Net, Node, route }
import ../samples/boards { board, pad_nets, plain_board, with_halos }
import ../samples/designs { straight_runs }
import ./audit { cost_of, discounted, trees_of }

test "each track pays for just one way out of each of its pads" {
  (radius, has_third, links, cost) =
    each((1, false, 9, 2009), (3, false, 9, 6009), (1, true, 10, 3010))
  nets = pad_nets(30, has_third)
  graph = with_halos(plain_board(30), nets, radius, 1000)
  :routed(trees) = route(graph, nets) else panic("there's room")
  expect trees.all(tree => tree.links.size == links and cost_of(graph, tree.links) == cost)
}

const no_path = 1 << 60

// Returns what the cheapest path costs, with its ends, by improving on every edge until none can.
fn least_cost(graph: Graph, start: Int, goal: Int) -> Int {
  var costs = List.filled(graph.nodes.size, no_path), has_improved = true
  costs[start] = graph.nodes[start].cost
  while replace(edit has_improved, false) {
    for edge in graph.edges {
      for (from, to) in [(edge.from, edge.to), (edge.to, edge.from)] {
        cost = costs[from] + edge.cost + graph.nodes[to].cost
        if cost < costs[to] { (costs[to], has_improved) = (cost, true) }
      }
    }
  }

  costs[goal]
}

test "among dear nodes, a lone net of two terminals takes a cheapest path" (seed: Int) {
  var rng = random.new(seed)
  terminals = List.filled_by(2, layer => layer * 900 + rng.below(900))
  halos = with_halos(board(30), [Net { terminals }], rng.between(1, 4), 1)
  (dearest, base, has_positions) = (1 << rng.below(49), rng.below(3), rng.below(2) == 0)
  nodes = halos.nodes.map(node => {
    cost = base
      + if node.cost > 0 or rng.below(50) == 0 { dearest - rng.below(min(dearest, 9)) } else { 0 }
    if has_positions { Node { ..node, cost } } else { Node { cost } }
  })

  graph = Graph(nodes, copy halos.edges)
  tree = trees_of(route(graph, [Net { terminals }]))[0]
  expect cost_of(graph, tree.links) == least_cost(graph, terminals[0], terminals[1])
}

test "among dear nodes, a repair takes a path whose new nodes and links cost least" (seed: Int) {
  var rng = random.new(seed)
  (left, right, top, bottom) = (rng.below(15), rng.between(15, 29), rng.below(30), rng.below(30))
  earlier = straight_runs(30, [(left, rng.below(30)), (left, top), (right, top), (right, bottom)])
  terminals = [earlier.nodes[0], earlier.nodes[earlier.nodes.size - 1]].map(end => {
    if rng.below(2) == 0 { end } else { 900 + rng.below(900) }
  })

  // Some of the route's edges have gone.
  halos = with_halos(board(30), [Net { terminals }], rng.below(4), 1 << rng.below(30))
  gaps = List.filled_by(rng.below(4), _ => earlier.nodes[rng.below(earlier.nodes.size)])
  edges = halos.edges.filter(edge => not (gaps.has(edge.from) and earlier.nodes.has(edge.to)))
  base = rng.below(4)
  graph = Graph(halos.nodes.map(node => Node { ..node, cost: node.cost + base }), edges)

  tree = trees_of(route(graph, [Net { terminals, earlier }]))[0]
  as_seen = discounted(graph, earlier)
  expect terminals[0] == terminals[1]
    or cost_of(as_seen, tree.links) == least_cost(as_seen, terminals[0], terminals[1])
}

test "among dear and barred nodes, a lone net takes a cheapest path that it's allowed" (seed: Int) {
  var rng = random.new(seed)
  terminals = List.filled_by(2, layer => layer * 900 + rng.below(900))
  graph = with_halos(board(30), [Net { terminals }], rng.between(1, 4), 1 << rng.below(30))
  barred = Set.of(List.filled_by(rng.below(900), _ => rng.below(1800)))
  tree = trees_of(route(graph, [Net { terminals, barred: barred.keys() }]))[0]

  closed = barred.difference(Set.of(terminals))
  edges = graph.edges.filter(edge => not closed.has(edge.from) and not closed.has(edge.to))
  allowed = Graph(copy graph.nodes, edges)
  cost = if tree.is_empty() { no_path } else { cost_of(allowed, tree.links) }
  expect cost == least_cost(allowed, terminals[0], terminals[1])
}
