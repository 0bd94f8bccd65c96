// Boards on which the nodes around each terminal are dear, to keep other nets away from it.

import random
import wireroute { Net, Node }
import ../samples/boards { board, pad_board, with_halos }
import ../samples/designs { Design, straight_runs }
import ./audit { cost_of, discounted }

test "each track pays for just one way out of each of its pads" {
  (radius, has_third, links, cost) =
    each((1, false, 9, 2009), (3, false, 9, 6009), (1, true, 10, 3010))
  design = with_halos(pad_board(30, has_third), radius, 1000)
  :routed(trees) = design.outcome() else panic("there's room")
  expect trees.all(tree => tree.links.size == links and cost_of(design, tree.links) == cost)
}

const no_path = 1 << 60

// Returns what the cheapest path costs, with its ends, by improving on every edge until none can.
fn least_cost(design: Design, start: Int, goal: Int) -> Int {
  var costs = List.filled(design.nodes.size, no_path), has_improved = true
  costs[start] = design.nodes[start].cost
  while replace(edit has_improved, false) {
    for edge in design.edges {
      for (from, to) in [(edge.from, edge.to), (edge.to, edge.from)] {
        cost = costs[from] + edge.cost + design.nodes[to].cost
        if cost < costs[to] { (costs[to], has_improved) = (cost, true) }
      }
    }
  }

  costs[goal]
}

test "among dear nodes, a lone net of two terminals takes a cheapest path" (seed: Int) {
  var rng = random.new(seed)
  terminals = List.filled_by(2, layer => layer * 900 + rng.below(900))
  halos = with_halos(board(30).joining([terminals]), rng.between(1, 4), 1)
  (dearest, base, has_positions) = (1 << rng.below(49), rng.below(3), rng.below(2) == 0)
  nodes = halos.nodes.map(node => {
    cost = base
      + if node.cost > 0 or rng.below(50) == 0 { dearest - rng.below(min(dearest, 9)) } else { 0 }
    if has_positions { Node { ..node, cost } } else { Node { cost } }
  })

  design = Design { ..halos, nodes }
  tree = design.trees()[0]
  expect cost_of(design, tree.links) == least_cost(design, terminals[0], terminals[1])
}

test "among dear nodes, a repair takes a path whose new nodes and links cost least" (seed: Int) {
  var rng = random.new(seed)
  (left, right, top, bottom) = (rng.below(15), rng.between(15, 29), rng.below(30), rng.below(30))
  earlier = straight_runs(30, [(left, rng.below(30)), (left, top), (right, top), (right, bottom)])
  terminals = [earlier.nodes[0], earlier.nodes[earlier.nodes.size - 1]].map(end => {
    if rng.below(2) == 0 { end } else { 900 + rng.below(900) }
  })

  // Some of the route's edges have gone.
  halos = with_halos(board(30).joining([terminals]), rng.below(4), 1 << rng.below(30))
  gaps = List.filled_by(rng.below(4), _ => earlier.nodes[rng.below(earlier.nodes.size)])
  edges = halos.edges.filter(edge => not (gaps.has(edge.from) and earlier.nodes.has(edge.to)))
  base = rng.below(4)
  nodes = halos.nodes.map(node => Node { ..node, cost: node.cost + base })
  design = Design { nodes, edges, nets: [Net { terminals, earlier }] }

  tree = design.trees()[0]
  as_seen = discounted(design, earlier)
  expect terminals[0] == terminals[1]
    or cost_of(as_seen, tree.links) == least_cost(as_seen, terminals[0], terminals[1])
}

test "among dear and barred nodes, a lone net takes a cheapest path that it's allowed" (seed: Int) {
  var rng = random.new(seed)
  terminals = List.filled_by(2, layer => layer * 900 + rng.below(900))
  design = with_halos(board(30).joining([terminals]), rng.between(1, 4), 1 << rng.below(30))
  barred = Set.of(List.filled_by(rng.below(900), _ => rng.below(1800)))
  tree = design.with_nets([Net { terminals, barred: barred.keys() }]).trees()[0]

  closed = barred.difference(Set.of(terminals))
  edges = design.edges.filter(edge => not closed.has(edge.from) and not closed.has(edge.to))
  allowed = Design { ..design, edges }
  cost = if tree.is_empty() { no_path } else { cost_of(allowed, tree.links) }
  expect cost == least_cost(allowed, terminals[0], terminals[1])
}
