// One net is added to a finished layout, whose routes are all locked or good. There's no need to
// negotiate, so whether it fits has an exact answer.

import random
import wireroute { Edge, Graph, Net, Node, Tree, route }
import ./audit { audit, has_route, trees_of }

// Net 0 is the new one. Most of its terminals are shared, and two other nodes are taken.
fn layout(seed: Int) -> (Graph, List<Net>) {
  var rng = random.new(seed)
  count = rng.between(2, 5)
  nodes = List.filled(count, Node { capacity: 2 }) + List.filled(8, Node {})
  var edges = List.filled_by(20, _ => {
    Edge { from: rng.below(nodes.size), to: count + rng.below(8), cost: 1 << rng.below(5) }
  })

  var nets: List<Net> = [Net { terminals: List.filled_by(count, node => node) }]
  for node in 0..count {
    if rng.below(8) > 0 {
      nets.push(Net { terminals: [node], locked: Tree.of_path([node]) })
    }
  }

  edges.push(Edge { from: count, to: count + 1 })
  nets.push(Net { terminals: [], locked: Tree.of_path([count, count + 1]) })
  (Graph(nodes, edges), nets)
}

fn without_full_nodes(graph: Graph, nets: [Net]) -> Graph {
  var nodes = copy graph.nodes
  for net in nets {
    tree = net.locked else continue
    for node in tree.nodes { nodes[node].capacity -= 1 }
  }

  Graph(nodes, copy graph.edges)
}

test "the only net that can move is routed exactly when there's room for it" {
  set_time_limit(120s)
  for seed in 0..3000 {
    (graph, nets) = layout(seed)
    outcome = route(graph, nets, 50)
    audit(graph, nets, outcome)
    expect (outcome is :routed(_)) == has_route(without_full_nodes(graph, nets), nets, 0)
  }
}

// The two nodes that are taken are now the middle of a good route, between two new terminals.
fn with_good_route(graph: Graph, take nets: List<Net>) -> (Graph, List<Net>) {
  taken = nets.pop()?.locked else panic("the last net is locked")
  (start, end) = (graph.nodes.size, graph.nodes.size + 1)
  nets.push(Net {
    terminals: [start, end],
    earlier: Tree.of_path([start, taken.nodes[0], taken.nodes[1], end]),
  })

  edges = [Edge { from: start, to: taken.nodes[0] }, Edge { from: taken.nodes[1], to: end }]
  (Graph(copy graph.nodes + [Node {}, Node {}], copy graph.edges + edges), nets)
}

test "beside a good route, one round routes a new net exactly when there's room, and none moves" {
  set_time_limit(120s)
  for seed in 0..3000 {
    (smaller, locked) = layout(seed)
    (graph, nets) = with_good_route(smaller, locked)
    outcome = route(graph, nets, 1)
    audit(graph, nets, outcome)
    expect (outcome is :routed(_)) == has_route(without_full_nodes(smaller, locked), locked, 0)
    expect trees_of(outcome)[nets.size - 1] == nets[nets.size - 1].earlier
    if outcome is :routed(_) { expect route(graph, nets) == outcome }
  }
}
