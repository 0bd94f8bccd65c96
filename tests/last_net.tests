// One net is added to a finished layout, whose routes are all locked or good. No other net has to
// move, so whether it fits has an exact answer.

import random
import wireroute { Edge, Net, Node, Tree }
import ../samples/designs { Design, trees_of }
import ./audit { audit, has_route }

// Net 0 is the new one. Most of its terminals are shared, and two other nodes are taken.
fn layout(seed: Int) -> Design {
  var rng = random.new(seed)
  count = rng.between(2, 5)
  nodes = List.filled(count, Node { capacity: 2 }) + List.filled(8, Node {})
  var edges = List.filled_by(20, _ => {
    Edge { from: rng.below(nodes.size), to: count + rng.below(8), cost: 1 << rng.below(5) }
  })

  var nets: List<Net> = [Net { terminals: List.filled_by(count, node => node) }]
  for node in 0..count {
    if rng.below(8) > 0 {
      nets.push(Net { terminals: [node], locked: Tree.of_path([node]) })
    }
  }

  edges.push(Edge { from: count, to: count + 1 })
  nets.push(Net { terminals: [], locked: Tree.of_path([count, count + 1]) })
  Design { nodes, edges, nets }
}

fn without_full_nodes(design: Design) -> Design {
  var nodes = copy design.nodes
  for net in design.nets {
    tree = net.locked else continue
    for node in tree.nodes { nodes[node].capacity -= 1 }
  }

  Design { ..design, nodes }
}

test "the only net that can move is routed exactly when there's room for it" {
  set_time_limit(120s)
  for seed in 0..3000 {
    design = layout(seed)
    outcome = design.outcome(50)
    audit(design, outcome)
    expect (outcome is :routed(_)) == has_route(without_full_nodes(design), 0)
  }
}

// The two nodes that are taken are now the middle of a good route, between two new terminals.
fn with_good_route(take design: Design) -> Design {
  taken = design.nets.pop()?.locked else panic("the last net is locked")
  (start, end) = (design.nodes.size, design.nodes.size + 1)
  design.nodes.grow_by(2, Node {})
  design.edges.push(Edge { from: start, to: taken.nodes[0] })
  design.edges.push(Edge { from: taken.nodes[1], to: end })
  design.nets.push(Net {
    terminals: [start, end],
    earlier: Tree.of_path([start, taken.nodes[0], taken.nodes[1], end]),
  })

  design
}

test "beside a good route, one round routes a new net exactly when there's room, and none moves" {
  set_time_limit(120s)
  for seed in 0..3000 {
    locked = layout(seed)
    design = with_good_route(locked)
    outcome = design.outcome(1)
    audit(design, outcome)
    expect (outcome is :routed(_)) == has_route(without_full_nodes(locked), 0)
    expect trees_of(outcome)[design.nets.size - 1] == design.nets[design.nets.size - 1].earlier
    if outcome is :routed(_) { expect design.outcome() == outcome }
  }
}
