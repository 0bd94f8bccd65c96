// Problems that are built around an answer, and have no room to spare.

import random
import wireroute { Edge, Net, Node }
import ../samples/designs { Design }
import ./audit { audit }

// There are as many bridges as nets. Each net can cross a dear one of its own, or two cheap ones
// that other nets want too, so every bridge has to end up with exactly one net.
fn bridges(count: Size, seed: Int) -> Design {
  var rng = random.new(seed), edges = List<Edge>(), nets = List<Net>()
  for net_id in 0..count {
    terminals: List<Int> = [count + 2 * net_id, count + 2 * net_id + 1]
    for bridge in [net_id, rng.below(count), rng.below(count)] {
      cost = if bridge == net_id { 50 } else { 1 + rng.below(5) }
      for from in terminals { edges.push(Edge { from, to: bridge, cost }) }
    }

    nets.push(Net { terminals })
  }

  Design { nodes: List.filled(3 * count, Node {}), edges, nets }
}

test "nets find their way onto one bridge each" {
  design = bridges(each(5, 10, 30), each(0..10))
  outcome = design.outcome()
  expect outcome is :routed(_)
  audit(design, outcome)
}

// Each round pushes a displaced net only a little further along, so this needs more than usual.
test "a long negotiation doesn't seize up" {
  design = bridges(300, each(0..3))
  expect design.outcome(3000) is :routed(_)
}
