// Nets of every size, on boards that have enough obstacles to cut some of them off.

import random
import wireroute { Graph, Net, Node, route }
import ../samples/boards { board }
import ./audit { audit, trees_of }

type Sharing = no_terminals | some_terminals | all_terminals

// Net 0 has `count` terminals, and net 1 has a few of its own and any that they share.
fn maze(count: Size, sharing: Sharing, obstacle_percent: Int, seed: Int) -> (Graph, List<Net>) {
  var rng = random.new(seed)
  open = board(14)
  nodes = open.nodes.map(node => {
    Node { ..node, capacity: if rng.below(100) < obstacle_percent { 0 } else { 1 } }
  })

  // The terminals are on the top layer, so that they can't wall each other in.
  var places = List.filled_by(14 * 14, node => node)
  rng.shuffle(edit places)
  shared = match sharing {
    :no_terminals => 0
    :some_terminals => count / 2
    :all_terminals => count
  }

  nets: List<Net> = [
    Net { terminals: places[..count] },
    Net { terminals: places[count - shared..count + 3] },
  ]

  (Graph(nodes, copy open.edges), nets)
}

test "a net of any size is joined on an open board" {
  set_time_limit(120s)
  for count in 1..=130 {
    (graph, nets) = maze(count, Sharing.all[count % 3], 0, count)
    outcome = route(graph, nets, 3)
    expect not trees_of(outcome)[0].is_empty()
    audit(graph, nets, outcome)
  }
}

test "among obstacles, a net is unjoined only if a flood can't join it either" {
  set_time_limit(120s)
  sharing = each(Sharing.all)
  var joined = 0
  for seed in 0..30 {
    (graph, nets) = maze(3 + seed, sharing, 30, seed)
    outcome = route(graph, nets, 3)
    audit(graph, nets, outcome)
    joined += Int(not trees_of(outcome)[0].is_empty())
  }

  // Both answers come up.
  expect 0 < joined < 30
}
