import random
import wireroute { Graph, Outcome, route }
import ../samples/boards {
  Scatter, board, count_moved, plain_board, scattered_nets, spaced_nets, with_earlier,
}
import ./audit { audit, cost_of, discounted, trees_of }

fn excess(outcome: Outcome) -> Int {
  if outcome is :stuck(stuck) {
    stuck.hot_spots.sum(spot => spot.nets.size - spot.capacity)
  } else {
    0
  }
}

test "a busy board that starts with overlaps is routed" {
  graph = board(24)
  nets = scattered_nets(24, Scatter { nets: 20, terminals: 3, spread: 12 }, each(0..10))
  expect excess(route(graph, nets, 1)) > 0

  outcome = route(graph, nets)
  expect outcome is :routed(_) and outcome == route(graph, nets)
  audit(graph, nets, outcome)
}

test "on an overfull board, more rounds never give a more crowded answer" {
  graph = board(16)
  nets = scattered_nets(16, Scatter { nets: 20, terminals: 3, spread: 16 }, 1)
  var least = Int.max_value()
  for rounds in 1..=30 {
    outcome = route(graph, nets, rounds)
    audit(graph, nets, outcome)
    expect 0 < excess(outcome) <= least
    least = excess(outcome)
  }

  expect least < excess(route(graph, nets, 1))
}

test "a later round is returned only if it's less crowded" {
  graph = board(16)
  nets = scattered_nets(16, Scatter { nets: 20, terminals: 3, spread: 16 }, each(1..=3))
  var earlier = route(graph, nets, 1)
  for rounds in 2..=20 {
    later = route(graph, nets, rounds)
    expect later == earlier or excess(later) < excess(earlier)
    earlier = later
  }
}

test "once all is routed, no path could be cheaper unless another net moved" {
  graph = board(24)
  nets = scattered_nets(24, Scatter { nets: 30, terminals: 2, spread: 16 }, each(0..5))
  :routed(trees) = route(graph, nets) else panic("there's room")
  for own, tree in trees {
    // Close the nodes that the others use, and route this net by itself.
    var nodes = copy graph.nodes
    for other in 0..trees.size {
      if other == own { continue }
      for node in trees[other].nodes { nodes[node].capacity = 0 }
    }

    alone = trees_of(route(Graph(nodes, copy graph.edges), [nets[own]]))[0]
    expect cost_of(graph, tree.links) == cost_of(graph, alone.links)
  }
}

test "where good routes overlap, each net that has room is put back, routed or not" {
  set_time_limit(120s)
  side = each(16, 24)
  graph = board(side)
  var nets = scattered_nets(side, Scatter { nets: 18, terminals: 3, spread: 16 }, each(0..8))
  nets = with_earlier(nets, trees_of(route(graph, nets, 1)))
  audit(graph, nets, route(graph, nets, each(2, 5, 10, 70)))
}

test "routing a design again changes nothing" {
  graph = board(24)
  var nets = scattered_nets(24, Scatter { nets: 20, terminals: 3, spread: 12 }, each(0..5))
  outcome = route(graph, nets)
  nets = with_earlier(nets, trees_of(outcome))
  expect outcome is :routed(_) and route(graph, nets, each(1, 200)) == outcome
}

test "adding a net to a board of 85 moves few of them" {
  set_time_limit(120s)
  graph = plain_board(60)
  var moved = List<Int>()
  for seed in 0..20 {
    nets = spaced_nets(60, 86, 20, seed)
    expect route(graph, nets) is :routed(_)
    :routed(before) = route(graph, nets[..85]) else panic("there's room")
    edited = with_earlier(nets, before)
    outcome = route(graph, edited)
    expect outcome is :routed(_)
    moved.push(count_moved(edited, trees_of(outcome)))
  }

  expect moved.sorted()[10] <= 3
}

test "once an edit is routed, no path's new parts could cost less unless another net moved" {
  set_time_limit(120s)
  graph = board(24)
  nets = scattered_nets(24, Scatter { nets: 30, terminals: 2, spread: 16 }, each(0..5))
  earlier = trees_of(route(graph, nets, 1))
  :routed(trees) = route(graph, with_earlier(nets, earlier)) else panic("there's room")
  for own, tree in trees {
    as_seen = discounted(graph, earlier[own])
    var nodes = copy as_seen.nodes
    for node in trees.flat_map(other => other.nodes) {
      nodes[node].capacity = Int(tree.nodes.has(node))
    }

    alone = trees_of(route(Graph(nodes, copy as_seen.edges), [nets[own]]))[0]
    expect cost_of(as_seen, tree.links) == cost_of(as_seen, alone.links)
  }
}

test "on a busy or overfull board, no net strays onto its barred nodes in any round" {
  set_time_limit(120s)
  (side, seed) = (each(16, 24), each(0..4))
  graph = board(side)
  var nets = scattered_nets(side, Scatter { nets: 18, terminals: 3, spread: 16 }, seed)
  if each(false, true) { nets = with_earlier(nets, trees_of(route(graph, nets, 5))) }
  var rng = random.new(seed)
  for edit net in nets {
    net.barred = List.filled_by(50, _ => rng.below(graph.nodes.size))
  }

  audit(graph, nets, route(graph, nets, each(1, 70)))
}
