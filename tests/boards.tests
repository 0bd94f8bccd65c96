// Two-layer boards that have many nets.

import random
import wireroute { Outcome }
import ../samples/boards { Scatter, count_moved, scattered_board, spaced_board }
import ../samples/designs { Design, trees_of }
import ./audit { audit, cost_of, discounted }

fn excess(outcome: Outcome) -> Int {
  if outcome is :stuck(stuck) {
    stuck.hot_spots.sum(spot => spot.nets.size - spot.capacity)
  } else {
    0
  }
}

test "a busy board that starts with overlaps is routed" {
  design = scattered_board(24, Scatter { nets: 20, terminals: 3, spread: 12 }, each(0..10))
  expect excess(design.outcome(1)) > 0

  outcome = design.outcome()
  expect outcome is :routed(_) and outcome == design.outcome()
  audit(design, outcome)
}

test "on an overfull board, each of the first rounds gives an answer that's no more crowded" {
  design = scattered_board(16, Scatter { nets: 20, terminals: 3, spread: 16 }, 1)
  var least = Int.max_value()
  for rounds in 1..=30 {
    outcome = design.outcome(rounds)
    audit(design, outcome)
    expect 0 < excess(outcome) <= least
    least = excess(outcome)
  }

  expect least < excess(design.outcome(1))
}

test "with few rounds, a later one is returned only if it's less crowded" {
  design = scattered_board(16, Scatter { nets: 20, terminals: 3, spread: 16 }, each(1..=3))
  var earlier = design.outcome(1)
  for rounds in 2..=20 {
    later = design.outcome(rounds)
    expect later == earlier or excess(later) < excess(earlier)
    earlier = later
  }
}

test "once all is routed, no path could be cheaper unless another net moved" {
  design = scattered_board(24, Scatter { nets: 30, terminals: 2, spread: 16 }, each(0..5))
  :routed(trees) = design.outcome() else panic("there's room")
  for net_id, tree in trees {
    // Close the nodes that the others use, and route this net by itself.
    var nodes = copy design.nodes
    for other in 0..trees.size {
      if other == net_id { continue }
      for node in trees[other].nodes { nodes[node].capacity = 0 }
    }

    alone = Design { ..design, nodes, nets: [design.nets[net_id]] }.trees()[0]
    expect cost_of(design, tree.links) == cost_of(design, alone.links)
  }
}

test "where good routes overlap, each net that has room is put back, routed or not" {
  set_time_limit(120s)
  side = each(16, 24)
  var design = scattered_board(side, Scatter { nets: 18, terminals: 3, spread: 16 }, each(0..8))
  design = design.with_earlier(design.trees(1))
  audit(design, design.outcome(each(2, 5, 10, 70)))
}

test "routing a design again changes nothing" {
  var design = scattered_board(24, Scatter { nets: 20, terminals: 3, spread: 12 }, each(0..5))
  outcome = design.outcome()
  design = design.with_earlier(trees_of(outcome))
  expect outcome is :routed(_) and design.outcome(each(1, 200)) == outcome
}

test "adding a net to a board of 85 moves few of them" {
  set_time_limit(120s)
  var moved = List<Int>()
  for seed in 0..20 {
    design = spaced_board(60, 86, 20, seed)
    expect design.outcome() is :routed(_)
    :routed(before) = design.with_nets(design.nets[..85]).outcome() else panic("there's room")
    edited = design.with_earlier(before)
    outcome = edited.outcome()
    expect outcome is :routed(_)
    moved.push(count_moved(edited.nets, trees_of(outcome)))
  }

  expect moved.sorted()[10] <= 3
}

test "once an edit is routed, no path's new parts could cost less unless another net moved" {
  set_time_limit(120s)
  design = scattered_board(24, Scatter { nets: 30, terminals: 2, spread: 16 }, each(0..5))
  earlier = design.trees(1)
  :routed(trees) = design.with_earlier(earlier).outcome() else panic("there's room")
  for net_id, tree in trees {
    as_seen = discounted(design, earlier[net_id])
    var nodes = copy as_seen.nodes
    for node in trees.flat_map(other => other.nodes) {
      nodes[node].capacity = Int(tree.nodes.has(node))
    }

    alone = Design { ..as_seen, nodes, nets: [design.nets[net_id]] }.trees()[0]
    expect cost_of(as_seen, tree.links) == cost_of(as_seen, alone.links)
  }
}

test "on a busy or overfull board, no net strays onto its barred nodes in any round" {
  set_time_limit(120s)
  (side, seed) = (each(16, 24), each(0..4))
  var design = scattered_board(side, Scatter { nets: 18, terminals: 3, spread: 16 }, seed)
  if each(false, true) { design = design.with_earlier(design.trees(5)) }
  var rng = random.new(seed)
  for edit net in design.nets {
    net.barred = List.filled_by(50, _ => rng.below(design.nodes.size))
  }

  audit(design, design.outcome(each(1, 70)))
}
