// Makes up circuit boards to route, for the benchmark and the tests.

import random
import wireroute { Edge, Net, Node, Tree }
import ./designs { Design }

// A square grid with two layers. Each layer is cheaper in one direction, and a via costs extra.
pub fn board(side: Size) -> Design {
  var nodes = List<Node>(), edges = List<Edge>()
  for layer in 0..2 {
    for y in 0..side {
      for x in 0..side {
        from = nodes.size
        nodes.push(Node { x, y, z: layer })
        if x + 1 < side { edges.push(Edge { from, to: from + 1, cost: 2 + layer }) }
        if y + 1 < side { edges.push(Edge { from, to: from + side, cost: 3 - layer }) }
        if layer == 0 { edges.push(Edge { from, to: from + side * side, cost: 4 }) }
      }
    }
  }

  Design { nodes, edges }
}

// Adds a room with one door to the board, and two nets that both have to get into it.
pub fn with_tight_door(take design: Design) -> Design {
  door = design.nodes.size
  design.nodes.grow_by(3, Node {})
  design.edges.extend([1, door + 1, door + 2].map(to => Edge { from: door, to, cost: 4 }))
  design.nets.push(Net { terminals: [door - 1, door + 1] })
  design.nets.push(Net { terminals: [door - 3, door + 2] })
  design
}

// Each net's terminals are scattered over a square that's `spread` wide, on the top layer. They're
// at even coordinates, so that they can't wall each other in.
pub data Scatter { nets: Size, terminals: Size, spread: Size }

pub fn scattered_board(side: Size, scatter: Scatter, seed: Int) -> Design {
  var rng = random.new(seed), taken = Set<Int>()
  reach = scatter.spread / 2
  nets = List.filled_by(scatter.nets, _ => {
    (left, top) = (rng.between(0, side / 2 - reach), rng.between(0, side / 2 - reach))
    var terminals = List<Int>()
    while terminals.size < scatter.terminals {
      node = 2 * ((top + rng.below(reach)) * side + left + rng.below(reach))
      if taken.add(node) { terminals.push(node) }
    }

    Net { terminals }
  })

  board(side).with_nets(nets)
}

// A square grid with two layers, on which a step costs 1 and a via costs 3.
pub fn plain_board(side: Size) -> Design {
  var design = board(side)
  for edit edge in design.edges {
    edge.cost = if edge.to - edge.from > side { 3 } else { 1 }
  }

  design
}

// A plain board that has a net in each square of the top layer that's 10 wide.
pub fn pad_board(side: Size, has_third_pad: Bool) -> Design {
  places: List<(Int, Int)> = [(2, 2), (7, 6), (2, 7)]
  across = side / 10
  nets = List.filled_by(across * across, net_id => {
    corner = 10 * (net_id / across * side + net_id % across)
    Net { terminals: places[..2 + Int(has_third_pad)].map(((x, y)) => corner + y * side + x) }
  })

  plain_board(side).with_nets(nets)
}

// Gives a cost to each node that's within `radius` edges of a terminal, and isn't one.
pub fn with_halos(take design: Design, radius: Size, cost: Size) -> Design {
  var inside = Set.of(design.nets.flat_map(net => net.terminals))
  for _ in 0..radius {
    rim = design.edges.filter(edge => inside.has(edge.from) != inside.has(edge.to))
    for node in rim.flat_map(edge => [edge.from, edge.to]) {
      if inside.add(node) { design.nodes[node].cost = cost }
    }
  }

  design
}

// On a plain board, each net has three terminals in a square of the top layer that's `spread` wide.
// No terminal is next to another net's, even diagonally.
pub fn spaced_board(side: Size, count: Size, spread: Size, seed: Int) -> Design {
  var rng = random.new(seed), taken = Set<(Int, Int)>(), nets = List<Net>()
  while nets.size < count {
    (left, top) = (rng.between(0, side - spread), rng.between(0, side - spread))
    drawn = List.filled_by(60, _ => (left + rng.below(spread), top + rng.below(spread)))
    free = Set.of(drawn).difference(taken).keys()
    if free.size < 3 { continue }
    nets.push(Net { terminals: free[..3].map(((x, y)) => y * side + x) })
    for (x, y) in free[..3] {
      for near in 0..9 { taken.add((x + near % 3 - 1, y + near / 3 - 1)) }
    }
  }

  plain_board(side).with_nets(nets)
}

pub fn count_moved(nets: [Net], trees: [Tree]) -> Int {
  var moved = 0
  for net_id, net in nets {
    moved += Int(net.earlier is some(earlier) and earlier != trees[net_id])
  }

  moved
}
