// Makes up circuit boards to route, for the benchmark and the tests.

import random
import wireroute { Edge, Graph, Net, Node, Tree }

// A square grid with two layers. Each layer is cheaper in one direction, and a via costs extra.
pub fn board(side: Size) -> Graph {
  var nodes = List<Node>(), edges = List<Edge>()
  for layer in 0..2 {
    for y in 0..side {
      for x in 0..side {
        from = nodes.size
        nodes.push(Node { x, y, z: layer })
        if x + 1 < side { edges.push(Edge { from, to: from + 1, cost: 2 + layer }) }
        if y + 1 < side { edges.push(Edge { from, to: from + side, cost: 3 - layer }) }
        if layer == 0 { edges.push(Edge { from, to: from + side * side, cost: 4 }) }
      }
    }
  }

  Graph(nodes, edges)
}

// Adds a room with one door to the board, and two nets that both have to get into it.
pub fn add_tight_door(edit graph: Graph, edit nets: List<Net>) {
  door = graph.nodes.size
  edges = [1, door + 1, door + 2].map(to => Edge { from: door, to, cost: 4 })
  nets.push(Net { terminals: [door - 1, door + 1] })
  nets.push(Net { terminals: [door - 3, door + 2] })
  graph = Graph(copy graph.nodes + List.filled(3, Node {}), copy graph.edges + edges)
}

// Each net's terminals are scattered over a square that's `spread` wide, on the top layer. They're
// at even coordinates, so that they can't wall each other in.
pub data Scatter { nets: Size, terminals: Size, spread: Size }

pub fn scattered_nets(side: Size, scatter: Scatter, seed: Int) -> List<Net> {
  var rng = random.new(seed), taken = Set<Int>()
  reach = scatter.spread / 2
  List.filled_by(scatter.nets, _ => {
    (left, top) = (rng.between(0, side / 2 - reach), rng.between(0, side / 2 - reach))
    var terminals = List<Int>()
    while terminals.size < scatter.terminals {
      node = 2 * ((top + rng.below(reach)) * side + left + rng.below(reach))
      if taken.add(node) { terminals.push(node) }
    }

    Net { terminals }
  })
}

// A square grid with two layers, on which a step costs 1 and a via costs 3.
pub fn plain_board(side: Size) -> Graph {
  graph = board(side)
  Graph(copy graph.nodes, graph.edges.map(edge => {
    Edge { ..edge, cost: if edge.to - edge.from > side { 3 } else { 1 } }
  }))
}

// There's a net in each square of the top layer that's 10 wide.
pub fn pad_nets(side: Size, has_third_pad: Bool) -> List<Net> {
  places: List<(Int, Int)> = [(2, 2), (7, 6), (2, 7)]
  across = side / 10
  List.filled_by(across * across, net => {
    corner = 10 * (net / across * side + net % across)
    Net { terminals: places[..2 + Int(has_third_pad)].map(((x, y)) => corner + y * side + x) }
  })
}

// Gives a cost to each node that's within `radius` edges of a terminal, and isn't one.
pub fn with_halos(graph: Graph, nets: [Net], radius: Size, cost: Size) -> Graph {
  var nodes = copy graph.nodes, inside = Set.of(nets.flat_map(net => net.terminals))
  for _ in 0..radius {
    rim = graph.edges.filter(edge => inside.has(edge.from) != inside.has(edge.to))
    for node in rim.flat_map(edge => [edge.from, edge.to]) {
      if inside.add(node) { nodes[node].cost = cost }
    }
  }

  Graph(nodes, copy graph.edges)
}

// Each net has three terminals in a square of the top layer that's `spread` wide. No terminal is
// next to another net's, even diagonally.
pub fn spaced_nets(side: Size, count: Size, spread: Size, seed: Int) -> List<Net> {
  var rng = random.new(seed), taken = Set<(Int, Int)>(), nets = List<Net>()
  while nets.size < count {
    (left, top) = (rng.between(0, side - spread), rng.between(0, side - spread))
    drawn = List.filled_by(60, _ => (left + rng.below(spread), top + rng.below(spread)))
    free = Set.of(drawn).difference(taken).keys()
    if free.size < 3 { continue }
    nets.push(Net { terminals: free[..3].map(((x, y)) => y * side + x) })
    for (x, y) in free[..3] {
      for near in 0..9 { taken.add((x + near % 3 - 1, y + near / 3 - 1)) }
    }
  }

  nets
}

// Gives the first of the nets these trees as their earlier routes.
pub fn with_earlier(take nets: List<Net>, trees: [Tree]) -> List<Net> {
  for own, tree in trees { nets[own].earlier = tree }
  nets
}

pub fn count_moved(nets: [Net], trees: [Tree]) -> Int {
  var moved = 0
  for own, net in nets {
    moved += Int(net.earlier is some(earlier) and earlier != trees[own])
  }

  moved
}
