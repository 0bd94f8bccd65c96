// Small designs, and ways to put them together.

import random { Rng }
import wireroute { Edge, Graph, HotSpot, Net, Node, Outcome, route }
import ./buses { bus, grid }

pub data Design { nodes: List<Node>, edges: List<Edge>, nets: List<Net> }

pub fn Design.graph(self) -> Graph { Graph(copy @nodes, copy @edges) }

pub fn Design.outcome(self) -> Outcome { route(@graph(), @nets) }

pub fn Design.hot_spots(self) -> List<HotSpot> {
  if @outcome() is :stuck(stuck) { stuck.hot_spots } else { [] }
}

// Lists the other design after this one, with no edge between them. It has no routes yet.
pub fn Design.beside(take self, other: Design) -> Design {
  first = @nodes.size
  @nodes.extend(other.nodes)
  @edges.extend(other.edges.map(edge => Edge {
    ..edge,
    from: first + edge.from,
    to: first + edge.to,
  }))

  for net in other.nets {
    terminals = net.terminals.map(node => first + node)
    @nets.push(Net { terminals, barred: net.barred.map(node => first + node) })
  }

  self
}

// Two nets both need node 4.
pub fn crossing() -> Design {
  Design {
    nodes: List.filled(5, Node {}),
    edges: List.filled_by(4, from => Edge { from, to: 4 }),
    nets: [Net { terminals: [0, 1] }, Net { terminals: [2, 3] }],
  }
}

// A crossing whose first net has a long way round, by node 5.
pub fn star() -> Design {
  var design = crossing()
  design.nodes.push(Node {})
  design.edges.extend([Edge { from: 0, to: 5, cost: 1000 }, Edge { from: 5, to: 1, cost: 1000 }])
  design
}

pub fn bus_design(n: Size, spare: Int = 0) -> Design {
  (graph, nets) = bus(n, spare)
  Design { nodes: graph.nodes, edges: graph.edges, nets }
}

// A bus whose corridor has room for half of its nets.
pub fn half_bus(n: Size) -> Design { bus_design(n, -n / 2) }

// Draws tracks that go in order from each of several columns of terminals to the next, through a
// corridor that has just a row for each. They fit, since each has a column to turn in on both sides
// of each wall. A column's terminals are on odd rows, anywhere in the board's height.
pub fn drawn_bus(edit rng: Rng, tracks: Size, stops: Size, height: Size) -> Design {
  (margin, length) = (2 * tracks + rng.below(8), rng.between(1, 12))
  period = 2 * margin + length - 1
  width = period * (stops - 1) + 1
  tops = List.filled_by(stops - 1, _ => rng.below(height - tracks + 1))
  (nodes, edges) = grid(width, height, (x, y) => {
    not margin <= x % period < margin + length or 0 <= y - tops[x / period] < tracks
  })

  var nets = List.filled(tracks, Net { terminals: [] })
  var rows = List.filled_by(height / 2, at => 2 * at + 1)
  for stop in 0..stops {
    if stop == 0 or rng.below(2) == 0 { rng.shuffle(edit rows) }
    for i, y in rows[..tracks].sorted() { nets[i].terminals.push(y * width + stop * period) }
  }

  Design { nodes, edges, nets }
}

// Lists the nets, and each one's terminals, in any order.
pub fn Design.shuffled(take self, edit rng: Rng) -> Design {
  rng.shuffle(edit @nets)
  for edit net in @nets { rng.shuffle(edit net.terminals) }
  self
}

// Opens the obstacles, and bars them to every net instead.
pub fn Design.with_walls_barred(take self) -> Design {
  walls = List.filled_by(@nodes.size, node => node).filter(node => @nodes[node].capacity == 0)
  for node in walls { @nodes[node].capacity = 1 }
  for edit net in @nets { net.barred.extend(walls) }
  self
}

// Makes a net of each two terminals that are listed one after the other.
pub fn Design.split(take self) -> Design {
  for net in replace(edit @nets, []) {
    for at in 1..net.terminals.size {
      @nets.push(Net { ..net, terminals: net.terminals[at - 1..at + 1] })
      if at > 1 { @nodes[net.terminals[at - 1]].capacity = 2 }
    }
  }

  self
}
