// Designs for the tests and the benchmark to route, and ways to change and combine them.

import random { Rng }
import wireroute { Edge, Graph, HotSpot, Net, Node, Outcome, Rounds, Tree, route }

pub data Design { nodes: List<Node> = [], edges: List<Edge> = [], nets: List<Net> = [] }

pub fn Design.graph(self) -> Graph { Graph(copy @nodes, copy @edges) }

// Unless it's given a number of rounds, this leaves that to the package's own default.
pub fn Design.outcome(self, rounds: Rounds? = none) -> Outcome {
  if rounds is some(limit) { route(@graph(), @nets, limit) } else { route(@graph(), @nets) }
}

pub fn trees_of(outcome: Outcome) -> List<Tree> {
  match outcome {
    :routed(trees) => trees
    :stuck(stuck) => stuck.trees
  }
}

pub fn Design.trees(self, rounds: Rounds? = none) -> List<Tree> { trees_of(@outcome(rounds)) }

pub fn Design.hot_spots(self) -> List<HotSpot> {
  if @outcome() is :stuck(stuck) { stuck.hot_spots } else { [] }
}

// Lists the other design after this one, with no edge between them. It has no routes yet.
pub fn Design.beside(take self, other: Design) -> Design {
  first = @nodes.size
  @nodes.extend(other.nodes)
  @edges.extend(other.edges.map(edge => Edge {
    ..edge,
    from: first + edge.from,
    to: first + edge.to,
  }))

  for net in other.nets {
    terminals = net.terminals.map(node => first + node)
    @nets.push(Net { terminals, barred: net.barred.map(node => first + node) })
  }

  self
}

// Each edge is given by its two ends and its cost.
pub fn sketch(capacities: [Size], edges: [(Int, Int, Size)]) -> Design {
  Design {
    nodes: capacities.map(capacity => Node { capacity }),
    edges: edges.map(((from, to, cost)) => Edge { from, to, cost }),
  }
}

// Nodes 0 to 3 all touch node 4. One net joins 0 and 1, another joins 2 and 3, and both need it.
pub fn crossing() -> Design {
  sketch(List.filled(5, 1), List.filled_by(4, from => (from, 4, 1))).joining([[0, 1], [2, 3]])
}

// README.md's first example, which is a crossing whose first net has a long way round, by node 5.
pub fn star(detour: Size = 10) -> Design { crossing().with_detour(0, 1, detour) }

// The node at (x, y) is numbered `y * width + x`, and is an obstacle unless it's open.
pub fn grid(width: Size, height: Size, is_open: fn(Int, Int) -> Bool) -> Design {
  var design = Design {}
  for from in 0..width * height {
    (x, y) = (from % width, from / width)
    design.nodes.push(Node { capacity: Int(is_open(x, y)), x, y })
    if x > 0 { design.edges.push(Edge { from, to: from - 1 }) }
    if y > 0 { design.edges.push(Edge { from, to: from - width }) }
  }

  design
}

pub fn open_grid(width: Size, height: Size) -> Design { grid(width, height, (_, _) => true) }

// Returns a path on a grid, from each of the corners to the next.
pub fn straight_runs(width: Size, corners: [(Int, Int)]) -> Tree {
  var (x, y) = corners[0], path: List<Int> = [y * width + x]
  for (to_x, to_y) in corners {
    while (x, y) != (to_x, to_y) {
      (x, y) = (x + (to_x - x).sign(), y + (to_y - y).sign())
      path.push(y * width + x)
    }
  }

  Tree.of_path(path)
}

pub fn Design.with_nets(take self, take nets: List<Net>) -> Design {
  @nets = nets
  self
}

// Replaces the nets with ones that have these terminals, and nothing else.
pub fn Design.joining(take self, nets: List<List<Int>>) -> Design {
  @with_nets(nets.map(terminals => Net { terminals }))
}

// Gives the first of the nets these trees as their earlier routes.
pub fn Design.with_earlier(take self, trees: [Tree]) -> Design {
  for net_id, tree in trees { @nets[net_id].earlier = tree }
  self
}

pub fn Design.with_capacity(take self, node: Int, capacity: Size) -> Design {
  @nodes[node].capacity = capacity
  self
}

// Adds a node that has an edge of this cost to each of two others.
pub fn Design.with_detour(take self, from: Int, to: Int, cost: Size) -> Design {
  @edges.extend([Edge { from, to: @nodes.size, cost }, Edge { from: @nodes.size, to, cost }])
  @nodes.push(Node {})
  self
}

pub fn Design.without_positions(take self) -> Design {
  @nodes = @nodes.map(node => Node { capacity: node.capacity, cost: node.cost })
  self
}

pub type Order = as_laid | reversed | shuffled

// Lists the nets in this order.
pub fn Design.in_order(take self, order: Order, seed: Int) -> Design {
  var rng = random.new(seed)
  match order {
    :as_laid => {}
    :reversed => @nets.reverse()
    :shuffled => rng.shuffle(edit @nets)
  }

  self
}

// Lists the nets, and each one's terminals, in any order.
pub fn Design.shuffled(take self, edit rng: Rng) -> Design {
  rng.shuffle(edit @nets)
  for edit net in @nets { rng.shuffle(edit net.terminals) }
  self
}

// Opens the obstacles, and bars them to every net instead.
pub fn Design.with_walls_barred(take self) -> Design {
  walls = List.filled_by(@nodes.size, node => node).filter(node => @nodes[node].capacity == 0)
  for node in walls { @nodes[node].capacity = 1 }
  for edit net in @nets { net.barred.extend(walls) }
  self
}

// Makes a net of each two terminals that are listed one after the other.
pub fn Design.split(take self) -> Design {
  for net in replace(edit @nets, []) {
    for at in 1..net.terminals.size {
      @nets.push(Net { ..net, terminals: net.terminals[at - 1..at + 1] })
      if at > 1 { @nodes[net.terminals[at - 1]].capacity = 2 }
    }
  }

  self
}
