import random
import ./graphs { Edge, Node }
import ./nets { Net, owners_of }
import ./samples/designs { Design, open_grid, sketch }

// Routes the first of the nets, and returns its links with their ends in order.
fn first_net(
  design: Design,
  terminals: List<List<Int>>,
  prices: List<F64> = [],
) -> List<(Int, Int)>? {
  graph = design.graph()
  var search = Search(graph, owners_of(design.joining(terminals).nets))
  all_prices = List.filled_by(graph.nodes.size, node => prices.get(node) else 0.0)
  tree = try search.join(graph, all_prices, terminals[0])

  // Nothing is left over from one search to the next.
  expect search.join(graph, all_prices, terminals[0]) == tree
  tree.links.map(link => (min(link.from, link.to), max(link.from, link.to))).sorted()
}

// Node 0 leads to node 3 cheaply through 1, and dearly through 2.
fn diamond() -> Design {
  sketch(List.filled(4, 1), [(0, 1, 1), (1, 3, 1), (0, 2, 3), (2, 3, 3)])
}

test "a net takes the path whose edges and prices add up to least" {
  expect first_net(diamond(), [[0, 3]], [0.0, 3.0]) == [(0, 1), (1, 3)]
  expect first_net(diamond(), [[0, 3]], [0.0, 5.0]) == [(0, 2), (2, 3)]
  expect first_net(diamond(), [[0, 3]], [0.0, F64.infinity(), F64.infinity()]) is none
}

test "a net goes around another's terminal and a node with no capacity" {
  expect first_net(diamond(), [[0, 3], [1]]) == [(0, 2), (2, 3)]
  expect first_net(diamond(), [[0, 3], [1, 2]]) is none

  expect first_net(diamond().with_capacity(1, 0), [[0, 3]]) == [(0, 2), (2, 3)]
}

test "a search keeps off barred nodes, and the next finds every node as it was" {
  (graph, prices) = (diamond().graph(), List.filled(4, 0.0))
  var search = Search(graph, owners_of([Net { terminals: [0, 3] }]))
  expect search.join(graph, prices, [0, 3], barred: [0, 1, 3])?.nodes == [0, 2, 3]
  expect search.join(graph, prices, [0, 3])?.nodes == [0, 1, 3]
  expect search.join(graph, prices, [0, 3], barred: [2, 1]) is none
  expect search.join(graph, prices, [], barred: [1]) == Tree.empty()
  expect search.join(graph, prices, [0, 3])?.nodes == [0, 1, 3]
}

test "a net with fewer than two different terminals needs no links" {
  terminals: List<Int> = each([], [2], [2, 2])
  expect first_net(diamond(), [terminals]) == []
}

test "a later terminal branches from the middle of the tree" {
  design = sketch(List.filled(4, 1), [(0, 1, 2), (1, 2, 1), (1, 3, 3), (0, 3, 4)])
  expect first_net(design, [[0, 2, 3]]) == [(0, 1), (1, 2), (1, 3)]
}

test "free edges, loops and doubled edges make no cycle" {
  design = sketch(List.filled(3, 1), [(0, 0, 0), (0, 1, 0), (1, 0, 0), (1, 1, 0), (1, 2, 0)])
  expect first_net(design, [[0, 2, 1]]) == [(0, 1), (1, 2)]
}

test "a net ends at a shared terminal, and doesn't go on from it" {
  expect first_net(diamond(), [[1, 0, 3], [1]]) == [(0, 1), (0, 2), (2, 3)]
  expect first_net(diamond(), [[0, 1], [0, 1]]) == [(0, 1)]
}

test "a net whose terminals are all shared finds the one place where it can branch" {
  // Node 3 is the cheap way from 0 to 1, but only node 4 touches all three.
  edges: List<(Int, Int, Size)> = [(0, 1, 1), (0, 3, 1), (3, 1, 1), (0, 4, 9), (4, 1, 9), (4, 2, 9)]
  expect first_net(sketch(List.filled(5, 1), edges), [[0, 1, 2], [0, 1, 2]])
    == [(0, 4), (1, 4), (2, 4)]
  expect first_net(sketch(List.filled(5, 1), edges[..5]), [[0, 1, 2], [0, 1, 2]]) is none
}

const side = 40

// A square grid on which each step costs 2. Its nodes are 7 apart, since positions have any unit.
fn square(width: Size = side) -> Design {
  var design = open_grid(width, width)
  design.nodes = design.nodes.map(node => Node { cost: 1, x: 7 * node.x, y: 7 * node.y })
  design
}

type Effort { links: Int, visited: Int }

// Routes a net that has the graph to itself.
fn effort(design: Design, terminals: [Int], earlier: Tree? = none) -> Effort {
  graph = design.graph()
  var search = Search(graph, owners_of([Net { terminals }]))
  prices = graph.nodes.map(node => F64(node.cost))
  tree =
    search.join(graph, prices, terminals, Discount(earlier)) else panic("nothing is in the way")
  Effort { links: tree.links.size, visited: search.visited.size }
}

test "with positions, a search across an empty grid stays close to its path" {
  design = square()
  across = effort(design, [0, side * side - 1])
  expect across.links == 78 and across.visited <= 3 * 78
}

test "a search for a dear terminal stays close to its path" {
  var design = square()
  design.nodes[5].cost = 1000
  expect effort(design, [0, 5]).visited <= 3 * 5
}

test "a net goes through its own dear terminal, which it pays for anyway" {
  var design = square()
  design.nodes[1].cost = 1000
  expect effort(design, [0, 1, 2]).links == 2
}

test "whatever it costs to get into a net's terminals, its search stays near them" (seed: Int) {
  var rng = random.new(seed), design = square()
  var places = List.filled_by(16, place => place / 4 * 2 * side + place % 4 * 2)
  rng.shuffle(edit places)
  terminals = places[..rng.between(2, 16)]

  if rng.below(2) == 0 { design = design.without_positions() }
  for terminal in terminals { design.nodes[terminal].cost = 1 << rng.below(57) }
  way_in = 1 << rng.below(40)
  for edit edge in design.edges {
    if terminals.has(edge.from) or terminals.has(edge.to) { edge.cost = way_in }
  }

  // The terminals are in a corner that's 7 nodes wide, and at most 12 steps apart. Without
  // positions, a search sees one step further than that in every direction.
  expect effort(design, terminals).visited <= (7 + 13) * (7 + 13)
}

test "where every step is free, a search still goes straight to a terminal that's near" {
  var design = square()
  for edit node in design.nodes { node.cost = 0 }
  for edit edge in design.edges { edge.cost = 0 }
  near = effort(design, [20 * side + 20, 17 * side + 23])
  expect near.links == 6

  // It sees the start and its 4 neighbors, and at most 3 more from each of the next 5 nodes.
  expect near.visited <= 5 + 3 * 5
}

test "if all steps cost the same, a path takes the fewest, and its search stays near" (seed: Int) {
  var rng = random.new(seed), design = square()
  costs: List<Size> = [0, 0, 1, 1000, 1 << 56]
  (node_cost, edge_cost) = (costs[rng.below(5)], costs[rng.below(5)])
  has_positions = rng.below(2) == 0
  for edit node in design.nodes {
    node = if has_positions { Node { ..node, cost: node_cost } } else { Node { cost: node_cost } }
  }

  for edit edge in design.edges { edge.cost = edge_cost }

  (start, across, down) = (20 * side + 20, rng.between(-5, 5), rng.between(1, 5))
  steps = across.abs() + down
  found = effort(design, [start, start + down * side + across])
  expect found.links == steps

  // This is the number of nodes that are no more than one step further away.
  expect found.visited <= 2 * (steps + 1) * (steps + 2) + 1
}

const wide_side = 200

// The nodes of a wide grid that are from `nearest` to `furthest` edges away from one of them.
fn halo(center: Int, nearest: Int, furthest: Int) -> List<Int> {
  var nodes = List<Int>()
  for down in -furthest..=furthest {
    for across in -furthest..=furthest {
      if nearest <= down.abs() + across.abs() <= furthest {
        nodes.push(center + down * wide_side + across)
      }
    }
  }

  nodes
}

test "however dear the nodes around a net's terminals are, its search stays near them" {
  set_time_limit(120s)
  var rng = random.new(each(0..200)), design = square(wide_side)
  if rng.below(2) == 0 { design = design.without_positions() }
  if rng.below(8) == 0 {
    design.edges = design.edges.map(edge => Edge { ..edge, cost: 0 })
  }

  terminals = List.filled_by(rng.between(2, 14), _ => {
    (90 + rng.below(20)) * wide_side + 90 + rng.below(20)
  })

  // The halos may be hollow, may overlap, and may differ from one terminal to the next.
  (shared_cost, is_mixed) = (1 << rng.below(57), rng.below(2) == 0)
  for terminal in terminals {
    furthest = rng.below(4)
    cost = if is_mixed { 1 << rng.below(57) } else { shared_cost }
    for node in halo(terminal, rng.between(0, furthest), furthest) {
      design.nodes[node].cost = cost
    }
  }

  // The graph has 40,000 nodes.
  expect effort(design, terminals).visited <= 1000 + 500 * terminals.size
}

test "with positions, a long search between dear halos still stays close to its path" {
  var design = square(wide_side)
  terminals = [10 * wide_side + 10, 190 * wide_side + 190]
  cost = 1 << each(10, 30, 50)
  for node in terminals.flat_map(terminal => halo(terminal, 1, 2)) {
    design.nodes[node].cost = cost
  }

  across = effort(design, terminals)
  expect across.links == 360 and across.visited <= 5 * 360
}

type Blockage = terminal | price | bar

test "a gap in a dear halo doesn't widen a search that can't use it" {
  var design = square(wide_side)
  (start, goal) = (100 * wide_side + 90, 100 * wide_side + 100)
  for node in halo(goal, 1, 1) { design.nodes[node].cost = 1000 }
  design.nodes[goal + 1].cost = 0

  var prices = design.nodes.map(node => F64(node.cost))
  var nets: List<Net> = [Net { terminals: [start, goal] }]
  var barred = List<Int>()
  match each(Blockage.all) {
    :terminal => nets.push(Net { terminals: [goal + 1] })
    :price => prices[goal + 1] = F64.infinity()
    :bar => barred.push(goal + 1)
  }

  graph = design.graph()
  var search = Search(graph, owners_of(nets))
  expect search.join(graph, prices, [start, goal], barred: barred) is some(tree)
    and tree.links.size == 10
  expect search.visited.size <= 2 * first_budget
}

// Runs 20 steps to the right, on a wide grid.
fn track_from(start: Int) -> Tree { Tree.of_path(List.filled_by(21, step => start + step)) }

test "with positions, a search from an earlier route to a distant terminal stays close to its path" {
  design = square(wide_side)
  (start, goal) = (10 * wide_side + 10, 190 * wide_side + 190)
  across = effort(design, [start, goal], track_from(start))
  expect across.links == 360 and across.visited <= 5 * 360
}

test "however dear the nodes around its terminals are, a repair stays near them" {
  set_time_limit(120s)
  var rng = random.new(each(0..60)), design = square(wide_side)
  start = 100 * wide_side + 90
  var terminals = List.filled_by(rng.between(2, 5), _ => {
    (90 + rng.below(20)) * wide_side + 90 + rng.below(20)
  })

  for end in 0..2 {
    if rng.below(2) == 0 { terminals[end] = start + 20 * end }
  }

  cost = 1 << rng.below(57)
  for node in terminals.flat_map(terminal => halo(terminal, 1, rng.below(4))) {
    design.nodes[node].cost = cost
  }

  design.nodes[start + rng.below(30)].capacity = 0
  repair = effort(design, terminals, track_from(start))
  expect repair.visited <= 1000 + 500 * terminals.size
}
