// Buses of many shapes, each of which is known to fit.

import graph { Network }
import random { Rng }
import wireroute { Edge, Graph, Net, Node, Tree, route }
import ../samples/boards { with_earlier }
import ../samples/designs { grid, without_positions }
import ./audit { audit, trees_of }

// Hides what a board is, by changing all that shouldn't matter, and routes it.
fn is_routed(edit rng: Rng, nodes: [Node], edges: [Edge], nets: [Net]) -> Bool {
  var numbers = List.filled_by(nodes.size, node => node), renumbered = copy nodes
  rng.shuffle(edit numbers)
  for at, node in nodes { renumbered[numbers[at]] = node }
  if rng.below(2) == 0 { renumbered = without_positions(renumbered) }

  var links = edges.map(edge => Edge { ..edge, from: numbers[edge.from], to: numbers[edge.to] })
  var listed = nets.map(net => Net { terminals: net.terminals.map(node => numbers[node]) })
  for edit net in listed { rng.shuffle(edit net.terminals) }
  rng.shuffle(edit links)
  rng.shuffle(edit listed)
  route(Graph(renumbered, links), listed) is :routed(_)
}

// Whether paths that don't touch can join all the first terminals to all the second, in any pairs.
fn has_room(nodes: [Node], edges: [Edge], nets: [Net]) -> Bool {
  (source, sink) = (2 * nodes.size, 2 * nodes.size + 1)
  var arcs =
    edges.flat_map(edge => [(2 * edge.from + 1, 2 * edge.to), (2 * edge.to + 1, 2 * edge.from)])
  for at, node in nodes {
    if node.capacity > 0 { arcs.push((2 * at, 2 * at + 1)) }
  }

  for net in nets {
    arcs.extend([(source, 2 * net.terminals[0]), (2 * net.terminals[1] + 1, sink)])
  }

  network = Network.from_edges(sink + 1, arcs) else panic("the arcs are within it")
  network.max_flow(source, sink, List.filled(arcs.size, u32(1))).total == nets.size
}

// Draws places on the top, the left and the bottom of a room, in that order.
fn along_rim(edit rng: Rng, count: Size, width: Size, height: Size) -> List<(Int, Int)> {
  rim = List.filled_by(width - 1, at => (width - 1 - at, 0))
    + List.filled_by(height, y => (0, y))
    + List.filled_by(width - 1, at => (at + 1, height - 1))
  var chosen = List.filled_by(rim.size, at => at)
  rng.shuffle(edit chosen)
  chosen[..count].sorted().map(at => rim[at])
}

// Paths between places on the rim can't get past each other, so any that fit are in order.
test "between the rims of two cluttered rooms, a bus is routed exactly when there's room" {
  set_time_limit(120s)
  var rng = random.new(each(0..100))
  count = rng.between(2, 12)
  (left, right) = (count + rng.between(2, 20), count + rng.between(2, 20))
  (width, height) = (left + rng.between(1, 15) + right, 2 * count + rng.below(15))
  top = rng.below(height - count)
  bottom = top + count + rng.below(2)
  var (nodes, edges) =
    grid(width, height, (x, y) => { x < left or x >= width - right or top <= y < bottom })

  for edit node in nodes {
    is_clear = left - 3 < node.x < width - right + 2 or node.x % (width - 1) == 0
    if not is_clear and 0 < node.y < height - 1 and rng.below(20) == 0 { node.capacity = 0 }
  }

  (starts, ends) =
    (along_rim(edit rng, count, left, height), along_rim(edit rng, count, right, height))
  nets = List.filled_by(count, i => {
    Net { terminals: [starts[i].1 * width + starts[i].0, (ends[i].1 + 1) * width - 1 - ends[i].0] }
  })

  expect is_routed(edit rng, nodes, edges, nets) == has_room(nodes, edges, nets)
}

type Twist =
  | pads_off_the_rim
  | staggered_pads
  | scattered_pads
  | dear_pads
  | third_terminals
  | mixed_costs
  | scattered_pads_and_costs
  | diagonals
  | two_corridors
  | short_neighbors

// Each track can run along its row until it's clear of the pads, and has a column to turn in.
test "a bus that can be drawn with two bends at each mouth is routed" {
  set_time_limit(120s)
  twist = each(Twist.all)
  var rng = random.new(each(0..12))
  (count, pitch, length) = (rng.between(4, 14), rng.between(2, 4), rng.between(1, 20))
  (side, height) = (count + 22, count * pitch + 1)
  tops = List.filled_by(1 + Int(twist is :two_corridors), _ => rng.below(height - count))
  width = side + tops.size * (length + side)
  var (nodes, edges) = grid(width, height, (x, y) => {
    (wall, is_room) = (x / (side + length), x % (side + length) < side)
    is_room or tops[wall] <= y < tops[wall] + count
  })

  var nets = List.filled_by(count, i => {
    insets = List.filled_by(2, _ => match twist {
      :pads_off_the_rim | :dear_pads => 5
      :staggered_pads => 5 + i % 2 * 3
      :scattered_pads | :scattered_pads_and_costs => rng.below(15)
      else => 0
    })

    row = (i * pitch + 1) * width
    Net { terminals: [row + insets[0], row + width - 1 - insets[1]] }
  })

  pads = nets.flat_map(net => net.terminals)
  match twist {
    :dear_pads => for edge in edges {
      if pads.has(edge.from) { nodes[edge.to].cost = 1 << 56 }
      if pads.has(edge.to) { nodes[edge.from].cost = 1 << 56 }
    }
    :third_terminals => for edit net in nets { net.terminals.push(net.terminals[0] - width + 4) }
    :mixed_costs | :scattered_pads_and_costs => for edit edge in edges { edge.cost = rng.below(10) }
    :diagonals => for from, node in nodes {
      if node.x > 0 and node.y > 0 { edges.push(Edge { from, to: from - width - 1 }) }
    }
    :short_neighbors => for pad in pads {
      if pad % width == 0 {
        nets.push(Net { terminals: [pad - width + 1, pad - width + 7] })
      }
    }
    else => {}
  }

  expect is_routed(edit rng, nodes, edges, nets)
}

test "each of several buses on one board is routed" {
  set_time_limit(120s)
  var rng = random.new(each(0..4))
  (nodes, edges) = grid(50, 240, (x, y) => not 15 <= x < 35 or 5 <= y % 15 < 10)
  nets = List.filled_by(80, i => Net { terminals: [(3 * i + 1) * 50, (3 * i + 2) * 50 - 1] })
  expect is_routed(edit rng, nodes, edges, nets)
}

// These boards are mostly too full to route, so the nets are untangled again and again.
test "nets that were rerouted together keep the rules, and have no loose ends" {
  set_time_limit(120s)
  var rng = random.new(each(0..40))
  (nodes, edges) = grid(16, 10, (x, y) => not 7 <= x <= 8 or 3 <= y <= 6)
  graph = Graph(
    nodes.map(node => Node { ..node, capacity: node.capacity * (1 + rng.below(5) / 4) }),
    edges,
  )
  nets = List.filled_by(5, i => {
    extras = List.filled_by(rng.below(3), _ => rng.below(160))
    Net { terminals: [32 * i, 32 * i + 15] + extras }
  })

  audit(graph, nets, route(graph, nets))
}

test "a bus that fits isn't blamed for one beside it that doesn't" {
  set_time_limit(120s)

  // A wall runs along row 24. The corridor above it is a row short.
  (nodes, edges) =
    grid(60, 49, (x, y) => y != 24 and (not 20 <= x < 40 or 8 <= y < 15 or 33 <= y < 41))
  var nets = List.filled_by(16, i => {
    row = 3 * i + 1 + i / 8
    Net { terminals: [row * 60, row * 60 + 59] }
  })

  var rng = random.new(each(0..5))
  rng.shuffle(edit nets)
  :stuck(stuck) = route(Graph(nodes, edges), nets) else panic("eight nets have seven rows")
  expect stuck.hot_spots.all(spot => spot.node / 60 < 24)
}

type Past = half_the_nets | still_tangled | other_nets | no_wall | wandering

fn earlier_routes(edit rng: Rng, past: Past, graph: Graph, nets: [Net]) -> List<Tree> {
  match past {
    :half_the_nets => trees_of(route(graph, nets[..nets.size / 2]))
    :still_tangled => trees_of(route(graph, nets, rng.between(1, 40)))
    :other_nets => trees_of(route(graph, nets)).reversed()
    :no_wall => {
      open = graph.nodes.map(node => Node { ..node, capacity: 1 })
      trees_of(route(Graph(open, copy graph.edges), nets))
    }
    :wandering => nets.flat_map(net => {
      edges = graph.edges.map(edge => Edge { ..edge, cost: 1 << rng.below(30) })
      trees_of(route(Graph(copy graph.nodes, edges), [net]))
    })
  }
}

test "a bus that fits is routed, whatever its earlier routes" {
  set_time_limit(120s)
  (past, count) = (each(Past.all), each(3..=10))
  width = 2 * count + 20
  (nodes, edges) =
    grid(width, 3 * count, (x, y) => { not count + 5 <= x < count + 15 or count <= y < 2 * count })

  var nets =
    List.filled_by(count, i => Net { terminals: [(3 * i + 1) * width, (3 * i + 2) * width - 1] })
  var rng = random.new(count)
  rng.shuffle(edit nets)
  graph = Graph(nodes, edges)
  expect route(graph, with_earlier(nets, earlier_routes(edit rng, past, graph, nets))) is :routed(_)
}

test "adding a track to one bus leaves the others on the board as they were" {
  set_time_limit(120s)
  (nodes, edges) = grid(50, 60, (x, y) => not 15 <= x < 35 or 5 <= y % 15 < 10)
  graph = Graph(nodes, edges)
  var nets = List.filled_by(20, i => Net { terminals: [(3 * i + 1) * 50, (3 * i + 2) * 50 - 1] })
  nets.swap(each(15..20), 19)
  :routed(before) = route(graph, nets[..19]) else panic("there's room")
  expect route(graph, with_earlier(nets, before)) is :routed(after) and after[..15] == before[..15]
}
