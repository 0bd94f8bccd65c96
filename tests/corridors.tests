// Buses of many shapes, each of which is known to fit.

import graph { Network }
import random { Rng }
import wireroute { Edge, Net, Tree }
import ../samples/buses { Corridor, Plan, corridor_grid, every_third_row, stacked_buses, tracks_on }
import ../samples/designs { Design }
import ./audit { audit }

// Hides what a design is, by changing all that shouldn't matter, and routes it.
fn is_routed(edit rng: Rng, design: Design) -> Bool {
  var numbers = List.filled_by(design.nodes.size, node => node), hidden = copy design
  rng.shuffle(edit numbers)
  for at, node in design.nodes { hidden.nodes[numbers[at]] = node }
  if rng.below(2) == 0 { hidden = hidden.without_positions() }

  for edit edge in hidden.edges {
    (edge.from, edge.to) = (numbers[edge.from], numbers[edge.to])
  }

  for edit net in hidden.nets {
    net.terminals = net.terminals.map(node => numbers[node])
    rng.shuffle(edit net.terminals)
  }

  rng.shuffle(edit hidden.edges)
  rng.shuffle(edit hidden.nets)
  hidden.outcome() is :routed(_)
}

// Whether paths that don't touch can join all the first terminals to all the second, in any pairs.
fn has_disjoint_paths(design: Design) -> Bool {
  (source, sink) = (2 * design.nodes.size, 2 * design.nodes.size + 1)
  var arcs = design.edges.flat_map(edge => [
    (2 * edge.from + 1, 2 * edge.to),
    (2 * edge.to + 1, 2 * edge.from),
  ])
  for at, node in design.nodes {
    if node.capacity > 0 { arcs.push((2 * at, 2 * at + 1)) }
  }

  for net in design.nets {
    arcs.extend([(source, 2 * net.terminals[0]), (2 * net.terminals[1] + 1, sink)])
  }

  network = Network.from_edges(sink + 1, arcs) else panic("the arcs are within it")
  network.max_flow(source, sink, List.filled(arcs.size, u32(1))).total == design.nets.size
}

// Draws places on the top, the left and the bottom of a room, in that order.
fn along_rim(edit rng: Rng, count: Size, width: Size, height: Size) -> List<(Int, Int)> {
  rim = List.filled_by(width - 1, at => (width - 1 - at, 0))
    + List.filled_by(height, y => (0, y))
    + List.filled_by(width - 1, at => (at + 1, height - 1))
  var chosen = List.filled_by(rim.size, at => at)
  rng.shuffle(edit chosen)
  chosen[..count].sorted().map(at => rim[at])
}

// Paths between places on the rim can't get past each other, so any that fit are in order.
test "between the rims of two cluttered rooms, a bus is routed exactly when there's room" {
  set_time_limit(120s)
  var rng = random.new(each(0..100))
  count = rng.between(2, 12)
  (left, right) = (count + rng.between(2, 20), count + rng.between(2, 20))
  (width, height) = (left + rng.between(1, 15) + right, 2 * count + rng.below(15))
  (top, lanes) = (rng.below(height - count), count + rng.below(2))
  var design =
    corridor_grid(width, height, [Corridor { left, length: width - left - right, top, lanes }])
  for edit node in design.nodes {
    is_clear = left - 3 < node.x < width - right + 2 or node.x % (width - 1) == 0
    if not is_clear and 0 < node.y < height - 1 and rng.below(20) == 0 { node.capacity = 0 }
  }

  (starts, ends) =
    (along_rim(edit rng, count, left, height), along_rim(edit rng, count, right, height))
  design.nets = List.filled_by(count, i => {
    Net { terminals: [starts[i].1 * width + starts[i].0, (ends[i].1 + 1) * width - 1 - ends[i].0] }
  })

  expect is_routed(edit rng, design) == has_disjoint_paths(design)
}

type Twist =
  | pads_off_the_rim
  | staggered_pads
  | scattered_pads
  | dear_pads
  | third_terminals
  | mixed_costs
  | scattered_pads_and_costs
  | diagonals
  | two_corridors
  | short_neighbors

// Each track can run along its row until it's clear of the pads, and has a column to turn in.
test "a bus that can be drawn with two bends at each mouth is routed" {
  set_time_limit(120s)
  twist = each(Twist.all)
  var rng = random.new(each(0..12))
  (count, pitch, length) = (rng.between(4, 14), rng.between(2, 4), rng.between(1, 20))
  (side, height) = (count + 22, count * pitch + 1)
  corridors = List.filled_by(1 + Int(twist is :two_corridors), at => {
    left = side + at * (length + side)
    Corridor { left, length, top: rng.below(height - count), lanes: count }
  })

  width = side + corridors.size * (length + side)
  var design = corridor_grid(width, height, corridors)
  design.nets = List.filled_by(count, i => {
    insets = List.filled_by(2, _ => match twist {
      :pads_off_the_rim | :dear_pads => 5
      :staggered_pads => 5 + i % 2 * 3
      :scattered_pads | :scattered_pads_and_costs => rng.below(15)
      else => 0
    })

    row = (i * pitch + 1) * width
    Net { terminals: [row + insets[0], row + width - 1 - insets[1]] }
  })

  pads = design.nets.flat_map(net => net.terminals)
  match twist {
    :dear_pads => for edge in design.edges {
      if pads.has(edge.from) { design.nodes[edge.to].cost = 1 << 56 }
      if pads.has(edge.to) { design.nodes[edge.from].cost = 1 << 56 }
    }
    :third_terminals => for edit net in design.nets {
      net.terminals.push(net.terminals[0] - width + 4)
    }
    :mixed_costs | :scattered_pads_and_costs => for edit edge in design.edges {
      edge.cost = rng.below(10)
    }
    :diagonals => for from, node in design.nodes {
      if node.x > 0 and node.y > 0 { design.edges.push(Edge { from, to: from - width - 1 }) }
    }
    :short_neighbors => for pad in pads {
      if pad % width == 0 {
        design.nets.push(Net { terminals: [pad - width + 1, pad - width + 7] })
      }
    }
    else => {}
  }

  expect is_routed(edit rng, design)
}

test "each of several buses on one board is routed" {
  set_time_limit(120s)
  var rng = random.new(each(0..4))
  expect is_routed(edit rng, stacked_buses(16))
}

// These boards are mostly too full to route, so the nets are untangled again and again.
test "nets that were rerouted together keep the rules, and have no loose ends" {
  set_time_limit(120s)
  var rng = random.new(each(0..40))
  plan = Plan { height: 10, margin: 7, length: 2, lanes: 4, tops: [3] }
  var design = plan.with_tracks([0, 2, 4, 6, 8])
  for edit node in design.nodes { node.capacity *= 1 + rng.below(5) / 4 }
  for edit net in design.nets {
    net.terminals.extend(List.filled_by(rng.below(3), _ => rng.below(160)))
  }

  audit(design, design.outcome())
}

test "a bus that fits isn't blamed for one beside it that doesn't" {
  set_time_limit(120s)

  // A wall runs along row 24. The corridor above it is a row short.
  var design = corridor_grid(60, 49, [
    Corridor { left: 20, length: 20, top: 8, lanes: 7 },
    Corridor { left: 20, length: 20, top: 33, lanes: 8 },
  ])

  for x in 0..60 { design.nodes[24 * 60 + x].capacity = 0 }
  design.nets = tracks_on(List.filled_by(16, i => 3 * i + 1 + i / 8), 60)
  outcome = design.in_order(:shuffled, each(0..5)).outcome()
  :stuck(stuck) = outcome else panic("eight nets have seven rows")
  expect stuck.hot_spots.all(spot => spot.node / 60 < 24)
}

type Past = half_the_nets | still_tangled | other_nets | no_wall | wandering

fn earlier_routes(edit rng: Rng, past: Past, design: Design) -> List<Tree> {
  match past {
    :half_the_nets => design.with_nets(design.nets[..design.nets.size / 2]).trees()
    :still_tangled => design.trees(rng.between(1, 40))
    :other_nets => design.trees().reversed()
    :no_wall => {
      var open = copy design
      for edit node in open.nodes { node.capacity = 1 }
      open.trees()
    }
    :wandering => design.nets.flat_map(net => {
      edges = design.edges.map(edge => Edge { ..edge, cost: 1 << rng.below(30) })
      Design { ..design, edges, nets: [net] }.trees()
    })
  }
}

test "a bus that fits is routed, whatever its earlier routes" {
  set_time_limit(120s)
  (past, count) = (each(Past.all), each(3..=10))
  plan = Plan { height: 3 * count, margin: count + 5, length: 10, lanes: count, tops: [count] }
  var design = plan.with_tracks(every_third_row(count)), rng = random.new(count)
  rng.shuffle(edit design.nets)
  expect design.with_earlier(earlier_routes(edit rng, past, design)).outcome() is :routed(_)
}

test "adding a track to one bus leaves the others on the board as they were" {
  set_time_limit(120s)
  var design = stacked_buses(4)
  design.nets.swap(each(15..20), 19)
  :routed(before) = design.with_nets(design.nets[..19]).outcome() else panic("there's room")
  expect design.with_earlier(before).outcome() is :routed(after) and after[..15] == before[..15]
}
