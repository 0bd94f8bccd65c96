// Buses whose shape or numbering is drawn at random. Those whose shape is given are in buses.tests.

import graph { Network }
import random { Rng }
import wireroute { Edge, Net }
import ../samples/buses { Corridor, Plan, corridor_grid, drawn_bus, stacked_buses, tracks_on }
import ../samples/designs { Design, open_grid, straight_runs }
import ./audit { audit }

test "a bus is routed however far apart its terminals are" {
  set_time_limit(120s)
  var rng = random.new(each(0..60))
  (tracks, height) = (rng.between(3, 8), rng.between(300, 900))
  expect drawn_bus(edit rng, tracks, 2, height).shuffled(edit rng).outcome() is :routed(_)
}

test "a bus is routed whether its walls are obstacles or are barred to all of its nets" {
  set_time_limit(120s)
  var rng = random.new(each(0..30))
  tracks = rng.between(3, 12)
  design = drawn_bus(edit rng, tracks, 2, tracks * rng.between(2, 12)).shuffled(edit rng)
  expect design.outcome() is :routed(_)

  // It makes no difference how the nodes are listed, or whether a net's own terminals are there.
  var barred = design.with_walls_barred()
  for edit net in barred.nets {
    net.barred.extend(net.terminals)
    rng.shuffle(edit net.barred)
  }

  expect barred.outcome() is :routed(_)
}

type Stops = passed_through | shared | between_barred_walls | on_pins

// Moves each terminal to a new node, whose only edge leads to where it was.
fn on_pins(take design: Design) -> Design {
  for edit net in design.nets {
    for edit terminal in net.terminals {
      design.edges.push(Edge { from: terminal, to: design.nodes.size })
      design.nodes.push(design.nodes[terminal])
      terminal = design.nodes.size - 1
    }
  }

  design
}

test "a bus is routed however many rows of terminals it stops at" {
  set_time_limit(120s)
  stops = each(Stops.all)
  var rng = random.new(each(0..12))
  tracks = rng.between(3, 9)
  plain = drawn_bus(edit rng, tracks, rng.between(3, 5), tracks * rng.between(2, 8))
  design = match stops {
    :passed_through => plain
    :shared => plain.split()
    :between_barred_walls => plain.with_walls_barred()
    :on_pins => on_pins(plain)
  }

  expect design.shuffled(edit rng).outcome() is :routed(_)
}

test "a bus is routed when it stops at a third row and its terminals are far apart" {
  set_time_limit(120s)
  var rng = random.new(each(0..16))
  (tracks, height) = (rng.between(3, 6), rng.between(100, 400))
  expect drawn_bus(edit rng, tracks, 3, height).shuffled(edit rng).outcome() is :routed(_)
}

test "a bus whose terminals are far apart is routed when its wall is a locked route" {
  set_time_limit(120s)
  var rng = random.new(each(0..16))
  (tracks, height) = (rng.between(3, 6), rng.between(200, 500))
  var rows = List.filled_by(height / 2, at => 2 * at)
  rng.shuffle(edit rows)
  var nets = tracks_on(rows[..tracks], 31)

  // It leaves a row for each track at the bottom.
  nets.push(Net { terminals: [], locked: straight_runs(31, [(15, 0), (15, height - tracks - 1)]) })
  expect open_grid(31, height).with_nets(nets).outcome() is :routed(_)
}

// Hides what a design is, by changing all that shouldn't matter, and routes it.
fn is_routed(edit rng: Rng, design: Design) -> Bool {
  var numbers = List.filled_by(design.nodes.size, node => node), hidden = copy design
  rng.shuffle(edit numbers)
  for at, node in design.nodes { hidden.nodes[numbers[at]] = node }
  if rng.below(2) == 0 { hidden = hidden.without_positions() }

  for edit edge in hidden.edges {
    (edge.from, edge.to) = (numbers[edge.from], numbers[edge.to])
  }

  for edit net in hidden.nets {
    net.terminals = net.terminals.map(node => numbers[node])
    rng.shuffle(edit net.terminals)
  }

  rng.shuffle(edit hidden.edges)
  rng.shuffle(edit hidden.nets)
  hidden.outcome() is :routed(_)
}

// Whether paths that don't touch can join all the first terminals to all the second, in any pairs.
fn has_disjoint_paths(design: Design) -> Bool {
  (source, sink) = (2 * design.nodes.size, 2 * design.nodes.size + 1)
  var arcs = design.edges.flat_map(edge => [
    (2 * edge.from + 1, 2 * edge.to),
    (2 * edge.to + 1, 2 * edge.from),
  ])
  for at, node in design.nodes {
    if node.capacity > 0 { arcs.push((2 * at, 2 * at + 1)) }
  }

  for net in design.nets {
    arcs.extend([(source, 2 * net.terminals[0]), (2 * net.terminals[1] + 1, sink)])
  }

  network = Network.from_edges(sink + 1, arcs) else panic("the arcs are within it")
  network.max_flow(source, sink, List.filled(arcs.size, u32(1))).total == design.nets.size
}

// Draws places on the top, the left and the bottom of a room, in that order.
fn along_rim(edit rng: Rng, count: Size, width: Size, height: Size) -> List<(Int, Int)> {
  rim = List.filled_by(width - 1, at => (width - 1 - at, 0))
    + List.filled_by(height, y => (0, y))
    + List.filled_by(width - 1, at => (at + 1, height - 1))
  var chosen = List.filled_by(rim.size, at => at)
  rng.shuffle(edit chosen)
  chosen[..count].sorted().map(at => rim[at])
}

// Paths between places on the rim can't get past each other, so any that fit are in order.
test "between the rims of two cluttered rooms, a bus is routed exactly when there's room" {
  set_time_limit(120s)
  var rng = random.new(each(0..100))
  count = rng.between(2, 12)
  (left, right) = (count + rng.between(2, 20), count + rng.between(2, 20))
  (width, height) = (left + rng.between(1, 15) + right, 2 * count + rng.below(15))
  (top, lanes) = (rng.below(height - count), count + rng.below(2))
  var design =
    corridor_grid(width, height, [Corridor { left, length: width - left - right, top, lanes }])
  for edit node in design.nodes {
    is_clear = left - 3 < node.x < width - right + 2 or node.x % (width - 1) == 0
    if not is_clear and 0 < node.y < height - 1 and rng.below(20) == 0 { node.capacity = 0 }
  }

  (starts, ends) =
    (along_rim(edit rng, count, left, height), along_rim(edit rng, count, right, height))
  design.nets = List.filled_by(count, i => {
    Net { terminals: [starts[i].1 * width + starts[i].0, (ends[i].1 + 1) * width - 1 - ends[i].0] }
  })

  expect is_routed(edit rng, design) == has_disjoint_paths(design)
}

type Twist =
  | pads_off_the_rim
  | staggered_pads
  | scattered_pads
  | dear_pads
  | third_terminals
  | mixed_costs
  | scattered_pads_and_costs
  | diagonals
  | two_corridors
  | short_neighbors

// Each track can run along its row until it's clear of the pads, and has a column to turn in.
test "a bus that can be drawn with two bends at each mouth is routed" {
  set_time_limit(120s)
  twist = each(Twist.all)
  var rng = random.new(each(0..12))
  (count, pitch, length) = (rng.between(4, 14), rng.between(2, 4), rng.between(1, 20))
  (side, height) = (count + 22, count * pitch + 1)
  corridors = List.filled_by(1 + Int(twist is :two_corridors), at => {
    left = side + at * (length + side)
    Corridor { left, length, top: rng.below(height - count), lanes: count }
  })

  width = side + corridors.size * (length + side)
  var design = corridor_grid(width, height, corridors)
  design.nets = List.filled_by(count, i => {
    insets = List.filled_by(2, _ => match twist {
      :pads_off_the_rim | :dear_pads => 5
      :staggered_pads => 5 + i % 2 * 3
      :scattered_pads | :scattered_pads_and_costs => rng.below(15)
      else => 0
    })

    row = (i * pitch + 1) * width
    Net { terminals: [row + insets[0], row + width - 1 - insets[1]] }
  })

  pads = design.nets.flat_map(net => net.terminals)
  match twist {
    :dear_pads => for edge in design.edges {
      if pads.has(edge.from) { design.nodes[edge.to].cost = 1 << 56 }
      if pads.has(edge.to) { design.nodes[edge.from].cost = 1 << 56 }
    }
    :third_terminals => for edit net in design.nets {
      net.terminals.push(net.terminals[0] - width + 4)
    }
    :mixed_costs | :scattered_pads_and_costs => for edit edge in design.edges {
      edge.cost = rng.below(10)
    }
    :diagonals => for from, node in design.nodes {
      if node.x > 0 and node.y > 0 { design.edges.push(Edge { from, to: from - width - 1 }) }
    }
    :short_neighbors => for pad in pads {
      if pad % width == 0 {
        design.nets.push(Net { terminals: [pad - width + 1, pad - width + 7] })
      }
    }
    else => {}
  }

  expect is_routed(edit rng, design)
}

test "each of several buses on one board is routed" {
  set_time_limit(120s)
  var rng = random.new(each(0..4))
  expect is_routed(edit rng, stacked_buses(16))
}

// These boards are mostly too full to route, so the nets are untangled again and again.
test "nets that were rerouted together keep the rules, and have no loose ends" {
  set_time_limit(120s)
  var rng = random.new(each(0..40))
  plan = Plan { height: 10, margin: 7, length: 2, lanes: 4, tops: [3] }
  var design = plan.with_tracks([0, 2, 4, 6, 8])
  for edit node in design.nodes { node.capacity *= 1 + rng.below(5) / 4 }
  for edit net in design.nets {
    net.terminals.extend(List.filled_by(rng.below(3), _ => rng.below(160)))
  }

  audit(design, design.outcome())
}
