// Buses that are drawn at random, and are known to fit.

import random
import wireroute { Edge, Net }
import ../samples/buses { drawn_bus, tracks_on }
import ../samples/designs { Design, open_grid, straight_runs }

test "a bus is routed however far apart its terminals are" {
  set_time_limit(120s)
  var rng = random.new(each(0..60))
  (tracks, height) = (rng.between(3, 8), rng.between(300, 900))
  expect drawn_bus(edit rng, tracks, 2, height).shuffled(edit rng).outcome() is :routed(_)
}

test "a bus is routed whether its walls are obstacles or are barred to all of its nets" {
  set_time_limit(120s)
  var rng = random.new(each(0..30))
  tracks = rng.between(3, 12)
  design = drawn_bus(edit rng, tracks, 2, tracks * rng.between(2, 12)).shuffled(edit rng)
  expect design.outcome() is :routed(_)

  // It makes no difference how the nodes are listed, or whether a net's own terminals are there.
  var barred = design.with_walls_barred()
  for edit net in barred.nets {
    net.barred.extend(net.terminals)
    rng.shuffle(edit net.barred)
  }

  expect barred.outcome() is :routed(_)
}

type Stops = passed_through | shared | between_barred_walls | on_pins

// Moves each terminal to a new node, whose only edge leads to where it was.
fn on_pins(take design: Design) -> Design {
  for edit net in design.nets {
    for edit terminal in net.terminals {
      design.edges.push(Edge { from: terminal, to: design.nodes.size })
      design.nodes.push(design.nodes[terminal])
      terminal = design.nodes.size - 1
    }
  }

  design
}

test "a bus is routed however many rows of terminals it stops at" {
  set_time_limit(120s)
  stops = each(Stops.all)
  var rng = random.new(each(0..12))
  tracks = rng.between(3, 9)
  plain = drawn_bus(edit rng, tracks, rng.between(3, 5), tracks * rng.between(2, 8))
  design = match stops {
    :passed_through => plain
    :shared => plain.split()
    :between_barred_walls => plain.with_walls_barred()
    :on_pins => on_pins(plain)
  }

  expect design.shuffled(edit rng).outcome() is :routed(_)
}

test "a bus is routed when it stops at a third row and its terminals are far apart" {
  set_time_limit(120s)
  var rng = random.new(each(0..16))
  (tracks, height) = (rng.between(3, 6), rng.between(100, 400))
  expect drawn_bus(edit rng, tracks, 3, height).shuffled(edit rng).outcome() is :routed(_)
}

test "a bus whose terminals are far apart is routed when its wall is a locked route" {
  set_time_limit(120s)
  var rng = random.new(each(0..16))
  (tracks, height) = (rng.between(3, 6), rng.between(200, 500))
  var rows = List.filled_by(height / 2, at => 2 * at)
  rng.shuffle(edit rows)
  var nets = tracks_on(rows[..tracks], 31)

  // It leaves a row for each track at the bottom.
  nets.push(Net { terminals: [], locked: straight_runs(31, [(15, 0), (15, height - tracks - 1)]) })
  expect open_grid(31, height).with_nets(nets).outcome() is :routed(_)
}
