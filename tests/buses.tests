// Buses whose shape is given: plain ones, then those with barred walls, with a third row of
// terminals, and with earlier routes. Those whose shape is drawn at random are in
// random_buses.tests, and those that are beside something stuck are in blame.tests.

import random { Rng }
import wireroute { Edge, Net, Tree }
import ../samples/buses { Plan, bus, every_third_row, stacked_buses }
import ../samples/designs { Design, Order, straight_runs }
import ./audit { audit, routed, stuck }

test "four tracks go through a corridor that's four wide, with positions or without" {
  design = each(bus(4), bus(4).without_positions())
  outcome = design.outcome()
  expect outcome is :routed(trees) and trees.sum(tree => tree.links.size) == 196
  audit(design, outcome)
}

test "each of these buses can be drawn by hand" {
  (n, spare) = (each(2..=16), each(0..=2))
  var design = bus(n, spare)
  last = 4 * n + 29
  for i, edit net in design.nets {
    (row, lane) = (3 * i + 1, n + i)
    bend = 2 + if row < lane { n - i } else { i }
    net.locked = straight_runs(last + 1, [
      (0, row),
      (bend, row),
      (bend, lane),
      (last - bend, lane),
      (last - bend, row),
      (last, row),
    ])
  }

  expect design.outcome() is :routed(_)
}

test "a bus that fits is routed, in whatever order its nets are listed" {
  set_time_limit(120s)
  (n, spare) = (each(2..=16), each(0..=2))
  expect bus(n, spare).in_order(each(Order.all), 3 * n + spare).outcome() is :routed(_)
}

test "a bus is routed around a track that's locked" {
  var design = bus(4)
  track = straight_runs(46, [(0, 4), (3, 4), (3, 5), (42, 5), (42, 4), (45, 4)])
  design.nets[1].locked = track
  outcome = design.outcome()
  expect outcome is :routed(trees) and trees[1] == track
  audit(design, outcome)
}

test "a bus that doesn't fit is crowded all along its corridor" {
  design = bus(5, -1)
  outcome = design.outcome()
  audit(design, outcome)
  :stuck(stuck) = outcome else panic("there are five nets and four rows")
  expect stuck.unjoined == []
  for column in 15..35 {
    expect stuck.hot_spots.any(spot => design.nodes[spot.node].x == column)
  }
}

test "three tracks that start far apart go through a door for three, in any order" {
  set_time_limit(120s)
  plan = Plan { height: 338, margin: 40, length: 1, lanes: 3, tops: [335] }
  var rows: List<Int> = [0, 37, 315]
  rows.swap(0, each(0..3))
  rows.swap(1, each(1..3))
  expect plan.with_tracks(rows).outcome() is :routed(_)
}

test "twelve tracks that are 60 rows apart go through a corridor for twelve" {
  set_time_limit(120s)
  plan = Plan { height: 661, margin: 29, length: 20, lanes: 12, tops: [330] }
  design = plan.with_tracks(List.filled_by(12, i => 60 * i))
  expect design.in_order(each(:as_laid, :reversed), 0).outcome() is :routed(_)
}

test "a bus whose walls are barred is routed, in whatever order its nets are listed" {
  set_time_limit(120s)
  n = each(2..=16)
  design = bus(n).with_walls_barred().in_order(each(Order.all), n)
  expect design.outcome() is :routed(_)
}

test "another net goes straight through the walls that are barred to a bus" {
  set_time_limit(120s)
  n = each(2..=16)
  var design = bus(n).with_walls_barred().in_order(each(Order.all), n)
  design.nets.push(Net { terminals: [2 * n + 5, 2 * n + 24] })
  expect design.outcome() is :routed(trees) and trees[n].links.size == 19
}

test "a bus that's barred from a row it needs is crowded all along its corridor" {
  set_time_limit(120s)
  var design = bus(5).with_walls_barred()
  for edit net in design.nets {
    net.barred.extend(List.filled_by(20, at => 9 * 50 + 15 + at))
  }

  outcome = design.outcome()
  audit(design, outcome)
  :stuck(stuck) = outcome else panic("there are five nets and four rows")
  expect stuck.unjoined == []
  for column in 15..35 { expect stuck.hot_spots.any(spot => spot.node % 50 == column) }
}

test "a track isn't given a lane that's barred to it, even if that leaves its bus stuck" {
  var design = bus(8)
  lane = 8 * 62 + 26
  design.nets[0].barred = [lane]
  report = stuck(design)
  expect report.unjoined == [] and not report.trees[0].nodes.has(lane)
}

test "a bus is still routed if its whole board is barred to some other net" {
  var design = bus(8)
  design.nets.insert(0, Net {
    terminals: [20, 19],
    barred: List.filled_by(design.nodes.size, node => node),
  })

  expect routed(design)[0].links.size == 1
}

test "each of these buses that stop at a third row can be drawn by hand" {
  n = each(2..=16)
  var design = bus(n, stops: 3)
  period = 4 * n + 29
  for i, edit net in design.nets {
    (row, lane, bend) = (3 * i + 1, n + i, 1 + min(i, n - 1 - i))
    (left, right) = (2 * n + 5 - bend, 2 * n + 24 + bend)
    half: List<(Int, Int)> = [(0, row), (left, row), (left, lane), (right, lane), (right, row)]
    corners = copy half + half.map(((x, y)) => (x + period, y)) + [(2 * period, row)]
    net.locked = straight_runs(2 * period + 1, corners)
  }

  expect design.outcome() is :routed(_)
}

test "a bus that stops at a third row is routed, in whatever order its nets are listed" {
  set_time_limit(120s)
  n = each(2..=16)
  design = bus(n, stops: 3).in_order(each(Order.all), n)
  outcome = design.outcome()
  expect outcome is :routed(_)
  if n <= 6 { audit(design, outcome) }
}

test "separate nets that share the middle row are routed, in whatever order they're listed" {
  set_time_limit(120s)
  n = each(2..=16)
  design = bus(n, stops: 3).split().in_order(each(Order.all), n)
  expect design.outcome() is :routed(_)
}

test "a bus is routed when any one of its tracks is added last" {
  set_time_limit(120s)
  n = each(4, 8, 16)
  last = each(0..n)
  var design = bus(n)
  left_out = design.nets.remove(last)
  :routed(trees) = design.outcome() else panic("there's a row to spare")
  design = design.with_earlier(trees)
  design.nets.insert(last, left_out)
  outcome = design.outcome()
  expect outcome is :routed(_)
  if n < 16 { audit(design, outcome) }
}

type Past = half_the_nets | still_tangled | other_nets | no_wall | wandering

fn earlier_routes(edit rng: Rng, past: Past, design: Design) -> List<Tree> {
  match past {
    :half_the_nets => design.with_nets(design.nets[..design.nets.size / 2]).trees()
    :still_tangled => design.trees(rng.between(1, 40))
    :other_nets => design.trees().reversed()
    :no_wall => {
      var open = copy design
      for edit node in open.nodes { node.capacity = 1 }
      open.trees()
    }
    :wandering => design.nets.flat_map(net => {
      edges = design.edges.map(edge => Edge { ..edge, cost: 1 << rng.below(30) })
      Design { ..design, edges, nets: [net] }.trees()
    })
  }
}

test "a bus that fits is routed, whatever its earlier routes" {
  set_time_limit(120s)
  (past, count) = (each(Past.all), each(3..=10))
  plan = Plan { height: 3 * count, margin: count + 5, length: 10, lanes: count, tops: [count] }
  var design = plan.with_tracks(every_third_row(count)), rng = random.new(count)
  rng.shuffle(edit design.nets)
  expect design.with_earlier(earlier_routes(edit rng, past, design)).outcome() is :routed(_)
}

test "adding a track to one bus leaves the others on the board as they were" {
  set_time_limit(120s)
  var design = stacked_buses(4)
  design.nets.swap(each(15..20), 19)
  :routed(before) = design.with_nets(design.nets[..19]).outcome() else panic("there's room")
  expect design.with_earlier(before).outcome() is :routed(after) and after[..15] == before[..15]
}
