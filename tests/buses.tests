// Parallel tracks that go through a corridor, in order.

import ../samples/buses { Plan, bus }
import ../samples/designs { Order, straight_runs }
import ./audit { audit }

test "four tracks go through a corridor that's four wide, with positions or without" {
  design = each(bus(4), bus(4).without_positions())
  outcome = design.outcome()
  expect outcome is :routed(trees) and trees.sum(tree => tree.links.size) == 196
  audit(design, outcome)
}

test "each of these buses can be drawn by hand" {
  (n, spare) = (each(2..=16), each(0..=2))
  var design = bus(n, spare)
  last = 4 * n + 29
  for i, edit net in design.nets {
    (row, lane) = (3 * i + 1, n + i)
    bend = 2 + if row < lane { n - i } else { i }
    net.locked = straight_runs(last + 1, [
      (0, row),
      (bend, row),
      (bend, lane),
      (last - bend, lane),
      (last - bend, row),
      (last, row),
    ])
  }

  expect design.outcome() is :routed(_)
}

test "a bus that fits is routed, in whatever order its nets are listed" {
  set_time_limit(120s)
  (n, spare) = (each(2..=16), each(0..=2))
  expect bus(n, spare).in_order(each(Order.all), 3 * n + spare).outcome() is :routed(_)
}

test "a bus is routed around a track that's locked" {
  var design = bus(4)
  track = straight_runs(46, [(0, 4), (3, 4), (3, 5), (42, 5), (42, 4), (45, 4)])
  design.nets[1].locked = track
  outcome = design.outcome()
  expect outcome is :routed(trees) and trees[1] == track
  audit(design, outcome)
}

test "a bus that doesn't fit is crowded all along its corridor" {
  design = bus(5, -1)
  outcome = design.outcome()
  audit(design, outcome)
  :stuck(stuck) = outcome else panic("there are five nets and four rows")
  expect stuck.unjoined == []
  for column in 15..35 {
    expect stuck.hot_spots.any(spot => design.nodes[spot.node].x == column)
  }
}

test "a bus is routed when any one of its tracks is added last" {
  set_time_limit(120s)
  n = each(4, 8, 16)
  last = each(0..n)
  var design = bus(n)
  left_out = design.nets.remove(last)
  :routed(trees) = design.outcome() else panic("there's a row to spare")
  design = design.with_earlier(trees)
  design.nets.insert(last, left_out)
  outcome = design.outcome()
  expect outcome is :routed(_)
  if n < 16 { audit(design, outcome) }
}

test "three tracks that start far apart go through a door for three, in any order" {
  set_time_limit(120s)
  plan = Plan { height: 338, margin: 40, length: 1, lanes: 3, tops: [335] }
  var rows: List<Int> = [0, 37, 315]
  rows.swap(0, each(0..3))
  rows.swap(1, each(1..3))
  expect plan.with_tracks(rows).outcome() is :routed(_)
}

test "twelve tracks that are 60 rows apart go through a corridor for twelve" {
  set_time_limit(120s)
  plan = Plan { height: 661, margin: 29, length: 20, lanes: 12, tops: [330] }
  design = plan.with_tracks(List.filled_by(12, i => 60 * i))
  expect design.in_order(each(:as_laid, :reversed), 0).outcome() is :routed(_)
}
