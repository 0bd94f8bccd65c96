// Parallel tracks that go through a corridor, in order.

import random
import wireroute { Edge, Graph, Net, Node, Tree, route }
import ../samples/boards { with_earlier }
import ../samples/buses { bus }
import ../samples/designs { Order, grid, in_order, straight_runs, without_positions }
import ./audit { audit, trees_of }

test "four tracks go through a corridor that's four wide, with positions or without" {
  (placed, nets) = bus(4, 0)
  graph = Graph(each(copy placed.nodes, without_positions(placed.nodes)), copy placed.edges)
  outcome = route(graph, nets)
  expect outcome is :routed(trees) and trees.sum(tree => tree.links.size) == 196
  audit(graph, nets, outcome)
}

test "each of these buses can be drawn by hand" {
  (n, spare) = (each(2..=16), each(0..=2))
  var (graph, nets) = bus(n, spare)
  last = 4 * n + 29
  for i, edit net in nets {
    (row, lane) = (3 * i + 1, n + i)
    bend = 2 + if row < lane { n - i } else { i }
    net.locked = straight_runs(last + 1, [
      (0, row),
      (bend, row),
      (bend, lane),
      (last - bend, lane),
      (last - bend, row),
      (last, row),
    ])
  }

  expect route(graph, nets) is :routed(_)
}

test "a bus that fits is routed, in whatever order its nets are listed" {
  set_time_limit(120s)
  (n, spare) = (each(2..=16), each(0..=2))
  (graph, nets) = bus(n, spare)
  expect route(graph, in_order(each(Order.all), nets, 3 * n + spare)) is :routed(_)
}

test "a bus is routed around a track that's locked" {
  var (graph, nets) = bus(4, 0)
  track = straight_runs(46, [(0, 4), (3, 4), (3, 5), (42, 5), (42, 4), (45, 4)])
  nets[1].locked = track
  outcome = route(graph, nets)
  expect outcome is :routed(trees) and trees[1] == track
  audit(graph, nets, outcome)
}

test "a bus that doesn't fit is crowded all along its corridor" {
  (graph, nets) = bus(5, -1)
  outcome = route(graph, nets)
  audit(graph, nets, outcome)
  :stuck(stuck) = outcome else panic("there are five nets and four rows")
  expect stuck.unjoined == []
  for column in 15..35 {
    expect stuck.hot_spots.any(spot => graph.nodes[spot.node].x == column)
  }
}

test "a bus is routed when any one of its tracks is added last" {
  set_time_limit(120s)
  n = each(4, 8, 16)
  last = each(0..n)
  var (graph, nets) = bus(n, 0)
  left_out = nets.remove(last)
  :routed(trees) = route(graph, nets) else panic("there's a row to spare")
  nets = with_earlier(nets, trees)
  nets.insert(last, left_out)
  outcome = route(graph, nets)
  expect outcome is :routed(_)
  if n < 16 { audit(graph, nets, outcome) }
}

test "three tracks that start far apart go through a door for three, in any order" {
  set_time_limit(120s)
  (nodes, edges) = grid(81, 338, (x, y) => x != 40 or y >= 335)
  var rows: List<Int> = [0, 37, 315]
  rows.swap(0, each(0..3))
  rows.swap(1, each(1..3))
  nets = rows.map(y => Net { terminals: [81 * y, 81 * y + 80] })
  expect route(Graph(nodes, edges), nets) is :routed(_)
}

test "twelve tracks that are 60 rows apart go through a corridor for twelve" {
  set_time_limit(120s)
  (nodes, edges) = grid(78, 661, (x, y) => not 29 <= x <= 48 or 330 <= y <= 341)
  nets = List.filled_by(12, i => Net { terminals: [78 * 60 * i, 78 * 60 * i + 77] })
  expect route(Graph(nodes, edges), in_order(each(:as_laid, :reversed), nets, 0)) is :routed(_)
}
