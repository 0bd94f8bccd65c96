// Parallel tracks that go through a corridor, in order.

import random
import wireroute { Edge, Graph, Net, Node, Tree, route }
import ../bench/boards { with_earlier }
import ./audit { audit, trees_of }

// The node at (x, y) is numbered `y * width + x`.
pub fn grid(width: Size, height: Size, is_open: fn(Int, Int) -> Bool) -> (List<Node>, List<Edge>) {
  var nodes = List<Node>(), edges = List<Edge>()
  for from in 0..width * height {
    (x, y) = (from % width, from / width)
    nodes.push(Node { capacity: Int(is_open(x, y)), x, y })
    if x > 0 { edges.push(Edge { from, to: from - 1 }) }
    if y > 0 { edges.push(Edge { from, to: from - width }) }
  }

  (nodes, edges)
}

pub fn without_positions(nodes: [Node]) -> List<Node> {
  nodes.map(node => Node { capacity: node.capacity, cost: node.cost })
}

// The corridor is 20 long, and has a row for each of the `n` nets and `spare` more.
pub fn bus(n: Size, spare: Int) -> (Graph, List<Net>) {
  width = 4 * n + 30
  (nodes, edges) =
    grid(width, 3 * n, (x, y) => { not 2 * n + 5 <= x <= 2 * n + 24 or n <= y < 2 * n + spare })

  nets = List.filled_by(n, i => Net { terminals: [(3 * i + 1) * width, (3 * i + 2) * width - 1] })
  (Graph(nodes, edges), nets)
}

pub fn straight_runs(width: Size, corners: [(Int, Int)]) -> Tree {
  var (x, y) = corners[0], path: List<Int> = [y * width + x]
  for (to_x, to_y) in corners {
    while (x, y) != (to_x, to_y) {
      (x, y) = (x + (to_x - x).sign(), y + (to_y - y).sign())
      path.push(y * width + x)
    }
  }

  Tree.of_path(path)
}

test "four tracks go through a corridor that's four wide, with positions or without" {
  (placed, nets) = bus(4, 0)
  graph = Graph(each(copy placed.nodes, without_positions(placed.nodes)), copy placed.edges)
  outcome = route(graph, nets)
  expect outcome is :routed(trees) and trees.sum(tree => tree.links.size) == 196
  audit(graph, nets, outcome)
}

test "each of these buses can be drawn by hand" {
  (n, spare) = (each(2..=16), each(0..=2))
  var (graph, nets) = bus(n, spare)
  last = 4 * n + 29
  for i, edit net in nets {
    (row, lane) = (3 * i + 1, n + i)
    bend = 2 + if row < lane { n - i } else { i }
    net.locked = straight_runs(last + 1, [
      (0, row),
      (bend, row),
      (bend, lane),
      (last - bend, lane),
      (last - bend, row),
      (last, row),
    ])
  }

  expect route(graph, nets) is :routed(_)
}

type Order = as_laid | reversed | shuffled

test "a bus that fits is routed, in whatever order its nets are listed" {
  set_time_limit(120s)
  (n, spare) = (each(2..=16), each(0..=2))
  var (graph, nets) = bus(n, spare), rng = random.new(3 * n + spare)
  match each(Order.all) {
    :as_laid => {}
    :reversed => nets.reverse()
    :shuffled => rng.shuffle(edit nets)
  }

  expect route(graph, nets) is :routed(_)
}

test "a bus is routed around a track that's locked" {
  var (graph, nets) = bus(4, 0)
  track = straight_runs(46, [(0, 4), (3, 4), (3, 5), (42, 5), (42, 4), (45, 4)])
  nets[1].locked = track
  outcome = route(graph, nets)
  expect outcome is :routed(trees) and trees[1] == track
  audit(graph, nets, outcome)
}

test "a bus that doesn't fit is crowded all along its corridor" {
  (graph, nets) = bus(5, -1)
  outcome = route(graph, nets)
  audit(graph, nets, outcome)
  :stuck(stuck) = outcome else panic("there are five nets and four rows")
  expect stuck.unjoined == []
  for column in 15..35 {
    expect stuck.hot_spots.any(spot => graph.nodes[spot.node].x == column)
  }
}

test "a bus is routed when any one of its tracks is added last" {
  set_time_limit(120s)
  n = each(4, 8, 16)
  last = each(0..n)
  var (graph, nets) = bus(n, 0)
  left_out = nets.remove(last)
  :routed(trees) = route(graph, nets) else panic("there's a row to spare")
  nets = with_earlier(nets, trees)
  nets.insert(last, left_out)
  outcome = route(graph, nets)
  expect outcome is :routed(_)
  if n < 16 { audit(graph, nets, outcome) }
}
