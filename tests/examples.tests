import wireroute { BadNet, Edge, Graph, HotSpot, Link, Net, Node, Outcome, Tree, route }

fn graph_of(capacities: [Size], edges: [(Int, Int, Size)]) -> Graph {
  nodes = capacities.map(capacity => Node { capacity })
  Graph(nodes, edges.map(((from, to, cost)) => Edge { from, to, cost }))
}

fn net(take terminals: List<Int>) -> Net { Net { terminals } }

fn locked(path: [Int]) -> Net {
  Net { terminals: [path[0], path[path.size - 1]], locked: Tree.of_path(path) }
}

// Each tree's nodes, in order of number.
fn nodes_of(trees: [Tree]) -> List<List<Int>> { trees.map(tree => tree.nodes.sorted()) }

fn routed(outcome: Outcome) -> List<List<Int>>? {
  if outcome is :routed(trees) { nodes_of(trees) } else { none }
}

// Nodes 0 to 3 all touch the bridge, 4. Node 5 is another way from 0 to 1.
fn bridge(capacity: Size = 1, detour: Size = 10, detour_capacity: Size = 1) -> Graph {
  graph_of(
    [1, 1, 1, 1, capacity, detour_capacity],
    [(0, 4, 1), (1, 4, 1), (2, 4, 1), (3, 4, 1), (0, 5, detour), (5, 1, detour)],
  )
}

test "the net that has another way gives up the bridge, whichever comes first" {
  expect routed(route(bridge(), [net([0, 1]), net([2, 3])])) == [[0, 1, 5], [2, 3, 4]]
  expect routed(route(bridge(), [net([2, 3]), net([0, 1])])) == [[2, 3, 4], [0, 1, 5]]
}

test "no detour is too dear to take" {
  graph = bridge(detour: 1 << 56)
  expect routed(route(graph, [net([0, 1]), net([2, 3])])) == [[0, 1, 5], [2, 3, 4]]
}

test "nets share a node that has room for both" {
  expect routed(route(bridge(2), [net([0, 1]), net([2, 3])])) == [[0, 1, 4], [2, 3, 4]]
}

test "the first round allows overlaps" {
  :stuck(stuck) = route(bridge(), [net([0, 1]), net([2, 3])], 1) else panic("it's too soon")
  expect stuck.hot_spots == [HotSpot { node: 4, capacity: 1, nets: [0, 1] }]
}

test "a net that isn't crowded is pushed aside to make room for one that is" {
  // Net 0 can only use node 6. Net 1 can use 6 or 7, and net 2 can use 7 or 8.
  edges: List<(Int, Int, Size)> = [
    (0, 6, 1),
    (6, 1, 1),
    (2, 6, 1),
    (6, 3, 1),
    (2, 7, 5),
    (7, 3, 5),
    (4, 7, 1),
    (7, 5, 1),
    (4, 8, 50),
    (8, 5, 50),
  ]

  outcome = route(graph_of(List.filled(9, 1), edges), [net([0, 1]), net([2, 3]), net([4, 5])])
  expect routed(outcome) == [[0, 1, 6], [2, 3, 7], [4, 5, 8]]
}

test "nets that need the same node are reported with it" {
  outcome = route(bridge(detour_capacity: 0), [net([0, 1]), net([]), net([2, 3])])
  :stuck(stuck) = outcome else panic("there's only one bridge")
  expect nodes_of(stuck.trees) == [[0, 1, 4], [], [2, 3, 4]]
  expect stuck.hot_spots == [HotSpot { node: 4, capacity: 1, nets: [0, 2] }]
  expect stuck.unjoined == []
}

// Three nets move back and forth between bridges 6 and 7, and one of those always has two or more.
fn two_bridges() -> (Graph, List<Net>) {
  var edges = List<(Int, Int, Size)>()
  for terminal in 0..6 { edges.extend([(terminal, 6, 1), (terminal, 7, 2)]) }
  (graph_of([1, 1, 1, 1, 1, 1, 1, 1], edges), [net([0, 1]), net([2, 3]), net([4, 5])])
}

test "one round is only one, even if a second would help" {
  (graph, nets) = two_bridges()
  :stuck(first) = route(graph, nets, 1) else panic("there are only two bridges")
  expect first.hot_spots.map(spot => spot.nets.size) == [3]
}

test "the last round that's allowed is run" {
  (graph, nets) = (bridge(detour: 1000), [net([0, 1]), net([2, 3])])
  expect route(graph, nets, 24) is :stuck(_)
  expect routed(route(graph, nets, 25)) == [[0, 1, 5], [2, 3, 4]]
}

test "of equally crowded rounds, the earliest is returned" {
  (graph, nets) = two_bridges()
  :stuck(second) = route(graph, nets, 2) else panic("there are only two bridges")
  expect second.hot_spots.map(spot => spot.nets.size) == [2]
  expect route(graph, nets, each(3..20)) == :stuck(second)
}

test "a locked route stays, even when moving it would solve everything" {
  nets = [locked([1, 4, 0]), each(net([2, 3]), locked([2, 4, 3]))]
  :stuck(stuck) = route(bridge(), nets) else panic("the lock is in the way")
  expect stuck.trees[0] == nets[0].locked
  expect stuck.hot_spots == [HotSpot { node: 4, capacity: 1, nets: [0, 1] }]
}

test "a net goes around a locked route, and a locked detour isn't shortened" {
  expect routed(route(bridge(), [net([0, 1]), locked([2, 4, 3])])) == [[0, 1, 5], [2, 3, 4]]
  expect routed(route(bridge(), [locked([0, 5, 1])])) == [[0, 1, 5]]
}

test "a locked route through another's terminal is refused" {
  expect route(bridge(), [net([4, 2]), locked([0, 4, 1])]) fails BadNet {
    net: 1,
    fault: :passes_terminal(4),
  }
}

test "a refusal names the first net that's at fault, wherever it is in the list" {
  own = each(0..6)
  var nets = List.filled(6, locked([0, 5, 1])) + [net([9])]
  nets[own] = locked([0, 1])
  expect route(bridge(), nets) fails BadNet {
    net: own,
    fault: :no_such_edge(Link { from: 0, to: 1 }),
  }
}

test "a net that's cut off by another's terminal is unjoined, and the rest are routed" {
  outcome = route(bridge(9), [net([2, 3]), net([4]), net([0, 1])])
  :stuck(stuck) = outcome else panic("node 4 is a terminal")
  expect stuck.unjoined == [0] and stuck.hot_spots == []
  expect nodes_of(stuck.trees) == [[], [4], [0, 1, 5]]
}

test "nets may end at one terminal, up to its capacity" {
  nets = [net([0, 4]), net([4, 1]), net([2, 4])]
  expect routed(route(bridge(3), nets)) == [[0, 4], [1, 4], [2, 4]]

  // No round could help, so none is spent on it.
  :stuck(stuck) = route(bridge(2), nets, Int.max_value()) else panic("there's room for two")
  expect stuck.hot_spots == [HotSpot { node: 4, capacity: 2, nets: [0, 1, 2] }]
}

test "a net whose terminals are all shared goes around a locked route" {
  // Node 3 is the cheap way from 0 to 1, but leads to 2 only through the lock. Node 7 touches all.
  graph = graph_of(
    [2, 2, 2, 1, 1, 1, 1, 1],
    [
      (0, 3, 1),
      (1, 3, 1),
      (3, 4, 1),
      (4, 5, 1),
      (5, 6, 1),
      (6, 2, 1),
      (0, 7, 9),
      (1, 7, 9),
      (2, 7, 9),
    ],
  )

  in_the_way = Net { terminals: [], locked: Tree.of_path([4]) }
  outcome = route(graph, [net([0, 1, 2]), net([0]), net([1]), net([2]), in_the_way])
  expect routed(outcome) == [[0, 1, 2, 7], [0], [1], [2], [4]]
}

test "a terminal with no capacity is a hot spot" {
  :stuck(stuck) = route(bridge(0), [net([0, 4])]) else panic("node 4 has no room")
  expect stuck.hot_spots == [HotSpot { node: 4, capacity: 0, nets: [0] }]
}

test "there's nothing to do with no nets, or no terminals" {
  expect routed(route(graph_of([], []), [])) == []
  expect routed(route(graph_of([], []), [net([])])) == [[]]
}
