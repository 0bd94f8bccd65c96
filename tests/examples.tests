// The rules of routing afresh, each on a design that's small enough to work out by hand.

import wireroute { BadNet, HotSpot, Link, Net, Node, Tree }
import ../samples/designs { Design, sketch, star }
import ./audit { routed, stuck }

fn net(take terminals: List<Int>) -> Net { Net { terminals } }

fn locked(path: [Int]) -> Net {
  Net { terminals: [path[0], path[path.size - 1]], locked: Tree.of_path(path) }
}

fn sorted_nodes(trees: [Tree]) -> List<List<Int>> { trees.map(tree => tree.nodes.sorted()) }

test "the net that has another way gives up the bridge, whichever comes first" {
  expect sorted_nodes(routed(star())) == [[0, 1, 5], [2, 3, 4]]
  expect sorted_nodes(routed(star().joining([[2, 3], [0, 1]]))) == [[2, 3, 4], [0, 1, 5]]
}

test "no detour is too dear to take" {
  expect sorted_nodes(routed(star(1 << 56))) == [[0, 1, 5], [2, 3, 4]]
}

test "nets share a node that has room for both" {
  expect sorted_nodes(routed(star().with_capacity(4, 2))) == [[0, 1, 4], [2, 3, 4]]
}

test "an edge has no capacity, unless a node is put in the middle of it" {
  edges: List<(Int, Int, Size)> = [(0, 4, 1), (2, 4, 1), (4, 5, 1), (5, 1, 1), (5, 3, 1)]
  var design = sketch([1, 1, 1, 1, 2, 2], edges).joining([[0, 1], [2, 3]])
  expect routed(design) == [Tree.of_path([0, 4, 5, 1]), Tree.of_path([2, 4, 5, 3])]

  _ = design.edges.remove(2)
  report = stuck(design.with_detour(4, 5, 1))
  expect report.hot_spots == [HotSpot { node: 6, capacity: 1, nets: [0, 1] }]
}

test "the first round allows overlaps" {
  expect stuck(star(), 1).hot_spots == [HotSpot { node: 4, capacity: 1, nets: [0, 1] }]
}

test "a net that isn't crowded is pushed aside to make room for one that is" {
  // Net 0 can only use node 6. Net 1 can use 6 or 7, and net 2 can use 7 or 8.
  edges: List<(Int, Int, Size)> = [
    (0, 6, 1),
    (6, 1, 1),
    (2, 6, 1),
    (6, 3, 1),
    (2, 7, 5),
    (7, 3, 5),
    (4, 7, 1),
    (7, 5, 1),
    (4, 8, 50),
    (8, 5, 50),
  ]

  design = sketch(List.filled(9, 1), edges).joining([[0, 1], [2, 3], [4, 5]])
  expect sorted_nodes(routed(design)) == [[0, 1, 6], [2, 3, 7], [4, 5, 8]]
}

test "nets that need the same node are reported with it" {
  report = stuck(star().with_capacity(5, 0).joining([[0, 1], [], [2, 3]]))
  expect sorted_nodes(report.trees) == [[0, 1, 4], [], [2, 3, 4]]
  expect report.hot_spots == [HotSpot { node: 4, capacity: 1, nets: [0, 2] }]
  expect report.unjoined == []
}

// Three nets move back and forth between bridges 6 and 7, and one of those always has two or more.
fn two_bridges() -> Design {
  var edges = List<(Int, Int, Size)>()
  for terminal in 0..6 { edges.extend([(terminal, 6, 1), (terminal, 7, 2)]) }
  sketch(List.filled(8, 1), edges).joining([[0, 1], [2, 3], [4, 5]])
}

test "one round is only one, even if a second would help" {
  expect stuck(two_bridges(), 1).hot_spots.map(spot => spot.nets.size) == [3]
}

test "the last round that's allowed is run" {
  expect star(1000).outcome(24) is :stuck(_)
  expect sorted_nodes(routed(star(1000), 25)) == [[0, 1, 5], [2, 3, 4]]
}

test "with few rounds, the earliest of the equally crowded ones is returned" {
  second = stuck(two_bridges(), 2)
  expect second.hot_spots.map(spot => spot.nets.size) == [2]
  expect stuck(two_bridges(), each(3..20)) == second
}

test "a locked route stays, even when moving it would solve everything" {
  nets = [locked([1, 4, 0]), each(net([2, 3]), locked([2, 4, 3]))]
  report = stuck(star().with_nets(nets))
  expect report.trees[0] == nets[0].locked
  expect report.hot_spots == [HotSpot { node: 4, capacity: 1, nets: [0, 1] }]
}

test "a locked route across an obstacle isn't refused, and doesn't open it to other nets" {
  report = stuck(star().with_capacity(4, 0).with_nets([locked([0, 4, 1]), net([2, 3])]))
  expect report.trees == [Tree.of_path([0, 4, 1]), Tree.empty()]
  expect report.hot_spots == [HotSpot { node: 4, capacity: 0, nets: [0] }]
  expect report.unjoined == [1]
}

test "a locked route takes up room even if its net has no terminals" {
  lock = Tree.of_path([4])
  design = star().with_nets([Net { terminals: [], locked: lock }, net([0, 1])])
  expect design.outcome() == :routed([lock, Tree.of_path([0, 5, 1])])
}

test "a net goes around a locked route, and a locked detour isn't shortened" {
  around = routed(star().with_nets([net([0, 1]), locked([2, 4, 3])]))
  expect sorted_nodes(around) == [[0, 1, 5], [2, 3, 4]]
  expect sorted_nodes(routed(star().with_nets([locked([0, 5, 1])]))) == [[0, 1, 5]]
}

test "a locked route through another's terminal is refused" {
  design = star().with_nets([net([4, 2]), locked([0, 4, 1])])
  expect design.outcome() fails BadNet { net: 1, fault: :passes_terminal(4) }
}

test "a refusal names the first net that's at fault, wherever it is in the list" {
  net_id = each(0..6)
  var design = star().with_nets(List.filled(6, locked([0, 5, 1])) + [net([9])])
  design.nets[net_id] = locked([0, 1])
  expect design.outcome() fails BadNet {
    net: net_id,
    fault: :no_such_edge(Link { from: 0, to: 1 }),
  }
}

test "a net that's cut off by another's terminal is unjoined, and the rest are routed" {
  report = stuck(star().with_capacity(4, 9).joining([[2, 3], [4], [0, 1]]))
  expect report.unjoined == [0] and report.hot_spots == []
  expect sorted_nodes(report.trees) == [[], [4], [0, 1, 5]]
}

test "an unjoined net's terminals are still closed to the others" {
  var design = star().with_capacity(4, 3).joining([[4, 6], [0, 1], [2, 3]])
  design.nodes.push(Node {})
  report = stuck(design)
  expect report.hot_spots == [] and report.unjoined == [0, 2]
  expect sorted_nodes(report.trees) == [[], [0, 1, 5], []]
}

test "nets may end at one terminal, up to its capacity" {
  design = star().joining([[0, 4], [4, 1], [2, 4]])
  expect sorted_nodes(routed(design.with_capacity(4, 3))) == [[0, 4], [1, 4], [2, 4]]

  // No round could help, so none is spent on it.
  report = stuck(design.with_capacity(4, 2), Int.max_value())
  expect report.hot_spots == [HotSpot { node: 4, capacity: 2, nets: [0, 1, 2] }]
}

test "a net whose terminals are all shared goes around a locked route" {
  // Node 3 is the cheap way from 0 to 1, but leads to 2 only through the lock. Node 7 touches all.
  var design = sketch(
    [2, 2, 2, 1, 1, 1, 1, 1],
    [
      (0, 3, 1),
      (1, 3, 1),
      (3, 4, 1),
      (4, 5, 1),
      (5, 6, 1),
      (6, 2, 1),
      (0, 7, 9),
      (1, 7, 9),
      (2, 7, 9),
    ],
  )

  in_the_way = Net { terminals: [], locked: Tree.of_path([4]) }
  design.nets = [net([0, 1, 2]), net([0]), net([1]), net([2]), in_the_way]
  expect design.outcome() is :routed(trees)
    and sorted_nodes(trees) == [[0, 1, 2, 7], [0], [1], [2], [4]]
}

test "a terminal with no capacity is a hot spot" {
  report = stuck(star().with_capacity(4, 0).joining([[0, 4]]))
  expect report.hot_spots == [HotSpot { node: 4, capacity: 0, nets: [0] }]
}

test "there's nothing to do with no nets, or no terminals" {
  expect routed(Design {}) == []
  expect routed(Design {}.joining([[]])) == [Tree.empty()]
}
