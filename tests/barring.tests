// Nets that have to keep off nodes that the others may use.

import wireroute { BadNet, HotSpot, Net, Stuck, Tree }
import ../samples/boards { plain_board }
import ../samples/designs { open_grid, star, straight_runs }
import ./audit { cost_of, routed, stuck }

test "a barred node that isn't in the graph is refused" {
  node = each(6, -1)
  nets = [Net { terminals: [0, 1] }, Net { terminals: [2, 3], barred: [node] }]
  expect star().with_nets(nets).outcome() fails BadNet { net: 1, fault: :unknown_node(node) }
}

test "a net takes the way that isn't barred, however dear" {
  (barred, way) = each((4, 5), (5, 4))
  nets = [Net { terminals: [0, 1], barred: [barred] }]
  expect routed(star().with_nets(nets))[0].nodes == [0, way, 1]
}

test "a net whose every way is barred is unjoined" {
  expect stuck(star().with_nets([Net { terminals: [0, 1], barred: [5, 4, 5] }]))
    == Stuck { trees: [Tree.empty()], hot_spots: [], unjoined: [0] }
}

test "a node that's barred to one net is left for another" {
  nets = [Net { terminals: [0, 1], barred: [4] }, Net { terminals: [2, 3] }]
  expect routed(star().with_nets(nets), 1).map(tree => tree.nodes) == [[0, 5, 1], [2, 4, 3]]
}

test "no crowding drives a net onto a barred node" {
  nets = [Net { terminals: [0, 1], barred: [5] }, Net { terminals: [2, 3] }]
  report = stuck(star().with_nets(nets), each(200, 2000))
  expect report.unjoined == []
  expect report.hot_spots == [HotSpot { node: 4, capacity: 1, nets: [0, 1] }]
}

test "the others are still routed when barring cuts a net off" {
  nets = [Net { terminals: [0, 1] }, Net { terminals: [2, 3], barred: [4] }]
  report = stuck(star().with_nets(nets))
  expect report.hot_spots == [] and report.unjoined == [1] and report.trees[0].nodes == [0, 4, 1]
}

test "a net goes around a barred wall that another goes through" {
  trees = routed(open_grid(7, 5).with_nets([
    Net { terminals: [2 * 7, 2 * 7 + 6], barred: [3, 7 + 3, 2 * 7 + 3] },
    Net { terminals: [7 + 2, 7 + 4] },
  ]))

  expect trees[0].links.size == 8 and trees[0].nodes.has(3 * 7 + 3)
  expect trees[1].links.size == 2 and trees[1].nodes.has(7 + 3)
}

test "barring a net's own terminals has no effect" {
  var design = open_grid(3, 1).with_nets([Net { terminals: [0, 1, 2], barred: [0, 1, 2] }])
  expect routed(design)[0].links.size == 2
  design.nets[0].terminals = [0, 2]
  expect stuck(design).unjoined == [0]
}

test "a net leaves a layer that's barred to it, and comes back only at its terminal" {
  net = Net { terminals: [0, 4], barred: List.filled_by(25, node => node) }
  design = plain_board(5).with_nets([net])
  tree = routed(design)[0]
  expect tree.nodes == [0, 25, 26, 27, 28, 29, 4] and cost_of(design, tree.links) == 10
}

test "barring a terminal to one net doesn't open it to the next" {
  nets = [
    Net { terminals: [4, 2], barred: [4] },
    Net { terminals: [0, 1], barred: [4] },
    Net { terminals: [0, 1] },
  ]

  expect stuck(star().with_nets(nets), 1).trees[2].nodes == [0, 5, 1]
}

test "a locked route through a node that's barred to its net is refused" {
  nets = [Net { terminals: [0, 1], locked: Tree.of_path([0, 4, 1]), barred: [4] }]
  expect star().with_nets(nets).outcome() fails BadNet { net: 0, fault: :passes_barred(4) }
}

test "an earlier route steps around a node that's now barred, and keeps the rest" {
  earlier = straight_runs(9, [(0, 0), (0, 4), (8, 4), (8, 0)])
  nets = [Net { terminals: [0, 8], earlier, barred: [4 * 9 + 4] }]
  around = straight_runs(9, [(0, 0), (0, 4), (3, 4), (3, 3), (5, 3), (5, 4), (8, 4), (8, 0)])
  expect routed(open_grid(9, 5).with_nets(nets), each(1, 200)) == [around]
}

test "an earlier route is still good if only its terminals and a loose end are barred" {
  nets = [Net { terminals: [0, 1], earlier: Tree.of_path([0, 5, 1, 4]), barred: [0, 1, 4] }]
  expect routed(star().with_nets(nets))[0].nodes == [0, 5, 1]
}
