import ./graphs { Edge, Node }

// 0 - 1 - 2 - 3
//     |
//     4
fn junction() -> Graph {
  ends = [(0, 1), (1, 2), (2, 3), (1, 4)]
  Graph(List.filled(5, Node {}), ends.map(((from, to)) => Edge { from, to }))
}

fn check(nets: [Net]) { check_nets(junction(), nets, owners_of(nets)) }

fn locked(take terminals: List<Int>, path: [Int]) -> Net {
  Net { terminals, locked: Tree.of_path(path) }
}

test "a terminal has to be in the graph" {
  node = each(-1, 5)
  expect check([Net { terminals: [0] }, Net { terminals: [1, node] }]) fails BadNet {
    net: 1,
    fault: :unknown_node(node),
  }
}

test "a barred node has to be in the graph, whatever else the net has" {
  node = each(-1, 5, Int.min_value(), Int.max_value())
  var net = each(Net { terminals: [] }, Net { terminals: [1, 2] }, locked([1, 2], [1, 2]))
  net.barred = [4, node]
  expect check([Net { terminals: [0], barred: [0, 4] }, net]) fails BadNet {
    net: 1,
    fault: :unknown_node(node),
  }
}

test "the order of the barred nodes doesn't change which is refused" {
  barred: List<Int> = each([7, 5, 9], [9, 7, 5, 9])
  expect check([Net { terminals: [0], barred }]) fails BadNet { net: 0, fault: :unknown_node(5) }
}

test "a locked route may run in either direction, and past its terminals" {
  check([locked([0, 2], [0, 1, 2]), Net { terminals: [3, 4] }])
  check([locked([0, 2, 2], [3, 2, 1, 0])])
}

test "a locked route has to follow the graph and reach every terminal" {
  expect check([locked([], [9])]) fails BadNet { net: 0, fault: :unknown_node(9) }
  expect check([locked([0, 2], [0, 2])]) fails BadNet {
    net: 0,
    fault: :no_such_edge(Link { from: 0, to: 2 }),
  }

  expect check([locked([0, 2], [0, 1])]) fails BadNet { net: 0, fault: :misses_terminal(2) }
  expect check([locked([0], [])]) fails BadNet { net: 0, fault: :misses_terminal(0) }
}

test "a locked route can't touch a terminal that isn't its own" {
  node = each(1, 3)
  expect check([Net { terminals: [node, 4] }, locked([0, 2], [0, 1, 2, 3])]) fails BadNet {
    net: 1,
    fault: :passes_terminal(node),
  }
}

test "a locked route may end at a shared terminal, but not go on from it" {
  other = Net { terminals: [1, 4] }
  check([locked([0, 1], [0, 1]), other])
  check([locked([0, 1], [1, 0]), other])
  expect check([locked([0, 1, 2], [0, 1, 2]), other]) fails BadNet {
    net: 0,
    fault: :passes_terminal(1),
  }
}

test "a locked route can't end at a terminal that only other nets share" {
  expect check([
    locked([0], [0, 1]),
    Net { terminals: [1, 4] },
    Net { terminals: [1, 2] },
  ]) fails BadNet { net: 0, fault: :passes_terminal(1) }
}

test "a locked route can't touch a node that's barred to its net, even on a loose end" {
  node = each(1, 3)
  net = Net { ..locked([0, 2], [0, 1, 2, 3]), barred: [4, 3, node] }
  expect check([net]) fails BadNet { net: 0, fault: :passes_barred(node) }
}

test "a locked route may be on its own barred terminals, and on what's barred to another net" {
  check([
    Net { ..locked([0, 2], [0, 1, 2]), barred: [0, 2, 3] },
    Net { terminals: [3, 4], barred: [1] },
  ])
}

test "a repeated terminal isn't a shared one" { check([locked([0, 1, 1, 2], [0, 1, 2])]) }

test "a refusal names the net and the place" {
  faults: List<Fault> = [
    :unknown_node(9),
    :no_such_edge(Link { from: 0, to: 2 }),
    :misses_terminal(4),
    :passes_terminal(1),
    :passes_barred(2),
  ]

  expect faults.map(fault => "{BadNet { net: 3, fault }}") == [
    "net 3 names node 9, which isn't in the graph",
    "the locked route of net 3 goes from node 0 to 2, where no edge does",
    "the locked route of net 3 doesn't reach its terminal at node 4",
    "the locked route of net 3 runs into another net's terminal at node 1",
    "the locked route of net 3 runs into node 2, which is barred to it",
  ]
}
