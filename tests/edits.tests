// Small designs that are edited, and routed again from their earlier routes.

import wireroute { Edge, HotSpot, Link, Net, Tree }
import ../samples/designs { Design, crossing, grid, open_grid, star, straight_runs }
import ./audit { routed, stuck }

// On a grid that's 5 wide, this takes 8 links where 4 would do.
fn bow() -> Tree { straight_runs(5, [(0, 0), (0, 2), (4, 2), (4, 0)]) }

test "a net keeps its earlier route, though a cheaper one is free" {
  nets = [Net { terminals: each([0, 4], [4, 0]), earlier: bow() }]
  expect routed(open_grid(5, 5).with_nets(nets), each(1, 200)) == [bow()]
}

test "a branch that leads to no terminal is dropped" {
  earlier = Tree.of_links(copy bow().links + [Link { from: 12, to: 7 }])
  trees = routed(open_grid(5, 5).with_nets([Net { terminals: [0, 4], earlier }]), each(1, 200))
  expect Set.of(trees[0].links) == Set.of(bow().links)
}

test "a net whose terminal has moved along its route stops there" {
  earlier = straight_runs(9, [(0, 0), (0, 4), (8, 4), (8, 0)])
  trees = routed(open_grid(9, 5).with_nets([Net { terminals: [0, 4 * 9 + 3], earlier }]))
  expect trees[0].links == earlier.links[..7]
}

test "a locked net's earlier route is ignored" {
  locked = straight_runs(5, [(0, 0), (4, 0)])
  nets = [Net { terminals: [0, 4], locked, earlier: bow() }]
  expect routed(open_grid(5, 5).with_nets(nets), each(1, 200)) == [locked]
}

test "a net gives up its good route for one that has no other way" {
  var design = star()
  design.nets[0].earlier = Tree.of_path([0, 4, 1])
  design.nets[1].earlier = each(none, Tree.of_path([2, 4, 3]))
  trees = routed(design)
  expect trees[0].nodes.has(5) and trees[1].nodes.has(4)
}

// The second net has a very long way round too, by node 6.
fn star_with_two_detours() -> Design { star().with_detour(2, 3, 1000) }

test "a new net goes the long way round, if that spares a good route" {
  var design = star_with_two_detours()
  design.nets[0].earlier = Tree.of_path([0, 4, 1])
  trees = routed(design, each(1, 200))
  expect trees[0] == design.nets[0].earlier and trees[1].nodes.has(6)
}

test "even an empty earlier route makes the nets look for free room first" {
  var design = star_with_two_detours()
  expect stuck(design, 1).hot_spots == [HotSpot { node: 4, capacity: 1, nets: [0, 1] }]
  design.nets[0].earlier = Tree.empty()
  expect routed(design, 1) == [Tree.of_path([0, 4, 1]), Tree.of_path([2, 6, 3])]
}

test "a net that has lost its terminals gives up its whole earlier route" {
  var design = star()
  design.nets[0] = Net { terminals: [], earlier: Tree.of_path([0, 4, 1]) }
  expect routed(design, 1) == [Tree.empty(), Tree.of_path([2, 4, 3])]
}

test "an earlier route on a locked net doesn't change how the others are routed" {
  var design = star_with_two_detours()
  design.nets[0].locked = Tree.of_path([0, 4, 1])
  without = design.outcome(1)
  design.nets[0].earlier = Tree.of_path([0, 5, 1])
  expect without is :stuck(_) and design.outcome(1) == without
}

test "a stale route is no reason to refuse a net" {
  path: List<Int> = each([], [-1, 900], [0, 1], [0, Int.min_value(), Int.max_value(), 1])
  trees = routed(star().with_nets([Net { terminals: [0, 1], earlier: Tree.of_path(path) }]))
  expect trees[0].nodes == [0, 4, 1]
}

test "a route is still good if only a loose end leaves the graph" {
  nets = [Net { terminals: [0, 1], earlier: Tree.of_path([0, 5, 1, 900]) }]
  expect routed(star().with_nets(nets))[0].nodes == [0, 5, 1]
}

test "a net keeps its good route when others are stuck" {
  nets = [
    Net { terminals: [0, 4], earlier: bow() },
    Net { terminals: [20, 22] },
    Net { terminals: [22, 24] },
  ]

  report = stuck(open_grid(5, 5).with_nets(nets))
  expect report.hot_spots == [HotSpot { node: 22, capacity: 1, nets: [1, 2] }]
  expect report.trees[0] == bow()
}

test "good routes that overlap, and can't do otherwise, come back as they were" {
  trees = [Tree.of_path([0, 4, 1]), Tree.of_path([2, 4, 3])]
  report = stuck(crossing().with_earlier(trees))
  expect report.trees == trees
    and report.hot_spots == [HotSpot { node: 4, capacity: 1, nets: [0, 1] }]
}

fn ends_of(links: [Link]) -> Set<(Int, Int)> {
  Set.of(links.map(link => (min(link.from, link.to), max(link.from, link.to))))
}

// On a grid that's 21 wide, this runs along row 2.
fn long_net() -> Net {
  Net { terminals: [42, 62], earlier: straight_runs(21, [(0, 2), (20, 2)]) }
}

test "a route steps around a new net or an obstacle, and keeps the rest" {
  is_net = each(true, false)
  var design = grid(21, 5, (x, y) => is_net or x != 10 or not 2 <= y <= 3).with_nets([long_net()])
  if is_net {
    design.nets.push(Net { terminals: [2 * 21 + 10, 3 * 21 + 10] })
  }

  around = straight_runs(21, [(0, 2), (9, 2), (9, 1), (11, 1), (11, 2), (20, 2)])
  expect ends_of(routed(design)[0].links) == ends_of(around.links)
}

test "a net whose earlier route is cut by a wall is unjoined" {
  report = stuck(grid(21, 5, (x, _) => x != 10).with_nets([long_net()]))
  expect report.unjoined == [0] and report.trees == [Tree.empty()] and report.hot_spots == []
}

test "a new terminal is joined to the earlier route" {
  earlier = straight_runs(9, [(0, 0), (0, 4), (8, 4), (8, 0)])
  terminals: List<Int> = each([0, 8, 31], [31, 8, 0])
  trees = routed(open_grid(9, 5).with_nets([Net { terminals, earlier }]))
  expect ends_of(trees[0].links) == ends_of(copy earlier.links + [Link { from: 40, to: 31 }])
}

test "a terminal that has moved is reached from the nearest part of the earlier route" {
  earlier = straight_runs(9, [(0, 0), (0, 4), (8, 4), (8, 0)])
  trees = routed(open_grid(9, 5).with_nets([Net { terminals: each([0, 16], [16, 0]), earlier }]))
  repaired = straight_runs(9, [(0, 0), (0, 4), (8, 4), (8, 1), (7, 1)])
  expect ends_of(trees[0].links) == ends_of(repaired.links)
}

test "crowding makes an earlier route dear, however much its nodes would have cost" {
  var design = star()
  design.nodes[4].cost = each(1, 1 << 56)
  design.nets[0].earlier = Tree.of_path([0, 4, 1])
  expect routed(design)[0].nodes.has(5)
}

test "a new net doesn't take what's left of a broken route, whichever is listed first" {
  // The new net's shortest way is along row 2, past two obstacles that reach down from row 0.
  var design = grid(21, 5, (x, y) => not (x is 4 | 7 and y < 2) and (x, y) != (15, 2))
  design.edges.push(Edge { from: 3, to: 8, cost: 50 })
  design.nets = [long_net(), Net { terminals: [3, 8] }]
  broken = each(0, 1)
  design.nets.swap(0, broken)
  expect routed(design, 1)[broken].links.size == 22
}
