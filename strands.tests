import random
import ./graphs { Edge, Node }
import ./nets { Net, owners_of }

// The graph has the tree's links, and each terminal but the `pins` has another edge too.
fn paths_in(
  tree: Tree,
  terminals: [Int],
  narrows: [Int] = [],
  pins: [Int] = [],
) -> List<List<Int>> {
  spare = tree.nodes.size
  edges = tree.links.map(link => Edge { from: link.from, to: link.to })
    + terminals.filter(node => not pins.has(node)).map(from => Edge { from, to: spare })
  graph = Graph(List.filled(spare + 1, Node {}), edges)
  strands_of(graph, owners_of([Net { terminals }]), Set.of(narrows), 0, tree)
    .map(strand => strand.nodes)
}

// It forks at node 2, which is two links from terminals 0 and 4, and one from terminal 6.
fn forked() -> Tree {
  pairs = [(0, 1), (1, 2), (2, 3), (2, 6), (3, 4), (4, 5)]
  Tree.grown(0, pairs.map(((from, to)) => Link { from, to })) else panic("it's a tree")
}

test "strands end at terminals, and go on from a fork to the nearest one" {
  expect paths_in(forked(), [0, 4, 5, 6]) == [[0, 1, 2, 6], [6, 2, 3, 4], [4, 5]]
}

test "only one strand goes through narrows, if there's a choice" {
  expect paths_in(forked(), [0, 4, 5, 6], narrows: [3, 6])
    == [[0, 1, 2, 3, 4], [0, 1, 2, 6], [4, 5]]
}

test "only one strand goes into a terminal that has one edge" {
  expect paths_in(forked(), [0, 4, 5, 6], pins: [6]) == [[0, 1, 2], [2, 3, 4], [2, 6], [4, 5]]
}

test "a tree's strands have just its links, and there's one for each terminal but the first" (
  seed: Int,
) {
  var rng = random.new(seed)
  links = List.filled_by(20, at => Link { from: rng.between(max(at - 2, 0), at), to: at + 1 })
  tree = Tree.grown(0, links) else panic("it's a tree")
  terminals = tree.nodes.filter(node => node % 7 == 0 or links.all(link => link.from != node))
  paths = paths_in(tree, terminals, narrows: [rng.below(21), rng.below(21)])
  expect paths.size == terminals.size - 1
  expect paths.all(path => terminals.has(path[0]) and terminals.has(path[path.size - 1]))

  steps = paths.flat_map(path => List.filled_by(path.size - 1, at => path[at..at + 2].sorted()))
  expect Set.of(steps) == Set.of(links.map(link => [link.from, link.to].sorted()))
}
