import random
import ./nets { Net, owners_of }

test "a tree is cut at its forks, and at terminals that it passes through" {
  pairs = [(0, 1), (1, 2), (2, 3), (2, 6), (3, 4), (6, 7), (4, 5)]
  tree = Tree.grown(0, pairs.map(((from, to)) => Link { from, to })) else panic("it's a tree")
  strands = strands_of(owners_of([Net { terminals: [0, 4, 5, 7] }]), 0, tree)
  expect strands.map(strand => strand.nodes) == [[0, 1, 2], [2, 3, 4], [2, 6, 7], [4, 5]]
}

test "a tree's strands have each of its links once" (seed: Int) {
  var rng = random.new(seed)
  links = List.filled_by(20, at => Link { from: rng.between(max(at - 2, 0), at), to: at + 1 })
  tree = Tree.grown(0, links) else panic("it's a tree")
  terminals = tree.nodes.filter(node => node % 7 == 0 or links.all(link => link.from != node))
  strands = strands_of(owners_of([Net { terminals }]), 0, tree)
  expect strands.flat_map(strand => strand.links()).sorted_by(link => link.to) == links
}
