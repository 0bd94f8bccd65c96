part of trees

// The walk follows the links, and has come to the end of those that it can reach.
spec fn is_walk(root: Int, walk: [Link], links: [Link]) -> Bool {
  can_grow(root, walk)
    and (every link in walk { connects(links, link.from, link.to) })
    and every link in links {
      reaches(root, walk, link.from) == reaches(root, walk, link.to)
    }
}

spec fn has_walked(root: Int, walk: [Link], seen: Set<Int>, links: [Link]) -> Bool {
  can_grow(root, walk)
    and (every link in walk { connects(links, link.from, link.to) })
    and every node: Int { seen.has(node) == reaches(root, walk, node) }
}

spec fn seen_around(seen: Set<Int>, links: [Link], node: Int) -> Bool {
  every other: Int {
    if connects(links, node, other) { seen.has(other) }
  }
}

spec fn ends_of(link: Link) -> (Int, Int) { (min(link.from, link.to), max(link.from, link.to)) }

// A walk never repeats a link, so one that's as long as the list has used them all.
proof fn uses_each_link_once(root: Int, walk: [Link], links: [Link]) {
  require can_grow(root, walk), every link in walk { connects(links, link.from, link.to) }
  claim walk.size <= links.size
  claim if walk.size == links.size {
    every link in links { connects(walk, link.from, link.to) }
  }

  pigeonhole(walk, link => ends_of(link), links.map(link => ends_of(link)))
}

// A walk along a tree's links reaches each of its nodes once.
proof fn walk_covers(tree: Tree, root: Int, walk: [Link], links: [Link]) {
  require is_walk(root, walk, links), any link in links { link.from == root }
  claim if tree.is_made_of(links) { walk.size == links.size }

  if not tree.is_made_of(links) { return }
  visited = [root] + walk.map(link => link.to)
  is_connected(tree, visited, tree.nodes.size)
  prove tree.nodes.has(root)
  prove every node in visited { tree.nodes.has(node) }
  pigeonhole(tree.nodes, node => node, visited)
  pigeonhole(visited, node => node, tree.nodes)
}

proof fn is_connected(tree: Tree, side: [Int], count: Int) {
  require 0 <= count <= tree.nodes.size
  require every link in tree.links { side.has(link.from) == side.has(link.to) }
  claim every i in 0..count { side.has(tree.nodes[i]) == side.has(tree.nodes[0]) }

  if count > 1 { is_connected(tree, side, count - 1) }
}

spec fn Tree.has_no_twigs(self, ends: Set<Int>) -> Bool {
  every link in @links {
    ends.has(link.to) or any next in @links { next.from == link.to }
  }
}

spec fn Tree.forks_at(self, node: Int) -> Bool {
  any i, link in @links { link.from == node and node != @nodes[i] }
}

proof fn stem_is_only_loose_end(tree: Tree, ends: Set<Int>, start: Int, rest: Tree) {
  require tree.has_no_twigs(ends), 0 <= start < tree.nodes.size
  require ends.has(tree.nodes[start]) or tree.forks_at(tree.nodes[start])
  require start == 0 or not (ends.has(tree.nodes[0]) or tree.forks_at(tree.nodes[0]))
  require rest.nodes == tree.nodes[start..], rest.links == tree.links[start..]
  claim rest.has_no_loose_ends(ends.keys())
  claim if tree.has_no_loose_ends(ends.keys()) { start == 0 }
}
