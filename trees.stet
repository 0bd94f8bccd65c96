// The route of one net.

part proofs/trees

pub data Link { from: Int, to: Int }

// A set of nodes, and links that connect them all without a cycle.
pub type Tree { pub readonly nodes: List<Int> = [], pub readonly links: List<Link> = [] }
  // No node is listed twice.
  claim every i in 0..@nodes.size {
    every j in 0..i { @nodes[i] != @nodes[j] }
  }

  // Each node after the first hangs from an earlier one, by a link of its own.
  claim @links.size == max(@nodes.size - 1, 0)
  claim every i, link in @links { link.to == @nodes[i + 1] and @nodes[..i + 1].has(link.from) }

pub Tree is Equal

// This is a failure and not a none, since a none could be stored as a net's locked route, and would
// quietly leave that net free to move.
pub data NotATree {}

NotATree is Shown {
  fn text(self) -> Text { "the route has a cycle, or isn't all in one piece" }
}

// The tree's links are exactly these, in some order and in either direction.
pub spec fn Tree.is_made_of(self, links: [Link]) -> Bool {
  @links.size == links.size
    and (every link in links { connects(@links, link.from, link.to) })
    and every link in @links { connects(links, link.from, link.to) }
}

internal spec fn Tree.is_part_of(self, whole: Tree) -> Bool {
  (every node in @nodes { whole.nodes.has(node) })
    and every link in @links { whole.links.has(link) }
}

// Each node is a terminal, or has two links or more. Only the first link can lead out of a node
// that has no other.
internal spec fn Tree.has_no_loose_ends(self, terminals: [Int]) -> Bool {
  every node in @nodes {
    terminals.has(node) or any i in 1..@links.size { @links[i].from == node }
  }
}

pub spec fn connects(links: [Link], a: Int, b: Int) -> Bool {
  any link in links {
    (link.from == a and link.to == b) or (link.from == b and link.to == a)
  }
}

pub fn Tree.empty() -> Tree {
  claim result.nodes.is_empty()

  Tree {}
}

pub fn Tree.is_empty(self) -> Bool {
  claim result == (@nodes.size == 0)

  @nodes.is_empty()
}

// Returns the tree that visits these nodes in order. It fails if a node is repeated.
pub fn Tree.of_path(nodes: [Int]) -> Tree fails NotATree {
  claim succeeds == nodes.all_distinct(node => node)
  claim if succeeds { result.nodes == nodes }
  claim if succeeds {
    every i, link in result.links { link.from == nodes[i] and link.to == nodes[i + 1] }
  }

  claim never panics
  claim terminates

  root = nodes.first() else return Tree.empty()
  links = List.filled_by(nodes.size - 1, i => Link { from: nodes[i], to: nodes[i + 1] })
  Tree.grown(root, links) else fail NotATree {}
}

// Returns the tree that has these links, which may be in any order and either direction. It fails
// if they have a cycle, or don't all connect.
pub fn Tree.of_links(links: [Link]) -> Tree fails NotATree {
  claim if succeeds { result.is_made_of(links) }
  claim if succeeds {
    every node: Int {
      result.nodes.has(node) == links.any(link => link.from == node or link.to == node)
    }
  }

  claim if fails {
    every tree: Tree { not tree.is_made_of(links) }
  }

  claim never panics
  claim terminates

  first = links.first() else return Tree.empty()
  ordered = walk_from(first.from, links)

  // A link that the walk didn't need closes a cycle, or is out of its reach.
  if ordered.size != links.size {
    prove every tree: Tree { not tree.is_made_of(links) } by {
      walk_covers(tree, first.from, ordered, links)
    }

    fail NotATree {}
  }

  proof uses_each_link_once(first.from, ordered, links)
  Tree.grown(first.from, ordered) else panic("the walk visits each node once")
}

// Returns the root, and each node that the links connect it to.
internal fn reached_from(root: Int, links: [Link]) -> Set<Int> {
  claim result.has(root) and every link in links { result.has(link.from) == result.has(link.to) }
  claim never panics
  claim terminates

  walk = walk_from(root, links)
  var reached = Set.of([root])
  for at, link in walk {
    invariant every node: Int { reached.has(node) == reaches(root, walk[..at], node) }

    reached.add(link.to)
  }

  reached
}

// Returns a link to each node that can be reached from the root, in an order that a tree can grow
// in.
fn walk_from(root: Int, links: [Link]) -> List<Link> {
  claim is_walk(root, result, links)
  claim never panics
  claim terminates

  neighbors = neighbors_of(links)
  if not neighbors.has(root) { return [] }

  var ordered = List<Link>(), seen = Set.of([root]), waiting: List<Int> = [root]
  while waiting.pop() is some(from) {
    invariant has_walked(root, ordered, seen, links)
    invariant every node in seen { neighbors.has(node) }
    invariant every node in waiting { seen.has(node) }
    invariant every node in seen { waiting.has(node) or seen_around(seen, links, node) }
    invariant ordered.size <= links.size
    decreases waiting.size + links.size - ordered.size

    for at, to in neighbors[from] {
      invariant has_walked(root, ordered, seen, links) and seen.has(from)
      invariant every i in 0..at { seen.has(neighbors[from][i]) }
      invariant every node in seen {
        node == from or waiting.has(node) or seen_around(seen, links, node)
      }

      if seen.add(to) {
        ordered.push(Link { from, to })
        waiting.push(to)
      }
    }

    prove seen_around(seen, links, from)
    proof uses_each_link_once(root, ordered, links)
  }

  ordered
}

fn neighbors_of(links: [Link]) -> Map<Int, List<Int>> {
  claim every link in links { result.has(link.from) and result.has(link.to) }
  claim every a: Int {
    every b: Int {
      connects(links, a, b) == (result.get(a) is some(list) and list.has(b))
    }
  }

  claim never panics

  var neighbors = Map<Int, List<Int>>()
  for link in links {
    neighbors.get_or_insert(link.from, []).push(link.to)
    neighbors.get_or_insert(link.to, []).push(link.from)
  }

  neighbors
}

// Returns how many links lie between `start`, which is in the tree, and each of its nodes.
internal fn Tree.hops_from(self, start: Int) -> Map<Int, Int> {
  proved require @nodes.has(start)
  claim every node in @nodes { result.has(node) }
  claim never panics

  var hops = Map.of_pairs([(start, 0)])

  // Climb to the first node, and then go down every other branch.
  for at, link in reverse @links {
    invariant any i in 0..=at { hops.has(@nodes[i]) }
    invariant every _, count in hops { count <= @links.size - at }

    if hops.get(link.to) is some(count) { hops[link.from] = count + 1 }
  }

  for at, link in @links {
    invariant every i in 0..=at { hops.has(@nodes[i]) }
    invariant every _, count in hops { count <= @links.size + at }

    if not hops.has(link.to) { hops[link.to] = hops[link.from] + 1 }
  }

  hops
}

// Returns the tree without the branches that lead to none of the terminals. What's left stays in
// order.
internal fn Tree.trimmed(self, terminals: [Int]) -> Tree {
  claim result.is_part_of(self)
  claim every terminal in terminals { result.nodes.has(terminal) == @nodes.has(terminal) }
  claim result.has_no_loose_ends(terminals) and if @has_no_loose_ends(terminals) { result == self }
  claim never panics
  claim terminates

  ends = Set.of(terminals)
  @without_twigs(ends).without_stem(ends)
}

// Keeps the nodes that lie between the first one and any of `ends`.
fn Tree.without_twigs(self, ends: Set<Int>) -> Tree {
  claim result.has_no_twigs(ends) and if @has_no_twigs(ends) { result == self }
  claim result.is_part_of(self) and every end in ends { result.nodes.has(end) == @nodes.has(end) }
  claim never panics

  var needed = copy ends
  for at, link in reverse @links {
    invariant every end in ends { needed.has(end) }
    invariant every node in needed {
      ends.has(node) or any next in @links { next.from == node and needed.has(next.to) }
    }

    invariant if @has_no_twigs(ends) {
      every i in at..@links.size { needed.has(@links[i].to) }
    }

    invariant every i in at..@links.size {
      if needed.has(@links[i].to) { needed.has(@links[i].from) }
    }

    if needed.has(link.to) { needed.add(link.from) }
  }

  root = @nodes.first() else return Tree.empty()
  var nodes: List<Int> = [root], links = List<Link>()
  for at, link in @links {
    invariant every node: Int {
      nodes.has(node) == (@nodes[..at + 1].has(node) and (node == root or needed.has(node)))
    }

    invariant every i in 0..at {
      if needed.has(@links[i].to) { links.has(@links[i]) }
    }

    invariant if @has_no_twigs(ends) { nodes == @nodes[..at + 1] and links == @links[..at] }
    invariant nodes.all_distinct(node => node) and links.size == nodes.size - 1
    invariant every i, kept in links {
      kept.to == nodes[i + 1]
        and nodes[..i + 1].has(kept.from)
        and @links.has(kept)
        and needed.has(kept.to)
    }

    if not needed.has(link.to) { continue }
    nodes.push(link.to)
    links.push(link)
  }

  Tree { nodes, links }
}

// Drops the nodes that come before the first fork, or the first of `ends`.
fn Tree.without_stem(self, ends: Set<Int>) -> Tree {
  proved require @has_no_twigs(ends)
  claim result.has_no_loose_ends(ends.keys())
    and if @has_no_loose_ends(ends.keys()) { result == self }
  claim result.is_part_of(self) and every end in ends { result.nodes.has(end) == @nodes.has(end) }
  claim never panics

  var forks = Set<Int>()
  for at, link in @links {
    invariant every node: Int {
      forks.has(node) == any i in 0..at { @links[i].from == node and node != @nodes[i] }
    }

    if link.from != @nodes[at] { forks.add(link.from) }
  }

  start = @nodes.find_where(node => ends.has(node) or forks.has(node)) else return Tree.empty()
  prove every i in start..@links.size {
    any j in start..=i { @nodes[j] == @links[i].from }
  }

  rest = Tree { nodes: @nodes[start..], links: @links[start..] }
  proof stem_is_only_loose_end(self, ends, start, rest)
  rest
}

// Returns none unless each link leads from a node that the tree has by then to one that it hasn't.
internal fn Tree.grown(root: Int, take links: List<Link>) -> Tree? {
  claim (result is not none) == can_grow(root, links)
  claim if result is some(tree) { tree.links == old links and tree.nodes.first() == root }
  claim never panics

  var nodes: List<Int> = [root], seen = Set.of([root])
  for at, link in links {
    invariant nodes.size == at + 1 and nodes[0] == root
    invariant every node: Int { seen.has(node) == nodes.has(node) }

    if not seen.has(link.from) or not seen.add(link.to) { return none }
    nodes.push(link.to)
  }

  Tree { nodes, links }
}

internal spec fn can_grow(root: Int, links: [Link]) -> Bool {
  every i, link in links {
    link.to != root
      and (every j in 0..i { links[j].to != link.to })
      and (link.from == root or any j in 0..i { links[j].to == link.from })
  }
}

internal spec fn reaches(root: Int, links: [Link], node: Int) -> Bool {
  node == root or any link in links { link.to == node }
}
