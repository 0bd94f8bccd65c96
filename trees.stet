// The route of one net.

pub data Link { from: Int, to: Int }

// A set of nodes, and links that connect them all without a cycle.
pub type Tree { pub readonly nodes: List<Int> = [], pub readonly links: List<Link> = [] }
  // No node is listed twice.
  claim every i in 0..@nodes.size {
    every j in 0..i { @nodes[i] != @nodes[j] }
  }

  // Each node after the first hangs from an earlier one, by a link of its own.
  claim @links.size == max(@nodes.size - 1, 0)
  claim every i, link in @links { link.to == @nodes[i + 1] and @nodes[..i + 1].has(link.from) }

pub Tree is Equal

// This is a failure and not a none, since a none could be stored as a net's locked route, and would
// quietly leave that net free to move.
pub data NotATree {}

NotATree is Shown {
  fn text(self) -> Text { "the route has a cycle, or isn't all in one piece" }
}

pub fn Tree.empty() -> Tree {
  claim result.nodes.is_empty()

  Tree {}
}

pub fn Tree.is_empty(self) -> Bool {
  claim result == (@nodes.size == 0)

  @nodes.is_empty()
}

// Returns the tree that visits these nodes in order. It fails if a node is repeated.
pub fn Tree.of_path(nodes: [Int]) -> Tree fails NotATree {
  root = nodes.first() else return Tree.empty()
  links = List.filled_by(nodes.size - 1, i => Link { from: nodes[i], to: nodes[i + 1] })
  Tree.grown(root, links) else fail NotATree {}
}

// Returns the tree that has these links, which may be in any order and either direction. It fails
// if they have a cycle, or don't all connect.
pub fn Tree.of_links(links: [Link]) -> Tree fails NotATree {
  first = links.first() else return Tree.empty()
  var neighbors = Map<Int, List<Int>>()
  for link in links {
    neighbors.get_or_insert(link.from, []).push(link.to)
    neighbors.get_or_insert(link.to, []).push(link.from)
  }

  var ordered = List<Link>(), seen = Set.of([first.from]), waiting: List<Int> = [first.from]
  while waiting.pop() is some(from) {
    for to in neighbors[from] {
      if seen.add(to) {
        ordered.push(Link { from, to })
        waiting.push(to)
      }
    }
  }

  // A link that the walk didn't need closes a cycle, or is out of its reach.
  if ordered.size != links.size { fail NotATree {} }
  Tree.grown(first.from, ordered) else panic("the walk visits each node once")
}

// Returns how many links lie between `start`, which is in the tree, and each of its nodes.
internal fn Tree.hops_from(self, start: Int) -> Map<Int, Int> {
  var hops = Map.of_pairs([(start, 0)])

  // Climb to the first node, and then go down every other branch.
  for link in reverse @links {
    if hops.get(link.to) is some(count) { hops[link.from] = count + 1 }
  }

  for link in @links {
    if not hops.has(link.to) { hops[link.to] = hops[link.from] + 1 }
  }

  hops
}

// Returns none unless each link leads from a node that the tree has by then to one that it hasn't.
internal fn Tree.grown(root: Int, take links: List<Link>) -> Tree? {
  claim if result is some(tree) { tree.links == old links and tree.nodes.first() == root }

  var nodes: List<Int> = [root], seen = Set.of([root])
  for at, link in links {
    invariant nodes.size == at + 1 and nodes[0] == root
    invariant every node: Int { seen.has(node) == nodes.has(node) }

    if not seen.has(link.from) or not seen.add(link.to) { return none }
    nodes.push(link.to)
  }

  Tree { nodes, links }
}
