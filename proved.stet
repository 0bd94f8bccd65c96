// Harms that must never happen, worded without the definitions that route's own claims use. This
// file is only here for its proofs, and the package's users can't import it.

import ./wireroute { Graph, Net, Outcome, Tree, route }

// After a success, no two nets meet at a node that has room for one, and none is on a closed node.
pub fn no_short_circuit(graph: Graph, nets: [Net], a: Size, b: Size, node: Size) -> List<Tree>? {
  require a < b < nets.size, node < graph.nodes.size
  claim if succeeds and result is some(trees) {
    trees.size == nets.size
      and Int(trees[a].nodes.has(node)) + Int(trees[b].nodes.has(node))
        <= graph.nodes[node].capacity
  }

  :routed(trees) = route(graph, nets) else return none
  trees
}

// After a success, no net is in two pieces. However the nodes are divided, a net that has a
// terminal on each side has a link that crosses.
pub fn no_open_circuit(graph: Graph, nets: [Net], own: Size, side: Set<Int>) -> Tree? {
  require own < nets.size
  claim if succeeds and result is some(tree) {
    terminals = nets[own].terminals
    if terminals.any(node => side.has(node)) and terminals.any(node => not side.has(node)) {
      tree.links.any(link => side.has(link.from) != side.has(link.to))
    }
  }

  :routed(trees) = route(graph, nets) else return none
  proof stays_on_one_side(trees[own], side, trees[own].nodes.size)
  trees[own]
}

proof fn stays_on_one_side(tree: Tree, side: Set<Int>, count: Int) {
  require 0 <= count <= tree.nodes.size
  claim if tree.links.all(link => side.has(link.from) == side.has(link.to)) {
    every i in 0..count { side.has(tree.nodes[i]) == side.has(tree.nodes[0]) }
  }

  if count > 1 { stays_on_one_side(tree, side, count - 1) }
}
