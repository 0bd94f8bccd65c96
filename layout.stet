// Puts trees on the graph and takes them off, and keeps the market in step.

part of negotiation

// Takes a net's tree off the graph, and returns it.
fn lift(graph: Graph, edit market: Market, edit trees: [Tree], net_id: Size) -> Tree {
  proved require counts(graph, market, trees),
    net_id < trees.size,
    graph.has_nodes(trees[net_id].nodes)
  claim counts(graph, market, trees) and result == (old trees)[net_id]
  claim trees == (old trees).with_item_at(net_id, Tree.empty())
  claim is_shifted((old market).rooms(), market.rooms(), result.nodes, 1)
  claim never panics

  market.vacate(trees[net_id])
  replace(edit trees[net_id], Tree.empty())
}

// Gives a tree to a net that has none.
fn lay(graph: Graph, edit market: Market, edit trees: [Tree], net_id: Size, take tree: Tree) {
  proved require counts(graph, market, trees),
    net_id < trees.size,
    trees[net_id].nodes.size == 0,
    graph.has_nodes(tree.nodes)
  claim counts(graph, market, trees) and trees == (old trees).with_item_at(net_id, tree)
  claim is_shifted((old market).rooms(), market.rooms(), tree.nodes, -1)
  claim never panics

  market.occupy(tree)
  trees[net_id] = tree
}

fn replace_tree(graph: Graph, edit market: Market, edit trees: [Tree], net_id: Size, tree: Tree) {
  proved require counts(graph, market, trees), net_id < trees.size
  proved require graph.has_nodes(trees[net_id].nodes)
  proved require graph.has_nodes(tree.nodes)
  claim counts(graph, market, trees) and trees == (old trees).with_item_at(net_id, tree)
  claim never panics

  _ = lift(graph, edit market, edit trees, net_id)
  lay(graph, edit market, edit trees, net_id, tree)
}

// Goes back to the trees of an earlier round.
fn return_to(graph: Graph, round: [Tree], edit market: Market, edit trees: [Tree]) {
  proved require counts(graph, market, trees), round.size == trees.size
  proved require every tree in trees { graph.has_nodes(tree.nodes) }
  proved require every tree in round { graph.has_nodes(tree.nodes) }
  claim counts(graph, market, trees) and trees == round
  claim never panics

  for net_id, tree in round {
    if trees[net_id] != tree { replace_tree(graph, edit market, edit trees, net_id, tree) }
  }
}
