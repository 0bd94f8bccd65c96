part of negotiation

spec fn lists_good_routes(graph: Graph, nets: [Net], good_routes: [Tree?]) -> Bool {
  good_routes.size == nets.size
    and every net_id, good in good_routes { good == good_route(graph, nets, net_id) }
}

spec fn is_no_more_crowded(graph: Graph, trees: [Tree], before: [Tree]) -> Bool {
  every number, node in graph.nodes {
    load(trees, number) <= max(load(before, number), node.capacity)
  }
}

// If no node is more crowded, then nor is the whole, and it's less so if some node is.
proof fn excess_falls(graph: Graph, trees: [Tree], before: [Tree], node: Int) {
  require is_no_more_crowded(graph, trees, before)
  claim excess_of(graph, trees) <= excess_of(graph, before)
  claim if graph.nodes.get(node) is some(place)
      and max(load(trees, node), place.capacity) < load(before, node) {
    excess_of(graph, trees) < excess_of(graph, before)
  }
}

// Counts the nets that aren't on a good route.
spec fn count_displaced(good_routes: [Tree?], trees: [Tree]) -> Int {
  opaque

  claim result >= 0

  range_list(0, trees.size).count(net_id => is_displaced(good_routes, trees, net_id))
}

spec fn is_displaced(good_routes: [Tree?], trees: [Tree], net_id: Int) -> Bool {
  0 <= net_id < trees.size and net_id < good_routes.size and good_routes[net_id] != trees[net_id]
}

proof fn one_net_moves(good_routes: [Tree?], trees: [Tree], net_id: Int, tree: Tree) {
  require is_displaced(good_routes, trees, net_id)
  claim count_displaced(good_routes, trees.with_item_at(net_id, tree))
    == count_displaced(good_routes, trees) - Int(good_routes[net_id] == tree)

  count_differs_at(
    range_list(0, trees.size),
    net_id,
    other => is_displaced(good_routes, trees, other),
    other => is_displaced(good_routes, trees.with_item_at(net_id, tree), other),
  )
}
