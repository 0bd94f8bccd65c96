part of negotiation

spec fn lists_good_routes(graph: Graph, nets: [Net], good_routes: [Tree?]) -> Bool {
  good_routes.size == nets.size
    and every own, good in good_routes { good == good_route(graph, nets, own) }
}

spec fn is_no_more_crowded(graph: Graph, trees: [Tree], before: [Tree]) -> Bool {
  every number, node in graph.nodes {
    load(trees, number) <= max(load(before, number), node.capacity)
  }
}

// If no node is more crowded, then nor is the whole, and it's less so if some node is.
proof fn excess_falls(graph: Graph, trees: [Tree], before: [Tree], node: Int) {
  require is_no_more_crowded(graph, trees, before)
  claim excess_of(graph, trees) <= excess_of(graph, before)
  claim if graph.nodes.get(node) is some(place)
      and max(load(trees, node), place.capacity) < load(before, node) {
    excess_of(graph, trees) < excess_of(graph, before)
  }
}

// Counts the nets that aren't on a good route.
spec fn count_displaced(good_routes: [Tree?], trees: [Tree]) -> Int {
  opaque

  claim result >= 0

  range_list(0, trees.size).count(own => is_displaced(good_routes, trees, own))
}

spec fn is_displaced(good_routes: [Tree?], trees: [Tree], own: Int) -> Bool {
  0 <= own < trees.size and own < good_routes.size and good_routes[own] != trees[own]
}

proof fn one_net_moves(good_routes: [Tree?], trees: [Tree], own: Int, tree: Tree) {
  require is_displaced(good_routes, trees, own)
  claim count_displaced(good_routes, trees.with_item_at(own, tree))
    == count_displaced(good_routes, trees) - Int(good_routes[own] == tree)

  count_differs_at(
    range_list(0, trees.size),
    own,
    net => is_displaced(good_routes, trees, net),
    net => is_displaced(good_routes, trees.with_item_at(own, tree), net),
  )
}
