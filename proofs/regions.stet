// Why a net that's found to be cut off has no route.

part of regions

internal spec fn Regions.are_of(self, graph: Graph, owners: Owners) -> Bool {
  @labels.size == graph.nodes.size and every edge in graph.edges {
    if is_open(graph, owners, edge.from) and is_open(graph, owners, edge.to) {
      @labels[edge.from] == @labels[edge.to]
    }
  }
}

spec fn Regions.label(self, node: Int) -> Int { @labels.get(node) else -1 }

spec fn can_use(graph: Graph, owners: Owners, net_id: Int, node: Int) -> Bool {
  0 <= node < graph.nodes.size
    and (is_open(graph, owners, node) or owners.get(node) == :net(net_id))
}

spec fn Regions.has_bridge(
  self,
  graph: Graph,
  owners: Owners,
  net_id: Int,
  from: Int,
  to: Int,
  links: [Link],
) -> Bool {
  if can_use(graph, owners, net_id, to) { links.has(Link { from: @label(from), to: @label(to) }) }
}

spec fn Regions.has_bridges(
  self,
  graph: Graph,
  owners: Owners,
  net_id: Int,
  from: Int,
  links: [Link],
) -> Bool {
  if owners.get(from) == :net(net_id) {
    every to: Int {
      if graph.is_edge(from, to) { @has_bridge(graph, owners, net_id, from, to, links) }
    }
  }
}

// Each link of a route stays in one region, or crosses a bridge.
proof fn route_follows_bridges(
  regions: Regions,
  graph: Graph,
  nets: [Net],
  owners: Owners,
  net_id: Int,
  tree: Tree,
  bridges: [Link],
) {
  require regions.are_of(graph, owners),
    lists_terminals(owners, nets),
    is_route(graph, nets, net_id, tree),
    0 <= net_id < nets.size
  require every terminal in nets[net_id].terminals {
    regions.has_bridges(graph, owners, net_id, terminal, bridges)
  }

  claim every link in tree.links {
    (from, to) = (regions.label(link.from), regions.label(link.to))
    from == to or connects(bridges, from, to)
  }

  prove every node in tree.nodes { can_use(graph, owners, net_id, node) }
  prove every link in tree.links { tree.nodes.has(link.from) and tree.nodes.has(link.to) }
  prove every link in tree.links {
    graph.is_edge(link.from, link.to) and graph.is_edge(link.to, link.from)
  }
}

proof fn stays_on_one_side(regions: Regions, tree: Tree, side: Set<Int>, count: Int) {
  require 0 <= count <= tree.nodes.size
  require every link in tree.links {
    side.has(regions.label(link.from)) == side.has(regions.label(link.to))
  }

  claim every i in 0..count {
    side.has(regions.label(tree.nodes[i])) == side.has(regions.label(tree.nodes[0]))
  }

  if count > 1 { stays_on_one_side(regions, tree, side, count - 1) }
}
