part of negotiation

// The bidding is still going on, so every node has a price.
spec fn is_open(graph: Graph, owners: Owners, market: Market, search: Search) -> Bool {
  search.is_ready(graph, owners)
    and market.prices.size == graph.nodes.size
    and market.is_current()
    and not market.is_settled
}

spec fn is_affordable(job: Job, tree: Tree) -> Bool {
  every node in tree.nodes {
    job.terminals.has(node) or job.prices.get(node) != F64.infinity()
  }
}

// The search's idea of a tree that would do is the same as the rules' idea of a route.
proof fn job_matches(job: Job, nets: [Net], own: Int) {
  require 0 <= own < nets.size, lists_terminals(job.owners, nets), job.is_well_formed()
  require every node: Int { job.terminals.has(node) == nets[own].terminals.has(node) }
  claim every tree: Tree {
    job.allows(tree) == (is_route(job.graph, nets, own, tree) and is_affordable(job, tree))
  } by {
    tree_matches(job, nets, own, tree)
  }
}

proof fn tree_matches(job: Job, nets: [Net], own: Int, tree: Tree) {
  require 0 <= own < nets.size, lists_terminals(job.owners, nets), job.is_well_formed()
  require every node: Int { job.terminals.has(node) == nets[own].terminals.has(node) }
  claim job.allows(tree) == (is_route(job.graph, nets, own, tree) and is_affordable(job, tree))

  prove every node in tree.nodes {
    is_foreign(nets, own, node)
      == if job.terminals.has(node) { job.is_shared(node) } else { job.owners.has(node) }
  }

  prove every node in tree.nodes {
    if job.is_shared(node) { is_foreign(nets, own, node) }
  }

  prove every node in tree.nodes {
    (links_at(tree.links, node) <= 1)
      == every i in 1..tree.links.size { tree.links[i].from != node }
  } by {
    tip_has_one_link(tree, node)
  }

  prove every link in tree.links { tree.nodes.has(link.from) }
}

proof fn tip_has_one_link(tree: Tree, node: Int) {
  require tree.nodes.has(node)
  claim (links_at(tree.links, node) <= 1)
    == every i in 1..tree.links.size { tree.links[i].from != node }

  if tree.links.size == 0 { return }

  // The link that brings the node into the tree.
  first = max((tree.nodes.find(node) else 0) - 1, 0)
  prove tree.links[0].from == tree.nodes[0]
  prove tree.links[first].from == node or tree.links[first].to == node
  others = tree.links.without(first)
  prove links_at(tree.links, node) == 1 + links_at(others, node)
  prove every i, link in tree.links {
    if i != first { link.to != node and (i > 0 or link.from != node) }
  }

  prove if first > 0 { tree.links[first].from != node }
  prove every i in 0..tree.links.size {
    if i != first {
      others[if i < first { i } else { i - 1 }] == tree.links[i]
    }
  }

  count_range(others, link => link.from == node or link.to == node)
}
