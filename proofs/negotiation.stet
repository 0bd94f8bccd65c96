part of negotiation

// The market's running totals match a recount of the trees.
spec fn counts(graph: Graph, market: Market, trees: [Tree]) -> Bool {
  market.is_current()
    and market.rooms().size == graph.nodes.size
    and every number, node in graph.nodes {
      market.rooms()[number] == node.capacity - load(trees, number)
    }
}

proof fn excess_matches(graph: Graph, market: Market, trees: [Tree]) {
  require counts(graph, market, trees)
  claim market.excess == excess_of(graph, trees)
}

spec fn is_moved(moves: [Move], net_id: Int) -> Bool {
  any move in moves { move.net_id == net_id }
}

spec fn differ_only_by(moves: [Move], trees: [Tree], before: [Tree]) -> Bool {
  trees.size == before.size
    and every net_id, tree in trees { tree == before[net_id] or is_moved(moves, net_id) }
}

// The prover only finds this by itself in a long search.
proof fn room_leaves_no_hot_spot(graph: Graph, nets: [Net], trees: [Tree]) {
  require fits(graph, trees), keeps_locks(nets, trees), routes_all_it_can(graph, nets, trees)
  claim leaves_no_easy_hot_spot(graph, nets, trees)
}

spec fn meets(terms: Terms, market: Market, net: Net, tree: Tree) -> Bool {
  every node in tree.nodes {
    net.terminals.has(node) or match terms {
      :may_overlap => true
      :must_fit => market.rooms().get(node) is some(room) and room > 0
      :must_avoid(nodes) => not nodes.has(node)
    }
  }
}

proof fn can_occupy(graph: Graph, market: Market, trees: [Tree], tree: Tree) {
  require counts(graph, market, trees), trees.size < 1 << 56, graph.has_nodes(tree.nodes)
  claim every node in tree.nodes { market.rooms().get(node) is some(room) and room > -(1 << 56) }
}

spec fn total_cost(graph: Graph, nets: [Net], trees: [Tree]) -> Int {
  opaque

  claim result >= 0

  last = trees.last() else return 0
  total_cost(graph, nets, trees[..trees.size - 1])
    + if nets.get(trees.size - 1) is some(net) { tree_cost(graph, net, last) } else { 0 }
}

proof fn one_cost_changes(graph: Graph, nets: [Net], trees: [Tree], net_id: Int, tree: Tree) {
  require 0 <= net_id < trees.size <= nets.size
  claim total_cost(graph, nets, trees.with_item_at(net_id, tree))
      - tree_cost(graph, nets[net_id], tree)
    == total_cost(graph, nets, trees) - tree_cost(graph, nets[net_id], trees[net_id])

  if net_id < trees.size - 1 {
    one_cost_changes(graph, nets, trees[..trees.size - 1], net_id, tree)
  }
}

spec fn tree_cost(graph: Graph, net: Net, tree: Tree) -> Int {
  opaque

  claim result >= 0

  tree.nodes.sum(node => node_cost(graph, net, node))
    + tree.links.sum(link => link_cost(graph, net, link))
}

spec fn node_cost(graph: Graph, net: Net, node: Int) -> Int {
  if net.earlier is some(earlier) and earlier.nodes.has(node) {
    0
  } else {
    graph.nodes.get(node)?.cost else 0
  }
}

spec fn link_cost(graph: Graph, net: Net, link: Link) -> Int {
  if graph.has_node(link.from)
      and graph.has_node(link.to)
      and not (net.earlier is some(earlier) and connects(earlier.links, link.from, link.to)) {
    graph.edge_cost(link.from, link.to) else 0
  } else {
    0
  }
}

spec fn is_open_to(job: Job, tree: Tree) -> Bool {
  every node in tree.nodes {
    job.terminals.has(node) or (job.prices.get(node) != F64.infinity() and not job.barred.has(node))
  }
}

// The search's idea of a tree that would do is the same as the rules' idea of a route.
proof fn job_matches(job: Job, nets: [Net], net_id: Int) {
  require 0 <= net_id < nets.size, lists_terminals(job.owners, nets), job.is_well_formed()
  require every node: Int { job.terminals.has(node) == nets[net_id].terminals.has(node) }
  require every node in nets[net_id].barred { job.barred.has(node) }
  claim every tree: Tree {
    job.allows(tree) == (is_route(job.graph, nets, net_id, tree) and is_open_to(job, tree))
  } by {
    tree_matches(job, nets, net_id, tree)
  }
}

proof fn tree_matches(job: Job, nets: [Net], net_id: Int, tree: Tree) {
  require 0 <= net_id < nets.size, lists_terminals(job.owners, nets), job.is_well_formed()
  require every node: Int { job.terminals.has(node) == nets[net_id].terminals.has(node) }
  require every node in nets[net_id].barred { job.barred.has(node) }
  claim job.allows(tree) == (is_route(job.graph, nets, net_id, tree) and is_open_to(job, tree))

  prove every node in tree.nodes {
    is_foreign(nets, net_id, node)
      == if job.terminals.has(node) { job.is_shared(node) } else { job.owners.has(node) }
  }

  prove every node in tree.nodes {
    (links_at(tree.links, node) <= 1)
      == every i in 1..tree.links.size { tree.links[i].from != node }
  } by {
    tip_has_one_link(tree, node)
  }

  prove every link in tree.links { tree.nodes.has(link.from) }
}

// A node after the first comes with a link of its own, and the first node has the first link.
proof fn tip_has_one_link(tree: Tree, node: Int) {
  require tree.nodes.has(node)
  claim (links_at(tree.links, node) <= 1)
    == every i in 1..tree.links.size { tree.links[i].from != node }
}
