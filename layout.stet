// The state of a negotiation, and the only ways to change its trees.

part of negotiation

// Each net's tree as it stands, and all that it takes to reroute one.
type Layout {
  graph: read Graph,
  nets: [Net],
  owners: read Owners,
  good_routes: List<Tree?>,
  trees: List<Tree>,
  market: Market,
  search: Search,
  // The tight places that bundles have gone through.
  narrows: Set<Int> = Set(),
}
  claim is_problem(@graph, @nets, @owners)
  claim lists_good_routes(@graph, @nets, @good_routes)
  claim @search.is_ready(@graph, @owners)
  claim counts(@graph, @market, @trees)
  claim keeps_locks(@nets, @trees)
  claim every tree in @trees { @graph.has_nodes(tree.nodes) }

// Each net that can have a route has one. After the first round, that's false only while a net is
// lifted.
spec fn Layout.is_complete(self) -> Bool { routes_all_it_can(@graph, @nets, @trees) }

// Starts with the locked and good routes. The other nets have no trees yet.
fn Layout.new(graph: Graph, nets: [Net], owners: Owners) -> Layout {
  proved require is_problem(graph, nets, owners)
  claim identical(result.graph, graph) and identical(result.nets, nets)
  claim result.trees == kept_routes(graph, nets)
  claim never panics
  claim terminates

  var market = Market(graph)
  search = Search(graph, owners)
  good_routes = find_good_routes(graph, nets, owners)
  trees = List.filled_by(nets.size, net_id => {
    nets[net_id].locked else good_routes[net_id] else Tree.empty()
  })

  for at, tree in trees {
    proof can_occupy(graph, market, trees[..at], tree)
    market.occupy(tree)
  }

  Layout { graph, nets, owners, good_routes, trees, market, search }
}

// Takes a net's tree off the graph, and returns it.
fn Layout.lift(edit self, net_id: Size) -> Tree {
  proved require net_id < @nets.size, @nets[net_id].locked is none
  claim result == (old @trees)[net_id]
  claim @trees == (old @trees).with_item_at(net_id, Tree.empty())
  claim is_shifted((old @market).rooms(), @market.rooms(), result.nodes, 1)
  claim never panics

  @market.vacate(@trees[net_id])
  replace(edit @trees[net_id], Tree.empty())
}

// Gives a tree to a net that has none.
fn Layout.lay(edit self, net_id: Size, take tree: Tree) {
  proved require net_id < @nets.size, @nets[net_id].locked is none, @trees[net_id].nodes.size == 0
  proved require @graph.has_nodes(tree.nodes)
  claim @trees == (old @trees).with_item_at(net_id, tree)
  claim is_shifted((old @market).rooms(), @market.rooms(), tree.nodes, -1)
  claim never panics

  @market.occupy(tree)
  @trees[net_id] = tree
}

fn Layout.replace_tree(edit self, net_id: Size, take tree: Tree) {
  proved require net_id < @nets.size, @nets[net_id].locked is none, @graph.has_nodes(tree.nodes)
  claim @trees == (old @trees).with_item_at(net_id, tree)
  claim never panics

  _ = @lift(net_id)
  @lay(net_id, tree)
}

// Goes back to the trees of an earlier round.
fn Layout.return_to(edit self, round: [Tree]) {
  proved require keeps_locks(@nets, round), routes_all_it_can(@graph, @nets, round)
  claim @trees == round and @market.excess == excess_of(@graph, round)
  claim never panics

  for net_id, tree in round {
    if @trees[net_id] != tree { @replace_tree(net_id, tree) }
  }
}
