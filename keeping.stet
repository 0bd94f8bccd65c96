// Keeps each net on the route that it had before, wherever there's room for it.

part of negotiation

// Each net that has a good route is on it, unless the other nets leave it no room there.
pub spec fn keeps_good_routes(graph: Graph, nets: [Net], trees: [Tree]) -> Bool {
  every net_id in 0..nets.size { is_kept_if_room(graph, nets, trees, net_id) }
}

pub spec fn is_kept_if_room(graph: Graph, nets: [Net], trees: [Tree], net_id: Int) -> Bool {
  0 <= net_id < nets.size
    and net_id < trees.size
    and if good_route(graph, nets, net_id) is some(good) {
      trees[net_id] == good or any node in good.nodes {
        others = load(trees, node) - Int(trees[net_id].nodes.has(node))
        not nets[net_id].terminals.has(node)
          and graph.nodes.get(node) is some(place)
          and others >= place.capacity
      }
    }
}

pub spec fn are_on_good_routes(graph: Graph, nets: [Net], trees: [Tree]) -> Bool {
  every net_id, tree in trees {
    if good_route(graph, nets, net_id) is some(good) { tree == good }
  }
}

// The locked and good routes fit together. If a net has neither, it's the only one, some unlocked
// net has an earlier route, and the net can be joined in the room that's left.
pub spec fn has_free_room(graph: Graph, nets: [Net]) -> Bool {
  opaque

  kept = kept_routes(graph, nets)
  fits(graph, kept) and every net_id in 0..nets.size {
    if needs_route(graph, nets, net_id) {
      (every other in 0..nets.size { other == net_id or not needs_route(graph, nets, other) })
        and (any net in nets { net.locked is none and net.earlier is not none })
        and can_fit_beside(graph, nets, net_id, kept)
    }
  }
}

// Each net's locked or good route, or an empty tree if it has neither.
spec fn kept_routes(graph: Graph, nets: [Net]) -> [Tree] {
  range_list(0, nets.size)
    .map(net_id => nets.get(net_id)?.locked else good_route(graph, nets, net_id) else Tree.empty())
}

spec fn needs_route(graph: Graph, nets: [Net], net_id: Int) -> Bool {
  0 <= net_id < nets.size
    and nets[net_id].locked is none
    and good_route(graph, nets, net_id) is none
}

spec fn can_fit_beside(graph: Graph, nets: [Net], net_id: Int, others: [Tree]) -> Bool {
  any tree: Tree {
    is_route(graph, nets, net_id, tree) and fits_beside(graph, others, tree)
  }
}

spec fn fits_beside(graph: Graph, others: [Tree], tree: Tree) -> Bool {
  every node in tree.nodes {
    graph.nodes.get(node) is some(place) and load(others, node) < place.capacity
  }
}

fn find_good_routes(graph: Graph, nets: [Net], owners: Owners) -> List<Tree?> {
  proved require lists_terminals(owners, nets)
  claim lists_good_routes(graph, nets, result)
  claim never panics
  claim terminates

  List.filled_by(nets.size, net_id => find_good_route(graph, nets, owners, net_id))
}

fn find_good_route(graph: Graph, nets: [Net], owners: Owners, net_id: Size) -> Tree? {
  proved require lists_terminals(owners, nets), net_id < nets.size
  claim result == good_route(graph, nets, net_id)
  claim never panics
  claim terminates

  net = nets[net_id]
  if net.locked is not none { return none }
  tree = (try net.earlier).trimmed(net.terminals)
  if can_take(graph, nets, owners, net_id, tree) { tree } else { none }
}

// Moves nets back to their good routes until there's room for no more, since each may make room for
// another. No node ends up more crowded than it was.
fn Layout.put_back(edit self) {
  proved require @is_complete()
  claim @is_complete() and keeps_good_routes(@graph, @nets, @trees)
  claim is_no_more_crowded(@graph, @trees, old @trees) and @market.excess <= old @market.excess
  claim if are_on_good_routes(@graph, @nets, old @trees) { @trees == old @trees }
  claim @trees == old @trees
    or count_displaced(@good_routes, @trees) < count_displaced(@good_routes, old @trees)
  claim never panics
  claim terminates

  var has_moved = true
  while replace(edit has_moved, false) {
    invariant @is_complete() and is_no_more_crowded(@graph, @trees, old @trees)
    invariant if are_on_good_routes(@graph, @nets, old @trees) { @trees == old @trees }

    // A pass that moved no net has found that none has room.
    invariant has_moved or keeps_good_routes(@graph, @nets, @trees)
    decreases count_displaced(@good_routes, @trees) + Int(has_moved)

    spec before = @trees
    for net_id in 0..@nets.size {
      invariant @is_complete() and is_no_more_crowded(@graph, @trees, old @trees)
      invariant if are_on_good_routes(@graph, @nets, old @trees) { not has_moved }
      invariant if has_moved {
        count_displaced(@good_routes, @trees) < count_displaced(@good_routes, before)
      } else {
        @trees == before
          and every done in 0..net_id { is_kept_if_room(@graph, @nets, @trees, done) }
      }

      good = @good_routes[net_id] else continue
      prove is_best_effort(@graph, @nets, net_id, @trees[net_id])
        and is_route(@graph, @nets, net_id, good)
      prove is_route(@graph, @nets, net_id, @trees[net_id])
      if @trees[net_id] == good or not has_room_to_move(@market, @trees[net_id], good) { continue }
      proof one_net_moves(@good_routes, @trees, net_id, good)
      @replace_tree(net_id, good)
      has_moved = true
    }
  }

  proof excess_matches(@graph, old @market, old @trees)
  proof excess_matches(@graph, @market, @trees)
  proof excess_falls(@graph, @trees, old @trees, 0)
}

fn has_room_to_move(market: Market, from: Tree, to: Tree) -> Bool {
  proved require every node in to.nodes { 0 <= node < market.rooms().size }
  claim result == every node in to.nodes { market.rooms()[node] > 0 or from.nodes.has(node) }
  claim never panics

  held = Set.of(from.nodes)
  to.nodes.all(node => market.has_room(node) or held.has(node))
}
