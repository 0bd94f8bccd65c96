// Lets the nets overlap, and then reroutes those on crowded nodes while the prices rise.

part of negotiation

// No round was less crowded than these trees, and each one before them was more so.
spec fn is_least_crowded(graph: Graph, rounds: [[Tree]], trees: [Tree]) -> Bool {
  (every round in rounds { excess_of(graph, trees) <= excess_of(graph, round) })
    and any at, round in rounds {
      round == trees
        and every earlier in 0..at { excess_of(graph, trees) < excess_of(graph, rounds[earlier]) }
    }
}

// If any node is crowded, it's a terminal, or only locked routes are on it.
spec fn is_past_negotiating(graph: Graph, nets: [Net], trees: [Tree]) -> Bool {
  trees.size == nets.size and every net_id, net in nets {
    net.locked is not none or is_crowded_only_at_terminals(graph, nets, trees, trees[net_id])
  }
}

spec fn is_crowded_only_at_terminals(graph: Graph, nets: [Net], trees: [Tree], tree: Tree) -> Bool {
  every node in tree.nodes {
    (graph.nodes.get(node) is some(place) and load(trees, node) <= place.capacity)
      or any net in nets { net.terminals.has(node) }
  }
}

// Lays the locked and good routes, and then routes each of the other nets in turn.
fn first_round(
  graph: Graph,
  nets: [Net],
  owners: Owners,
  good_routes: [Tree?],
  edit market: Market,
  edit search: Search,
) -> List<Tree> {
  proved require is_problem(graph, nets, owners), search.is_ready(graph, owners)
  proved require counts(graph, market, []), lists_good_routes(graph, nets, good_routes)
  claim is_round(graph, nets, owners, market, search, result)
  claim are_on_good_routes(graph, nets, result)
  claim if has_free_room(graph, nets) { fits(graph, result) }
  claim never panics
  claim terminates

  var trees = List.filled_by(
    nets.size,
    net_id => nets[net_id].locked else good_routes[net_id] else Tree.empty(),
  )
  for at, tree in trees {
    invariant counts(graph, market, trees[..at])

    proof can_occupy(graph, market, trees[..at], tree)
    market.occupy(tree)
  }

  spec kept = trees
  prove kept == kept_routes(graph, nets)
  regions = Regions(graph, owners)
  is_edit = nets.any(net => net.locked is none and net.earlier is not none)

  // Repairs go first, or a new net might take the part of an earlier route that's still of use.
  var order = List.filled_by(nets.size, net_id => net_id)
  if is_edit { order.sort_by(net_id => nets[net_id].earlier is none) }
  prove order.all_distinct(net_id => net_id)
  for at, net_id in order {
    invariant keeps_locks(nets, trees)
      and search.is_ready(graph, owners)
      and counts(graph, market, trees)
    invariant every net_id in 0..nets.size {
      is_best_effort(graph, nets, net_id, trees[net_id])
        or (trees[net_id].nodes.size == 0 and not order[..at].has(net_id))
    }

    invariant every net_id in 0..nets.size {
      trees[net_id] == kept[net_id]
        or (needs_route(graph, nets, net_id) and order[..at].has(net_id))
    }

    // The one net that needs a route finds the free room, so nothing is ever crowded.
    invariant if has_free_room(graph, nets) { fits(graph, trees) }

    net = nets[net_id]
    if net.locked is not none or good_routes[net_id] is not none { continue }
    prove needs_route(graph, nets, net_id) and not order[..at].has(net_id)
    prove if has_free_room(graph, nets) {
      trees == kept and is_edit and can_fit_beside(graph, nets, net_id, kept)
    }

    if regions.is_cut_off(graph, nets, owners, net_id) { continue }
    tree = find_route(
      graph,
      nets,
      net_id,
      quietest_first(graph, net),
      market,
      :may_overlap,
      edit search,
    ) else continue
    lay(graph, edit market, edit trees, net_id, tree)
    if is_edit {
      move_to_free_room(graph, nets, owners, net_id, edit market, edit search, edit trees)
    }
  }

  trees
}

// Reroutes each net that's on a crowded node, and returns false if none could get off one.
fn reroute_crowded(
  graph: Graph,
  nets: [Net],
  owners: Owners,
  edit market: Market,
  edit search: Search,
  edit trees: [Tree],
) -> Bool {
  proved require is_round(graph, nets, owners, market, search, trees)
  claim is_round(graph, nets, owners, market, search, trees)
  claim result or (trees == old trees and identical(market, old market))
  claim result or is_past_negotiating(graph, nets, trees)
  claim never panics
  claim terminates

  var has_rerouted = false
  for net_id, net in nets {
    invariant is_round(graph, nets, owners, market, search, trees)
    invariant has_rerouted or every done in 0..net_id {
      nets[done].locked is not none or is_crowded_only_at_terminals(graph, nets, trees, trees[done])
    }

    if net.locked is not none { continue }
    prove is_best_effort(graph, nets, net_id, trees[net_id])
    worst = worst_crowding(market, owners, trees[net_id]) else continue
    terminals = terminals_from(worst, net, trees[net_id])
    _ = lift(graph, edit market, edit trees, net_id)
    tree = find_new_route(graph, nets, owners, net_id, terminals, market, edit search)
    lay(graph, edit market, edit trees, net_id, tree)
    has_rerouted = true
  }

  has_rerouted
}
