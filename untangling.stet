// Now and then, reroutes crowded nets together with those that run beside them.

part of negotiation

// Where nets can cross, prices have usually done the job by then, and much more cheaply.
const rounds_before_untangling = 48
const rounds_between_untangling = 16

fn is_time_to_untangle(round: Int) -> Bool {
  round >= rounds_before_untangling and round % rounds_between_untangling == 0
}

// Any twelve turns in a row try every mix of tactics. The default rounds have turns 3 to 12.
fn tactics_for(turn: Int) -> Tactics {
  Tactics { ignores_costs: turn % 2 == 0, displaces_others: turn % 4 < 2, is_local: turn % 3 == 2 }
}

// A net may find it cheaper to cross a locked route than to go a long way round into a tangle, but
// only the tangle can be mended. So this sends it round, however crowded that is.
fn steer_off_locks(
  graph: Graph,
  nets: [Net],
  owners: Owners,
  edit market: Market,
  edit search: Search,
  edit trees: [Tree],
) {
  proved require is_round(graph, nets, owners, market, search, trees)
  claim is_round(graph, nets, owners, market, search, trees)
  claim never panics
  claim terminates

  filled = filled_by_locks(graph, nets)
  for net_id, net in nets {
    invariant is_round(graph, nets, owners, market, search, trees)

    is_on_lock = trees[net_id].nodes.any(node => filled.has(node) and not owners.has(node))
    if net.locked is not none or not is_on_lock { continue }
    proof trees_are_in_graph(graph, nets, trees)
    (terminals, barred) = (quietest_first(graph, net), filled.keys() + net.barred)
    tree = search.join(graph, market.prices, terminals, Discount(net.earlier), barred) else continue
    if can_take(graph, nets, owners, net_id, tree) {
      replace_tree(graph, edit market, edit trees, net_id, tree)
    }
  }
}

// Gives each crowded strand one try, so what's stuck elsewhere makes no difference to it.
fn untangle(
  graph: Graph,
  nets: [Net],
  owners: Owners,
  turn: Int,
  edit narrows: Set<Int>,
  edit market: Market,
  edit search: Search,
  edit trees: [Tree],
) {
  proved require is_round(graph, nets, owners, market, search, trees), turn >= 0
  claim is_round(graph, nets, owners, market, search, trees) and market.excess <= old market.excess
  claim never panics
  claim terminates

  // The order differs each time, so that a bundle isn't always found from the same leader.
  var order = List.filled_by(nets.size, net_id => net_id), rng = random.new(turn)
  rng.shuffle(edit order)

  tactics = tactics_for(turn)
  var roster = Roster(graph, nets, owners, trees), tried = Set<StrandId>()
  for net_id in order {
    if nets[net_id].locked is not none { continue }

    // A net has fewer strands than it has nodes.
    for _ in 0..trees[net_id].nodes.size {
      // Each try leaves trees that keep the rules, whether it helps or not.
      invariant is_round(graph, nets, owners, market, search, trees)
      invariant roster.is_for(graph, nets) and market.excess <= old market.excess

      proof trees_are_in_graph(graph, nets, trees)
      if worst_crowding(market, owners, trees[net_id]) is none { break }
      site = Site {
        graph,
        nets,
        owners,
        roster,
        narrows,
        trees,
        barred: Set.of(nets[net_id].barred),
      }

      strands = site.strands(net_id)
      leader = strands.first_where(strand => {
        not tried.has(strand.id()) and strand.nodes.any(node => may_be_tangle(site, market, node))
      }) else break

      bundle = bundle_of(site, leader, tactics.is_local)
      tried.extend([leader.id()] + bundle.strands.map(strand => strand.id()))
      moves = propose(site, market, bundle.strands, tactics)
      narrows.extend(bundle.narrows)
      try_apart(graph, nets, owners, moves, edit market, edit search, edit trees)
      for move in moves { roster.add(owners, move.net_id, trees[move.net_id]) }
    }
  }
}

// Nets meet at a hub from all sides and not as a bus, and each try would look at all of them.
const max_edges_at_tangle = 64

fn may_be_tangle(site: Site, market: Market, node: Int) -> Bool {
  proved require site.graph.has_node(node), market.rooms().size == site.graph.nodes.size

  market.is_crowded(node)
    and not site.owners.has(node)
    and site.graph.network.successors(node).size <= max_edges_at_tangle
}

// Tries each group of the moves by itself, so that trouble in one doesn't hold the others back.
fn try_apart(
  graph: Graph,
  nets: [Net],
  owners: Owners,
  moves: [Move],
  edit market: Market,
  edit search: Search,
  edit trees: [Tree],
) {
  proved require is_round(graph, nets, owners, market, search, trees)
  proved require every move in moves { can_move(graph, nets, move.net_id) }
  claim is_round(graph, nets, owners, market, search, trees) and market.excess <= old market.excess
  claim never panics
  claim terminates

  for group in groups_of(owners, trees, moves) {
    try_moves(graph, nets, owners, group, edit market, edit search, edit trees)
  }
}

// Two moves are in the same group if their nets meet, before or after they move.
fn groups_of(owners: Owners, trees: [Tree], moves: [Move]) -> List<List<Move>> {
  proved require every move in moves { move.net_id < trees.size }
  claim every group in result {
    every move in group { moves.has(move) }
  }

  claim never panics
  claim terminates

  if moves.size > max_size { return [moves] }  // That's too many to index.
  var sets = UnionFind(), first_at = Map<Int, Size>()
  for at, move in moves {
    for node in copy trees[move.net_id].nodes + (move.tree?.nodes else []) {
      invariant every _, first in first_at { first < moves.size }

      if not owners.has(node) { _ = sets.union(at, first_at.get_or_insert(node, at)) }
    }
  }

  var groups = Map<Size, List<Move>>()
  for at, move in moves { groups.get_or_insert(sets.find(at), []).push(move) }
  groups.values()
}

// Makes the moves, and takes them back unless they leave less crowding.
fn try_moves(
  graph: Graph,
  nets: [Net],
  owners: Owners,
  moves: [Move],
  edit market: Market,
  edit search: Search,
  edit trees: [Tree],
) {
  proved require is_round(graph, nets, owners, market, search, trees)
  proved require every move in moves { can_move(graph, nets, move.net_id) }
  claim is_round(graph, nets, owners, market, search, trees) and market.excess <= old market.excess
  claim never panics
  claim terminates

  former = moves.map(move => trees[move.net_id])
  former_excess = market.excess
  proof trees_are_in_graph(graph, nets, trees)
  make_moves(graph, nets, owners, moves, edit market, edit search, edit trees)
  if market.excess < former_excess { return }
  proof trees_are_in_graph(graph, nets, trees)
  for at, move in moves {
    invariant every tree in trees { graph.has_nodes(tree.nodes) }
    invariant differ_only_by(moves[at..], trees, old trees)

    prove former[at] == (old trees)[move.net_id]
    replace_tree(graph, edit market, edit trees, move.net_id, former[at])
  }

  prove trees == old trees
  proof excess_matches(graph, old market, old trees)
  proof excess_matches(graph, market, trees)
}

// A net that wasn't given a route is rerouted in the usual way, once the others are in place.
fn make_moves(
  graph: Graph,
  nets: [Net],
  owners: Owners,
  moves: [Move],
  edit market: Market,
  edit search: Search,
  edit trees: [Tree],
) {
  proved require is_round(graph, nets, owners, market, search, trees)
  proved require every move in moves { can_move(graph, nets, move.net_id) }
  claim is_round(graph, nets, owners, market, search, trees)
    and differ_only_by(moves, trees, old trees)
  claim never panics
  claim terminates

  var astray = List<Size>()
  for move in moves {
    invariant is_round(graph, nets, owners, market, search, trees)
    invariant differ_only_by(moves, trees, old trees)
    invariant every net_id in astray { can_move(graph, nets, net_id) and is_moved(moves, net_id) }

    if move.tree is some(tree) and can_take(graph, nets, owners, move.net_id, tree) {
      replace_tree(graph, edit market, edit trees, move.net_id, tree)
    } else {
      astray.push(move.net_id)
    }
  }

  for net_id in astray {
    invariant differ_only_by(moves, trees, old trees)

    terminals = quietest_first(graph, nets[net_id])
    _ = lift(graph, edit market, edit trees, net_id)
    tree = find_new_route(graph, nets, owners, net_id, terminals, market, edit search)
    lay(graph, edit market, edit trees, net_id, tree)
  }
}

fn can_take(graph: Graph, nets: [Net], owners: Owners, net_id: Size, tree: Tree) -> Bool {
  proved require lists_terminals(owners, nets), net_id < nets.size
  claim result == is_route(graph, nets, net_id, tree)
  claim never panics

  find_fault(graph, nets, owners, net_id, tree) is none
    and tree.nodes.all(node => graph.nodes[node].capacity > 0 or owners.has(node))
}

fn replace_tree(graph: Graph, edit market: Market, edit trees: [Tree], net_id: Size, tree: Tree) {
  proved require counts(graph, market, trees), net_id < trees.size
  proved require graph.has_nodes(trees[net_id].nodes)
  proved require graph.has_nodes(tree.nodes)
  claim counts(graph, market, trees) and trees == (old trees).with_item_at(net_id, tree)
  claim never panics

  _ = lift(graph, edit market, edit trees, net_id)
  lay(graph, edit market, edit trees, net_id, tree)
}
