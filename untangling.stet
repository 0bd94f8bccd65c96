// Now and then, reroutes crowded nets together with those that run beside them.

part of negotiation

// Where nets can cross, prices have usually done the job by then, and much more cheaply.
const rounds_before_untangling = 48
const rounds_between_untangling = 16

// Each attempt takes as long as rerouting many nets, and on an overfull board nearly all fail.
const max_failed_attempts = 3

fn is_time_to_untangle(round: Int) -> Bool {
  round >= rounds_before_untangling and round % rounds_between_untangling == 0
}

// Any four untanglings in a row try all of the tactics.
fn tactics_for(round: Int) -> Tactics {
  turn = round / rounds_between_untangling
  Tactics { ignores_costs: turn % 2 == 0, displaces_others: turn % 4 < 2 }
}

fn untangle(
  graph: Graph,
  nets: [Net],
  owners: Owners,
  round: Int,
  edit narrows: Set<Int>,
  edit market: Market,
  edit search: Search,
  edit trees: [Tree],
) {
  proved require is_round(graph, nets, owners, market, search, trees), round >= 0
  claim is_round(graph, nets, owners, market, search, trees)
  claim never panics
  claim terminates

  // The order differs each time, so that nets which can't be helped don't use up every attempt.
  var order = List.filled_by(nets.size, own => own), rng = random.new(round), failures = 0
  rng.shuffle(edit order)

  var roster = Roster(nets, owners, trees)
  for own in order {
    // Each attempt leaves trees that keep the rules, whether it helps or not.
    invariant is_round(graph, nets, owners, market, search, trees) and identical(roster.nets, nets)

    if nets[own].locked is not none { continue }
    proof trees_are_in_graph(graph, nets, trees)
    worst = worst_crowding(market, owners, trees[own]) else continue
    site = Site { graph, owners, roster, narrows, trees, barred: Set.of(nets[own].barred) }
    strands = site.strands(own)
    leader = strands.first_where(strand => strand.nodes.has(worst)) else continue
    bundle = site.bundle_of(leader)
    moves = if bundle.strands.size < 2 {
      []
    } else {
      propose(site, market, bundle.strands, tactics_for(round))
    }

    narrows.extend(bundle.narrows)
    try_moves(graph, nets, owners, moves, edit market, edit search, edit trees)
    for move in moves { roster.add(owners, move.net, trees[move.net]) }
    proof trees_are_in_graph(graph, nets, trees)
    if worst_crowding(market, owners, trees[own]) is not none { failures += 1 }
    if failures == max_failed_attempts { break }
  }
}

// Makes the moves, and takes them back unless they leave less crowding. A net that wasn't given a
// route is rerouted in the usual way, once the others are in place.
fn try_moves(
  graph: Graph,
  nets: [Net],
  owners: Owners,
  moves: [Move],
  edit market: Market,
  edit search: Search,
  edit trees: [Tree],
) {
  proved require is_round(graph, nets, owners, market, search, trees)
  proved require every move in moves { can_move(nets, trees, move.net) }
  claim is_round(graph, nets, owners, market, search, trees)
  claim never panics
  claim terminates

  former = moves.map(move => trees[move.net])
  former_excess = market.excess
  var astray = List<Size>()
  for move in moves {
    invariant is_round(graph, nets, owners, market, search, trees)
    invariant every own in astray { can_move(nets, old trees, own) }

    if move.tree is some(tree) and can_take(graph, nets, owners, move.net, tree) {
      replace_tree(graph, edit market, edit trees, move.net, tree)
    } else {
      astray.push(move.net)
    }
  }

  for own in astray {
    // The net had a route, so the search will find one.
    prove is_route(graph, nets, own, (old trees)[own])
    terminals = quietest_first(graph, nets[own])
    _ = lift(graph, edit market, edit trees, own)
    tree = find_new_route(graph, nets, owners, own, terminals, market, edit search)
    lay(graph, edit market, edit trees, own, tree)
  }

  if market.excess < former_excess { return }
  for at, move in moves {
    invariant is_round(graph, nets, owners, market, search, trees)

    replace_tree(graph, edit market, edit trees, move.net, former[at])
  }
}

fn can_take(graph: Graph, nets: [Net], owners: Owners, own: Size, tree: Tree) -> Bool {
  proved require lists_terminals(owners, nets), own < nets.size
  claim result == is_route(graph, nets, own, tree)
  claim never panics

  find_fault(graph, nets, owners, own, tree) is none
    and tree.nodes.all(node => graph.nodes[node].capacity > 0 or owners.has(node))
}

fn replace_tree(graph: Graph, edit market: Market, edit trees: [Tree], own: Size, tree: Tree) {
  proved require counts(graph, market, trees), own < trees.size
  proved require every node in trees[own].nodes { graph.has_node(node) }
  proved require every node in tree.nodes { graph.has_node(node) }
  claim counts(graph, market, trees) and trees == (old trees).with_item_at(own, tree)
  claim never panics

  _ = lift(graph, edit market, edit trees, own)
  lay(graph, edit market, edit trees, own, tree)
}
