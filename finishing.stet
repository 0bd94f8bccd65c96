// Once the rounds are over, clears the hot spots that a design needn't have, and takes out detours.
//
// The least crowded round of the whole design may be an early one for some of its parts, in which
// a bus is still tangled, or a net has yet to take the long way round.

part of negotiation

// If a net that isn't locked could be joined in the room that the others leave, it's in that room.
pub spec fn leaves_no_easy_hot_spot(graph: Graph, nets: [Net], trees: [Tree]) -> Bool {
  every net_id in 0..nets.size { is_clear_if_room(graph, nets, trees, net_id) }
}

pub spec fn is_clear_if_room(graph: Graph, nets: [Net], trees: [Tree], net_id: Int) -> Bool {
  0 <= net_id < nets.size
    and net_id < trees.size
    and (nets[net_id].locked is not none
      or is_clear(graph, nets[net_id], trees, trees[net_id], trees[net_id])
      or every tree: Tree {
        not (is_route(graph, nets, net_id, tree)
          and is_clear(graph, nets[net_id], trees, trees[net_id], tree))
      })
}

// In place of the net's `current` tree, this one would be on no hot spot but its own terminals.
pub spec fn is_clear(graph: Graph, net: Net, trees: [Tree], current: Tree, tree: Tree) -> Bool {
  every node in tree.nodes {
    others = load(trees, node) - Int(current.nodes.has(node))
    net.terminals.has(node) or (graph.nodes.get(node) is some(place) and others < place.capacity)
  }
}

// Takes the parts of the design that were less crowded in the last round from there. Other nets may
// have pushed into a bus in both rounds, so it also untangles with the tactics that displace them.
fn catch_up(
  graph: Graph,
  nets: [Net],
  owners: Owners,
  last_round: [Tree],
  edit narrows: Set<Int>,
  edit market: Market,
  edit search: Search,
  edit trees: [Tree],
) {
  proved require is_round(graph, nets, owners, market, search, trees), last_round.size == nets.size
  claim is_round(graph, nets, owners, market, search, trees) and market.excess <= old market.excess
  claim never panics
  claim terminates

  var moves = List<Move>()
  for net_id, tree in last_round {
    if nets[net_id].locked is not none or trees[net_id].is_empty() { continue }
    if tree != trees[net_id] { moves.push(Move { net_id, tree }) }
  }

  try_apart(graph, nets, owners, moves, edit market, edit search, edit trees)
  for turn in 0..2 {
    untangle(graph, nets, owners, turn, edit narrows, edit market, edit search, edit trees)
  }
}

// Moves crowded nets to free room. Each move may make room for another, or for a good route.
fn settle(
  graph: Graph,
  nets: [Net],
  owners: Owners,
  good_routes: [Tree?],
  edit market: Market,
  edit search: Search,
  edit trees: [Tree],
) {
  proved require is_round(graph, nets, owners, market, search, trees)
  proved require lists_good_routes(graph, nets, good_routes), keeps_good_routes(graph, nets, trees)
  claim is_round(graph, nets, owners, market, search, trees) and market.excess <= old market.excess
  claim keeps_good_routes(graph, nets, trees) and leaves_no_easy_hot_spot(graph, nets, trees)
  claim never panics
  claim terminates

  loop {
    invariant is_round(graph, nets, owners, market, search, trees)

    // Each move to free room leaves less crowding, and going back to a good route adds none.
    decreases market.excess

    former_excess = market.excess
    spec before = trees
    for net_id, net in nets {
      invariant is_round(graph, nets, owners, market, search, trees)
      invariant market.excess < former_excess
        or (market.excess == former_excess
          and trees == before
          and every done in 0..net_id { is_clear_if_room(graph, nets, trees, done) })

      if net.locked is not none or trees[net_id].is_empty() { continue }
      move_to_free_room(graph, nets, owners, net_id, edit market, edit search, edit trees)
    }

    if market.excess == former_excess { return }
    put_back(graph, nets, good_routes, edit market, edit trees)
  }
}

// Takes out the detours around places that were fought over and then left empty. Each net that
// isn't on its good route may move to a cheaper tree in the room that the others leave it, until
// none can.
fn shorten(
  graph: Graph,
  nets: [Net],
  good_routes: [Tree?],
  edit market: Market,
  edit search: Search,
  edit trees: [Tree],
) {
  spec owners = old search.job.owners
  proved require is_round(graph, nets, search.job.owners, market, search, trees), market.excess == 0
  proved require lists_good_routes(graph, nets, good_routes), keeps_good_routes(graph, nets, trees)
  claim keeps_good_routes(graph, nets, trees)
  claim if are_on_good_routes(graph, nets, old trees) { are_on_good_routes(graph, nets, trees) }
  claim keeps_locks(nets, trees) and routes_all_it_can(graph, nets, trees) and fits(graph, trees)
  claim never panics
  claim terminates

  proof market.explain()
  var has_moved = true
  while replace(edit has_moved, false) {
    invariant is_round(graph, nets, owners, market, search, trees) and fits(graph, trees)
    invariant keeps_good_routes(graph, nets, trees)
    invariant if are_on_good_routes(graph, nets, old trees) {
      are_on_good_routes(graph, nets, trees)
    }

    decreases (count_displaced(good_routes, trees), total_cost(graph, nets, trees) + Int(has_moved))

    spec before = trees
    for net_id, net in nets {
      invariant total_cost(graph, nets, trees) + Int(has_moved) <= total_cost(graph, nets, before)
      invariant count_displaced(good_routes, trees) <= count_displaced(good_routes, before)
      invariant has_moved or trees == before
      invariant if are_on_good_routes(graph, nets, before) {
        are_on_good_routes(graph, nets, trees)
      }

      if net.locked is not none or trees[net_id].is_empty() { continue }
      if good_routes[net_id] == trees[net_id] { continue }
      spec former = trees
      if move_if_cheaper(graph, nets, net_id, edit market, edit search, edit trees) {
        has_moved = true
      }

      proof one_net_moves(good_routes, former, net_id, trees[net_id])
    }

    if has_moved { put_back(graph, nets, good_routes, edit market, edit trees) }
  }
}

fn move_if_cheaper(
  graph: Graph,
  nets: [Net],
  net_id: Size,
  edit market: Market,
  edit search: Search,
  edit trees: [Tree],
) -> Bool {
  proved require is_round(graph, nets, search.job.owners, market, search, trees), fits(graph, trees)
  proved require net_id < nets.size, nets[net_id].locked is none, trees[net_id].nodes.size > 0
  claim is_round(graph, nets, old search.job.owners, market, search, trees) and fits(graph, trees)
  claim trees == (old trees).with_item_at(net_id, trees[net_id]) and (result or trees == old trees)
  claim total_cost(graph, nets, trees) + Int(result) <= total_cost(graph, nets, old trees)
  claim never panics
  claim terminates

  prove is_route(graph, nets, net_id, trees[net_id])
  former = lift(graph, edit market, edit trees, net_id)
  found = find_route(
    graph,
    nets,
    net_id,
    quietest_first(graph, nets[net_id]),
    market,
    :must_fit,
    edit search,
  ) else panic("the net's own tree is still open to it")

  prove every node in found.nodes { market.rooms()[node] > 0 }
  is_cheaper = cost_of(graph, nets[net_id], found) < cost_of(graph, nets[net_id], former)
  lay(graph, edit market, edit trees, net_id, if is_cheaper { found } else { former })
  proof one_cost_changes(graph, nets, old trees, net_id, trees[net_id])
  is_cheaper
}
