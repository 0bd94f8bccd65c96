// Clears the hot spots that a stuck design needn't have.
//
// The least crowded round of the whole design may be an early one for some of its parts, in which
// a bus is still tangled, or a net has yet to take the long way round.

part of negotiation

// If a net that isn't locked could be joined in the room that the others leave, it's in that room.
pub spec fn leaves_no_easy_hot_spot(graph: Graph, nets: [Net], trees: [Tree]) -> Bool {
  every net_id in 0..nets.size { is_clear_if_room(graph, nets, trees, net_id) }
}

pub spec fn is_clear_if_room(graph: Graph, nets: [Net], trees: [Tree], net_id: Int) -> Bool {
  0 <= net_id < nets.size
    and net_id < trees.size
    and (nets[net_id].locked is not none
      or is_clear(graph, nets[net_id], trees, trees[net_id], trees[net_id])
      or every tree: Tree {
        not (is_route(graph, nets, net_id, tree)
          and is_clear(graph, nets[net_id], trees, trees[net_id], tree))
      })
}

// In place of the net's `current` tree, this one would be on no hot spot but its own terminals.
pub spec fn is_clear(graph: Graph, net: Net, trees: [Tree], current: Tree, tree: Tree) -> Bool {
  every node in tree.nodes {
    others = load(trees, node) - Int(current.nodes.has(node))
    net.terminals.has(node) or (graph.nodes.get(node) is some(place) and others < place.capacity)
  }
}

// Takes the parts of the design that were less crowded in the last round from there. Other nets may
// have pushed into a bus in both rounds, so it also untangles with the tactics that displace them.
fn catch_up(
  graph: Graph,
  nets: [Net],
  owners: Owners,
  last_round: [Tree],
  edit narrows: Set<Int>,
  edit market: Market,
  edit search: Search,
  edit trees: [Tree],
) {
  proved require is_round(graph, nets, owners, market, search, trees), last_round.size == nets.size
  claim is_round(graph, nets, owners, market, search, trees) and market.excess <= old market.excess
  claim never panics
  claim terminates

  var moves = List<Move>()
  for net_id, tree in last_round {
    if nets[net_id].locked is not none or trees[net_id].is_empty() { continue }
    if tree != trees[net_id] { moves.push(Move { net_id, tree }) }
  }

  try_apart(graph, nets, owners, moves, edit market, edit search, edit trees)
  for turn in 0..2 {
    untangle(graph, nets, owners, turn, edit narrows, edit market, edit search, edit trees)
  }
}

// Moves crowded nets to free room. Each move may make room for another, or for a good route.
fn settle(
  graph: Graph,
  nets: [Net],
  owners: Owners,
  good_routes: [Tree?],
  edit market: Market,
  edit search: Search,
  edit trees: [Tree],
) {
  proved require is_round(graph, nets, owners, market, search, trees)
  proved require lists_good_routes(graph, nets, good_routes), keeps_good_routes(graph, nets, trees)
  claim is_round(graph, nets, owners, market, search, trees) and market.excess <= old market.excess
  claim keeps_good_routes(graph, nets, trees) and leaves_no_easy_hot_spot(graph, nets, trees)
  claim never panics
  claim terminates

  loop {
    invariant is_round(graph, nets, owners, market, search, trees)

    // Each move to free room leaves less crowding, and going back to a good route adds none.
    decreases market.excess

    former_excess = market.excess
    spec before = trees
    for net_id, net in nets {
      invariant is_round(graph, nets, owners, market, search, trees)
      invariant market.excess < former_excess
        or (market.excess == former_excess
          and trees == before
          and every done in 0..net_id { is_clear_if_room(graph, nets, trees, done) })

      if net.locked is not none or trees[net_id].is_empty() { continue }
      move_to_free_room(graph, nets, owners, net_id, edit market, edit search, edit trees)
    }

    if market.excess == former_excess { return }
    put_back(graph, nets, good_routes, edit market, edit trees)
  }
}
