// Moves several nets at once, and takes back the moves that don't help.

part of negotiation

// Tries each group of the moves by itself, so that trouble in one doesn't hold the others back.
fn Layout.try_apart(edit self, moves: [Move]) {
  proved require @is_complete()
  proved require every move in moves { can_move(@graph, @nets, move.net_id) }
  claim @is_complete() and @market.excess <= old @market.excess
  claim never panics
  claim terminates

  for group in groups_of(@owners, @trees, moves) { @try_moves(group) }
}

// Two moves are in the same group if their nets meet, before or after they move.
fn groups_of(owners: Owners, trees: [Tree], moves: [Move]) -> List<List<Move>> {
  proved require every move in moves { move.net_id < trees.size }
  claim every group in result {
    every move in group { moves.has(move) }
  }

  claim never panics
  claim terminates

  if moves.size > max_size { return [moves] }  // That's too many to index.
  var sets = UnionFind(), first_at = Map<Int, Size>()
  for at, move in moves {
    for node in copy trees[move.net_id].nodes + (move.tree?.nodes else []) {
      invariant every _, first in first_at { first < moves.size }

      if not owners.has(node) { _ = sets.union(at, first_at.get_or_insert(node, at)) }
    }
  }

  var groups = Map<Size, List<Move>>()
  for at, move in moves { groups.get_or_insert(sets.find(at), []).push(move) }
  groups.values()
}

// Makes the moves, and takes them back unless they leave less crowding.
fn Layout.try_moves(edit self, moves: [Move]) {
  proved require @is_complete()
  proved require every move in moves { can_move(@graph, @nets, move.net_id) }
  claim @is_complete() and @market.excess <= old @market.excess
  claim never panics
  claim terminates

  former = moves.map(move => @trees[move.net_id])
  former_excess = @market.excess
  @make_moves(moves)
  if @market.excess < former_excess { return }
  for at, move in moves {
    invariant differ_only_by(moves[at..], @trees, old @trees)

    @replace_tree(move.net_id, former[at])
  }

  prove @trees == old @trees
  proof excess_matches(@graph, old @market, old @trees)
  proof excess_matches(@graph, @market, @trees)
}

// A net that wasn't given a route is rerouted in the usual way, once the others are in place.
fn Layout.make_moves(edit self, moves: [Move]) {
  proved require @is_complete()
  proved require every move in moves { can_move(@graph, @nets, move.net_id) }
  claim @is_complete() and differ_only_by(moves, @trees, old @trees)
  claim never panics
  claim terminates

  var astray = List<Size>()
  for move in moves {
    invariant every net_id in astray { can_move(@graph, @nets, net_id) and is_moved(moves, net_id) }

    if move.tree is some(tree) and can_take(@graph, @nets, @owners, move.net_id, tree) {
      @replace_tree(move.net_id, tree)
    } else {
      astray.push(move.net_id)
    }
  }

  for net_id in astray {
    terminals = quietest_first(@graph, @nets[net_id])
    _ = @lift(net_id)
    tree = @find_new_route(net_id, terminals)
    @lay(net_id, tree)
  }
}
