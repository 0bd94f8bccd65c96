// Lets the nets overlap, and then reroutes those on crowded nodes while the prices rise.

part of negotiation

// No round was less crowded than these trees, and each one before them was more so.
spec fn is_least_crowded(graph: Graph, rounds: [[Tree]], trees: [Tree]) -> Bool {
  (every round in rounds { excess_of(graph, trees) <= excess_of(graph, round) })
    and any at, round in rounds {
      round == trees
        and every earlier in 0..at { excess_of(graph, trees) < excess_of(graph, rounds[earlier]) }
    }
}

// If any node is crowded, it's a terminal, or only locked routes are on it.
spec fn is_past_negotiating(graph: Graph, nets: [Net], trees: [Tree]) -> Bool {
  trees.size == nets.size and every net_id, net in nets {
    net.locked is not none or is_crowded_only_at_terminals(graph, nets, trees, trees[net_id])
  }
}

spec fn is_crowded_only_at_terminals(graph: Graph, nets: [Net], trees: [Tree], tree: Tree) -> Bool {
  every node in tree.nodes {
    (graph.nodes.get(node) is some(place) and load(trees, node) <= place.capacity)
      or any net in nets { net.terminals.has(node) }
  }
}

// Routes each net that has no locked or good route, in turn.
fn Layout.first_round(edit self) {
  proved require @trees == kept_routes(@graph, @nets)
  claim @is_complete() and are_on_good_routes(@graph, @nets, @trees)
  claim if has_free_room(@graph, @nets) { @market.excess == 0 }
  claim never panics
  claim terminates

  spec kept = @trees
  regions = Regions(@graph, @owners)
  is_edit = @nets.any(net => net.locked is none and net.earlier is not none)

  // Repairs go first, or a new net might take the part of an earlier route that's still of use.
  var order = List.filled_by(@nets.size, net_id => net_id)
  if is_edit { order.sort_by(net_id => @nets[net_id].earlier is none) }
  prove order.all_distinct(net_id => net_id)
  for at, net_id in order {
    invariant every other in 0..@nets.size {
      is_best_effort(@graph, @nets, other, @trees[other])
        or (@trees[other].nodes.size == 0 and not order[..at].has(other))
    }

    invariant every other in 0..@nets.size {
      @trees[other] == kept[other] or (needs_route(@graph, @nets, other) and order[..at].has(other))
    }

    // The one net that needs a route finds the free room, so nothing is ever crowded.
    invariant if has_free_room(@graph, @nets) { fits(@graph, @trees) }

    net = @nets[net_id]
    if net.locked is not none or @good_routes[net_id] is not none { continue }
    prove needs_route(@graph, @nets, net_id) and not order[..at].has(net_id)
    prove if has_free_room(@graph, @nets) {
      @trees == kept and is_edit and can_fit_beside(@graph, @nets, net_id, kept)
    }

    if regions.is_cut_off(@graph, @nets, @owners, net_id) { continue }
    tree = @find_route(net_id, quietest_first(@graph, net), :may_overlap) else continue
    @lay(net_id, tree)
    if is_edit { @move_to_free_room(net_id) }
  }

  proof @market.explain()
}

// The trees of the least crowded round. Those of every round are there for the claims.
type Record { best: List<Tree>, rounds: ProofOnly<[[Tree]]> }

// Runs the rounds that follow the first, and leaves the trees as they were after the last of them.
fn Layout.later_rounds(edit self, max_rounds: Int) -> Record {
  proved require @is_complete(), max_rounds >= 1
  claim @is_complete()
  claim keeps_locks(@nets, result.best) and routes_all_it_can(@graph, @nets, result.best)
  claim if old @market.excess == 0 { @trees == old @trees and @market.excess == 0 }
  claim if @market.excess == 0 {
    result.best == @trees and excess_of(@graph, result.best) == 0
  }

  // These are the rules about how many rounds are run, and which is remembered.
  claim result.rounds.last() == @trees and result.rounds.size <= max_rounds
  claim result.rounds.size == max_rounds or is_past_negotiating(@graph, @nets, @trees)
  claim is_least_crowded(@graph, result.rounds, result.best)
  claim never panics
  claim terminates

  var best = copy @trees, least_excess = @market.excess
  spec var rounds: [[Tree]] = [@trees]
  for done in 1..max_rounds {
    // Both this round and the best one keep the rules.
    invariant @is_complete() and keeps_locks(@nets, best) and routes_all_it_can(@graph, @nets, best)
    invariant least_excess <= @market.excess
    invariant if least_excess == 0 { best == @trees and @market.excess == 0 }

    // Each round is recorded once, which the rules above depend on, so these have to stay.
    invariant rounds.size == done and rounds[done - 1] == @trees
    invariant is_least_crowded(@graph, rounds, best) and least_excess == excess_of(@graph, best)

    proof @market.explain()
    if least_excess == 0 { break }
    @market.raise_prices()

    // What's left is between locked routes, or on terminals, and no price can change that.
    if not @reroute_crowded() { break }
    if is_time_to_untangle(done) {
      @steer_off_locks()
      turn = done / rounds_between_untangling
      @untangle(tactics_for(turn), seed: turn)
    }

    spec rounds += [@trees]
    proof excess_matches(@graph, @market, @trees)
    if @market.excess < least_excess { (best, least_excess) = (@trees, @market.excess) }
  }

  Record { best, rounds: proof_only(rounds) }
}

// Reroutes each unlocked net that's on a crowded node other than a terminal, and returns false if
// there was no such net.
fn Layout.reroute_crowded(edit self) -> Bool {
  proved require @is_complete()
  claim @is_complete()
  claim result or (@trees == old @trees and identical(@market, old @market))
  claim result or is_past_negotiating(@graph, @nets, @trees)
  claim never panics
  claim terminates

  var has_rerouted = false
  for net_id, net in @nets {
    invariant @is_complete()
    invariant has_rerouted or every done in 0..net_id {
      @nets[done].locked is not none
        or is_crowded_only_at_terminals(@graph, @nets, @trees, @trees[done])
    }

    if net.locked is not none { continue }
    worst = @worst_crowding(net_id) else continue
    terminals = terminals_from(worst, net, @trees[net_id])
    _ = @lift(net_id)
    tree = @find_new_route(net_id, terminals)
    @lay(net_id, tree)
    has_rerouted = true
  }

  has_rerouted
}
