// Lets the nets overlap, and then reroutes those on crowded nodes while the prices rise.

import graph { UnionFind }
import random
import ./bundles { bundle_of }
import ./crowding { fits, load }
import ./discounts { Discount }
import ./drafts { Move, Tactics, propose }
import ./graphs { Graph, max_size }
import ./market { Market, is_shifted }
import ./nets {
  Net, Owners, can_move, can_take, filled_by_locks, good_route, has_route, is_acceptable,
  is_best_effort, is_foreign, is_problem, is_route, keeps_locks, links_at, lists_terminals,
  routes_all_it_can,
}
import ./regions { Regions }
import ./search { Job, Search }
import ./sites { Roster, Site }
import ./strands { StrandId }
import ./trees { Link, Tree, connects }

part layout
part rerouting
part trials
part keeping
part rounds
part untangling
part finishing
part proofs/keeping
part proofs/negotiation

// With fewer rounds than this, a caller wants a quick answer, or to see where nets would overlap.
internal const default_rounds = 200

// The nets too many, added up over all nodes.
spec fn excess_of(graph: Graph, trees: [Tree]) -> Int {
  opaque

  range_list(0, graph.nodes.size)
    .sum(node => max(load(trees, node) - (graph.nodes.get(node)?.capacity else 0), 0))
}

// Returns the trees of the least crowded round, with nets put back on their good routes wherever
// there's room. With the default rounds or more, it clears what it can of the crowding that's left.
// A net that can't be joined has an empty tree.
internal fn negotiate(graph: Graph, nets: [Net], owners: Owners, max_rounds: Int) -> List<Tree> {
  proved require is_problem(graph, nets, owners), max_rounds >= 1
  claim keeps_locks(nets, result) and routes_all_it_can(graph, nets, result)
  claim keeps_good_routes(graph, nets, result)
  claim if max_rounds >= default_rounds { leaves_no_easy_hot_spot(graph, nets, result) }
  claim if has_free_room(graph, nets) {
    fits(graph, result) and are_on_good_routes(graph, nets, result)
  }

  claim never panics
  claim terminates

  var layout = Layout(graph, nets, owners)
  layout.first_round()
  var best = copy layout.trees, least_excess = layout.market.excess
  spec var rounds: [[Tree]] = [layout.trees]
  for done in 1..max_rounds {
    // Both this round and the best one keep the rules.
    invariant layout.is_complete()
      and keeps_locks(nets, best)
      and routes_all_it_can(graph, nets, best)
    invariant if least_excess == 0 { best == layout.trees and layout.market.excess == 0 }
    invariant if has_free_room(graph, nets) {
      least_excess == 0 and are_on_good_routes(graph, nets, layout.trees)
    }

    // These are the rules about how many rounds are run and which is returned, so they have to
    // stay.
    invariant rounds.size == done and rounds[done - 1] == layout.trees
    invariant is_least_crowded(graph, rounds, best) and least_excess == excess_of(graph, best)

    proof layout.market.explain()
    if least_excess == 0 { break }
    layout.market.raise_prices()

    // What's left is between locked routes, or on terminals, and no price can change that.
    if not layout.reroute_crowded() { break }
    if is_time_to_untangle(done) {
      layout.steer_off_locks()
      layout.untangle(done / rounds_between_untangling)
    }

    spec rounds += [layout.trees]
    proof excess_matches(graph, layout.market, layout.trees)
    if layout.market.excess < least_excess {
      (best, least_excess) = (layout.trees, layout.market.excess)
    }
  }

  // Those rules hold however the loop ended.
  prove rounds.size <= max_rounds
    and (rounds.size == max_rounds or is_past_negotiating(graph, nets, rounds[rounds.size - 1]))
    and is_least_crowded(graph, rounds, best)
    and least_excess == excess_of(graph, best)
  if least_excess != 0 {
    last_round = copy layout.trees
    layout.return_to(best)
    proof excess_matches(graph, layout.market, layout.trees)
    if max_rounds >= default_rounds { layout.catch_up(last_round) }
  }

  layout.put_back()
  if layout.market.excess != 0 and max_rounds >= default_rounds { layout.settle() }

  // This is the rule that an outcome is never more crowded than that round, so it has to stay.
  proof excess_matches(graph, layout.market, layout.trees)
  prove excess_of(graph, layout.trees) <= excess_of(graph, best)
  if layout.market.excess == 0 {
    layout.shorten()
    proof room_leaves_no_hot_spot(graph, nets, layout.trees)
  }

  take layout.trees
}
