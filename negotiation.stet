// Lets the nets overlap, and then reroutes those on crowded nodes while the prices rise.

import graph { UnionFind }
import random
import ./bundles { bundle_of }
import ./crowding { fits, load }
import ./discounts { Discount }
import ./drafts { Move, Tactics, propose }
import ./graphs { Graph, max_size }
import ./market { Market, is_shifted }
import ./nets {
  Net, Owners, can_move, can_take, filled_by_locks, good_route, has_route, is_acceptable,
  is_best_effort, is_foreign, is_problem, is_route, keeps_locks, links_at, lists_terminals,
  routes_all_it_can,
}
import ./regions { Regions }
import ./search { Job, Search }
import ./sites { Roster, Site }
import ./strands { StrandId }
import ./trees { Link, Tree, connects }

part layout
part rerouting
part trials
part keeping
part rounds
part untangling
part finishing
part proofs/keeping
part proofs/negotiation

// With fewer rounds than this, a caller wants a quick answer, or to see where nets would overlap.
internal const default_rounds = 200

// The nets too many, added up over all nodes.
spec fn excess_of(graph: Graph, trees: [Tree]) -> Int {
  opaque

  range_list(0, graph.nodes.size)
    .sum(node => max(load(trees, node) - (graph.nodes.get(node)?.capacity else 0), 0))
}

// Returns the trees of the least crowded round, with nets put back on their good routes wherever
// there's room. With the default rounds or more, it clears what it can of the crowding that's left.
// A net that can't be joined has an empty tree.
internal fn negotiate(graph: Graph, nets: [Net], owners: Owners, max_rounds: Int) -> List<Tree> {
  proved require is_problem(graph, nets, owners), max_rounds >= 1
  claim keeps_locks(nets, result) and routes_all_it_can(graph, nets, result)
  claim keeps_good_routes(graph, nets, result)
  claim if max_rounds >= default_rounds { leaves_no_easy_hot_spot(graph, nets, result) }
  claim if has_free_room(graph, nets) {
    fits(graph, result) and are_on_good_routes(graph, nets, result)
  }

  claim never panics
  claim terminates

  var market = Market(graph), search = Search(graph, owners)
  good_routes = find_good_routes(graph, nets, owners)
  var trees = first_round(graph, nets, owners, good_routes, edit market, edit search)
  var best = copy trees, least_excess = market.excess, narrows = Set<Int>()
  spec var rounds: [[Tree]] = [trees]
  for done in 1..max_rounds {
    // Both this round and the best one keep the rules.
    invariant is_round(graph, nets, owners, market, search, trees)
      and keeps_locks(nets, best)
      and routes_all_it_can(graph, nets, best)
    invariant if least_excess == 0 { best == trees and market.excess == 0 }
    invariant if has_free_room(graph, nets) {
      least_excess == 0 and are_on_good_routes(graph, nets, trees)
    }

    // These are the rules about how many rounds are run and which is returned, so they have to
    // stay.
    invariant rounds.size == done and rounds[done - 1] == trees
    invariant is_least_crowded(graph, rounds, best) and least_excess == excess_of(graph, best)

    proof market.explain()
    if least_excess == 0 { break }
    market.raise_prices()

    // What's left is between locked routes, or on terminals, and no price can change that.
    if not reroute_crowded(graph, nets, owners, edit market, edit search, edit trees) { break }
    if is_time_to_untangle(done) {
      steer_off_locks(graph, nets, owners, edit market, edit search, edit trees)
      turn = done / rounds_between_untangling
      untangle(graph, nets, owners, turn, edit narrows, edit market, edit search, edit trees)
    }

    spec rounds += [trees]
    proof excess_matches(graph, market, trees)
    if market.excess < least_excess { (best, least_excess) = (trees, market.excess) }
  }

  // Those rules hold however the loop ended.
  prove rounds.size <= max_rounds
    and (rounds.size == max_rounds or is_past_negotiating(graph, nets, rounds[rounds.size - 1]))
    and is_least_crowded(graph, rounds, best)
    and least_excess == excess_of(graph, best)
  proof trees_are_in_graph(graph, nets, trees)
  proof trees_are_in_graph(graph, nets, best)
  if least_excess != 0 {
    last_round = copy trees
    return_to(graph, best, edit market, edit trees)
    proof excess_matches(graph, market, trees)
    if max_rounds >= default_rounds {
      catch_up(graph, nets, owners, last_round, edit narrows, edit market, edit search, edit trees)
    }
  }

  put_back(graph, nets, good_routes, edit market, edit trees)
  if market.excess != 0 and max_rounds >= default_rounds {
    settle(graph, nets, owners, good_routes, edit market, edit search, edit trees)
  }

  // This is the rule that an outcome is never more crowded than that round, so it has to stay.
  proof excess_matches(graph, market, trees)
  prove excess_of(graph, trees) <= excess_of(graph, best)
  if market.excess == 0 {
    shorten(graph, nets, good_routes, edit market, edit search, edit trees)
    proof room_leaves_no_hot_spot(graph, nets, trees)
  }

  trees
}
