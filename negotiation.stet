// Finds a tree for each net, by running rounds in which they compete, and then finishing off.
//
// layout.stet has the state, which the other parts change by its methods. rerouting.stet moves one
// net, trials.stet tries moving several, and keeping.stet puts nets back on their good routes. The
// stages are built from those: rounds.stet, with untangling.stet for buses, and finishing.stet.

import graph { UnionFind }
import random
import ./bundles { bundle_of }
import ./crowding { fits, load }
import ./discounts { Discount }
import ./drafts { Move, Tactics, propose }
import ./graphs { Graph, max_size }
import ./market { Market, is_shifted }
import ./nets {
  Net, Owners, can_move, can_take, filled_by_locks, good_route, has_route, is_acceptable,
  is_best_effort, is_foreign, is_problem, is_route, keeps_locks, links_at, lists_terminals,
  routes_all_it_can,
}
import ./regions { Regions }
import ./search { Job, Search }
import ./sites { Roster, Site }
import ./strands { StrandId }
import ./trees { Link, Tree, connects }

part layout
part rerouting
part trials
part keeping
part rounds
part untangling
part finishing
part proofs/keeping
part proofs/negotiation

// With fewer rounds than this, a caller wants a quick answer, or to see where nets would overlap.
internal const default_rounds = 200

// The nets too many, added up over all nodes.
spec fn excess_of(graph: Graph, trees: [Tree]) -> Int {
  opaque

  claim result >= 0

  range_list(0, graph.nodes.size)
    .sum(node => max(load(trees, node) - (graph.nodes.get(node)?.capacity else 0), 0))
}

// Runs the rounds, goes back to the least crowded one, and puts nets back on their good routes
// wherever there's room. With the default rounds or more, it also clears what it can of the
// crowding. Once nothing is crowded, it takes out detours. A net that can't be joined has an empty
// tree.
internal fn negotiate(graph: Graph, nets: [Net], owners: Owners, max_rounds: Int) -> List<Tree> {
  proved require is_problem(graph, nets, owners), max_rounds >= 1
  claim keeps_locks(nets, result) and routes_all_it_can(graph, nets, result)
  claim keeps_good_routes(graph, nets, result)
  claim if max_rounds >= default_rounds { leaves_no_easy_hot_spot(graph, nets, result) }
  claim if has_free_room(graph, nets) {
    fits(graph, result) and are_on_good_routes(graph, nets, result)
  }

  claim never panics
  claim terminates

  var layout = Layout(graph, nets, owners)
  layout.first_round()
  record = layout.later_rounds(max_rounds)
  if layout.market.excess != 0 and max_rounds >= default_rounds {
    layout.clear_hot_spots(record.best)
  } else {
    layout.return_to(record.best)
    layout.put_back()
  }

  proof excess_matches(graph, layout.market, layout.trees)

  // This is the rule that an outcome is never more crowded than any round, so it has to stay.
  prove is_least_crowded(graph, record.rounds, record.best)
    and excess_of(graph, layout.trees) <= excess_of(graph, record.best)
  if layout.market.excess == 0 {
    layout.shorten()
    proof room_leaves_no_hot_spot(graph, nets, layout.trees)
  }

  take layout.trees
}
