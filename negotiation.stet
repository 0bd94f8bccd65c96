// Lets the nets overlap, and then reroutes those on crowded nodes while the prices rise.

import graph { UnionFind }
import random
import ./bundles { bundle_of }
import ./crowding { fits, load }
import ./discounts { Discount }
import ./drafts { Move, Tactics, propose }
import ./graphs { Graph, max_size }
import ./market { Market, is_shifted }
import ./nets {
  Net, Owners, can_move, filled_by_locks, find_fault, good_route, has_route, is_acceptable,
  is_best_effort, is_foreign, is_problem, keeps_locks, routes_all_it_can, is_route, links_at,
  lists_terminals,
}
import ./regions { Regions }
import ./search { Job, Search }
import ./sites { Roster, Site }
import ./strands { StrandId }
import ./trees { Link, Tree, connects }

part keeping, settling, untangling, proofs/keeping, proofs/negotiation

// With fewer rounds than this, a caller wants a quick answer, or to see where nets would overlap.
internal const default_rounds = 200

// No round was less crowded than these trees, and each one before them was more so.
spec fn is_least_crowded(graph: Graph, rounds: [[Tree]], trees: [Tree]) -> Bool {
  (every round in rounds { excess_of(graph, trees) <= excess_of(graph, round) })
    and any at, round in rounds {
      round == trees
        and every earlier in 0..at { excess_of(graph, trees) < excess_of(graph, rounds[earlier]) }
    }
}

// If any node is crowded, it's a terminal, or only locked routes are on it.
spec fn is_past_negotiating(graph: Graph, nets: [Net], trees: [Tree]) -> Bool {
  trees.size == nets.size and every net_id, net in nets {
    net.locked is not none or is_crowded_only_at_terminals(graph, nets, trees, trees[net_id])
  }
}

spec fn is_crowded_only_at_terminals(graph: Graph, nets: [Net], trees: [Tree], tree: Tree) -> Bool {
  every node in tree.nodes {
    (graph.nodes.get(node) is some(place) and load(trees, node) <= place.capacity)
      or any net in nets { net.terminals.has(node) }
  }
}

// The nets too many, added up over all nodes.
spec fn excess_of(graph: Graph, trees: [Tree]) -> Int {
  opaque

  range_list(0, graph.nodes.size)
    .sum(node => max(load(trees, node) - (graph.nodes.get(node)?.capacity else 0), 0))
}

// Returns the trees of the least crowded round, with nets put back on their good routes wherever
// there's room. With the default rounds or more, it clears what it can of the crowding that's left.
// A net that can't be joined has an empty tree.
internal fn negotiate(graph: Graph, nets: [Net], owners: Owners, max_rounds: Int) -> List<Tree> {
  proved require is_problem(graph, nets, owners), max_rounds >= 1
  claim keeps_locks(nets, result) and routes_all_it_can(graph, nets, result)
  claim keeps_good_routes(graph, nets, result)
  claim if max_rounds >= default_rounds { leaves_no_easy_hot_spot(graph, nets, result) }
  claim if has_free_room(graph, nets) {
    fits(graph, result) and are_on_good_routes(graph, nets, result)
  }

  claim never panics
  claim terminates

  var market = Market(graph), search = Search(graph, owners)
  good_routes = find_good_routes(graph, nets, owners)
  var trees = first_round(graph, nets, owners, good_routes, edit market, edit search)
  var best = copy trees, least_excess = market.excess, narrows = Set<Int>()
  spec var rounds: [[Tree]] = [trees]
  for done in 1..max_rounds {
    // Both this round and the best one keep the rules.
    invariant is_round(graph, nets, owners, market, search, trees)
      and keeps_locks(nets, best)
      and routes_all_it_can(graph, nets, best)
    invariant if least_excess == 0 { best == trees and market.excess == 0 }
    invariant if has_free_room(graph, nets) {
      least_excess == 0 and are_on_good_routes(graph, nets, trees)
    }

    // These are the rules about how many rounds are run and which is returned, so they have to
    // stay.
    invariant rounds.size == done and rounds[done - 1] == trees
    invariant is_least_crowded(graph, rounds, best) and least_excess == excess_of(graph, best)

    proof market.explain()
    if least_excess == 0 { break }
    market.raise_prices()

    // What's left is between locked routes, or on terminals, and no price can change that.
    if not reroute_crowded(graph, nets, owners, edit market, edit search, edit trees) { break }
    if is_time_to_untangle(done) {
      steer_off_locks(graph, nets, owners, edit market, edit search, edit trees)
      turn = done / rounds_between_untangling
      untangle(graph, nets, owners, turn, edit narrows, edit market, edit search, edit trees)
    }

    spec rounds += [trees]
    proof excess_matches(graph, market, trees)
    if market.excess < least_excess { (best, least_excess) = (trees, market.excess) }
  }

  // Those rules hold however the loop ended.
  prove rounds.size <= max_rounds
    and (rounds.size == max_rounds or is_past_negotiating(graph, nets, rounds[rounds.size - 1]))
    and is_least_crowded(graph, rounds, best)
    and least_excess == excess_of(graph, best)
  proof trees_are_in_graph(graph, nets, trees)
  proof trees_are_in_graph(graph, nets, best)
  if least_excess != 0 {
    last_round = copy trees
    return_to(graph, best, edit market, edit trees)
    proof excess_matches(graph, market, trees)
    if max_rounds >= default_rounds {
      catch_up(graph, nets, owners, last_round, edit narrows, edit market, edit search, edit trees)
    }
  }

  put_back(graph, nets, good_routes, edit market, edit trees)
  if market.excess != 0 and max_rounds >= default_rounds {
    settle(graph, nets, owners, good_routes, edit market, edit search, edit trees)
  }

  // This is the rule that an outcome is never more crowded than that round, so it has to stay.
  proof excess_matches(graph, market, trees)
  prove excess_of(graph, trees) <= excess_of(graph, best)
  if market.excess == 0 {
    shorten(graph, nets, good_routes, edit market, edit search, edit trees)
    proof room_leaves_no_hot_spot(graph, nets, trees)
  }

  trees
}

// Lays the locked and good routes, and then routes each of the other nets in turn.
fn first_round(
  graph: Graph,
  nets: [Net],
  owners: Owners,
  good_routes: [Tree?],
  edit market: Market,
  edit search: Search,
) -> List<Tree> {
  proved require is_problem(graph, nets, owners), search.is_ready(graph, owners)
  proved require counts(graph, market, []), lists_good_routes(graph, nets, good_routes)
  claim is_round(graph, nets, owners, market, search, result)
  claim are_on_good_routes(graph, nets, result)
  claim if has_free_room(graph, nets) { fits(graph, result) }
  claim never panics
  claim terminates

  var trees = List.filled_by(
    nets.size,
    net_id => nets[net_id].locked else good_routes[net_id] else Tree.empty(),
  )
  for at, tree in trees {
    invariant counts(graph, market, trees[..at])

    proof can_occupy(graph, market, trees[..at], tree)
    market.occupy(tree)
  }

  spec kept = trees
  prove kept == kept_routes(graph, nets)
  regions = Regions(graph, owners)
  is_edit = nets.any(net => net.locked is none and net.earlier is not none)

  // Repairs go first, or a new net might take the part of an earlier route that's still of use.
  var order = List.filled_by(nets.size, net_id => net_id)
  if is_edit { order.sort_by(net_id => nets[net_id].earlier is none) }
  prove order.all_distinct(net_id => net_id)
  for at, net_id in order {
    invariant keeps_locks(nets, trees)
      and search.is_ready(graph, owners)
      and counts(graph, market, trees)
    invariant every net_id in 0..nets.size {
      is_best_effort(graph, nets, net_id, trees[net_id])
        or (trees[net_id].nodes.size == 0 and not order[..at].has(net_id))
    }

    invariant every net_id in 0..nets.size {
      trees[net_id] == kept[net_id]
        or (needs_route(graph, nets, net_id) and order[..at].has(net_id))
    }

    // The one net that needs a route finds the free room, so nothing is ever crowded.
    invariant if has_free_room(graph, nets) { fits(graph, trees) }

    net = nets[net_id]
    if net.locked is not none or good_routes[net_id] is not none { continue }
    prove needs_route(graph, nets, net_id) and not order[..at].has(net_id)
    prove if has_free_room(graph, nets) {
      trees == kept and is_edit and can_fit_beside(graph, nets, net_id, kept)
    }

    if regions.is_cut_off(graph, nets, owners, net_id) { continue }
    tree = find_route(
      graph,
      nets,
      net_id,
      quietest_first(graph, net),
      market,
      :may_overlap,
      edit search,
    ) else continue
    lay(graph, edit market, edit trees, net_id, tree)
    if is_edit {
      move_to_free_room(graph, nets, owners, net_id, edit market, edit search, edit trees)
    }
  }

  trees
}

// Reroutes each net that's on a crowded node, and returns false if none could get off one.
fn reroute_crowded(
  graph: Graph,
  nets: [Net],
  owners: Owners,
  edit market: Market,
  edit search: Search,
  edit trees: [Tree],
) -> Bool {
  proved require is_round(graph, nets, owners, market, search, trees)
  claim is_round(graph, nets, owners, market, search, trees)
  claim result or (trees == old trees and identical(market, old market))
  claim result or is_past_negotiating(graph, nets, trees)
  claim never panics
  claim terminates

  var has_rerouted = false
  for net_id, net in nets {
    invariant is_round(graph, nets, owners, market, search, trees)
    invariant has_rerouted or every done in 0..net_id {
      nets[done].locked is not none or is_crowded_only_at_terminals(graph, nets, trees, trees[done])
    }

    if net.locked is not none { continue }
    prove is_best_effort(graph, nets, net_id, trees[net_id])
    worst = worst_crowding(market, owners, trees[net_id]) else continue
    terminals = terminals_from(worst, net, trees[net_id])
    _ = lift(graph, edit market, edit trees, net_id)
    tree = find_new_route(graph, nets, owners, net_id, terminals, market, edit search)
    lay(graph, edit market, edit trees, net_id, tree)
    has_rerouted = true
  }

  has_rerouted
}

// Returns a route at the current prices, for a net that's known to have one.
fn find_new_route(
  graph: Graph,
  nets: [Net],
  owners: Owners,
  net_id: Size,
  terminals: [Int],
  market: Market,
  edit search: Search,
) -> Tree {
  proved require is_problem(graph, nets, owners), search.is_ready(graph, owners)
  proved require market.is_current(), market.rooms().size == graph.nodes.size
  proved require net_id < nets.size,
    has_route(graph, nets, net_id),
    every node: Int { terminals.has(node) == nets[net_id].terminals.has(node) }
  claim search.is_ready(graph, owners) and is_route(graph, nets, net_id, result)
  claim never panics
  claim terminates

  tree = find_route(graph, nets, net_id, terminals, market, :may_overlap, edit search)
    else panic("no price is infinite, so a net that was joined can be joined again")

  // If a net has to branch and can't at any terminal, the search chooses its first link by the way
  // to just one of the others. That may lead it onto a full node at any price, so it looks again.
  is_all_shared = terminals.size > 2 and terminals.all(node => owners.get(node) is some(:several))
  if not is_all_shared or tree.nodes.all(node => market.has_room(node) or owners.has(node)) {
    return tree
  }

  fitting =
    find_route(graph, nets, net_id, terminals, market, :must_fit, edit search) else return tree
  is_cheaper = price_of(graph, market, owners, nets[net_id], fitting)
    < price_of(graph, market, owners, nets[net_id], tree)
  if is_cheaper { fitting } else { tree }
}

// Takes out the detours around places that were fought over and then left empty. Each net that
// isn't on its good route may move to a cheaper tree in the room that the others leave it, until
// none can.
fn shorten(
  graph: Graph,
  nets: [Net],
  good_routes: [Tree?],
  edit market: Market,
  edit search: Search,
  edit trees: [Tree],
) {
  spec owners = old search.job.owners
  proved require is_round(graph, nets, search.job.owners, market, search, trees), market.excess == 0
  proved require lists_good_routes(graph, nets, good_routes), keeps_good_routes(graph, nets, trees)
  claim keeps_good_routes(graph, nets, trees)
  claim if are_on_good_routes(graph, nets, old trees) { are_on_good_routes(graph, nets, trees) }
  claim keeps_locks(nets, trees) and routes_all_it_can(graph, nets, trees) and fits(graph, trees)
  claim never panics
  claim terminates

  proof market.explain()
  var has_moved = true
  while replace(edit has_moved, false) {
    invariant is_round(graph, nets, owners, market, search, trees) and fits(graph, trees)
    invariant keeps_good_routes(graph, nets, trees)
    invariant if are_on_good_routes(graph, nets, old trees) {
      are_on_good_routes(graph, nets, trees)
    }

    decreases (count_displaced(good_routes, trees), total_cost(graph, nets, trees) + Int(has_moved))

    spec before = trees
    for net_id, net in nets {
      invariant total_cost(graph, nets, trees) + Int(has_moved) <= total_cost(graph, nets, before)
      invariant count_displaced(good_routes, trees) <= count_displaced(good_routes, before)
      invariant has_moved or trees == before
      invariant if are_on_good_routes(graph, nets, before) {
        are_on_good_routes(graph, nets, trees)
      }

      if net.locked is not none or trees[net_id].is_empty() { continue }
      if good_routes[net_id] == trees[net_id] { continue }
      spec former = trees
      if move_if_cheaper(graph, nets, net_id, edit market, edit search, edit trees) {
        has_moved = true
      }

      proof one_net_moves(good_routes, former, net_id, trees[net_id])
    }

    if has_moved { put_back(graph, nets, good_routes, edit market, edit trees) }
  }
}

fn move_if_cheaper(
  graph: Graph,
  nets: [Net],
  net_id: Size,
  edit market: Market,
  edit search: Search,
  edit trees: [Tree],
) -> Bool {
  proved require is_round(graph, nets, search.job.owners, market, search, trees), fits(graph, trees)
  proved require net_id < nets.size, nets[net_id].locked is none, trees[net_id].nodes.size > 0
  claim is_round(graph, nets, old search.job.owners, market, search, trees) and fits(graph, trees)
  claim trees == (old trees).with_item_at(net_id, trees[net_id]) and (result or trees == old trees)
  claim total_cost(graph, nets, trees) + Int(result) <= total_cost(graph, nets, old trees)
  claim never panics
  claim terminates

  prove is_route(graph, nets, net_id, trees[net_id])
  former = lift(graph, edit market, edit trees, net_id)
  found = find_route(
    graph,
    nets,
    net_id,
    quietest_first(graph, nets[net_id]),
    market,
    :must_fit,
    edit search,
  ) else panic("the net's own tree is still open to it")

  prove every node in found.nodes { market.rooms()[node] > 0 }
  is_cheaper = cost_of(graph, nets[net_id], found) < cost_of(graph, nets[net_id], former)
  lay(graph, edit market, edit trees, net_id, if is_cheaper { found } else { former })
  proof one_cost_changes(graph, nets, old trees, net_id, trees[net_id])
  is_cheaper
}

type Terms = may_overlap | must_fit

// Returns a route for the net, starting from the first of `terminals`.
fn find_route(
  graph: Graph,
  nets: [Net],
  net_id: Size,
  terminals: [Int],
  market: Market,
  terms: Terms,
  edit search: Search,
) -> Tree? {
  proved require is_problem(graph, nets, search.job.owners),
    search.is_ready(graph, search.job.owners)
  proved require market.is_current(), market.rooms().size == graph.nodes.size
  proved require net_id < nets.size,
    every node: Int { terminals.has(node) == nets[net_id].terminals.has(node) }
  claim search.is_ready(graph, old search.job.owners)
  claim if result is some(tree) {
    is_route(graph, nets, net_id, tree) and meets(terms, market, nets[net_id], tree)
  } else {
    every tree: Tree {
      not (is_route(graph, nets, net_id, tree) and meets(terms, market, nets[net_id], tree))
    }
  }

  claim never panics
  claim terminates

  prices = match terms {
    :may_overlap => market.prices[..]
    :must_fit => market.prices_to_fit[..]
  }

  proof job_matches(
    Job { ..search.job, prices, terminals, barred: nets[net_id].barred },
    nets,
    net_id,
  )
  search.join(graph, prices, terminals, Discount(nets[net_id].earlier), nets[net_id].barred)
}

// Takes a net's tree off the graph, and returns it.
fn lift(graph: Graph, edit market: Market, edit trees: [Tree], net_id: Size) -> Tree {
  proved require counts(graph, market, trees),
    net_id < trees.size,
    graph.has_nodes(trees[net_id].nodes)
  claim counts(graph, market, trees) and result == (old trees)[net_id]
  claim trees == (old trees).with_item_at(net_id, Tree.empty())
  claim is_shifted((old market).rooms(), market.rooms(), result.nodes, 1)
  claim never panics

  market.vacate(trees[net_id])
  replace(edit trees[net_id], Tree.empty())
}

// Gives a tree to a net that has none.
fn lay(graph: Graph, edit market: Market, edit trees: [Tree], net_id: Size, take tree: Tree) {
  proved require counts(graph, market, trees),
    net_id < trees.size,
    trees[net_id].nodes.size == 0,
    graph.has_nodes(tree.nodes)
  claim counts(graph, market, trees) and trees == (old trees).with_item_at(net_id, tree)
  claim is_shifted((old market).rooms(), market.rooms(), tree.nodes, -1)
  claim never panics

  market.occupy(tree)
  trees[net_id] = tree
}

// What the nodes and links cost that aren't in the net's earlier route.
fn cost_of(graph: Graph, net: Net, tree: Tree) -> i128 {
  proved require graph.has_nodes(tree.nodes)
  proved require every link in tree.links { graph.is_edge(link.from, link.to) }
  claim result == tree_cost(graph, net, tree)
  claim never panics

  var total: i128 = 0
  discount = Discount(net.earlier)
  for node in tree.nodes {
    if not discount.has_node(node) { total += graph.nodes[node].cost }
  }

  spec of_nodes = total
  for at, link in tree.links {
    invariant total == of_nodes + tree.links[..at].sum(done => link_cost(graph, net, done))
      and 0 <= total <= of_nodes + (at << 56)

    if discount.has_link(link.from, link.to) { continue }
    total += graph.edge_cost(link.from, link.to) else panic("the search follows edges")
  }

  total
}

// The tree's cost and its surcharges, apart from those on terminals, which no route can avoid.
fn price_of(graph: Graph, market: Market, owners: Owners, net: Net, tree: Tree) -> F64 {
  proved require graph.has_nodes(tree.nodes), market.prices.size == graph.nodes.size
  proved require every link in tree.links { graph.is_edge(link.from, link.to) }
  claim never panics

  var price = F64(cost_of(graph, net, tree))
  for node in tree.nodes {
    if not owners.has(node) { price += market.prices[node] - F64(graph.nodes[node].cost) }
  }

  price
}

// A search looks at every edge of the terminal that it starts from, so that shouldn't be a hub.
// Nor can the compass lead it to an earlier route, so it starts on that if it can.
fn quietest_first(graph: Graph, net: Net) -> List<Int> {
  proved require graph.has_nodes(net.terminals)
  claim every node: Int { result.has(node) == net.terminals.has(node) }
  claim never panics

  discount = Discount(net.earlier)
  net.terminals.sorted_by(terminal => {
    edges = graph.network.successors(terminal).size
    if discount.has_node(terminal) { edges - discount.size() } else { edges }
  })
}

// Returns the dearest of the crowded nodes that the net might get off, which leaves out terminals.
fn worst_crowding(market: Market, owners: Owners, tree: Tree) -> Int? {
  proved require every node in tree.nodes { 0 <= node < market.prices.size }
  claim if result is some(node) {
    tree.nodes.has(node) and market.rooms()[node] < 0 and not owners.has(node)
  } else {
    every node in tree.nodes { market.rooms()[node] >= 0 or owners.has(node) }
  }

  claim never panics

  crowded = tree.nodes.filter(node => market.is_crowded(node) and not owners.has(node))
  crowded.max_by(node => market.prices[node])
}

// A search looks at all that's cheaper before it pays for a crowded node. From a terminal that's
// hemmed in, that's a few nodes, but toward one it's the whole graph. So a reroute starts from the
// terminal that's nearest to the crowding.
fn terminals_from(node: Int, net: Net, tree: Tree) -> List<Int> {
  proved require tree.nodes.has(node), every terminal in net.terminals { tree.nodes.has(terminal) }
  claim every other: Int { result.has(other) == net.terminals.has(other) }
  claim never panics

  hops = tree.hops_from(node)
  net.terminals.sorted_by(terminal => hops[terminal])
}
