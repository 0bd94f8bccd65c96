// Lets the nets overlap, and then reroutes those on crowded nodes while the prices rise.

import ./graphs { Graph }
import ./market { Market }
import ./nets {
  Net, Owners, has_route, is_acceptable, is_foreign, is_route, links_at, lists_terminals,
}
import ./search { Job, Search }
import ./trees { Tree }

part proofs/negotiation

// There's a tree for each net, and a locked net's tree is the one that it came with.
pub spec fn keeps_locks(nets: [Net], trees: [Tree]) -> Bool {
  trees.size == nets.size and every index, net in nets {
    if net.locked is some(locked) { trees[index] == locked }
  }
}

// Each net that isn't locked has a route, unless there is none, and then its tree is empty.
pub spec fn routes_all_it_can(graph: Graph, nets: [Net], trees: [Tree]) -> Bool {
  trees.size == nets.size and every own, tree in trees { is_best_effort(graph, nets, own, tree) }
}

pub spec fn is_best_effort(graph: Graph, nets: [Net], own: Int, tree: Tree) -> Bool {
  0 <= own < nets.size
    and if nets[own].locked is none {
      is_route(graph, nets, own, tree) or (tree.nodes.size == 0 and not has_route(graph, nets, own))
    }
}

// The nets have been checked, and `owners` was made from them.
internal spec fn is_problem(graph: Graph, nets: [Net], owners: Owners) -> Bool {
  lists_terminals(owners, nets) and every own in 0..nets.size { is_acceptable(graph, nets, own) }
}

// Returns the trees of the least crowded round. A net that can't be joined has an empty one.
internal fn negotiate(graph: Graph, nets: [Net], owners: Owners, max_rounds: Int) -> List<Tree> {
  proved require is_problem(graph, nets, owners)
  claim keeps_locks(nets, result) and routes_all_it_can(graph, nets, result)

  var market = Market(graph), search = Search(graph, owners)
  var trees = nets.map(net => net.locked else Tree.empty())
  for tree in trees { market.occupy(tree) }

  for index, net in nets {
    invariant keeps_locks(nets, trees) and is_open(graph, owners, market, search)
    invariant every own in 0..index { is_best_effort(graph, nets, own, trees[own]) }

    if net.locked is not none { continue }
    terminals = quietest_first(graph, net)
    proof job_matches(Job { graph, owners, prices: market.prices, terminals }, nets, index)
    trees[index] = search.join(graph, market.prices, terminals) else Tree.empty()
    market.occupy(trees[index])
  }

  var best = copy trees, least_excess = market.excess
  for _ in 1..max_rounds {
    if least_excess == 0 { break }
    market.raise_prices()

    var has_rerouted = false
    for index, net in nets {
      if net.locked is not none { continue }
      worst = worst_crowding(market, owners, trees[index]) else continue
      terminals = terminals_from(worst, net, trees[index])
      market.vacate(trees[index])
      proof job_matches(Job { graph, owners, prices: market.prices, terminals }, nets, index)
      trees[index] = search.join(graph, market.prices, terminals)
        else panic("no price is infinite, so a net that was joined can be joined again")
      market.occupy(trees[index])
      has_rerouted = true
    }

    // What's left is between locked routes, or on terminals, and no price can change that.
    if not has_rerouted { break }
    if market.excess < least_excess { (best, least_excess) = (trees, market.excess) }
  }

  if least_excess == 0 { shorten(graph, nets, edit market, edit search, edit best) }
  best
}

// Takes out the detours around places that were fought over and then left empty. Each net may move
// to a cheaper tree in the room that the others leave it, until none can.
fn shorten(
  graph: Graph,
  nets: [Net],
  edit market: Market,
  edit search: Search,
  edit trees: [Tree],
) {
  proved require is_problem(graph, nets, search.job.owners),
    search.is_ready(graph, search.job.owners)
  proved require market.prices.size == graph.nodes.size, routes_all_it_can(graph, nets, trees)
  claim routes_all_it_can(graph, nets, trees)
  claim if keeps_locks(nets, old trees) { keeps_locks(nets, trees) }

  market.settle()
  var has_moved = true
  while replace(edit has_moved, false) {
    for index, net in nets {
      if net.locked is not none or trees[index].is_empty() { continue }
      market.vacate(trees[index])
      terminals = quietest_first(graph, net)
      proof job_matches(Job { ..search.job, prices: market.prices, terminals }, nets, index)
      tree = search.join(graph, market.prices, terminals)
        else panic("the net's own tree is still open to it")

      if cost_of(graph, tree) < cost_of(graph, trees[index]) {
        trees[index] = tree
        has_moved = true
      }

      market.occupy(trees[index])
    }
  }
}

fn cost_of(graph: Graph, tree: Tree) -> i128 {
  var total: i128 = 0
  for node in tree.nodes { total += graph.nodes[node].cost }
  for link in tree.links {
    total += graph.edge_cost(link.from, link.to) else panic("the search follows edges")
  }

  total
}

// A search looks at every edge of the terminal that it starts from, so that shouldn't be a hub.
fn quietest_first(graph: Graph, net: Net) -> List<Int> {
  claim every node: Int { result.has(node) == net.terminals.has(node) }

  net.terminals.sorted_by(terminal => graph.network.successors(terminal).size)
}

// Returns the dearest of the crowded nodes that the net might get off, which leaves out terminals.
fn worst_crowding(market: Market, owners: Owners, tree: Tree) -> Int? {
  crowded = tree.nodes.filter(node => market.is_crowded(node) and not owners.has(node))
  crowded.max_by(node => market.prices[node])
}

// A search looks at all that's cheaper before it pays for a crowded node. From a terminal that's
// hemmed in, that's a few nodes, but toward one it's the whole graph. So a reroute starts from the
// terminal that's nearest to the crowding.
fn terminals_from(node: Int, net: Net, tree: Tree) -> List<Int> {
  claim every other: Int { result.has(other) == net.terminals.has(other) }

  hops = tree.hops_from(node)
  net.terminals.sorted_by(terminal => hops[terminal])
}
