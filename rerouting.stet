// Finds a route for one net, while the others stay where they are.

part of negotiation

// Whether a route may overlap the others, has to fit in the room that they leave, or may overlap
// them anywhere but at these nodes.
type Terms = may_overlap | must_fit | must_avoid(List<Int>)

// Returns a route for the net on these terms, or none if there isn't one. The search prefers to
// start from the first of `terminals`.
fn Layout.find_route(edit self, net_id: Size, terminals: [Int], terms: Terms) -> Tree? {
  proved require net_id < @nets.size,
    every node: Int { terminals.has(node) == @nets[net_id].terminals.has(node) }
  proved require if terms is :must_avoid(nodes) { @graph.has_nodes(nodes) }
  claim if result is some(tree) {
    is_route(@graph, @nets, net_id, tree) and meets(terms, @market, @nets[net_id], tree)
  } else {
    every tree: Tree {
      not (is_route(@graph, @nets, net_id, tree) and meets(terms, @market, @nets[net_id], tree))
    }
  }

  claim never panics
  claim terminates

  net = @nets[net_id]
  prices = if terms is :must_fit { @market.prices_to_fit[..] } else { @market.prices[..] }

  // A net's own list may be very long, so it's copied only to add to it.
  longer = if terms is :must_avoid(nodes) { copy nodes + net.barred } else { [] }
  barred = if terms is :must_avoid(_) { longer[..] } else { net.barred[..] }
  proof job_matches(Job { ..@search.job, prices, terminals, barred }, @nets, net_id)
  @search.join(@graph, prices, terminals, Discount(net.earlier), barred)
}

// Returns a route at the current prices, for a net that's known to have one.
fn Layout.find_new_route(edit self, net_id: Size, terminals: [Int]) -> Tree {
  proved require net_id < @nets.size,
    has_route(@graph, @nets, net_id),
    every node: Int { terminals.has(node) == @nets[net_id].terminals.has(node) }
  claim is_route(@graph, @nets, net_id, result)
  claim never panics
  claim terminates

  tree = @find_route(net_id, terminals, :may_overlap)
    else panic("no price is infinite, so a net that was joined can be joined again")

  // If a net has to branch and can't at any terminal, the search chooses its first link by the way
  // to just one of the others. That may lead it onto a full node at any price, so it looks again.
  is_all_shared = terminals.size > 2 and terminals.all(node => @owners.get(node) is some(:several))
  if not is_all_shared or tree.nodes.all(node => @market.has_room(node) or @owners.has(node)) {
    return tree
  }

  fitting = @find_route(net_id, terminals, :must_fit) else return tree
  is_cheaper = @price_of(@nets[net_id], fitting) < @price_of(@nets[net_id], tree)
  if is_cheaper { fitting } else { tree }
}

// If the net is crowded and there's a way through the room that's left, moves it there, however
// long that is. Then no other net has to give way to it.
fn Layout.move_to_free_room(edit self, net_id: Size) {
  proved require net_id < @nets.size, @nets[net_id].locked is none
  proved require is_route(@graph, @nets, net_id, @trees[net_id])
  claim @trees == (old @trees).with_item_at(net_id, @trees[net_id])
    and is_route(@graph, @nets, net_id, @trees[net_id])

  spec others = (old @trees).with_item_at(net_id, Tree.empty())
  claim if fits(@graph, others) and can_fit_beside(@graph, @nets, net_id, others) {
    fits(@graph, @trees)
  }

  claim @market.excess < old @market.excess
    or (@market.excess == old @market.excess
      and @trees == old @trees
      and is_clear_if_room(@graph, @nets, @trees, net_id))
  claim never panics
  claim terminates

  worst = @worst_crowding(net_id) else return
  prove @market.rooms()[worst] < 0 and not @nets[net_id].terminals.has(worst)
  terminals = terminals_from(worst, @nets[net_id], @trees[net_id])
  former = @lift(net_id)
  prove every tree: Tree {
    if fits_beside(@graph, others, tree) { meets(:must_fit, @market, @nets[net_id], tree) }
  }

  prove if can_fit_beside(@graph, @nets, net_id, others) {
    every terminal in @nets[net_id].terminals { @market.rooms()[terminal] > 0 }
  }

  fitting = @find_route(net_id, terminals, :must_fit)
  prove if can_fit_beside(@graph, @nets, net_id, others) {
    fitting is some(tree) and every node in tree.nodes { @market.rooms()[node] > 0 }
  }

  spec has_moved = fitting is not none
  prove if fitting is some(tree) { not tree.nodes.has(worst) }
  @lay(net_id, fitting else former)
  prove if has_moved {
    @graph.nodes.get(worst) is some(place)
      and load(@trees, worst) < load(old @trees, worst)
      and place.capacity < load(old @trees, worst)
  }

  proof excess_matches(@graph, old @market, old @trees)
  proof excess_matches(@graph, @market, @trees)
  proof excess_falls(@graph, @trees, old @trees, worst)
}

// A search looks at every edge of the terminal that it starts from, so that shouldn't be a hub.
// Nor can the compass lead it to an earlier route, so it starts on that if it can.
fn quietest_first(graph: Graph, net: Net) -> List<Int> {
  proved require graph.has_nodes(net.terminals)
  claim every node: Int { result.has(node) == net.terminals.has(node) }
  claim never panics

  discount = Discount(net.earlier)
  net.terminals.sorted_by(terminal => {
    edges = graph.network.successors(terminal).size
    if discount.has_node(terminal) { edges - discount.size() } else { edges }
  })
}

// Returns the dearest of the crowded nodes that the net might get off, which leaves out terminals.
fn Layout.worst_crowding(self, net_id: Size) -> Int? {
  proved require net_id < @nets.size
  claim if result is some(node) {
    @trees[net_id].nodes.has(node) and @market.rooms()[node] < 0 and not @owners.has(node)
  } else {
    every node in @trees[net_id].nodes { @market.rooms()[node] >= 0 or @owners.has(node) }
  }

  claim never panics

  crowded = @trees[net_id].nodes.filter(node => @market.is_crowded(node) and not @owners.has(node))
  crowded.max_by(node => @market.prices[node])
}

// A search looks at all that's cheaper before it pays for a crowded node. From a terminal that's
// hemmed in, that's a few nodes, but toward one it's the whole graph. So a reroute starts from the
// terminal that's nearest to the crowding.
fn terminals_from(node: Int, net: Net, tree: Tree) -> List<Int> {
  proved require tree.nodes.has(node), every terminal in net.terminals { tree.nodes.has(terminal) }
  claim every other: Int { result.has(other) == net.terminals.has(other) }
  claim never panics

  hops = tree.hops_from(node)
  net.terminals.sorted_by(terminal => hops[terminal])
}

// What the nodes and links cost that aren't in the net's earlier route.
fn cost_of(graph: Graph, net: Net, tree: Tree) -> i128 {
  proved require graph.has_nodes(tree.nodes)
  proved require every link in tree.links { graph.is_edge(link.from, link.to) }
  claim result == tree_cost(graph, net, tree)
  claim never panics

  var total: i128 = 0
  discount = Discount(net.earlier)
  for node in tree.nodes {
    if not discount.has_node(node) { total += graph.nodes[node].cost }
  }

  spec of_nodes = total
  for at, link in tree.links {
    invariant total == of_nodes + tree.links[..at].sum(done => link_cost(graph, net, done))
      and 0 <= total <= of_nodes + (at << 56)

    if discount.has_link(link.from, link.to) { continue }
    total += graph.edge_cost(link.from, link.to) else panic("the search follows edges")
  }

  total
}

// The tree's cost and its surcharges, apart from those on terminals, which no route can avoid.
fn Layout.price_of(self, net: Net, tree: Tree) -> F64 {
  proved require @graph.has_nodes(tree.nodes)
  proved require every link in tree.links { @graph.is_edge(link.from, link.to) }
  claim never panics

  var price = F64(cost_of(@graph, net, tree))
  for node in tree.nodes {
    if not @owners.has(node) { price += @market.prices[node] - F64(@graph.nodes[node].cost) }
  }

  price
}
