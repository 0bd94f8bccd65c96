// Once the rounds are over, clears the hot spots that a design needn't have, and takes out detours.

part of negotiation

// If a net that isn't locked could be joined in the room that the others leave, it's in that room.
pub spec fn leaves_no_easy_hot_spot(graph: Graph, nets: [Net], trees: [Tree]) -> Bool {
  every net_id in 0..nets.size { is_clear_if_room(graph, nets, trees, net_id) }
}

pub spec fn is_clear_if_room(graph: Graph, nets: [Net], trees: [Tree], net_id: Int) -> Bool {
  0 <= net_id < nets.size
    and net_id < trees.size
    and (nets[net_id].locked is not none
      or is_clear(graph, nets[net_id], trees, trees[net_id], trees[net_id])
      or every tree: Tree {
        not (is_route(graph, nets, net_id, tree)
          and is_clear(graph, nets[net_id], trees, trees[net_id], tree))
      })
}

// In place of the net's `current` tree, this one would be on no hot spot but its own terminals.
pub spec fn is_clear(graph: Graph, net: Net, trees: [Tree], current: Tree, tree: Tree) -> Bool {
  every node in tree.nodes {
    others = load(trees, node) - Int(current.nodes.has(node))
    net.terminals.has(node) or (graph.nodes.get(node) is some(place) and others < place.capacity)
  }
}

// Goes back from the last round to the least crowded one, and clears what it can of that crowding.
// That round may be an early one for some parts of the design, in which a bus is still tangled, or
// a net has yet to take the long way round.
fn Layout.clear_hot_spots(edit self, best: [Tree]) {
  proved require keeps_locks(@nets, best), routes_all_it_can(@graph, @nets, best)
  claim @is_complete() and @market.excess <= excess_of(@graph, best)
  claim keeps_good_routes(@graph, @nets, @trees) and leaves_no_easy_hot_spot(@graph, @nets, @trees)
  claim never panics
  claim terminates

  last_round = copy @trees
  @return_to(best)
  @catch_up(last_round)
  @put_back()
  @settle()
}

// Takes the parts of the design that were less crowded in the last round from there. Other nets may
// have pushed into a bus in both rounds, so it also untangles with the tactics that displace them.
fn Layout.catch_up(edit self, last_round: [Tree]) {
  proved require @is_complete(), last_round.size == @nets.size
  claim @is_complete() and @market.excess <= old @market.excess
  claim never panics
  claim terminates

  var moves = List<Move>()
  for net_id, tree in last_round {
    if @nets[net_id].locked is not none or @trees[net_id].is_empty() { continue }
    if tree != @trees[net_id] { moves.push(Move { net_id, tree }) }
  }

  @try_apart(moves)
  for seed, ignores_costs in [true, false] {
    @untangle(Tactics { ignores_costs, displaces_others: true, is_local: false }, seed)
  }
}

// Moves crowded nets to free room. Each move may make room for another, or for a good route.
fn Layout.settle(edit self) {
  proved require @is_complete(), keeps_good_routes(@graph, @nets, @trees)
  claim @is_complete() and @market.excess <= old @market.excess
  claim keeps_good_routes(@graph, @nets, @trees) and leaves_no_easy_hot_spot(@graph, @nets, @trees)
  claim never panics
  claim terminates

  loop {
    invariant @is_complete()

    // Each move to free room leaves less crowding, and going back to a good route adds none.
    decreases @market.excess

    former_excess = @market.excess
    spec before = @trees
    for net_id, net in @nets {
      invariant @is_complete()
      invariant @market.excess < former_excess
        or (@market.excess == former_excess
          and @trees == before
          and every done in 0..net_id { is_clear_if_room(@graph, @nets, @trees, done) })

      if net.locked is not none or @trees[net_id].is_empty() { continue }
      @move_to_free_room(net_id)
    }

    if @market.excess == former_excess { return }
    @put_back()
  }
}

// Takes out the detours around places that were fought over and then left empty. Each net that
// isn't on its good route may move to a cheaper tree in the room that the others leave it, until
// none can.
fn Layout.shorten(edit self) {
  proved require @is_complete(), @market.excess == 0, keeps_good_routes(@graph, @nets, @trees)
  claim keeps_good_routes(@graph, @nets, @trees)
  claim if are_on_good_routes(@graph, @nets, old @trees) {
    are_on_good_routes(@graph, @nets, @trees)
  }

  claim @is_complete() and fits(@graph, @trees)
  claim never panics
  claim terminates

  var has_moved = true
  while replace(edit has_moved, false) {
    invariant @is_complete() and fits(@graph, @trees)

    decreases (
      count_displaced(@good_routes, @trees),
      total_cost(@graph, @nets, @trees) + Int(has_moved),
    )

    spec before = @trees
    for net_id, net in @nets {
      invariant total_cost(@graph, @nets, @trees) + Int(has_moved)
        <= total_cost(@graph, @nets, before)
      invariant count_displaced(@good_routes, @trees) <= count_displaced(@good_routes, before)
      invariant has_moved or @trees == before
      invariant if are_on_good_routes(@graph, @nets, before) {
        are_on_good_routes(@graph, @nets, @trees)
      }

      if net.locked is not none or @trees[net_id].is_empty() { continue }
      if @good_routes[net_id] == @trees[net_id] { continue }
      spec former = @trees
      if @move_if_cheaper(net_id) { has_moved = true }
      proof one_net_moves(@good_routes, former, net_id, @trees[net_id])
    }

    if has_moved { @put_back() }
  }
}

fn Layout.move_if_cheaper(edit self, net_id: Size) -> Bool {
  proved require @is_complete(), fits(@graph, @trees)
  proved require net_id < @nets.size, @nets[net_id].locked is none, @trees[net_id].nodes.size > 0
  claim @is_complete() and fits(@graph, @trees)
  claim @trees == (old @trees).with_item_at(net_id, @trees[net_id])
    and (result or @trees == old @trees)
  claim total_cost(@graph, @nets, @trees) + Int(result) <= total_cost(@graph, @nets, old @trees)
  claim never panics
  claim terminates

  prove is_route(@graph, @nets, net_id, @trees[net_id])
  former = @lift(net_id)
  terminals = quietest_first(@graph, @nets[net_id])
  found =
    @find_route(net_id, terminals, :must_fit) else panic("the net's own tree is still open to it")

  prove every node in found.nodes { @market.rooms()[node] > 0 }
  is_cheaper = cost_of(@graph, @nets[net_id], found) < cost_of(@graph, @nets[net_id], former)
  @lay(net_id, if is_cheaper { found } else { former })
  proof one_cost_changes(@graph, @nets, old @trees, net_id, @trees[net_id])
  is_cheaper
}
