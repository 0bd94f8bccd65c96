// Now and then, reroutes crowded nets together with those that run beside them.

part of negotiation

// Where nets can cross, prices have usually done the job by then, and much more cheaply.
const rounds_before_untangling = 48
const rounds_between_untangling = 16

fn is_time_to_untangle(round: Int) -> Bool {
  round >= rounds_before_untangling and round % rounds_between_untangling == 0
}

// Any twelve turns in a row try every mix of tactics. The default rounds have turns 3 to 12.
fn tactics_for(turn: Int) -> Tactics {
  Tactics { ignores_costs: turn % 2 == 0, displaces_others: turn % 4 < 2, is_local: turn % 3 == 2 }
}

// A net may find it cheaper to cross a locked route than to go a long way round into a tangle, but
// only the tangle can be mended. So this sends it round, however crowded that is.
fn Layout.steer_off_locks(edit self) {
  proved require @is_complete()
  claim @is_complete()
  claim never panics
  claim terminates

  filled = filled_by_locks(@graph, @nets)
  for net_id, net in @nets {
    is_on_lock = @trees[net_id].nodes.any(node => filled.has(node) and not @owners.has(node))
    if net.locked is not none or not is_on_lock { continue }
    tree =
      @find_route(net_id, quietest_first(@graph, net), :must_avoid(filled.keys())) else continue
    @replace_tree(net_id, tree)
  }
}

// Gives one try to each strand that may be in a tangle, so what's stuck elsewhere makes no
// difference to it.
fn Layout.untangle(edit self, tactics: Tactics, seed: Int) {
  proved require @is_complete()
  claim @is_complete() and @market.excess <= old @market.excess
  claim never panics
  claim terminates

  // The order differs with the seed, so that a bundle isn't always found from the same leader.
  var order = List.filled_by(@nets.size, net_id => net_id), rng = random.new(seed)
  rng.shuffle(edit order)

  var roster = Roster(@graph, @nets, @owners, @trees), tried = Set<StrandId>()
  for net_id in order {
    if @nets[net_id].locked is not none { continue }

    // A net has fewer strands than it has nodes.
    for _ in 0..@trees[net_id].nodes.size {
      // Each try leaves trees that keep the rules, whether it helps or not.
      invariant @is_complete()
      invariant roster.is_for(@graph, @nets) and @market.excess <= old @market.excess

      if @worst_crowding(net_id) is none { break }
      site = @site_of(net_id, roster)
      strands = site.strands(net_id)
      leader = strands.first_where(strand => {
        not tried.has(strand.id()) and strand.nodes.any(node => may_be_tangle(site, @market, node))
      }) else break

      bundle = bundle_of(site, leader, tactics.is_local)
      tried.extend([leader.id()] + bundle.strands.map(strand => strand.id()))
      moves = propose(site, @market, bundle.strands, tactics)
      @narrows.extend(bundle.narrows)
      @try_apart(moves)
      for move in moves { roster.add(@owners, move.net_id, @trees[move.net_id]) }
    }
  }
}

fn Layout.site_of(self, net_id: Size, roster: Roster) -> Site {
  proved require net_id < @nets.size

  barred = Set.of(@nets[net_id].barred)
  Site {
    graph: @graph,
    nets: @nets,
    owners: @owners,
    roster,
    narrows: @narrows,
    trees: @trees,
    barred,
  }
}

// Nets meet at a hub from all sides and not as a bus, and each try would look at all of them.
const max_edges_at_tangle = 64

fn may_be_tangle(site: Site, market: Market, node: Int) -> Bool {
  proved require site.graph.has_node(node), market.rooms().size == site.graph.nodes.size

  market.is_crowded(node)
    and not site.owners.has(node)
    and site.graph.network.successors(node).size <= max_edges_at_tangle
}
