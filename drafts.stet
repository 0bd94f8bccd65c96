// Proposes new routes for nets that run side by side, all at once.
//
// Such nets can take their lanes through a corridor in the wrong order, and then cross on both
// sides of it. No price mends that, since no net can do better until the others move too. So this
// forgets which end belongs to which, and finds paths that fit from the ends on one side to those
// on the other. Paths that can't cross come out in order, so each joins the ends of one net.
//
// A bus that stops at a row of terminals has a bundle on each side, and either may have strayed
// into the other's room. So a bundle is drawn right over such strands, and then they're drawn
// again.

import ./bundles { bundle_of }
import ./flows { Arc, Flow }
import ./market { Market }
import ./nets { can_move }
import ./sites { Site }
import ./strands { Strand, StrandId }
import ./trees { Link, Tree }

internal data Tactics {
  // The cheapest paths may go around each other's ends, where the shortest wouldn't.
  ignores_costs: Bool,
  // Whether a bundle may be drawn over any unlocked net, or only over its own nets' other strands.
  displaces_others: Bool,
  // Whether a bundle is only the strands in one corridor.
  is_local: Bool,
}

// A net that has to move. If its paths came out wrong, it has no tree, or one that isn't a route.
internal data Move { net_id: Size, tree: Tree? }

type Draft {
  // The new path for each strand that has been drawn. It's empty if the strand was given up.
  paths: Map<StrandId, List<Int>> = Map(),
  // The nets that may be drawn over.
  yielding: Set<Size> = Set(),
  // The room that those take up at each node, less what the new paths take.
  freed: Map<Int, F64> = Map(),
}

spec fn Draft.is_for(self, site: Site) -> Bool {
  every id, _ in @paths { can_move(site.graph, site.nets, id.0) }
}

// A strand that goes by way of a fork may be this many steps from its best path.
const elbow_room = 16

// Nothing is claimed of the trees that this proposes, so the caller has to check them.
internal fn propose(site: Site, market: Market, first: [Strand], tactics: Tactics) -> List<Move> {
  proved require site.is_sound(), market.rooms().size == site.graph.nodes.size
  proved require every strand in first { site.has(strand) }
  claim every move in result { can_move(site.graph, site.nets, move.net_id) }
  claim never panics
  claim terminates

  if first.size < 2 or not might_be_bus(site, market, first, tactics) { return [] }

  // Each pass draws a bundle, and the next takes up a strand that it was drawn over. A real bus
  // ends long before this limit. But where many nets share a few roomy nodes, there can be more
  // displaced strands than nodes. The rest are then given up, so changing the limit would change
  // answers.
  max_passes = site.graph.nodes.size
  var draft = Draft {}, bundle = copy first, displaced = List<Strand>()
  for _ in 0..max_passes {
    invariant draft.is_for(site) and every strand in bundle { site.has(strand) }
    invariant every strand in displaced { site.has(strand) }

    paths = draft.paths_for(site, market, bundle, tactics, elbow_room)
    astray = count_astray(bundle, paths)

    // Each net that's astray takes a search, which is wasted if most of them are.
    if 2 * astray > bundle.size and draft.paths.is_empty() { return [] }
    displaced.append(draft.draw(site, bundle, paths))
    displaced.retain(strand => not draft.paths.has(strand.id()))
    if astray > 0 { break }
    leader = displaced.pop() else break
    bundle = bundle_of(site, leader, tactics.is_local).strands
    bundle.retain(strand => not draft.paths.has(strand.id()))
  }

  draft.give_up(displaced)
  draft.moves(site)
}

// The small sample turns most bundles away at little cost, and the larger one catches those whose
// first few strands came out right by luck. The sizes are only a trade: a larger sample costs more
// to draw, and lets fewer hopeless bundles through.
const sample_sizes = [4, 10]

// On an overfull board, many strands pass any level, and nearly all would go astray. Drawing a few
// of them shows that cheaply.
fn might_be_bus(site: Site, market: Market, bundle: [Strand], tactics: Tactics) -> Bool {
  proved require site.is_sound(), market.rooms().size == site.graph.nodes.size
  proved require every strand in bundle { site.has(strand) }
  claim never panics
  claim terminates

  var draft = Draft {}
  draft.count_as_free(site, bundle.map(strand => strand.net_id))
  for size in sample_sizes {
    // A sample of half the bundle or more would save too little.
    if bundle.size <= 2 * size { break }
    paths = draft.paths_for(site, market, bundle[..size], tactics, 0)
    if count_astray(bundle[..size], paths) > 0 { return false }
  }

  true
}

// Counts the strands that have no path, or one that came out at the wrong end.
fn count_astray(bundle: [Strand], paths: [List<Int>]) -> Int {
  List.filled_by(bundle.size, at => at).count(at => paths.get(at)?.last() != bundle[at].last())
}

// Counts the room that these nets take up as free to draw in. Their trees stay where they are.
fn Draft.count_as_free(edit self, site: Site, net_ids: [Size]) {
  proved require every net_id in net_ids { net_id < site.trees.size }
  claim never panics

  for net_id in net_ids {
    if not @yielding.add(net_id) { continue }
    for node in site.trees[net_id].nodes { @freed.get_or_insert(node, 0.0) += 1.0 }
  }
}

// Leaves the strands with no path, so that their nets are rerouted by a search instead.
fn Draft.give_up(edit self, strands: [Strand]) {
  claim never panics

  for strand in strands { @paths[strand.id()] = [] }
}

// Puts the paths in place of the first strands, and gives up any that are left. Returns the strands
// that the paths were drawn over.
fn Draft.draw(edit self, site: Site, bundle: [Strand], paths: [List<Int>]) -> List<Strand> {
  proved require site.is_sound(), @is_for(site), every strand in bundle { site.has(strand) }
  claim @is_for(site) and every strand in result { site.has(strand) }
  claim never panics

  var taken = Set<Int>()
  for at, strand in bundle {
    path = paths.get(at) else {
      @give_up(bundle[at..])
      break
    }

    @paths[strand.id()] = path
    for step in 1..path.size - 1 {
      @freed.get_or_insert(path[step], 0.0) -= 1.0
      taken.add(path[step])
    }
  }

  site.strands_near(taken.keys()).filter(strand => {
    @yielding.has(strand.net_id) and strand.nodes.any(node => taken.has(node))
  })
}

// Returns a way on from the first node of each strand in turn, until one doesn't fit in the room
// that other routes leave. Each ends at the last node of one of the strands.
fn Draft.paths_for(
  edit self,
  site: Site,
  market: Market,
  bundle: [Strand],
  tactics: Tactics,
  extra_reach: Size,
) -> List<List<Int>> {
  proved require site.is_sound(), market.rooms().size == site.graph.nodes.size
  proved require every strand in bundle { site.has(strand) }
  claim identical(@paths, old @paths)
  claim never panics
  claim terminates

  // A strand may have to make way for all of the others, which takes two steps each at a corner.
  area = site.spread(bundle.flat_map(strand => strand.nodes), 2 * bundle.size + extra_reach)
  nodes = area.keys()
  @count_as_free(site, bundle.map(strand => strand.net_id))
  if tactics.displaces_others { @count_as_free(site, site.roster.nets_on(nodes)) }

  arcs = @arcs_of(site, market, bundle, area, tactics.ignores_costs)
  var flow = Flow.of(2 * area.size, arcs) else return []
  var starts = List<Size>()
  for strand in bundle {
    first = area.position(strand.first()) else panic("the area has the strands")
    last = area.position(strand.last()) else panic("the area has the strands")
    if not flow.send(exit(first), entrance(last)) { break }
    starts.push(exit(first))
  }

  var paths = List<List<Int>>()
  for start in starts {
    entered = flow.take_path(start).filter(point => point == entrance(point / 2))
    paths.push([nodes[start / 2]] + entered.map(point => nodes[point / 2]))
  }

  paths
}

// The node at each position of the area is two points of the flow, with its room between them.
fn entrance(position: Size) -> Int { 2 * position }

fn exit(position: Size) -> Int { 2 * position + 1 }

// A path that turns among the ends may pass one on the wrong side, and so come out of order. With
// steps this much dearer near them, it gets clear of them first.
const markup_near_ends = 0.01

fn Draft.arcs_of(
  self,
  site: Site,
  market: Market,
  bundle: [Strand],
  area: Map<Int, Size>,
  ignores_costs: Bool,
) -> List<Arc> {
  proved require market.rooms().size == site.graph.nodes.size
  proved require every strand in bundle { site.graph.has_nodes(strand.nodes) }
  proved require site.graph.has_nodes(area.keys())
  claim never panics

  clearance = 2 * bundle.size
  ends = bundle.flat_map(strand => [strand.first(), strand.last()])
  near_ends = site.spread(ends, clearance)

  var arcs = List<Arc>()
  for at in 0..area.size {
    node = area.key_at(at)
    steps_to_end = near_ends.get(node) else clearance
    markup = 1.0 + markup_near_ends * (1.0 - F64(steps_to_end) / F64(clearance))
    if steps_to_end > 0 {
      room = F64(market.room_at(node)) + (@freed.get(node) else 0.0)
      if not site.can_pass(node) or room <= 0.0 { continue }
      cost = if ignores_costs { 0.0 } else { F64(site.graph.nodes[node].cost) }
      arcs.push(Arc { from: entrance(at), to: exit(at), room, cost: cost * markup })
    }

    edges = site.graph.network.out_edges(node)
    for index, neighbor in site.graph.network.successors(node) {
      to = area.position(neighbor) else continue
      cost = if ignores_costs { 1.0 } else { site.graph.edges[edges[index]].search_cost() }
      arcs.push(Arc { from: exit(at), to: entrance(to), room: F64.infinity(), cost: cost * markup })
    }
  }

  arcs
}

// Puts the trees together again, with the new paths in place of their strands.
fn Draft.moves(self, site: Site) -> List<Move> {
  proved require site.is_sound(), @is_for(site)
  claim every move in result { can_move(site.graph, site.nets, move.net_id) }
  claim never panics
  claim terminates

  net_ids = Set.of(@paths.keys().map(id => id.0)).keys()
  prove every net_id in net_ids { can_move(site.graph, site.nets, net_id) }
  net_ids.map(net_id => {
    paths = site.strands(net_id).map(strand => @paths.get(strand.id()) else strand.nodes)
    Move { net_id, tree: tree_of(site, paths) }
  })
}

// The paths may overlap, and one that went astray may have a loose end.
fn tree_of(site: Site, paths: [List<Int>]) -> Tree? {
  claim never panics
  claim terminates

  var links = Set<Link>()
  for path in paths {
    for at in 1..path.size {
      links.add(Link { from: min(path[at - 1], path[at]), to: max(path[at - 1], path[at]) })
    }
  }

  tree = Tree.of_links(links.keys()) catch _ { return none }
  tree.trimmed(tree.nodes.filter(node => site.owners.has(node)))
}
