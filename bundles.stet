// Proposes new routes for nets that run side by side, all at once.
//
// Such nets can take their lanes through a corridor in the wrong order, and then cross on both
// sides of it. No price mends that, since no net can do better until the others move too. So this
// forgets which end belongs to which, and finds paths that fit from the ends on one side to those
// on the other. Paths that can't cross come out in order, so each joins the ends of one net.

import ./flows { Arc, Flow }
import ./market { Market }
import ./narrows { Site, are_in, can_move }
import ./strands { Strand }
import ./trees { Link, Tree }

// One try at finding a bundle and rerouting it.
internal data Attempt {
  // The bundle is the strands that go through the same narrows as this one.
  leader: Strand,
  // The cheapest paths may go around each other's ends, where the shortest wouldn't.
  ignores_costs: Bool,
}

// A net that has to move. It has no tree if its path came out at the wrong end.
internal data Move { net: Size, tree: Tree? }

// Nothing is claimed of the trees that this proposes, so the caller has to check them.
internal fn propose(site: Site, market: Market, attempt: Attempt) -> List<Move> {
  proved require site.is_sound(), site.has(attempt.leader)
  proved require market.rooms().size == site.graph.nodes.size
  claim every move in result { can_move(site.roster.nets, site.trees, move.net) }
  claim never panics
  claim terminates

  bundle = site.bundle_of(attempt.leader)
  if bundle.size < 2 { return [] }
  members = Set.of(bundle.map(strand => strand.id()))
  others = site.strands_near(bundle.flat_map(strand => strand.nodes))
    .filter(strand => not members.has(strand.id()))
  paths = paths_of(site, market, bundle, attempt.ignores_costs)
  moves_of(bundle, paths, others)
}

// Returns a way on from the first node of each strand in turn, until one doesn't fit in the room
// that other routes leave. Each ends at the last node of one of the strands.
fn paths_of(site: Site, market: Market, bundle: [Strand], ignores_costs: Bool) -> List<List<Int>> {
  proved require market.rooms().size == site.graph.nodes.size
  proved require every strand in bundle { are_in(site.graph, strand.nodes) }
  claim result.size <= bundle.size
  claim never panics
  claim terminates

  // A strand may have to make way for all of the others, which takes two steps each at a corner.
  area = site.spread(bundle.flat_map(strand => strand.nodes), 2 * bundle.size)
  arcs = arcs_of(site, market, bundle, area, ignores_costs)
  var flow = Flow.of(2 * area.size, arcs) else return []
  var starts = List<Size>()
  for strand in bundle {
    first = area.position(strand.first()) else panic("the area has the strands")
    last = area.position(strand.last()) else panic("the area has the strands")
    if not flow.send(exit(first), entrance(last)) { break }
    starts.push(exit(first))
  }

  var paths = List<List<Int>>()
  nodes = area.keys()
  for start in starts {
    entered = flow.take_path(start).filter(point => point == entrance(point / 2))
    paths.push(entered.map(point => nodes[point / 2]))
  }

  paths
}

// The node at each position of the area is two points of the flow, with its room between them.
fn entrance(position: Size) -> Int { 2 * position }

fn exit(position: Size) -> Int { 2 * position + 1 }

// A path that turns among the ends may pass one on the wrong side, and so come out of order. With
// steps this much dearer near them, it gets clear of them first.
const markup_near_ends = 0.01

fn arcs_of(
  site: Site,
  market: Market,
  bundle: [Strand],
  area: Map<Int, Size>,
  ignores_costs: Bool,
) -> List<Arc> {
  proved require market.rooms().size == site.graph.nodes.size
  proved require every strand in bundle { are_in(site.graph, strand.nodes) }
  proved require every node, _ in area { site.graph.has_node(node) }
  claim never panics

  var vacated = Map<Int, F64>()
  for strand in bundle {
    for node in strand.nodes { vacated.get_or_insert(node, 0.0) += 1.0 }
  }

  clearance = 2 * bundle.size
  ends = bundle.flat_map(strand => [strand.first(), strand.last()])
  near_ends = site.spread(ends, clearance)

  var arcs = List<Arc>()
  for at in 0..area.size {
    node = area.key_at(at)
    steps_to_end = near_ends.get(node) else clearance
    markup = 1.0 + markup_near_ends * (1.0 - F64(steps_to_end) / F64(clearance))
    if steps_to_end > 0 {
      room = F64(market.room_at(node)) + (vacated.get(node) else 0.0)
      if not site.can_pass(node) or room <= 0.0 { continue }
      cost = if ignores_costs { 0.0 } else { F64(site.graph.nodes[node].cost) }
      arcs.push(Arc { from: entrance(at), to: exit(at), room, cost: cost * markup })
    }

    edges = site.graph.network.out_edges(node)
    for index, neighbor in site.graph.network.successors(node) {
      to = area.position(neighbor) else continue
      cost = if ignores_costs { 1.0 } else { site.graph.edges[edges[index]].search_cost() }
      arcs.push(Arc { from: exit(at), to: entrance(to), room: F64.infinity(), cost: cost * markup })
    }
  }

  arcs
}

// Puts the trees together again, with the paths in place of the first strands of the bundle.
fn moves_of(bundle: [Strand], paths: [List<Int>], others: [Strand]) -> List<Move> {
  proved require paths.size <= bundle.size
  claim every move in result {
    any strand in bundle { strand.net == move.net }
  }

  claim never panics
  claim terminates

  var links = Map<Size, List<Link>>(), astray = Set<Size>()
  for at, path in paths {
    strand = Strand { net: bundle[at].net, nodes: [bundle[at].first()] + path }
    links.get_or_insert(strand.net, []).append(strand.links())
    if strand.last() != bundle[at].last() { astray.add(strand.net) }
  }

  for strand in bundle[paths.size..] + others {
    if edit links.get(strand.net) is some(kept) { kept.append(strand.links()) }
  }

  links.map((net, all) => {
    tree = Tree.of_links(all) catch _ { return Move { net, tree: none } }
    Move { net, tree: if astray.has(net) { none } else { tree } }
  })
}
