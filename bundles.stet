// Proposes new routes for nets that run side by side, all at once.
//
// Such nets can take their lanes through a corridor in the wrong order, and then cross on both
// sides of it. No price mends that, since no net can do better until the others move too. So this
// forgets which end belongs to which, and finds paths that fit from the ends on one side to those
// on the other. Paths that can't cross come out in order, so each joins the ends of one net.

import ./flows { Arc, Flow }
import ./graphs { Graph }
import ./market { Market }
import ./nets { Net, Owners }
import ./strands { Strand, strands_of }
import ./trees { Link, Tree }

internal type Roster {
  // The nets that aren't locked, by their terminals.
  by_terminal: Map<Int, List<Size>>,
  internal readonly nets: ProofOnly<[Net]>,
}
  claim lists_unlocked(@by_terminal, @nets)

// One try at finding a bundle and rerouting it.
internal data Attempt {
  // The bundle is the strands that run beside this one.
  leader: Strand,
  // Their ends may be as far from the leader as it's long, and this many steps further.
  extra_reach: Size,
  // The cheapest paths may go around each other's ends, where the shortest wouldn't.
  ignores_costs: Bool,
}

// A net that has to move. It has no tree if its path came out at the wrong end.
internal data Move { net: Size, tree: Tree? }

spec fn is_unlocked(nets: [Net], own: Int) -> Bool {
  0 <= own < nets.size and nets[own].locked is none
}

spec fn lists_unlocked(by_terminal: Map<Int, List<Size>>, nets: [Net]) -> Bool {
  every _, listed in by_terminal {
    every own in listed { is_unlocked(nets, own) }
  }
}

internal spec fn can_move(nets: [Net], trees: [Tree], own: Int) -> Bool {
  is_unlocked(nets, own) and own < trees.size and trees[own].nodes.size > 0
}

internal spec fn are_in(graph: Graph, nodes: [Int]) -> Bool {
  every node in nodes { 0 <= node < graph.nodes.size }
}

internal fn Roster.new(nets: [Net]) -> Roster {
  claim identical(result.nets, nets)
  claim never panics

  var by_terminal = Map<Int, List<Size>>()
  for index, net in nets {
    if net.locked is not none { continue }
    for terminal in net.terminals { by_terminal.get_or_insert(terminal, []).push(index) }
  }

  Roster { by_terminal, nets: proof_only(nets) }
}

// Nothing is claimed of the trees that this proposes, so the caller has to check them.
internal fn propose(
  graph: Graph,
  owners: Owners,
  roster: Roster,
  market: Market,
  trees: [Tree],
  attempt: Attempt,
) -> List<Move> {
  proved require market.rooms().size == graph.nodes.size, are_in(graph, attempt.leader.nodes)
  proved require every tree in trees { are_in(graph, tree.nodes) }
  proved require trees.size == roster.nets.size
  claim every move in result { can_move(roster.nets, trees, move.net) }
  claim never panics
  claim terminates

  leader = attempt.leader
  around = spread(graph, owners, leader.nodes, leader.nodes.size + attempt.extra_reach)
  var near = Set<Size>()
  for node, _ in around {
    invariant every own in near { is_unlocked(roster.nets, own) }

    if roster.by_terminal.get(node) is some(listed) { near.extend(listed) }
  }

  var bundle = List<Strand>(), others = List<Strand>()
  for own in near {
    for strand in strands_of(owners, own, trees[own]) {
      invariant every member in bundle {
        can_move(roster.nets, trees, member.net) and are_in(graph, member.nodes)
      }

      prove trees[own].nodes.has(strand.nodes[0])
      if alongside(leader, around, strand) is some(turned) {
        bundle.push(turned)
      } else {
        others.push(strand)
      }
    }
  }

  if bundle.size < 2 { return [] }
  paths = paths_of(graph, owners, market, bundle, attempt.ignores_costs)
  moves_of(bundle, paths, others)
}

// Which of some starts a node is nearest to, and how many steps away that is.
type Bearing { start: Size, steps: Size }

// Returns the nodes that are within `reach` steps of the starts, nearest first.
fn spread(graph: Graph, owners: Owners, starts: [Int], reach: Int) -> Map<Int, Bearing> {
  proved require are_in(graph, starts)
  claim every node in starts { result.has(node) }
  claim every node, _ in result { graph.has_node(node) }
  claim never panics

  var found = Map<Int, Bearing>(), ring = List<(Int, Size)>()
  for start, node in starts {
    if found.put(node, Bearing { start, steps: 0 }) is none { ring.push((node, start)) }
  }

  for steps in 1..=min(reach, graph.nodes.size) {
    for (from, start) in replace(edit ring, []) {
      for to in graph.network.successors(from) {
        invariant every entry in ring { graph.has_node(entry.0) }

        is_terminal = owners.has(to)
        if found.has(to) or (graph.nodes[to].capacity == 0 and not is_terminal) { continue }
        found[to] = Bearing { start, steps }
        if not is_terminal { ring.push((to, start)) }
      }
    }
  }

  found
}

// Returns the strand, turned to run the same way as the leader, if it's beside a third of that.
fn alongside(leader: Strand, around: Map<Int, Bearing>, strand: Strand) -> Strand? {
  (first, last) = (try around.get(strand.first()), try around.get(strand.last()))
  overlap = min((last.start - first.start).abs(), strand.nodes.size)
  if 3 * overlap < leader.nodes.size { return none }
  if first.start < last.start {
    strand
  } else {
    Strand { ..strand, nodes: strand.nodes.reversed() }
  }
}

// Returns a way on from the first node of each strand in turn, until one doesn't fit in the room
// that other routes leave. Each ends at the last node of one of the strands.
fn paths_of(
  graph: Graph,
  owners: Owners,
  market: Market,
  bundle: [Strand],
  ignores_costs: Bool,
) -> List<List<Int>> {
  proved require market.rooms().size == graph.nodes.size
  proved require every strand in bundle { are_in(graph, strand.nodes) }
  claim result.size <= bundle.size
  claim never panics
  claim terminates

  // A strand may have to make way for all of the others.
  area = spread(graph, owners, bundle.flat_map(strand => strand.nodes), bundle.size)
  arcs = arcs_of(graph, owners, market, bundle, area, ignores_costs)
  var flow = Flow.of(2 * area.size, arcs) else return []
  var starts = List<Size>()
  for strand in bundle {
    first = area.position(strand.first()) else panic("the area has the strands")
    last = area.position(strand.last()) else panic("the area has the strands")
    if not flow.send(exit(first), entrance(last)) { break }
    starts.push(exit(first))
  }

  var paths = List<List<Int>>()
  nodes = area.keys()
  for start in starts {
    entered = flow.take_path(start).filter(point => point == entrance(point / 2))
    paths.push(entered.map(point => nodes[point / 2]))
  }

  paths
}

// The node at each position of the area is two points of the flow, with its room between them.
fn entrance(position: Size) -> Int { 2 * position }

fn exit(position: Size) -> Int { 2 * position + 1 }

// A path that turns among the ends may pass one on the wrong side, and so come out of order. With
// steps this much dearer near them, it gets clear of them first.
const markup_near_ends = 0.01

fn arcs_of(
  graph: Graph,
  owners: Owners,
  market: Market,
  bundle: [Strand],
  area: Map<Int, Bearing>,
  ignores_costs: Bool,
) -> List<Arc> {
  proved require market.rooms().size == graph.nodes.size
  proved require every strand in bundle { are_in(graph, strand.nodes) }
  proved require every node, _ in area { graph.has_node(node) }
  claim never panics

  var vacated = Map<Int, F64>()
  for strand in bundle {
    for node in strand.nodes { vacated.get_or_insert(node, 0.0) += 1.0 }
  }

  clearance = 2 * bundle.size
  ends = bundle.flat_map(strand => [strand.first(), strand.last()])
  near_ends = spread(graph, owners, ends, clearance)

  var arcs = List<Arc>()
  for at in 0..area.size {
    node = area.key_at(at)
    steps_to_end = near_ends.get(node)?.steps else clearance
    markup = 1.0 + markup_near_ends * (1.0 - F64(steps_to_end) / F64(clearance))
    if steps_to_end > 0 {
      room = F64(market.room_at(node)) + (vacated.get(node) else 0.0)
      if owners.has(node) or room <= 0.0 { continue }
      cost = if ignores_costs { 0.0 } else { F64(graph.nodes[node].cost) }
      arcs.push(Arc { from: entrance(at), to: exit(at), room, cost: cost * markup })
    }

    edges = graph.network.out_edges(node)
    for index, neighbor in graph.network.successors(node) {
      to = area.position(neighbor) else continue
      cost = if ignores_costs { 1.0 } else { graph.edges[edges[index]].search_cost() }
      arcs.push(Arc { from: exit(at), to: entrance(to), room: F64.infinity(), cost: cost * markup })
    }
  }

  arcs
}

// Puts the trees together again, with the paths in place of the first strands of the bundle.
fn moves_of(bundle: [Strand], paths: [List<Int>], others: [Strand]) -> List<Move> {
  proved require paths.size <= bundle.size
  claim every move in result {
    any strand in bundle { strand.net == move.net }
  }

  claim never panics
  claim terminates

  var links = Map<Size, List<Link>>(), astray = Set<Size>()
  for at, path in paths {
    strand = Strand { net: bundle[at].net, nodes: [bundle[at].first()] + path }
    links.get_or_insert(strand.net, []).append(strand.links())
    if strand.last() != bundle[at].last() { astray.add(strand.net) }
  }

  for strand in bundle[paths.size..] + others {
    if edit links.get(strand.net) is some(kept) { kept.append(strand.links()) }
  }

  links.map((net, all) => {
    tree = Tree.of_links(all) catch _ { return Move { net, tree: none } }
    Move { net, tree: if astray.has(net) { none } else { tree } }
  })
}
