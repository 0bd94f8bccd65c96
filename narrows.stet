// Finds the strands that go through the same narrow place, wherever they come from.
//
// A node's level says how far along it is from one end of the leading strand to the other. Any way
// between those ends passes each level in turn. So the level that has the most nets for its width
// is the corridor or the door, and the strands that pass it are the bundle.

import ./graphs { Graph }
import ./nets { Net, Owners, is_acceptable }
import ./strands { Strand, strands_of }
import ./trees { Tree }

internal type Roster {
  // The nets that aren't locked, by the nodes that they pass through, or once did.
  by_node: Map<Int, List<Size>>,
  // The nodes where locked routes leave no room.
  filled: Set<Int>,
  internal readonly nets: ProofOnly<[Net]>,
}
  claim lists_unlocked(@by_node, @nets)

internal spec fn is_unlocked(nets: [Net], own: Int) -> Bool {
  0 <= own < nets.size and nets[own].locked is none
}

spec fn lists_unlocked(by_node: Map<Int, List<Size>>, nets: [Net]) -> Bool {
  every _, listed in by_node {
    every own in listed { is_unlocked(nets, own) }
  }
}

internal spec fn can_move(nets: [Net], trees: [Tree], own: Int) -> Bool {
  is_unlocked(nets, own) and own < trees.size and trees[own].nodes.size > 0
}

internal fn filled_by_locks(graph: Graph, nets: [Net]) -> Set<Int> {
  proved require every own in 0..nets.size { is_acceptable(graph, nets, own) }
  claim graph.has_nodes(result.keys())
  claim never panics

  var rooms = Map<Int, Size>(), filled = Set<Int>()
  for net in nets {
    tree = net.locked else continue
    for node in tree.nodes {
      edit room = rooms.get_or_insert(node, graph.nodes[node].capacity)
      if room > 1 { room -= 1 } else { filled.add(node) }
    }
  }

  filled
}

internal fn Roster.new(graph: Graph, nets: [Net], owners: Owners, trees: [Tree]) -> Roster {
  proved require trees.size == nets.size,
    every own in 0..nets.size { is_acceptable(graph, nets, own) }
  claim identical(result.nets, nets)
  claim never panics

  var roster = Roster {
    by_node: Map(),
    filled: filled_by_locks(graph, nets),
    nets: proof_only(nets),
  }

  for own, net in nets {
    if net.locked is none { roster.add(owners, own, trees[own]) }
  }

  roster
}

internal fn Roster.add(edit self, owners: Owners, own: Size, tree: Tree) {
  proved require is_unlocked(@nets, own)
  claim identical(@nets, old @nets)
  claim never panics

  for node in tree.nodes {
    if not owners.has(node) { @by_node.get_or_insert(node, []).push(own) }
  }
}

internal fn Roster.nets_on(self, nodes: [Int]) -> List<Size> {
  claim every own in result { is_unlocked(@nets, own) }
  claim never panics

  var found = Set<Size>()
  for node in nodes {
    if @by_node.get(node) is some(listed) { found.extend(listed) }
  }

  found.keys()
}

// The routes as they stand, and the space that they're in, as one net sees it.
internal data Site {
  graph: read Graph,
  owners: read Owners,
  roster: read Roster,
  // The tight places that earlier bundles went through.
  narrows: read Set<Int>,
  trees: [Tree],
  // What's barred to that net is an obstacle to all that are rerouted with it.
  barred: Set<Int>,
}

internal spec fn Site.is_sound(self) -> Bool {
  @trees.size == @roster.nets.size and every tree in @trees { @graph.has_nodes(tree.nodes) }
}

internal spec fn Site.has(self, strand: Strand) -> Bool {
  can_move(@roster.nets, @trees, strand.net) and @graph.has_nodes(strand.nodes)
}

internal fn Site.can_pass(self, node: Int) -> Bool {
  proved require @graph.has_node(node)

  @graph.nodes[node].capacity > 0
    and not @owners.has(node)
    and not @barred.has(node)
    and not @roster.filled.has(node)
}

internal fn Site.strands(self, own: Size) -> List<Strand> {
  proved require @is_sound(), is_unlocked(@roster.nets, own)
  claim every strand in result { @has(strand) and strand.net == own }
  claim never panics

  strands_of(@graph, @owners, @narrows, own, @trees[own])
}

// Returns every strand of the nets that pass through these nodes.
internal fn Site.strands_near(self, nodes: [Int]) -> List<Strand> {
  proved require @is_sound()
  claim every strand in result { @has(strand) }
  claim never panics

  var found = List<Strand>()
  for own in @roster.nets_on(nodes) { found.append(@strands(own)) }
  found
}

// Returns the nodes that are within `reach` steps of the starts, nearest first, with their steps.
internal fn Site.spread(self, starts: [Int], reach: Int) -> Map<Int, Size> {
  proved require @graph.has_nodes(starts)
  claim every node in starts { result.has(node) }
  claim @graph.has_nodes(result.keys())
  claim never panics

  var found = Map<Int, Size>(), ring = List<Int>()
  for node in starts {
    if found.put(node, 0) is none { ring.push(node) }
  }

  for steps in 1..=min(reach, @graph.nodes.size) {
    for from in replace(edit ring, []) {
      for to in @graph.network.successors(from) {
        invariant @graph.has_nodes(ring)

        if found.has(to) { continue }
        if @can_pass(to) { ring.push(to) } else if not @owners.has(to) { continue }
        found[to] = steps
      }
    }
  }

  found
}

// Gives levels to the nodes around the leader. No step changes the level by more than one.
fn Site.levels_along(self, leader: Strand) -> Map<Int, Int> {
  proved require @has(leader)
  claim @graph.has_nodes(result.keys())
  claim never panics

  reach = 2 * leader.nodes.size + 8
  from_last = @spread([leader.last()], reach)
  var levels = Map<Int, Int>()
  for node, steps in @spread([leader.first()], reach) {
    if from_last.get(node) is some(left) { levels[node] = (steps - left).floor_div(2) }
  }

  levels
}

// Returns the levels that the strand gets past, and whether it runs the same way as the leader.
fn course_of(levels: Map<Int, Int>, strand: Strand) -> (Set<Int>, Bool) {
  along = strand.nodes.filter_map(node => levels.get(node))
  (first, last) = (along.first() else 0, along.last() else 0)
  (Set.of(along.filter(level => min(first, last) < level < max(first, last))), first < last)
}

// How many nets pass a level, and how many could.
type Cut { level: Int, nets: F64, width: F64 }

internal data Bundle {
  // They're all turned to run the same way.
  strands: List<Strand> = [],
  // The nodes of the level that they pass, if they fill most of it.
  narrows: List<Int> = [],
}

// A level may cut through several corridors. A bus may need them all, or the others may be overfull
// and spoil it. So `is_local` looks again, at just the nodes that are close to the leader.
internal fn Site.bundle_of(self, leader: Strand, is_local: Bool) -> Bundle {
  proved require @is_sound(), @has(leader)
  claim every strand in result.strands { @has(strand) }
  claim never panics

  levels = @levels_along(leader)
  whole = @narrowest_bundle(levels)
  if not is_local { return whole }
  beside = @spread(leader.nodes, whole.strands.size)
  @narrowest_bundle(levels.filter((node, _) => beside.has(node)))
}

fn Site.narrowest_bundle(self, levels: Map<Int, Int>) -> Bundle {
  proved require @is_sound(), @graph.has_nodes(levels.keys())
  claim every strand in result.strands { @has(strand) }
  claim never panics

  near = @strands_near(levels.keys())
  courses = near.map(strand => course_of(levels, strand))
  var widths = Map<Int, F64>(), traffic = Map<Int, Set<Size>>()
  for node, level in levels {
    widths.get_or_insert(level, 0.0) += F64(@graph.nodes[node].capacity)
  }

  for at, (passed, _) in courses {
    for level in passed { traffic.get_or_insert(level, Set()).add(near[at].net) }
  }

  // The count is squared, or one net would fill the way out of its own terminal as well as any bus.
  cuts = traffic.map((level, nets) => Cut {
    level,
    nets: F64(nets.size),
    width: widths.get(level) else 0.0,
  })

  narrowest = cuts.max_by(cut => cut.nets * cut.nets / cut.width) else return Bundle {}

  var strands = List<Strand>()
  for at, (passed, is_forward) in courses {
    if not passed.has(narrowest.level) { continue }
    strands.push(
      if is_forward { near[at] } else { Strand { ..near[at], nodes: near[at].nodes.reversed() } }
    )
  }

  is_tight = 2.0 * narrowest.nets > narrowest.width
  Bundle {
    strands,
    narrows: levels.filter((_, level) => is_tight and level == narrowest.level).keys(),
  }
}
