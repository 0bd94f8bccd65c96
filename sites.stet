// What a net has around it: the room, the other routes and their strands.

import ./graphs { Graph }
import ./nets { Net, Owners, can_move, filled_by_locks, is_acceptable, routes_all_it_can }
import ./strands { Strand, strands_of }
import ./trees { Tree }

// Says which nets are near a place, without looking at every tree.
internal type Roster {
  // The nets that can move, by the nodes that they pass through, or once did.
  by_node: Map<Int, List<Size>>,
  // The nodes where locked routes leave no room.
  filled: Set<Int>,
  internal readonly graph: ProofOnly<Graph>,
  internal readonly nets: ProofOnly<[Net]>,
}
  claim every _, listed in @by_node {
    every net_id in listed { can_move(@graph, @nets, net_id) }
  }

internal spec fn Roster.is_for(self, graph: Graph, nets: [Net]) -> Bool {
  identical(@graph, graph) and identical(@nets, nets)
}

internal fn Roster.new(graph: Graph, nets: [Net], owners: Owners, trees: [Tree]) -> Roster {
  proved require routes_all_it_can(graph, nets, trees),
    every net_id in 0..nets.size { is_acceptable(graph, nets, net_id) }
  claim result.is_for(graph, nets)
  claim never panics

  var roster = Roster {
    by_node: Map(),
    filled: filled_by_locks(graph, nets),
    graph: proof_only(graph),
    nets: proof_only(nets),
  }

  for net_id, net in nets {
    if net.locked is none and not trees[net_id].is_empty() {
      roster.add(owners, net_id, trees[net_id])
    }
  }

  roster
}

internal fn Roster.add(edit self, owners: Owners, net_id: Size, tree: Tree) {
  proved require can_move(@graph, @nets, net_id)
  claim @is_for(old @graph, old @nets)
  claim never panics

  for node in tree.nodes {
    if not owners.has(node) { @by_node.get_or_insert(node, []).push(net_id) }
  }
}

internal fn Roster.nets_on(self, nodes: [Int]) -> List<Size> {
  claim every net_id in result { can_move(@graph, @nets, net_id) }
  claim never panics

  var found = Set<Size>()
  for node in nodes {
    if @by_node.get(node) is some(listed) { found.extend(listed) }
  }

  found.keys()
}

// The routes as they stand, and the space that they're in, as one net sees it.
internal data Site {
  graph: read Graph,
  nets: [Net],
  owners: read Owners,
  roster: read Roster,
  // The tight places that earlier bundles went through.
  narrows: read Set<Int>,
  trees: [Tree],
  // What's barred to that net is an obstacle to all that are rerouted with it.
  barred: Set<Int>,
}

internal spec fn Site.is_sound(self) -> Bool {
  @roster.is_for(@graph, @nets)
    and @trees.size == @nets.size
    and every tree in @trees { @graph.has_nodes(tree.nodes) }
}

internal spec fn Site.has(self, strand: Strand) -> Bool {
  can_move(@graph, @nets, strand.net_id) and @graph.has_nodes(strand.nodes)
}

internal fn Site.can_pass(self, node: Int) -> Bool {
  proved require @graph.has_node(node)

  @graph.nodes[node].capacity > 0
    and not @owners.has(node)
    and not @barred.has(node)
    and not @roster.filled.has(node)
}

internal fn Site.strands(self, net_id: Size) -> List<Strand> {
  proved require @is_sound(), can_move(@graph, @nets, net_id)
  claim every strand in result { @has(strand) and strand.net_id == net_id }
  claim never panics

  strands_of(@graph, @owners, @narrows, net_id, @trees[net_id])
}

// Returns every strand of the nets that pass through these nodes.
internal fn Site.strands_near(self, nodes: [Int]) -> List<Strand> {
  proved require @is_sound()
  claim every strand in result { @has(strand) }
  claim never panics

  var found = List<Strand>()
  for net_id in @roster.nets_on(nodes) { found.append(@strands(net_id)) }
  found
}

// Returns the nodes that are within `reach` steps of the starts, nearest first, with their steps.
internal fn Site.spread(self, starts: [Int], reach: Int) -> Map<Int, Size> {
  proved require @graph.has_nodes(starts)
  claim every node in starts { result.has(node) }
  claim @graph.has_nodes(result.keys())
  claim never panics

  var found = Map<Int, Size>(), ring = List<Int>()
  for node in starts {
    if found.put(node, 0) is none { ring.push(node) }
  }

  for steps in 1..=min(reach, @graph.nodes.size) {
    for from in replace(edit ring, []) {
      for to in @graph.network.successors(from) {
        invariant @graph.has_nodes(ring)

        if found.has(to) { continue }
        if @can_pass(to) { ring.push(to) } else if not @owners.has(to) { continue }
        found[to] = steps
      }
    }
  }

  found
}
