// Takes a tree apart into paths that each lead from one of its terminals to another.
//
// A fork may be in a bad place, so no strand ends at one. It goes to its nearest terminal instead,
// and each strand that comes to the fork goes on to there. So strands may overlap. At a terminal
// that has only one edge, they end at the node beside it, and that edge is a strand by itself.

import ./graphs { Graph }
import ./nets { Owners }
import ./trees { Link, Tree }

internal data Strand { net_id: Size, nodes: List<Int> } where nodes.size > 0

// Tells strands apart, whichever way they run.
internal type StrandId = (Size, Int, Int)

internal spec fn Strand.is_of(self, net_id: Int, tree: Tree) -> Bool {
  @net_id == net_id and every node in @nodes { tree.nodes.has(node) }
}

internal fn Strand.first(self) -> Int { @nodes[0] }

internal fn Strand.last(self) -> Int { @nodes[@nodes.size - 1] }

internal fn Strand.id(self) -> StrandId {
  (@net_id, min(@first(), @last()), max(@first(), @last()))
}

// Which node comes next on the way to the nearest end, and how far that end is.
type Way { next: Int?, length: F64 }

spec fn stay_on(ways: Map<Int, Way>, tree: Tree) -> Bool {
  every _, way in ways {
    if way.next is some(node) { tree.nodes.has(node) }
  }
}

// A corridor may have only one lane for the net, so overlapping strands keep out of `narrows`.
internal fn strands_of(
  graph: Graph,
  owners: Owners,
  narrows: Set<Int>,
  net_id: Size,
  tree: Tree,
) -> List<Strand> {
  proved require graph.has_nodes(tree.nodes)
  claim every strand in result { strand.is_of(net_id, tree) }
  claim never panics

  ways = ways_to_ends(graph, owners, narrows, tree)
  var strands = List<Strand>()
  for link in tree.links {
    if ways.get(link.from)?.next == link.to or ways.get(link.to)?.next == link.from { continue }
    nodes = follow(ways, tree, link.from).reversed() + follow(ways, tree, link.to)
    strands.push(Strand { net_id, nodes })
  }

  strands
}

fn ways_to_ends(graph: Graph, owners: Owners, narrows: Set<Int>, tree: Tree) -> Map<Int, Way> {
  proved require graph.has_nodes(tree.nodes)
  claim stay_on(result, tree)
  claim never panics

  // Every path in a tree climbs toward the first node, and then goes down.
  steps = tree.links.reversed().map(link => Link { from: link.to, to: link.from }) + tree.links
  var ways = Map<Int, Way>()
  for step in steps {
    if not owners.has(step.from) { continue }
    ways[step.from] = Way { next: none, length: 0.0 }

    // Only one strand can get into a terminal that has one edge, so the rest end just outside it.
    if graph.network.successors(step.from).size == 1 {
      ways[step.to] = Way { next: none, length: 0.0 }
    }
  }

  for step in steps {
    onward = ways.get(step.from) else continue
    length = onward.length + if narrows.has(step.from) { F64(tree.nodes.size) } else { 1.0 }
    if ways.get(step.to) is some(way) and way.length <= length { continue }
    ways[step.to] = Way { next: step.from, length }
  }

  ways
}

// Returns the nodes from `start` to its nearest end.
fn follow(ways: Map<Int, Way>, tree: Tree, start: Int) -> List<Int> {
  proved require stay_on(ways, tree), tree.nodes.has(start)
  claim result.size > 0 and every node in result { tree.nodes.has(node) }
  claim never panics

  var path: List<Int> = [start]
  for _ in tree.links { path.push(ways.get(path[path.size - 1])?.next else break) }

  path
}
