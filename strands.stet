// Takes a tree apart into the paths between its terminals and forks.

import ./nets { Owners }
import ./trees { Link, Tree }

internal data Strand { net: Size, nodes: List<Int> } where nodes.size > 0

internal spec fn Strand.is_of(self, net: Int, tree: Tree) -> Bool {
  @net == net and every node in @nodes { tree.nodes.has(node) }
}

internal fn Strand.first(self) -> Int { @nodes[0] }

internal fn Strand.last(self) -> Int { @nodes[@nodes.size - 1] }

// Tells a net's strands apart, whichever way they run.
internal type StrandId = (Size, Int, Int)

internal fn Strand.id(self) -> StrandId { (@net, min(@first(), @last()), max(@first(), @last())) }

internal fn Strand.links(self) -> List<Link> {
  List.filled_by(@nodes.size - 1, at => Link { from: @nodes[at], to: @nodes[at + 1] })
}

// A branch that leads to no terminal is left out, but only a locked route can have one.
internal fn strands_of(owners: Owners, net: Size, tree: Tree) -> List<Strand> {
  claim every strand in result { strand.is_of(net, tree) }
  claim never panics

  var parents = Set<Int>(), forks = Set<Int>()
  for link in tree.links {
    if not parents.add(link.from) { forks.add(link.from) }
  }

  var strands = List<Strand>(), unfinished = Map<Int, List<Int>>()
  for link in tree.links {
    invariant every _, path in unfinished {
      every node in path { tree.nodes.has(node) }
    }

    var nodes = unfinished.swap_remove(link.from) else [link.from]
    nodes.push(link.to)
    if owners.has(link.to) or forks.has(link.to) {
      strands.push(Strand { net, nodes })
    } else {
      unfinished[link.to] = nodes
    }
  }

  strands
}
