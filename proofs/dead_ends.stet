// Why a search gives up only if its job is impossible.

part of search

// No tree that would do for the job has the node.
spec fn Job.is_dead_end(self, node: Int) -> Bool {
  opaque

  every tree: Tree {
    if @allows(tree) { not tree.nodes.has(node) }
  }
}

// The set has the terminals, and otherwise only dead ends.
spec fn Job.rules_out(self, nodes: Set<Int>) -> Bool {
  (every terminal in @terminals { nodes.has(terminal) }) and every node in nodes {
    @graph.has_node(node) and (@terminals.has(node) or @is_dead_end(node))
  }
}

// The tree has to branch, and can't at any of its terminals.
spec fn Job.is_all_shared(self, ends: [Int]) -> Bool {
  ends.size > 2 and every end in ends { @is_shared(end) }
}

spec fn Job.is_exit(self, root: Int, exit: Int) -> Bool {
  @graph.is_edge(root, exit) and @can_enter(exit) and not @terminals.has(exit)
}

spec fn Search.has_only_dead_ends(self) -> Bool {
  every node in 0..@cells.size {
    if @has_reached(node) and not @is_leaf(node) { @job.is_dead_end(node) }
  }
}

spec fn Search.is_in_queue(self, node: Int) -> Bool {
  any entry in @queue.items() { entry.node == node }
}

spec fn Search.is_queued(self) -> Bool {
  every node, cell in @cells {
    if cell.is_waiting { @is_in_queue(node) }
  }
}

// Nothing has been passed over: each node that's been reached is in the queue, or is done with.
spec fn Search.is_thorough(self) -> Bool { @is_thorough_but(-1) }

spec fn Search.is_thorough_but(self, busy: Int) -> Bool {
  @is_queued() and every node, cell in @cells {
    if @has_reached(node) and not cell.is_waiting and node != busy {
      @can_lead_on(node) and (@is_leaf(node) or @has_reached_around(node))
    }
  }
}

spec fn Search.has_reached_around(self, node: Int) -> Bool {
  every to: Int {
    if @job.graph.is_edge(node, to) and @job.can_enter(to) { @has_reached(to) }
  }
}

// Once the queue is empty, a tree that had one of the nodes that the search went through would lie
// wholly among those that it reached. But a terminal is missing from those.
proof fn is_exhausted(search: Search) {
  require search.is_sound(), search.is_thorough(), search.queue.size == 0
  require any terminal in search.job.terminals { not search.holds(terminal) }
  claim search.has_only_dead_ends()

  // A terminal that had been reached would be in the tree, or waiting to join it.
  prove any terminal in search.job.terminals { not search.has_reached(terminal) }
  prove every tree: Tree {
    if search.job.allows(tree) {
      every node in tree.nodes { not search.has_reached(node) or search.is_leaf(node) }
    }
  } by {
    reaches_all_or_none(search, tree, tree.nodes.size)
  }
}

// A leaf can only be the tree's first node or one of its tips, so the other nodes are connected.
proof fn reaches_all_or_none(search: Search, tree: Tree, count: Int) {
  require 0 <= count <= tree.nodes.size, search.job.allows(tree)
  require every node in tree.nodes {
    if search.has_reached(node) and not search.is_leaf(node) { search.has_reached_around(node) }
  }

  claim every i in 0..count {
    every j in 0..count {
      if search.has_reached(tree.nodes[i]) and not search.is_leaf(tree.nodes[i]) {
        search.has_reached(tree.nodes[j])
      }
    }
  }

  if count <= 1 { return }
  reaches_all_or_none(search, tree, count - 1)
  link = tree.links[count - 2]
  prove search.job.graph.is_edge(link.from, link.to)
    and search.job.graph.is_edge(link.to, link.from)
}

// A tree with more than two terminals, all shared, leaves each of them for a node that isn't one.
proof fn no_exit(job: Job, ends: [Int], root: Int) {
  require ends.size > 2, ends.all_distinct(end => end), ends.has(root)
  require every end in ends { job.terminals.has(end) and job.is_shared(end) }
  require every to: Int {
    if job.graph.is_edge(root, to) and job.can_enter(to) {
      job.is_shared(to) or job.is_dead_end(to)
    }
  }

  claim job.is_impossible()

  prove every tree: Tree { not job.allows(tree) } by {
    if job.allows(tree) {
      pigeonhole(ends, end => end, tree.nodes)
      prove tree.links[0].from == tree.nodes[0] and tree.links[0].to == tree.nodes[1]
    }
  }
}
