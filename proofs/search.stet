// What holds while a search runs, and why that makes its answer right.

part of search

// Rounding absorbs any price that's added to this, so no path costs more.
const max_cost = 1e59

spec data Depth { steps: Int }

spec fn fits_job(cells: [Cell], job: Job) -> Bool {
  cells.size == job.graph.nodes.size and every node, cell in cells {
    cell.is_closed_to_all == job.is_closed(node) and cell.is_shared == job.is_shared(node)
  }
}

// The nodes that have a cost are those that were visited, and only they can be waiting.
spec fn is_tidy(cells: [Cell], visited: [Size]) -> Bool {
  (every node in visited { node < cells.size and cells[node].cost != F64.infinity() })
    and every node, cell in cells {
      cell.depth.steps >= 0
        and if cell.cost == F64.infinity() {
          not cell.is_waiting
        } else {
          0.0 <= cell.cost <= max_cost and any listed in visited { listed == node }
        }
    }
}

spec fn Search.has_set_own(self, before: [Cell], ends: [Int], is_own: Bool) -> Bool {
  @cells.size == before.size and every node, cell in @cells {
    identical(cell, if ends.has(node) { Cell { ..before[node], is_own } } else { before[node] })
  }
}

spec fn Search.has_set_barred(self, before: [Cell], nodes: [Int], is_barred: Bool) -> Bool {
  @cells.size == before.size and every node, cell in @cells {
    is_closed = is_barred or before[node].is_closed_to_all
    identical(cell, if nodes.has(node) { Cell { ..before[node], is_closed } } else { before[node] })
  }
}

spec fn Search.has_changed_only(self, before: [Cell], node: Int) -> Bool {
  0 <= node < before.size
    and @cells.size == before.size
    and identical(@cells, before.with_item_at(node, @cells[node]))
}

spec fn Search.has_reached(self, node: Int) -> Bool {
  0 <= node < @cells.size and @cells[node].cost != F64.infinity()
}

// The node is in the tree.
spec fn Search.holds(self, node: Int) -> Bool {
  0 <= node < @cells.size and @cells[node].cost == 0.0 and @cells[node].came_from == node
}

// The search doesn't go on from the node.
spec fn Search.is_leaf(self, node: Int) -> Bool { @job.is_shared(node) and node != @start }

// A path may pass through the node, which it can't at a terminal that the tree lacks.
spec fn Search.can_lead_on(self, node: Int) -> Bool {
  @has_reached(node) and (@holds(node) or not @cells[node].is_own)
}

spec fn Search.has_found(self, terminal: Int) -> Bool {
  @has_reached(terminal) and not @can_lead_on(terminal) and not @cells[terminal].is_waiting
}

spec fn Search.works_with(self, graph: Graph, prices: [F64]) -> Bool {
  identical(@job.graph, graph) and identical(@job.prices, prices)
}

spec fn Search.knows_terminals(self) -> Bool {
  @job.is_well_formed() and every node, cell in @cells {
    cell.is_own == @job.terminals.has(node)
      and cell.is_closed == (cell.is_closed_to_all or @job.barred.has(node))
  }
}

// The search has been set up for this job, and `ends` lists each of its terminals once.
spec fn Search.is_on(self, graph: Graph, prices: [F64], ends: [Int]) -> Bool {
  @works_with(graph, prices)
    and @knows_terminals()
    and ends.all_distinct(end => end)
    and every node: Int { ends.has(node) == @job.terminals.has(node) }
}

// Each node that's been reached may be used, and is in the tree or has a way back to it.
spec fn Search.is_sound(self) -> Bool {
  @knows_terminals() and every node in 0..@cells.size {
    if @has_reached(node) {
      @job.can_enter(node)
        and if @holds(node) {
          not (@is_leaf(node) and @cells[node].is_waiting)
        } else {
          @has_way_back(node)
        }
    }
  }
}

spec fn Search.has_way_back(self, node: Int) -> Bool {
  if not @has_reached(node) { return false }
  from = @cells[node].came_from
  @can_lead_on(from) and @job.graph.is_edge(from, node) and precedes(@cells[from], @cells[node])
}

spec fn precedes(a: Cell, b: Cell) -> Bool {
  a.cost < b.cost or (a.cost == b.cost and a.depth.steps < b.depth.steps)
}

// Counts the floats below a cost, so that a cost can't fall forever.
spec fn rank(cost: F64) -> Int { Int(cost.abs().bits()) }

spec fn total_rank(cells: [Cell]) -> Int {
  claim result >= 0

  cells.sum(cell => rank(cell.cost))
}

// Since `before`, the queue has grown only if a cost has fallen.
spec fn Search.has_paid_for_queue(self, before: Search) -> Bool {
  (total_rank(@cells), @queue.size) <= (total_rank(before.cells), before.queue.size)
}

proof fn step_costs(so_far: F64, step: F64, price: F64) {
  require 0.0 <= so_far <= max_cost, 0.0 < step <= max_price, is_price(price)

  spec cost = so_far + step + price
  claim if price == F64.infinity() { cost == F64.infinity() } else { so_far <= cost <= max_cost }
}

// Since `before`, the search has only found cheaper ways from `from` to nodes that are wanted.
spec fn Search.has_offered(self, before: Search, from: Int, is_wanted: fn(Int) -> Bool) -> Bool {
  @cells.size == before.cells.size
    and 0 <= from < @cells.size
    and identical(@cells[from], before.cells[from])
    and every node, cell in @cells {
      identical(cell, before.cells[node])
        or (cell.cost < before.cells[node].cost
          and cell.came_from == from
          and cell.is_waiting
          and is_wanted(node))
    }
}

// Since `before`, the search has spread, but not from a leaf, and the tree has stayed as it was.
spec fn Search.extends(self, before: Search) -> Bool {
  @cells.size == before.cells.size and every node, cell in @cells {
    @holds(node) == before.holds(node)
      and (if before.has_reached(node) { @has_reached(node) })
      and if @has_reached(node) and @is_leaf(cell.came_from) {
        before.has_reached(node) and before.cells[node].came_from == cell.came_from
      }
  }
}

// The links are those of the tree so far, and no path would add a link to one of its leaves.
spec fn Search.has_tree(self, links: [Link]) -> Bool {
  can_grow(@root, links)
    and @job.allows_links(links)
    and @holds(@start)
    and @holds(@root)
    and (every link in links { @holds(link.to) })
    and every node, cell in @cells {
      if @holds(node) {
        reaches(@root, links, node)
      } else if @has_reached(node) {
        not @is_leaf(cell.came_from)
      } else {
        true
      }
    }
}

spec fn Search.count_missing(self, ends: [Int]) -> Int { ends.count(end => not @holds(end)) }

proof fn only_root_is_held(search: Search, ends: [Int]) {
  require ends.all_distinct(end => end), ends.has(search.root)
  require every end in ends { search.holds(end) == (end == search.root) }
  claim search.count_missing(ends) == ends.size - 1
}

spec fn is_answer(job: Job, root: Int, links: [Link]) -> Bool {
  can_grow(root, links)
    and job.allows_links(links)
    and (every link in links { job.can_enter(link.to) })
    and every terminal in job.terminals { reaches(root, links, terminal) }
}

spec fn Search.is_step(self, link: Link) -> Bool {
  @has_reached(link.to) and not @holds(link.to) and @cells[link.to].came_from == link.from
}

// The links lead back from `end` to `node`, which precedes all the nodes on the way.
spec fn Search.is_way_back(self, links: [Link], end: Int, node: Int) -> Bool {
  @has_reached(node)
    and links.all_distinct(link => link.to)
    and (if links.is_empty() {
      node == end
    } else {
      links[0].to == end and links[links.size - 1].from == node
    })
    and (every i in 1..links.size { links[i].to == links[i - 1].from })
    and every link in links { @is_step(link) and precedes(@cells[node], @cells[link.to]) }
}

spec fn Search.is_path(self, links: [Link], end: Int) -> Bool {
  links.size > 0
    and @holds(links[0].from)
    and links[links.size - 1].to == end
    and links.all_distinct(link => link.to)
    and (every i in 1..links.size { links[i].from == links[i - 1].to })
    and every link in links { @is_step(link) }
}
