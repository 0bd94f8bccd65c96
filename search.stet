// Finds a cheap tree for one net, at the current prices.
//
// The tree grows from one terminal, each time by the cheapest path to a terminal that it lacks. A
// single run of Dijkstra's algorithm finds all of those paths: the nodes that join the tree go back
// into the queue at no cost, and whatever they don't improve on is kept.

import ./graphs { Graph }
import ./nets { Owners }
import ./trees { Link, Tree }

type Cell {
  // The cheapest way here from the tree so far. A node of the tree comes from itself.
  cost: F64 = F64.infinity(),
  came_from: Size = 0,
  // Whether the node's neighbors have yet to be offered that cost.
  is_waiting: Bool = false,
  // Whether it's a terminal of the net that's being routed, which may enter it even if it's closed.
  is_own: Bool = false,
  is_closed: Bool,
  is_shared: Bool = false,
}

type Entry { priority: F64, node: Size }

fn comes_first(a: Entry, b: Entry) -> Bool { a.priority < b.priority }

// This is kept from one net to the next, so that a search costs only as much as it visits.
internal type Search { cells: List<Cell>, queue: Heap<Entry> = Heap(), visited: List<Size> = [] }

internal fn Search.new(graph: Graph, owners: Owners) -> Search {
  var cells = graph.nodes.map(node => Cell { is_closed: node.capacity == 0 })
  for terminal, owner in owners {
    cells[terminal].is_closed = true
    cells[terminal].is_shared = owner is :several
  }

  Search { cells }
}

// Returns a tree that joins the terminals, or none if there's no way to. Entering a node costs its
// price, on top of the edge's cost. A node whose price is infinite is never entered.
internal fn Search.join(edit self, graph: Graph, prices: [F64], terminals: [Int]) -> Tree? {
  ends = Set.of(terminals).keys()
  if ends.is_empty() { return Tree.empty() }

  for end in ends { @cells[end].is_own = true }
  root = ends.first_where(end => not @cells[end].is_shared) else ends[0]
  links = if @cells[root].is_shared and ends.size > 2 {
    @grow_from_shared(graph, prices, ends, root)
  } else {
    @restart(root)
    @enqueue(root)
    @grow(graph, prices, ends, [])
  }

  for end in ends { @cells[end].is_own = false }
  Tree.grown(root, try links) else panic("each link adds a new node to the tree")
}

// Adds to the tree's links until they reach all of `ends`.
fn Search.grow(
  edit self,
  graph: Graph,
  prices: [F64],
  ends: [Int],
  take links: List<Link>,
) -> List<Link>? {
  for _ in 1..ends.size {
    terminal = try @find_next_terminal(graph, prices)
    for link in @path_to(terminal) {
      @add_to_tree(link.to)
      if not @cells[link.to].is_shared { @enqueue(link.to) }
      links.push(link)
    }
  }

  links
}

// A shared root gets only one link, so everything else has to be reached from that link's far end.
// This tries the exit that leads most cheaply to another terminal. If that leads to only some of
// them, then so does every exit that it reached, and the rest are tried in the same way.
fn Search.grow_from_shared(
  edit self,
  graph: Graph,
  prices: [F64],
  ends: [Int],
  root: Size,
) -> List<Link>? {
  var dead_ends = Set.of(ends)
  loop {
    @restart(root)
    @offer_neighbors(graph, prices, root, exit => not dead_ends.has(exit))
    first = @path_to(try @find_next_terminal(graph, prices))[0]

    @restart(root)
    @add_to_tree(first.to)
    @enqueue(first.to)
    if @grow(graph, prices, ends, [first]) is some(links) { return links }
    for node in @visited { dead_ends.add(node) }
  }
}

// Runs the search until it comes to a terminal that the tree lacks.
fn Search.find_next_terminal(edit self, graph: Graph, prices: [F64]) -> Size? {
  loop {
    node = (try @queue.pop(comes_first)).node
    if not replace(edit @cells[node].is_waiting, false) { continue }
    if @cells[node].is_own and not @is_in_tree(node) { return node }
    @offer_neighbors(graph, prices, node, _ => true)
  }
}

fn Search.offer_neighbors(
  edit self,
  graph: Graph,
  prices: [F64],
  from: Size,
  is_wanted: fn(Int) -> Bool,
) {
  so_far = @cells[from].cost
  edges = graph.network.out_edges(from)
  for at, to in graph.network.successors(from) {
    edit cell = @cells[to]
    if (cell.is_closed and not cell.is_own) or not is_wanted(to) { continue }

    // A net can't avoid its own terminals, so their prices would only make it search further.
    price = if cell.is_own { 0.0 } else { prices[to] }
    cost = so_far + F64(graph.edges[edges[at]].cost) + price
    if cost < cell.cost {
      if cell.cost == F64.infinity() { @visited.push(to) }
      cell.cost = cost
      cell.came_from = from
      @enqueue(to)
    }
  }
}

// Returns the links that lead from the tree to a node that the search has reached.
fn Search.path_to(self, end: Size) -> List<Link> {
  var path = List<Link>(), node = end
  while not @is_in_tree(node) {
    path.push(Link { from: @cells[node].came_from, to: node })
    node = @cells[node].came_from
  }

  path.reverse()
  path
}

// Forgets the last search, and starts a tree that has only its root.
fn Search.restart(edit self, root: Size) {
  for node in @visited { @cells[node].cost = F64.infinity() }
  @visited.clear()
  @queue.clear()
  @add_to_tree(root)
}

fn Search.add_to_tree(edit self, node: Size) {
  edit cell = @cells[node]
  if cell.cost == F64.infinity() { @visited.push(node) }
  cell.cost = 0.0
  cell.came_from = node
}

// Only for a node that this search has reached.
fn Search.is_in_tree(self, node: Size) -> Bool { @cells[node].came_from == node }

fn Search.enqueue(edit self, node: Size) {
  @cells[node].is_waiting = true
  @queue.push(Entry { priority: @cells[node].cost, node }, comes_first)
}
