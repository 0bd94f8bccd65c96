// Finds a cheap tree for one net, at the current prices.
//
// The tree grows from one terminal, each time by the cheapest path to a terminal that it lacks. A
// single A* search finds all of those paths: the nodes that join the tree go back into the queue
// at no cost, and whatever they don't improve on is kept.

import ./compass { Compass, max_targets }
import ./graphs { Graph }
import ./nets { Owners }
import ./trees { Link, Tree }

type Cell {
  // The cheapest way here from the tree so far. A node of the tree comes from itself.
  cost: F64 = F64.infinity(),
  came_from: Size = 0,
  // Whether the node's neighbors have yet to be offered that cost.
  is_waiting: Bool = false,
  // Whether it's a terminal of the net that's being routed, which may enter it even if it's closed.
  is_own: Bool = false,
  is_closed: Bool,
  is_shared: Bool = false,
}

type Entry { priority: F64, node: Size }

fn comes_first(a: Entry, b: Entry) -> Bool { a.priority < b.priority }

// This is kept from one net to the next, so that a search costs only as much as it visits.
internal type Search {
  cells: List<Cell>,
  compass: Compass,
  queue: Heap<Entry> = Heap(),
  visited: List<Size> = [],
}

internal fn Search.new(graph: Graph, owners: Owners) -> Search {
  var cells = graph.nodes.map(node => Cell { is_closed: node.capacity == 0 })
  for terminal, owner in owners {
    cells[terminal].is_closed = true
    cells[terminal].is_shared = owner is :several
  }

  Search { cells, compass: Compass(graph) }
}

// Returns a tree that joins the terminals, or none if there's no way to. Entering a node costs its
// price, on top of the edge's cost. A node whose price is infinite is never entered. The tree grows
// from the first terminal, or if that's shared, from the first that it can branch at.
internal fn Search.join(edit self, graph: Graph, prices: [F64], terminals: [Int]) -> Tree? {
  ends = Set.of(terminals).keys()
  if ends.is_empty() { return Tree.empty() }

  for end in ends { @cells[end].is_own = true }
  has_branches = ends.size > 2
  root = ends.first_where(end => not (has_branches and @cells[end].is_shared)) else ends[0]
  links = if has_branches and @cells[root].is_shared {
    @grow_from_shared(graph, prices, ends, root)
  } else {
    @restart(graph, root)
    @enqueue(graph, root)
    @grow(graph, prices, ends, [])
  }

  for end in ends { @cells[end].is_own = false }
  Tree.grown(root, try links) else panic("each link adds a new node to the tree")
}

// Adds to the tree's links until they reach all of `ends`.
fn Search.grow(
  edit self,
  graph: Graph,
  prices: [F64],
  ends: [Int],
  take links: List<Link>,
) -> List<Link>? {
  for missing in reverse 1..ends.size {
    if missing <= max_targets { @aim(graph, ends) }
    terminal = try @find_next_terminal(graph, prices)
    for link in @path_to(terminal) {
      @add_to_tree(link.to)
      if not @cells[link.to].is_shared { @enqueue(graph, link.to) }
      links.push(link)
    }
  }

  links
}

// A shared root gets only one link, so everything else has to be reached from that link's far end.
// This tries the exit that leads most cheaply to another terminal. If that leads to only some of
// them, then so does every exit that it reached, and the rest are tried in the same way.
fn Search.grow_from_shared(
  edit self,
  graph: Graph,
  prices: [F64],
  ends: [Int],
  root: Size,
) -> List<Link>? {
  var dead_ends = Set.of(ends)
  loop {
    @restart(graph, root)
    @offer_neighbors(graph, prices, root, exit => not dead_ends.has(exit))
    if ends.size - 1 <= max_targets { @aim(graph, ends) }
    first = @path_to(try @find_next_terminal(graph, prices))[0]

    @restart(graph, root)
    @add_to_tree(first.to)
    @enqueue(graph, first.to)
    if @grow(graph, prices, ends, [first]) is some(links) { return links }
    for node in @visited { dead_ends.add(node) }
  }
}

// Heads for the terminals that the tree lacks, which changes the order of the queue.
fn Search.aim(edit self, graph: Graph, ends: [Int]) {
  @compass.aim(graph, ends.filter(end => not @is_in_tree(end)))
  var entries = replace(edit @queue, Heap()).into_list()
  entries.retain(entry => @cells[entry.node].is_waiting)
  for edit entry in entries { entry.priority = @priority(graph, entry.node) }
  @queue = Heap.of(entries, comes_first)
}

// Runs the search until it comes to a terminal that the tree lacks.
fn Search.find_next_terminal(edit self, graph: Graph, prices: [F64]) -> Size? {
  loop {
    node = (try @queue.pop(comes_first)).node
    if not replace(edit @cells[node].is_waiting, false) { continue }
    if @cells[node].is_own and not @is_in_tree(node) { return node }
    @offer_neighbors(graph, prices, node, _ => true)
  }
}

fn Search.offer_neighbors(
  edit self,
  graph: Graph,
  prices: [F64],
  from: Size,
  is_wanted: fn(Int) -> Bool,
) {
  so_far = @cells[from].cost
  edges = graph.network.out_edges(from)
  for at, to in graph.network.successors(from) {
    edit cell = @cells[to]
    if (cell.is_closed and not cell.is_own) or not is_wanted(to) { continue }

    // A net can't avoid its own terminals, so a surcharge would only make it search further.
    price = if cell.is_own { F64(graph.nodes[to].cost) } else { prices[to] }
    cost = so_far + F64(graph.edges[edges[at]].cost) + price
    if cost < cell.cost {
      if cell.cost == F64.infinity() { @visited.push(to) }
      cell.cost = cost
      cell.came_from = from
      @enqueue(graph, to)
    }
  }
}

// Returns the links that lead from the tree to a node that the search has reached.
fn Search.path_to(self, end: Size) -> List<Link> {
  var path = List<Link>(), node = end
  while not @is_in_tree(node) {
    path.push(Link { from: @cells[node].came_from, to: node })
    node = @cells[node].came_from
  }

  path.reverse()
  path
}

// Forgets the last search, and starts a tree that has only its root.
fn Search.restart(edit self, graph: Graph, root: Size) {
  for node in @visited { @cells[node].cost = F64.infinity() }
  @visited.clear()
  @queue.clear()
  @compass.aim(graph, [])
  @add_to_tree(root)
}

fn Search.add_to_tree(edit self, node: Size) {
  edit cell = @cells[node]
  if cell.cost == F64.infinity() { @visited.push(node) }
  cell.cost = 0.0
  cell.came_from = node
}

fn Search.is_in_tree(self, node: Size) -> Bool {
  @cells[node].cost == 0.0 and @cells[node].came_from == node
}

fn Search.priority(self, graph: Graph, node: Size) -> F64 {
  @cells[node].cost + @compass.estimate(graph.nodes[node])
}

fn Search.enqueue(edit self, graph: Graph, node: Size) {
  @cells[node].is_waiting = true
  @queue.push(Entry { priority: @priority(graph, node), node }, comes_first)
}
