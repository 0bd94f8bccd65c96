// Finds a cheap tree for one net, at the prices that it's given.
//
// The tree grows from one terminal, each time by the cheapest path to a terminal that it lacks. A
// single A* search finds all of those paths: the nodes that join the tree go back into the queue
// at no cost, and whatever they don't improve on is kept. If it spreads far without finding one, it
// stops to scout the ways into them.

import ./compass { Compass, max_targets }
import ./discounts { Discount }
import ./graphs { Graph }
import ./market { is_price, max_price }
import ./nets { Owners }
import ./trees { Link, Tree, can_grow, reaches }

part proofs/search, proofs/dead_ends

// What a search is asked to do.
internal spec data Job {
  graph: Graph,
  owners: Owners,
  prices: [F64],
  terminals: [Int],
  barred: [Int],
}

// The tree would do for the job.
internal spec fn Job.allows(self, tree: Tree) -> Bool {
  (every terminal in @terminals { tree.nodes.has(terminal) })
    and (every node in tree.nodes { @can_enter(node) })
    and @allows_links(tree.links)
}

internal spec fn Job.is_impossible(self) -> Bool {
  every tree: Tree { not @allows(tree) }
}

// The links follow edges. In a tree, only the first can lead out of a node that has no other link,
// so this also says that the tree ends at each shared terminal.
internal spec fn Job.allows_links(self, links: [Link]) -> Bool {
  every i, link in links {
    @graph.is_edge(link.from, link.to) and (i == 0 or not @is_shared(link.from))
  }
}

internal spec fn Job.can_enter(self, node: Int) -> Bool {
  0 <= node < @graph.nodes.size
    and node < @prices.size
    and (@terminals.has(node)
      or (not @is_closed(node) and not @barred.has(node) and @prices[node] != F64.infinity()))
}

internal spec fn Job.is_closed(self, node: Int) -> Bool {
  0 <= node < @graph.nodes.size and (@graph.nodes[node].capacity == 0 or @owners.has(node))
}

internal spec fn Job.is_shared(self, node: Int) -> Bool { @owners.get(node) is some(:several) }

internal spec fn Job.is_well_formed(self) -> Bool {
  @prices.size == @graph.nodes.size
    and (every price in @prices { is_price(price) })
    and @graph.has_nodes(@terminals)
    and @graph.has_nodes(@barred)
}

type Cell {
  // The cheapest way here from the tree so far. A node of the tree comes from itself.
  cost: F64 = F64.infinity(),
  came_from: Size = 0,
  // Whether the node's neighbors have yet to be offered that cost.
  is_waiting: Bool = false,
  // Whether it's a terminal of the net that's being routed, which may enter it even if it's closed.
  is_own: Bool = false,
  // Whether it's closed to all nets or barred to that one. One flag keeps the inner loop short.
  is_closed: Bool,
  is_closed_to_all: Bool,
  is_shared: Bool = false,
  // Tells apart the nodes along a path whose steps are free, to show that it has no cycle.
  depth: ProofOnly<Depth> = proof_only(Depth { steps: 0 }),
}

// How many nodes a search visits for each terminal that it lacks before it first scouts, and how
// many nodes and edges each scout may look at. That covers three edges around a pad on two layers.
const first_budget = 256

// Until a search has visited this many nodes, larger budgets would cost more than they save.
const short_search = 2048

type Entry { priority: F64, node: Size }

fn comes_first(a: Entry, b: Entry) -> Bool { a.priority < b.priority }

// This is kept from one net to the next, so that a search costs only as much as it visits.
internal type Search {
  cells: List<Cell>,
  compass: Compass,
  queue: Heap<Entry> = Heap(),
  visited: List<Size> = [],
  // The search scouts once it has visited more nodes than this.
  patience: Int = 0,
  // This is taken off each cost in the queue, or a large one would round the estimates' ties away.
  base: F64 = 0.0,
  internal readonly job: ProofOnly<Job>,
  // The tree's first node, and the node that it spreads from. Those differ if the root is shared.
  root: ProofOnly<Int> = proof_only(0),
  start: ProofOnly<Int> = proof_only(0),
}
  claim fits_job(@cells, @job)
  claim is_tidy(@cells, @visited)
  claim @compass.size() == @cells.size
  claim every entry in @queue.items() { entry.node < @cells.size }

// The search was made for this graph and these owners, and is between nets.
internal spec fn Search.is_ready(self, graph: Graph, owners: Owners) -> Bool {
  identical(@job.graph, graph)
    and identical(@job.owners, owners)
    and every cell in @cells { not cell.is_own and cell.is_closed == cell.is_closed_to_all }
}

internal fn Search.new(graph: Graph, owners: Owners) -> Search {
  proved require graph.has_nodes(owners.keys())
  claim result.is_ready(graph, owners)
  claim never panics

  var cells = graph.nodes.map(node => {
    Cell { is_closed: node.capacity == 0, is_closed_to_all: node.capacity == 0 }
  })

  for terminal, owner in owners {
    invariant cells.size == graph.nodes.size and every node, cell in cells {
      is_done = owners.has(node) and not _rest.has(node)
      identical(cell, Cell {
        is_closed: graph.nodes[node].capacity == 0 or is_done,
        is_closed_to_all: graph.nodes[node].capacity == 0 or is_done,
        is_shared: is_done and owners.get(node) is some(:several),
      })
    }

    cells[terminal].is_closed = true
    cells[terminal].is_closed_to_all = true
    cells[terminal].is_shared = owner is :several
  }

  spec job = Job { graph, owners, prices: [], terminals: [], barred: [] }
  Search { cells, compass: Compass(graph), job: proof_only(job) }
}

// Returns a tree that joins the terminals, or none if there's no way to. Entering any other node
// costs its price, on top of the edge's cost, less the discount. An obstacle, another net's
// terminal, and a node that's barred or has an infinite price are never entered. The tree grows
// from the first terminal, or if it has to branch, from the first that isn't shared.
internal fn Search.join(
  edit self,
  graph: Graph,
  prices: [F64],
  terminals: [Int],
  take discount: Discount = Discount(none),
  barred: [Int] = [],
) -> Tree? {
  spec job = Job { graph, owners: old @job.owners, prices, terminals, barred }
  proved require @is_ready(graph, @job.owners),
    Job { ..@job, prices, terminals, barred }.is_well_formed()
  claim @is_ready(graph, job.owners)
  claim if result is some(tree) { job.allows(tree) } else { job.is_impossible() }
  claim never panics
  claim terminates

  ends = Set.of(terminals).keys()
  if ends.is_empty() { return Tree.empty() }

  @job = proof_only(job)
  @compass.start_net(graph, ends, discount)
  @set_own(ends, true)
  @set_barred(barred, true)
  prove @is_on(graph, prices, ends) and graph.has_nodes(ends)
  has_branches = ends.size > 2
  root = ends.first_where(end => not (has_branches and @cells[end].is_shared)) else ends[0]
  links = if has_branches and @cells[root].is_shared {
    @grow_from_shared(graph, prices, ends, root)
  } else {
    @restart(graph, root)
    @start = proof_only(root)
    @enqueue(graph, root)
    proof only_root_is_held(self, ends)
    @grow(graph, prices, ends, [])
  }

  @set_own(ends, false)
  @set_barred(barred, false)
  Tree.grown(root, try links) else panic("each link adds a new node to the tree")
}

fn Search.set_own(edit self, ends: [Int], is_own: Bool) {
  proved require every end in ends { 0 <= end < @cells.size }
  claim @has_set_own(old @cells, ends, is_own)
  claim never panics

  for end in ends { @cells[end].is_own = is_own }
}

fn Search.set_barred(edit self, nodes: [Int], is_barred: Bool) {
  proved require every node in nodes { 0 <= node < @cells.size }
  claim @has_set_barred(old @cells, nodes, is_barred)
  claim never panics

  for node in nodes {
    @cells[node].is_closed = is_barred or @cells[node].is_closed_to_all
  }
}

// Adds to the tree's links until they reach all of `ends`.
fn Search.grow(
  edit self,
  graph: Graph,
  prices: [F64],
  ends: [Int],
  take links: List<Link>,
) -> List<Link>? {
  proved require @is_on(graph, prices, ends),
    @is_sound(),
    @is_thorough(),
    @has_tree(links),
    @count_missing(ends) == ends.size - 1
  proved require if @job.is_shared(@start) { ends.size <= 2 and links.is_empty() }
  claim @is_on(graph, prices, ends) and @is_sound()
  claim if result is some(all) {
    is_answer(@job, @root, all)
  } else {
    @has_only_dead_ends() and @has_reached(@start)
  }

  claim never panics
  claim terminates

  for missing in reverse 1..ends.size {
    invariant @is_on(graph, prices, ends) and @is_sound() and @is_thorough() and @has_tree(links)
    invariant @count_missing(ends) == missing - 1

    // A tree that starts at a shared terminal has only one path to find.
    invariant if @job.is_shared(@start) { missing == 1 or links.is_empty() }

    spec before = self
    if missing == ends.size - 1 or missing <= max_targets { @aim(graph, ends) }
    @patience = max(@patience, @visited.size + first_budget * missing)
    terminal = try @find_next_terminal(graph, prices, ends)
    @add_path(graph, terminal, edit links)
    proof count_differs_at(
      ends,
      ends.find(terminal) else 0,
      end => not before.holds(end),
      end => not @holds(end),
    )
  }

  links
}

// Adds the path to a terminal that the search has just come to.
fn Search.add_path(edit self, graph: Graph, terminal: Size, edit links: List<Link>) {
  proved require identical(@job.graph, graph), @is_sound(), @has_tree(links), @has_found(terminal)
  proved require @is_thorough_but(terminal), if @job.is_shared(@start) { links.is_empty() }
  claim @is_sound() and @is_thorough() and @has_tree(links)
  claim every end in @job.terminals { @holds(end) == (end == terminal or (old self).holds(end)) }
  claim never panics

  path = @path_to(terminal)
  for at, link in path {
    invariant @is_sound() and @has_tree(links) and links == old links + path[..at]
    invariant every node in 0..@cells.size { @has_reached(node) == (old self).has_reached(node) }
    invariant every node in 0..@cells.size {
      @holds(node) == ((old self).holds(node) or any i in 0..at { path[i].to == node })
    }

    invariant if at == path.size {
      @is_thorough()
    } else {
      @is_thorough_but(terminal) and not @cells[terminal].is_waiting
    }

    @add_to_tree(link.to)
    if not @cells[link.to].is_shared { @enqueue(graph, link.to) }
    links.push(link)
  }
}

// A shared root gets only one link, so everything else has to be reached from that link's far end.
// This tries the exit that leads most cheaply to another terminal. If that leads to only some of
// them, then so does every exit that it reached, and the rest are tried in the same way.
fn Search.grow_from_shared(
  edit self,
  graph: Graph,
  prices: [F64],
  ends: [Int],
  root: Size,
) -> List<Link>? {
  proved require @is_on(graph, prices, ends), @job.is_all_shared(ends), ends.has(root)
  claim @is_on(graph, prices, ends)
  claim if result is some(links) { is_answer(@job, root, links) } else { @job.is_impossible() }
  claim never panics
  claim terminates

  var dead_ends = Set.of(ends)
  loop {
    invariant @is_on(graph, prices, ends) and @job.rules_out(dead_ends)
    decreases graph.nodes.size - dead_ends.size

    proof pigeonhole_in_range(dead_ends.keys(), node => node, 0, graph.nodes.size)
    exit = try @find_exit(graph, prices, ends, root, dead_ends)
    if @grow_through(graph, prices, ends, Link { from: root, to: exit }) is some(links) {
      return links
    }

    @add_visited(edit dead_ends)
  }
}

// Returns the neighbor of a shared root that leads most cheaply to another terminal.
fn Search.find_exit(
  edit self,
  graph: Graph,
  prices: [F64],
  ends: [Int],
  root: Size,
  dead_ends: Set<Int>,
) -> Int? {
  proved require @is_on(graph, prices, ends),
    @job.is_all_shared(ends),
    ends.has(root),
    @job.rules_out(dead_ends)
  claim @is_on(graph, prices, ends)
  claim if result is some(exit) {
    @job.is_exit(root, exit) and not dead_ends.has(exit)
  } else {
    @job.is_impossible()
  }

  claim never panics
  claim terminates

  @restart(graph, root)
  @offer_neighbors(graph, prices, root, @is_repair(), exit => not dead_ends.has(exit))
  @aim(graph, ends)
  @patience = first_budget * ends.size
  prove @job.terminals.has(ends[0]) and @job.terminals.has(ends[1])
  terminal = @find_next_terminal(graph, prices, ends) else {
    proof no_exit(@job, ends, root)
    return none
  }

  @path_to(terminal)[0].to
}

// Grows a tree from the far end of a shared root's only link.
fn Search.grow_through(
  edit self,
  graph: Graph,
  prices: [F64],
  ends: [Int],
  first: Link,
) -> List<Link>? {
  proved require @is_on(graph, prices, ends),
    @job.is_all_shared(ends),
    ends.has(first.from),
    @job.is_exit(first.from, first.to)
  claim @is_on(graph, prices, ends) and @is_sound() and @start == first.to
  claim if result is some(links) {
    is_answer(@job, first.from, links)
  } else {
    @has_only_dead_ends() and @has_reached(first.to)
  }

  claim never panics
  claim terminates

  @restart(graph, first.from)
  @start = proof_only(first.to)
  @add_to_tree(first.to)
  @enqueue(graph, first.to)
  proof only_root_is_held(self, ends)
  @grow(graph, prices, ends, [first])
}

fn Search.add_visited(self, edit dead_ends: Set<Int>) {
  proved require @is_sound(), @has_only_dead_ends(), @job.rules_out(dead_ends)
  claim @job.rules_out(dead_ends)
  claim if @has_reached(@start) and not (old dead_ends).has(@start) {
    dead_ends.size > old dead_ends.size
  }

  claim never panics

  for at, node in @visited {
    invariant dead_ends.size > old dead_ends.size
      or (identical(dead_ends, old dead_ends) and every i in 0..at { dead_ends.has(@visited[i]) })

    dead_ends.add(node)
  }
}

// Heads for the terminals that the tree lacks, which changes the order of the queue.
fn Search.aim(edit self, graph: Graph, ends: [Int]) {
  proved require identical(@job.graph, graph), graph.has_nodes(ends)
  claim if (old self).is_queued() { @is_queued() }
  claim @queue.size <= old @queue.size
  claim never panics

  targets = ends.filter(end => not @is_in_tree(end))
  @compass.aim(graph, targets)
  var entries = replace(edit @queue, Heap()).into_list()
  entries.retain(entry => @cells[entry.node].is_waiting)
  least = entries.map(entry => @cells[entry.node].cost).min()
  @base = if targets.size <= max_targets { least else 0.0 } else { 0.0 }
  for edit entry in entries { entry.priority = @priority(graph, entry.node) }
  @queue = Heap.of(entries, comes_first)
}

// Finds out what it costs to get into the terminals that the tree lacks, and heads for them again.
// Later scouts go further, in step with the search, so dear nodes hold it up only for a few times
// as long as it takes to look through them, and a search with none in its way loses little.
fn Search.scout(edit self, graph: Graph, prices: [F64], ends: [Int]) {
  proved require @is_on(graph, prices, ends)
  claim if (old self).is_queued() { @is_queued() }
  claim @queue.size <= old @queue.size
  claim never panics
  claim terminates

  targets = ends.filter(end => not @is_in_tree(end))
  budget = max(first_budget, 2 * (@visited.size - short_search) / max(targets.size, 1))
  for target in targets {
    @compass.scout(graph, target, budget, node => price_to_pass(@cells[node], prices[node]))
  }

  @patience = 4 * @visited.size
  @aim(graph, ends)
}

// A net may go on from a terminal of its own once it has joined that, unless it's shared.
fn price_to_pass(cell: Cell, price: F64) -> F64 {
  if cell.is_own and not cell.is_shared { return 0.0 }
  if cell.is_closed { F64.infinity() } else { price }
}

// Runs the search until it comes to a terminal that the tree lacks.
fn Search.find_next_terminal(edit self, graph: Graph, prices: [F64], ends: [Int]) -> Size? {
  proved require @is_on(graph, prices, ends), @is_sound(), @is_thorough()
  proved require any terminal in @job.terminals { not @holds(terminal) }
  claim @is_sound() and @extends(old self)
  claim if result is some(terminal) {
    @has_found(terminal) and @is_thorough_but(terminal)
  } else {
    @has_only_dead_ends()
  }

  claim never panics
  claim terminates

  loop {
    invariant @is_sound() and @is_thorough() and @extends(old self)
    decreases (total_rank(@cells), @queue.size)

    if @visited.size > @patience { @scout(graph, prices, ends) }
    proof if @queue.size == 0 { is_exhausted(self) }
    node = (try @queue.pop(comes_first)).node
    if not replace(edit @cells[node].is_waiting, false) { continue }
    if @cells[node].is_own and not @is_in_tree(node) { return node }

    // Each call gets its own copy of the loop, so a net with no earlier route isn't slowed down.
    if @is_repair() {
      @offer_neighbors(graph, prices, node, true, _ => true)
    } else {
      @offer_neighbors(graph, prices, node, false, _ => true)
    }
  }
}

inline fn Search.offer_neighbors(
  edit self,
  graph: Graph,
  prices: [F64],
  from: Size,
  is_repair: Bool,
  is_wanted: fn(Int) -> Bool,
) {
  proved require @works_with(graph, prices), @is_sound(), @can_lead_on(from)
  claim @is_sound() and @has_offered(old self, from, is_wanted)
  claim if (old self).is_queued() { @is_queued() }
  claim @has_paid_for_queue(old self)
  claim every to: Int {
    if graph.is_edge(from, to) and @job.can_enter(to) and is_wanted(to) { @has_reached(to) }
  }

  claim never panics

  proof graph.lists_neighbors(from)
  so_far = @cells[from].cost

  // If rounding made steps free after a very dear node, the search would wander over the graph.
  least_step = min(so_far * F64.epsilon(), max_price)
  edges = graph.network.out_edges(from)
  for at, to in graph.network.successors(from) {
    invariant @is_sound() and @has_offered(old self, from, is_wanted)
    invariant if (old self).is_queued() { @is_queued() }
    invariant @has_paid_for_queue(old self)
    invariant every i in 0..at {
      done = graph.network.successors(from)[i]
      if @job.can_enter(done) and is_wanted(done) { @has_reached(done) }
    }

    cell = @cells[to]
    if (cell.is_closed and not cell.is_own) or not is_wanted(to) { continue }

    // A net can't avoid its own terminals, so any price would only make it search further.
    var price = if cell.is_own { 0.0 } else { prices[to] }, step = graph.search_costs[edges[at]]
    if is_repair {
      price = @compass.discount.node_price(graph, to, price)
      step = @compass.discount.search_cost(graph, from, to, edges[at])
    }

    step = max(step, least_step)
    cost = so_far + step + price
    proof step_costs(so_far, step, price)

    // So the first way to an open node is always taken.
    prove @job.can_enter(to) == (cost < F64.infinity()) and cell.cost <= F64.infinity()
    if cost < cell.cost { @improve(graph, from, to, cost) }
    prove if @job.can_enter(to) { @has_reached(to) }
  }
}

// Takes a cheaper way to a node.
inline fn Search.improve(edit self, graph: Graph, from: Size, to: Size, cost: F64) {
  proved require identical(@job.graph, graph), @is_sound(), @can_lead_on(from), @job.can_enter(to)
  proved require graph.is_edge(from, to),
    @cells[from].cost <= cost < @cells[to].cost,
    cost <= max_cost
  claim @is_sound() and if (old self).is_queued() { @is_queued() }
  claim total_rank(@cells) < total_rank(old @cells)
  claim @has_changed_only(old @cells, to)
    and @cells[to].cost == cost
    and @cells[to].came_from == from
    and @cells[to].is_waiting
  claim never panics

  spec depth = Depth { steps: @cells[from].depth.steps + 1 }
  edit cell = @cells[to]
  if cell.cost == F64.infinity() { @visited.push(to) }
  cell.cost = cost
  cell.came_from = from
  cell.depth = proof_only(depth)
  @enqueue(graph, to)
}

// Returns the links that lead from the tree to a node that the search has reached.
fn Search.path_to(self, end: Size) -> List<Link> {
  proved require @is_sound(), @has_reached(end), not @holds(end)
  claim @is_path(result, end)
  claim never panics
  claim terminates

  var path = List<Link>(), node = end
  while not @is_in_tree(node) {
    invariant @has_reached(node) and @is_way_back(path, end, node)
    decreases (rank(@cells[node].cost), @cells[node].depth.steps)

    path.push(Link { from: @cells[node].came_from, to: node })
    node = @cells[node].came_from
  }

  path.reverse()
  path
}

// Forgets the last search, and starts a tree that has only its root.
fn Search.restart(edit self, graph: Graph, root: Size) {
  proved require identical(@job.graph, graph), @knows_terminals(), @job.terminals.has(root)
  claim @is_sound() and @root == root and @start == -1
  claim every node in 0..@cells.size {
    @has_reached(node) == (node == root) and not @cells[node].is_waiting
  }

  claim @holds(root)
  claim never panics

  for at, node in @visited {
    invariant @cells.size == old @cells.size and every other, cell in @cells {
      was = (old @cells)[other]
      is_done = any i in 0..at { @visited[i] == other }
      identical(
        cell,
        if is_done { Cell { ..was, cost: F64.infinity(), is_waiting: false } } else { was },
      )
    }

    @cells[node].cost = F64.infinity()
    @cells[node].is_waiting = false
  }

  (@root, @start) = (proof_only(root), proof_only(-1))
  @visited.clear()
  @queue.clear()
  @compass.reset()
  (@patience, @base) = (0, 0.0)
  @add_to_tree(root)
}

fn Search.add_to_tree(edit self, node: Size) {
  proved require @is_sound(), @job.can_enter(node), not (@is_leaf(node) and @cells[node].is_waiting)
  claim @is_sound()
  claim identical(@cells, (old @cells).with_item_at(node, Cell {
    ..old @cells[node],
    cost: 0.0,
    came_from: node,
  }))

  claim never panics

  edit cell = @cells[node]
  if cell.cost == F64.infinity() { @visited.push(node) }
  cell.cost = 0.0
  cell.came_from = node
}

fn Search.is_repair(self) -> Bool { not @compass.discount.is_empty() }

fn Search.is_in_tree(self, node: Size) -> Bool {
  @cells[node].cost == 0.0 and @cells[node].came_from == node
}

inline fn Search.priority(self, graph: Graph, node: Size) -> F64 {
  cell = @cells[node]
  is_target = cell.is_own and not @is_in_tree(node)
  rest = if is_target { -@compass.refund(node) } else { @compass.estimate(graph, node) }
  (cell.cost - @base) + rest
}

fn Search.enqueue(edit self, graph: Graph, node: Size) {
  proved require identical(@job.graph, graph), @has_reached(node)
  claim identical(@cells, (old @cells).with_item_at(node, Cell {
    ..old @cells[node],
    is_waiting: true,
  }))

  claim @is_in_queue(node) and every other in 0..@cells.size {
    if (old self).is_in_queue(other) { @is_in_queue(other) }
  }

  claim never panics

  @cells[node].is_waiting = true
  @queue.push(Entry { priority: @priority(graph, node), node }, comes_first)
}
