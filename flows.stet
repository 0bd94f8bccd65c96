// Finds the cheapest paths that fit together, where it doesn't matter which start is joined to
// which goal. Each new path may push the earlier ones aside, by following them backward.

import graph { Network }

// A one-way step between two different points, which `room` paths may take.
internal data Arc { from: Size, to: Size, room: F64, cost: F64, load: F64 = 0.0 }

internal type Flow {
  arcs: List<Arc>,
  // Lists each arc at both of its ends.
  network: Network,
  // Going backward refunds an arc's cost. These offset that, so that no step's cost is negative.
  potentials: List<F64>,
}
  claim @network.graph.node_count == @potentials.size and @network.edge_count == @arcs.size

type Visit { cost: F64, point: Size, from: Size, arc: Size }

fn comes_first(a: Visit, b: Visit) -> Bool { a.cost < b.cost }

internal spec fn Flow.size(self) -> Int { @potentials.size }

spec fn Flow.has_visit(self, visit: Visit) -> Bool {
  visit.point < @size() and visit.arc < @arcs.size
}

// Returns none if an arc ends at a point that isn't there, or there are too many to index.
internal fn Flow.of(size: Size, take arcs: List<Arc>) -> Flow? {
  claim if result is some(flow) { flow.size() == size }
  claim never panics

  network = try Network.undirected(size, arcs.map(arc => (arc.from, arc.to)))
  Flow { arcs, network, potentials: List.filled(size, 0.0) }
}

// Adds a path, or returns false if there's no room for one.
internal fn Flow.send(edit self, start: Size, goal: Size) -> Bool {
  proved require start < @size()
  claim @size() == (old self).size()
  claim never panics
  claim terminates

  visits = @explore(start, goal) else return false
  total = visits.last()?.cost else 0.0
  var point = goal
  for _, visit in reverse visits {
    @potentials[visit.point] += visit.cost - total
    if visit.point != point { continue }
    edit arc = @arcs[visit.arc]
    arc.load += if arc.to == point { 1.0 } else { -1.0 }
    point = visit.from
  }

  @potentials[start] -= total
  true
}

// Returns the cheapest way into each point that's nearer than the goal, and last into the goal.
fn Flow.explore(self, start: Size, goal: Size) -> List<Visit>? {
  proved require start < @size()
  claim if result is some(visits) {
    every visit in visits { @has_visit(visit) }
  }

  claim never panics
  claim terminates

  var is_done = List.filled(@potentials.size, false)
  var visits = List<Visit>(), queue = Heap<Visit>()
  var (from, so_far) = (start, 0.0)
  while from != goal {
    invariant is_done.size == @size() and from < @size() and not is_done[from]
    invariant every visit in queue.items() { @has_visit(visit) }
    invariant every visit in visits { @has_visit(visit) }
    decreases is_done.count(done => not done)

    is_done[from] = true
    indexes = @network.out_edges(from)
    for at, point in @network.successors(from) {
      arc = @arcs[indexes[at]]
      is_forward = arc.from == from
      if is_done[point] or arc.load == (if is_forward { arc.room } else { 0.0 }) { continue }
      step =
        (if is_forward { arc.cost } else { -arc.cost }) + @potentials[from] - @potentials[point]
      queue.push(Visit { cost: so_far + step, point, from, arc: indexes[at] }, comes_first)
    }

    var next = try queue.pop(comes_first)
    while is_done[next.point] { next = try queue.pop(comes_first) }
    visits.push(next)
    (from, so_far) = (next.point, next.cost)
  }

  visits
}

// Removes a path that was sent from `start`, and returns its other points. It ends at one of the
// goals, but perhaps not the one that it was sent to.
internal fn Flow.take_path(edit self, start: Size) -> List<Size> {
  proved require start < @size()
  claim @size() == (old self).size() and every point in result { point < @size() }
  claim never panics
  claim terminates

  var path = List<Size>(), from = start
  for _ in 0..@arcs.size {
    indexes = @network.out_edges(from)
    at = indexes.find_where(index => @arcs[index].from == from and @arcs[index].load > 0.0)
      else break
    @arcs[indexes[at]].load -= 1.0
    from = @network.successors(from)[at]
    path.push(from)
  }

  path
}
