// Estimates how much it costs to get from a node to the nearest of a few targets, from where the
// nodes lie and what it costs to get into each target. However odd the positions are, the estimate
// is never more than the true cost, apart from `tie_break`, so it speeds a search up without making
// its paths dearer.
//
// A target's toll is the least that any way in from afar costs, beyond the rate for its length. A
// search that didn't expect it would look at everything cheaper first. The toll of the last step is
// always known, and is added to the estimate. Scouting a target finds the toll of the nodes around
// it too, and from then on that's refunded: the target counts as that much nearer. A net pays all
// of its tolls in the end, and this way its search needn't change course as each one is paid.
//
// A net's earlier route carries it any distance for nothing. So no node counts as further from a
// target than that route is.

import ./discounts { Discount }
import ./graphs { Graph, Node }

// Each estimate looks at every target, so with more than this many it ignores where they lie.
internal const max_targets = 8

// On a grid, whole areas of nodes tie. Stretching the estimate by a part in a billion settles those
// ties in favor of the node that's nearest to its target, and the rest are never visited.
const tie_break = 1.000000001

type Point { x: F64, y: F64, z: F64 }

fn point_of(node: Node) -> Point { Point { x: F64(node.x), y: F64(node.y), z: F64(node.z) } }

fn distance(a: Point, b: Point) -> F64 { (a.x - b.x).abs() + (a.y - b.y).abs() + (a.z - b.z).abs() }

fn distance_to(graph: Graph, node: Size, point: Point) -> F64 {
  distance(point_of(graph.nodes[node]), point)
}

type Target { point: Point, horizon: F64, toll: F64 }

inline fn Target.distance_from(self, graph: Graph, node: Size) -> F64 {
  length = distance_to(graph, node, @point)
  if length < @horizon { length } else { @horizon }
}

internal type Compass {
  // The least that any step costs for each unit of distance that it covers.
  rate: F64,
  targets: List<Target> = [],
  internal readonly discount: Discount = Discount(none),
  // How far each terminal is from the earlier route. One that isn't listed counts as on it.
  horizons: Map<Int, F64> = Map(),
  // No estimate is higher. They're all this unless the targets are listed.
  ceiling: F64 = 0.0,
  // The toll of a last step is worked out once, since many nets may end at one hub.
  tolls: Map<Int, F64> = Map(),
  // What scouts have found since the last reset: refunds for some targets, and estimates for the
  // `scouted` nodes around them. Any other node's is infinite.
  refunds: Map<Int, F64> = Map(),
  near_estimates: List<F64>,
  scouted: List<Size> = [],
  // Each node's cost to the target that's being scouted. They're all infinite between scouts.
  costs: List<F64>,
}
  claim @costs.size == @near_estimates.size and every node in @scouted { node < @costs.size }

internal spec fn Compass.size(self) -> Int { @costs.size }

internal fn Compass.new(graph: Graph) -> Compass {
  claim result.size() == graph.nodes.size

  var rate = F64.infinity()
  for edge in graph.edges {
    (from, to) = (graph.nodes[edge.from], graph.nodes[edge.to])
    length = distance(point_of(from), point_of(to))
    if length > 0.0 {
      rate = min(rate, (edge.search_cost() + F64(min(from.cost, to.cost))) / length)
    }
  }

  Compass {
    rate: if rate.is_finite() { rate * tie_break } else { 0.0 },
    near_estimates: List.filled(graph.nodes.size, F64.infinity()),
    costs: List.filled(graph.nodes.size, F64.infinity()),
  }
}

// Returns the least that a step into the terminal costs, beyond the rate for its length. It can be
// negative, since a search doesn't pay for the terminal itself.
fn toll_of(graph: Graph, rate: F64, terminal: Int) -> F64 {
  var toll = F64.infinity()
  edges = graph.network.out_edges(terminal)
  for at, from in graph.network.successors(terminal) {
    if from == terminal or graph.nodes[from].capacity == 0 { continue }
    length = distance(point_of(graph.nodes[from]), point_of(graph.nodes[terminal]))
    toll = min(toll, graph.edges[edges[at]].search_cost() - rate * length)
  }

  if toll.is_finite() { toll } else { 0.0 }
}

// Gets ready for a net's searches.
internal fn Compass.start_net(edit self, graph: Graph, terminals: [Int], take discount: Discount) {
  proved require graph.has_nodes(terminals)
  claim @size() == (old self).size()
  claim never panics

  @discount = discount
  if @discount.is_empty() { return }
  @horizons = Map()
  strays = terminals.filter(terminal => not @discount.has_node(terminal))
  if strays.size > max_targets + 1 { return }
  route = @discount.nodes().filter(node => graph.has_node(node))
  for terminal in strays {
    point = point_of(graph.nodes[terminal])
    @horizons[terminal] =
      route.map(node => distance_to(graph, node, point)).min() else F64.infinity()
  }
}

fn Compass.target_at(self, graph: Graph, terminal: Int, toll: F64) -> Target {
  horizon = if @discount.is_empty() { F64.infinity() } else { @horizons.get(terminal) else 0.0 }
  Target { point: point_of(graph.nodes[terminal]), horizon, toll }
}

// Forgets the targets, and what scouts found at the last search's prices.
internal fn Compass.reset(edit self) {
  claim @size() == (old self).size()
  claim never panics

  for node in @scouted { @near_estimates[node] = F64.infinity() }
  @scouted.clear()
  @targets.clear()
  @ceiling = 0.0
  if not @refunds.is_empty() { @refunds = Map() }
}

internal fn Compass.aim(edit self, graph: Graph, terminals: [Int]) {
  claim @size() == (old self).size()

  @targets.clear()
  for terminal in terminals {
    toll = if @refunds.has(terminal) { 0.0 } else { @step_toll(graph, terminal) }
    @targets.push(@target_at(graph, terminal, toll))
  }

  if not 0 < @targets.size <= max_targets or @rate == 0.0 {
    @ceiling = @targets.min_by(target => target.toll)?.toll else 0.0
    @targets.clear()
  } else {
    @ceiling = F64.infinity()
    for target in @targets {
      @ceiling = min(@ceiling, target.horizon * @rate + target.toll)
    }
  }
}

fn Compass.step_toll(edit self, graph: Graph, terminal: Int) -> F64 {
  if @discount.has_node(terminal) { return 0.0 }
  toll = @tolls.get(terminal) else toll_of(graph, @rate, terminal)
  @tolls[terminal] = toll
  toll
}

internal fn Compass.refund(self, target: Int) -> F64 { @refunds.get(target) else 0.0 }

// The node isn't one of the targets.
internal inline fn Compass.estimate(self, graph: Graph, node: Size) -> F64 {
  var least = @ceiling
  for target in @targets {
    cost = distance_to(graph, node, target.point) * @rate + target.toll
    if cost < least { least = cost }
  }

  if @scouted.is_empty() { least } else { min(least, @near_estimates[node]) }
}

// A way from a node to the target. Its toll is its cost, less the rate for its length.
type Lead { toll: F64, cost: F64, node: Size }

fn comes_first(a: Lead, b: Lead) -> Bool { a.toll < b.toll }

// Searches outward from a target, lowest toll first, until it has looked at `budget` nodes and
// edges. A way in from any node that's left has at least the toll that it stopped at. The
// compass has to be aimed again afterward.
internal fn Compass.scout(
  edit self,
  graph: Graph,
  target: Size,
  budget: Size,
  price_to_pass: pure fn(Int) -> F64,
) {
  proved require target < graph.nodes.size, @size() == graph.nodes.size
  claim @size() == graph.nodes.size

  var toll = @step_toll(graph, target)
  goal = @target_at(graph, target, toll)
  var left: Int = budget
  var queue = Heap<Lead>()
  var seen: List<Size> = [target]
  @costs[target] = 0.0
  queue.push(Lead { toll, cost: 0.0, node: target }, comes_first)
  while queue.pop(comes_first) is some(lead) {
    invariant @costs.size == graph.nodes.size and every node in seen { node < @costs.size }
    invariant left >= 0 and every next in queue.items() { next.node < @costs.size }
    decreases (left, queue.size)

    price = if lead.node == target {
      0.0
    } else {
      @discount.node_price(graph, lead.node, price_to_pass(lead.node))
    }

    toll = max(toll, lead.toll)
    if lead.cost > @costs[lead.node] or price == F64.infinity() { continue }
    edges = graph.network.out_edges(lead.node)
    if edges.size >= left { break }
    left -= edges.size + 1
    for at, node in graph.network.successors(lead.node) {
      cost = lead.cost + price + @discount.search_cost(graph, lead.node, node, edges[at])
      if cost >= @costs[node] { continue }
      if replace(edit @costs[node], cost) == F64.infinity() { seen.push(node) }
      queue.push(
        Lead { toll: cost - goal.distance_from(graph, node) * @rate, cost, node },
        comes_first,
      )
    }
  }

  refund = toll + rounding_allowance(toll)
  @refunds[target] = refund
  for node in seen {
    estimate = replace(edit @costs[node], F64.infinity()) - refund
    if estimate < min(goal.distance_from(graph, node) * @rate, @near_estimates[node]) {
      @near_estimates[node] = estimate
      @scouted.push(node)
    }
  }
}

// If rounding made a way in seem dearer than its toll, a search would spread by the difference,
// which may be many steps. While whole numbers are exact this stays below 1, so it can't hide a
// cheaper way.
fn rounding_allowance(toll: F64) -> F64 {
  last_place = toll.abs() * F64.epsilon()
  if last_place < 1.0 { min(32.0 * last_place, 0.5) } else { 32.0 * last_place }
}
