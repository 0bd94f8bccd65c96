// What each node costs, given who uses it now and who has fought over it before. The scheme is
// that of PathFinder (McMurchie and Ebeling, 1995).

import ./graphs { Graph }
import ./trees { Tree }

// These were chosen by how many nearly full boards they route, and with how much wire. Pressure
// that grows faster ends in fewer rounds, but leaves longer routes and gets stuck more.
const first_pressure = 0.5
const pressure_growth = 1.1
const history_growth = 1.2

// On a small graph, this leaves room for one crowded node to grow much dearer than another.
const headroom = 1000.0

type Stall {
  // How many more nets fit. It's negative if the node is crowded.
  room: Int,
  cost: F64,
  // Grows in each round that the node ends up crowded, and never falls. Without it, nets that
  // have nowhere free to go would never push a third one aside.
  history: F64 = 0.0,
}

// Prices are floats so that they can't overflow. They only steer, and no rule depends on them.
internal type Market {
  stalls: List<Stall>,
  // What one more net would pay for each node.
  internal readonly prices: List<F64>,
  // The nets that don't fit, added up over all nodes.
  internal readonly excess: Int = 0,
  // The cost of a typical step. Surcharges are multiples of it, so the caller's units don't matter.
  unit: F64,
  // The surcharge for each net too many, in units.
  pressure: F64 = first_pressure,
  // Pressure and history stop here, where each costs more than the whole graph and so more than any
  // detour. Going on would only round the costs of ordinary steps away.
  ceiling: F64,
  is_settled: Bool = false,
}

internal fn Market.new(graph: Graph) -> Market {
  unit = typical_step(graph)
  var total = 0.0
  for edge in graph.edges { total += F64(edge.cost) }
  for node in graph.nodes { total += F64(node.cost) }

  var market = Market {
    stalls: graph.nodes.map(node => Stall { room: node.capacity, cost: F64(node.cost) }),
    prices: List.filled(graph.nodes.size, 0.0),
    unit,
    ceiling: total / unit + headroom,
  }

  for node in 0..graph.nodes.size { market.reprice(node) }
  market
}

// This is the median and not the mean, since a caller may give a few edges a huge cost to keep nets
// off them.
fn typical_step(graph: Graph) -> F64 {
  var steps = graph.edges.map(edge => edge.cost + graph.nodes[edge.to].cost)
  steps.retain(step => step > 0)
  if steps.is_empty() { return 1.0 }
  steps.sort_by_int(step => step)
  F64(steps[(steps.size - 1) / 2])
}

internal fn Market.is_crowded(self, node: Int) -> Bool { @stalls[node].room < 0 }

internal fn Market.occupy(edit self, tree: Tree) {
  for node in tree.nodes {
    @stalls[node].room -= 1
    if @is_crowded(node) { @excess += 1 }
    @reprice(node)
  }
}

internal fn Market.vacate(edit self, tree: Tree) {
  for node in tree.nodes {
    if @is_crowded(node) { @excess -= 1 }
    @stalls[node].room += 1
    @reprice(node)
  }
}

// Makes every full node dearer for now, and every crowded one dearer for good.
internal fn Market.raise_prices(edit self) {
  @pressure = min(@pressure * pressure_growth, @ceiling)
  for node in 0..@stalls.size {
    edit stall = @stalls[node]
    if stall.room < 0 {
      stall.history = min(stall.history * history_growth + F64(-stall.room), @ceiling)
    }

    if stall.room <= 0 { @reprice(node) }
  }
}

// Ends the bidding. From now on a node with room has only its own cost, and a full one can't be
// had.
internal fn Market.settle(edit self) {
  @is_settled = true
  for node in 0..@stalls.size { @reprice(node) }
}

fn Market.reprice(edit self, node: Int) {
  stall = @stalls[node]
  if @is_settled {
    @prices[node] = if stall.room > 0 { stall.cost } else { F64.infinity() }
    return
  }

  too_many = F64(max(1 - stall.room, 0))
  surcharge = stall.history + (1.0 + stall.history) * @pressure * too_many
  @prices[node] = stall.cost + @unit * surcharge
}
