// What each node costs, given who uses it now and who has fought over it before. The scheme is
// that of PathFinder (McMurchie and Ebeling, 1995).

import ./graphs { Graph }
import ./trees { Tree }

const first_pressure = 0.5
const pressure_growth = 1.3
const history_growth = 0.5

type Stall {
  // How many more nets fit. It's negative if the node is crowded.
  room: Int,
  cost: F64,
  // Grows in each round that the node ends up crowded, and never falls. Without it, nets that
  // have nowhere free to go would never push a third one aside.
  history: F64 = 0.0,
}

// Prices are floats so that they can't overflow. They only steer, and no rule depends on them.
internal type Market {
  stalls: List<Stall>,
  // What one more net would pay for each node.
  internal readonly prices: List<F64>,
  // The nets that don't fit, added up over all nodes.
  internal readonly excess: Int = 0,
  // The cost of a typical step. Surcharges are multiples of it, so the caller's units don't matter.
  unit: F64,
  // The surcharge for each net too many, in units.
  pressure: F64 = first_pressure,
  max_pressure: F64,
}

internal fn Market.new(graph: Graph) -> Market {
  var total = 0.0
  for edge in graph.edges { total += F64(edge.cost) }
  for node in graph.nodes { total += F64(node.cost) }

  var market = Market {
    stalls: graph.nodes.map(node => Stall { room: node.capacity, cost: F64(node.cost) }),
    prices: List.filled(graph.nodes.size, 0.0),
    unit: if total > 0.0 { total / F64(graph.edges.size + 1) } else { 1.0 },
    // By then the surcharge is more than the whole graph costs, and so more than any detour.
    max_pressure: F64(graph.edges.size + 2),
  }

  for node in 0..graph.nodes.size { market.reprice(node) }
  market
}

internal fn Market.is_crowded(self, node: Int) -> Bool { @stalls[node].room < 0 }

internal fn Market.occupy(edit self, tree: Tree) {
  for node in tree.nodes {
    @stalls[node].room -= 1
    if @is_crowded(node) { @excess += 1 }
    @reprice(node)
  }
}

internal fn Market.vacate(edit self, tree: Tree) {
  for node in tree.nodes {
    if @is_crowded(node) { @excess -= 1 }
    @stalls[node].room += 1
    @reprice(node)
  }
}

// Makes every full node dearer for now, and every crowded one dearer for good.
internal fn Market.raise_prices(edit self) {
  @pressure = min(@pressure * pressure_growth, @max_pressure)
  for node in 0..@stalls.size {
    room = @stalls[node].room
    if room < 0 { @stalls[node].history += history_growth * F64(-room) }
    if room <= 0 { @reprice(node) }
  }
}

fn Market.reprice(edit self, node: Int) {
  stall = @stalls[node]
  too_many = F64(max(1 - stall.room, 0))
  surcharge = stall.history + (1.0 + stall.history) * @pressure * too_many
  @prices[node] = stall.cost + @unit * surcharge
}
