// What each node costs, given who uses it now and who has fought over it before. The scheme is
// that of PathFinder (McMurchie and Ebeling, 1995).

import ./graphs { Graph }
import ./trees { Tree }

// These were chosen by how many nearly full boards they route, and with how much wire. Pressure
// that grows faster ends in fewer rounds, but leaves longer routes and gets stuck more.
const first_pressure = 0.5
const pressure_growth = 1.1
const history_growth = 1.2

// On a small graph, this leaves room for one crowded node to grow much dearer than another.
const headroom = 1000.0

// No graph costs 1e27 in all, so this is far dearer than any detour. With no price above it, the
// cost of a path can't overflow, which would make an open way look closed.
internal const max_price = 1e40

internal spec fn is_price(price: F64) -> Bool {
  0.0 <= price <= max_price or price == F64.infinity()
}

// A capacity less a number of nets, each of which is a Size.
type Room = Int where -(1 << 56) <= it <= 1 << 56

type Stall {
  // How many more nets fit. It's negative if the node is crowded.
  room: Room,
  cost: F64,
  // Grows in each round that the node ends up crowded, and never falls. Without it, nets that
  // have nowhere free to go would never push a third one aside.
  history: F64 = 0.0,
}

// Prices only steer. The rules depend on nothing about them but whether they're finite.
internal type Market {
  stalls: List<Stall>,
  // What one more net would pay for each node.
  internal readonly prices: List<F64>,
  // The same for a net that has to fit. A node with room has only its own cost, and a full one
  // can't be had.
  internal readonly prices_to_fit: List<F64>,
  // The nets that don't fit, added up over all nodes.
  internal readonly excess: i128 = 0,
  // The cost of a typical step. Surcharges are multiples of it, so the caller's units don't matter.
  unit: F64,
  // The surcharge for each net too many, in units.
  pressure: F64 = first_pressure,
  // Pressure and history stop here, where each costs more than the whole graph and so more than any
  // detour. Going on would only round the costs of ordinary steps away.
  ceiling: F64,
}
  claim @prices.size == @stalls.size and every price in @prices { 0.0 <= price <= max_price }
  claim @prices_to_fit.size == @stalls.size and every price in @prices_to_fit { is_price(price) }
  claim @excess == @stalls.sum(stall => max(-stall.room, 0))
  claim 1.0 <= @unit <= 1e18 and 0.0 <= @pressure <= 1e35 and 0.0 <= @ceiling <= 1e35
  claim every stall in @stalls { 0.0 <= stall.cost <= 1e17 and 0.0 <= stall.history <= 1e35 }

// How many more nets fit at each node.
internal spec fn Market.rooms(self) -> [Int] { @stalls.map(stall => Int(stall.room)) }

// A net that has to fit can have the node only if there's room.
internal spec fn Market.is_priced(self, node: Int) -> Bool {
  0 <= node < @stalls.size and (@prices_to_fit[node] != F64.infinity()) == (@stalls[node].room > 0)
}

internal spec fn Market.is_current(self) -> Bool {
  every node in 0..@stalls.size { @is_priced(node) }
}

internal fn Market.new(graph: Graph) -> Market {
  claim result.rooms() == graph.nodes.map(node => Int(node.capacity))
  claim result.is_current()
  claim never panics

  unit = typical_step(graph)
  var total = 0.0
  for edge in graph.edges { total += F64(edge.cost) }

  for node in graph.nodes {
    invariant 0.0 <= total <= 1e34

    total += F64(node.cost)
  }

  var market = Market {
    stalls: graph.nodes.map(node => Stall { room: node.capacity, cost: F64(node.cost) }),
    prices: List.filled(graph.nodes.size, 0.0),
    prices_to_fit: List.filled(graph.nodes.size, 0.0),
    unit,
    ceiling: total / unit + headroom,
  }

  for node in 0..graph.nodes.size { market.reprice(node) }
  market
}

// This is the median and not the mean, since a caller may give a few edges a huge cost to keep nets
// off them.
fn typical_step(graph: Graph) -> F64 {
  claim 1.0 <= result <= 1e18
  claim never panics

  var steps = graph.edges.map(edge => edge.cost + graph.nodes[edge.to].cost)
  steps.retain(step => step > 0)
  if steps.is_empty() { return 1.0 }
  steps.sort_by_int(step => step)
  F64(steps[(steps.size - 1) / 2])
}

internal fn Market.is_crowded(self, node: Int) -> Bool { @stalls[node].room < 0 }

internal fn Market.room_at(self, node: Int) -> Int { @stalls[node].room }

internal fn Market.has_room(self, node: Int) -> Bool { @stalls[node].room > 0 }

internal fn Market.occupy(edit self, tree: Tree) {
  proved require @is_current()
  proved require every node in tree.nodes { @rooms().get(node) is some(room) and room > -(1 << 56) }
  claim @is_current() and is_shifted((old self).rooms(), @rooms(), tree.nodes, -1)
  claim never panics

  for at, node in tree.nodes {
    invariant @is_current() and is_shifted((old self).rooms(), @rooms(), tree.nodes[..at], -1)

    proof sum_bounds(@stalls, stall => max(-stall.room, 0), 0, 1 << 56)
    if @stalls[node].room <= 0 { @excess += 1 }
    @stalls[node].room -= 1
    @reprice(node)
  }
}

internal fn Market.vacate(edit self, tree: Tree) {
  proved require @is_current()
  proved require every node in tree.nodes { @rooms().get(node) is some(room) and room < 1 << 56 }
  claim @is_current() and is_shifted((old self).rooms(), @rooms(), tree.nodes, 1)
  claim never panics

  for at, node in tree.nodes {
    invariant @is_current() and is_shifted((old self).rooms(), @rooms(), tree.nodes[..at], 1)

    if @is_crowded(node) { @excess -= 1 }
    @stalls[node].room += 1
    @reprice(node)
  }
}

// The room at each of the nodes has changed by `change`, and nowhere else.
internal spec fn is_shifted(before: [Int], after: [Int], nodes: [Int], change: Int) -> Bool {
  after.size == before.size and every node, room in after {
    room == before[node] + if nodes.has(node) { change } else { 0 }
  }
}

// Makes every full node dearer for now, and every crowded one dearer for good.
internal fn Market.raise_prices(edit self) {
  proved require @is_current()
  claim @is_current() and @rooms() == (old self).rooms()
  claim never panics

  @pressure = min(@pressure * pressure_growth, @ceiling)
  for node in 0..@stalls.size {
    edit stall = @stalls[node]
    if stall.room < 0 {
      stall.history = min(stall.history * history_growth + F64(-stall.room), @ceiling)
    }

    if stall.room <= 0 { @reprice(node) }
  }
}

fn Market.reprice(edit self, node: Int) {
  proved require 0 <= node < @stalls.size
  claim @is_priced(node)
    and identical(@prices_to_fit, (old @prices_to_fit).with_item_at(node, @prices_to_fit[node]))
  claim never panics

  stall = @stalls[node]
  @prices_to_fit[node] = if stall.room > 0 { stall.cost } else { F64.infinity() }

  too_many = F64(max(1 - stall.room, 0))
  surcharge = stall.history + (1.0 + stall.history) * @pressure * too_many
  price = stall.cost + @unit * surcharge
  prove not price < 0.0
  @prices[node] = if price < max_price { price } else { max_price }
}

// What other modules' proofs need to know of the private fields.
internal proof fn Market.explain(self) {
  claim @rooms().size == @prices.size
  claim @excess == @rooms().sum(room => max(-room, 0))
  claim (@excess == 0) == every room in @rooms() { room >= 0 }
}
