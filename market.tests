import ./graphs { Edge, Node }

test "a full node gets dearer each round, and a crowded one stays dearer once it's empty" {
  var market = Market(Graph([Node { cost: 2 }, Node { cost: 2, capacity: 2 }], []))
  both = Tree.of_path([0, 1])
  expect market.prices == [2.0, 2.0]

  market.occupy(both)
  expect market.prices[0] > 2.0 and market.prices[1] == 2.0 and market.excess == 0

  market.occupy(both)
  expect market.is_crowded(0) and not market.is_crowded(1) and market.excess == 1
  before = copy market.prices
  market.raise_prices()
  expect market.prices[0] > before[0] and market.prices[1] > before[1]

  market.vacate(both)
  market.vacate(both)
  expect market.prices[0] > 2.0 and market.prices[1] == 2.0 and market.excess == 0
}

test "a few huge costs don't inflate the surcharges, and free edges don't cancel them" {
  costs: List<Size> = [0, 0, 0, 0, 3, 3, 1 << 50]
  graph = Graph([Node {}, Node {}], costs.map(cost => Edge { from: 0, to: 1, cost }))
  expect Market(graph).unit == 3.0
}

test "prices stay finite however long a fight lasts" {
  var market = Market(Graph([Node { cost: 1 << 56 }], []))
  for _ in 0..1000 { market.occupy(Tree.of_path([0])) }
  for _ in 0..10_000 { market.raise_prices() }
  expect market.prices[0].is_finite()
}

test "a price stops at its limit, which is still dearer than every edge together" {
  costs: List<Size> = List.filled(2000, 1) + List.filled(1999, 1 << 56)
  var market = Market(Graph([Node {}], costs.map(cost => Edge { from: 0, to: 0, cost })))
  for _ in 0..2 { market.occupy(Tree.of_path([0])) }
  for _ in 0..1000 { market.raise_prices() }
  expect market.prices == [max_price] and max_price > 1999.0 * F64(1 << 56)
}
