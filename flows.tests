import random

fn arc(from: Size, to: Size, cost: F64) -> Arc { Arc { from, to, room: 1.0, cost } }

test "a later path pushes an earlier one aside" {
  // Point 0 has a cheap way through 2 and 3, and a dear one through 4. Point 1 has only the first.
  arcs = [arc(0, 2, 1.0), arc(1, 2, 1.0), arc(2, 3, 1.0), arc(3, 5, 1.0), arc(3, 6, 1.0)]
  var flow =
    Flow.of(7, arcs + [arc(0, 4, 9.0), arc(4, 5, 9.0)]) else panic("the arcs are within it")
  expect flow.send(0, 5) and flow.send(1, 6) and not flow.send(0, 6)
  expect flow.take_path(0) == [4, 5] and flow.take_path(1) == [2, 3, 6]
  expect flow.take_path(0) == []
}

test "as many paths fit as the graph library finds, and they cost as little" (seed: Int) {
  var rng = random.new(seed)
  arcs = List.filled_by(40, _ => {
    from = rng.below(8)
    to = (from + rng.between(1, 7)) % 8
    Arc { from, to, room: F64(rng.between(1, 2)), cost: F64(rng.between(1, 20)) }
  })

  var flow = Flow.of(8, arcs) else panic("the arcs are within it")
  var sent = 0
  while flow.send(0, 7) { sent += 1 }

  network = Network.from_edges(8, arcs.map(each_arc => (each_arc.from, each_arc.to)))
    else panic("the arcs are within it")
  rooms = arcs.map(each_arc => u32(each_arc.room.to_int() else panic("it's whole")))
  costs = arcs.map(each_arc => u32(each_arc.cost.to_int() else panic("it's whole")))
  best = network.min_cost_flow(0, 7, rooms, costs, 100)
  expect sent == best.total
  expect flow.arcs.sum(used => used.load * used.cost) == F64(best.cost(costs))
  expect flow.arcs.all(used => 0.0 <= used.load <= used.room)
}
