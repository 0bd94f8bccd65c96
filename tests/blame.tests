// When one part of a design is stuck, the hot spots are there and nowhere else.

import wireroute { Edge, HotSpot, Tree, route }
import ./audit { audit, trees_of }
import ./designs { half_bus, star }

type Variation = apart | joined | with_earlier_routes

test "beside an overfull bus, a net still takes the long way round" {
  set_time_limit(120s)
  var design = half_bus(10).beside(star())
  first = design.nodes.size - 6
  match each(Variation.all) {
    :apart => {}
    :joined => design.edges.push(Edge { from: 0, to: first + 5 })
    :with_earlier_routes => {
      design.nets[10].earlier = Tree.of_path([first, first + 4, first + 1])
      design.nets[11].earlier = Tree.of_path([first + 2, first + 4, first + 3])
    }
  }

  outcome = design.outcome()
  audit(design.graph(), design.nets, outcome)
  expect outcome is :stuck(stuck) and stuck.hot_spots.all(spot => spot.node < first)
  trees = trees_of(outcome)
  expect trees[10].nodes.has(first + 5) and trees[11].nodes.has(first + 4)
}

test "a net that's locked, or barred from the long way round, stays on its hot spot" {
  set_time_limit(120s)
  var design = half_bus(10).beside(star())
  first = design.nodes.size - 6
  direct = Tree.of_path([first, first + 4, first + 1])
  is_locked = each(true, false)
  if is_locked { design.nets[10].locked = direct } else { design.nets[10].barred = [first + 5] }

  :stuck(stuck) = design.outcome() else panic("the bus is overfull")
  expect stuck.hot_spots.has(HotSpot { node: first + 4, capacity: 1, nets: [10, 11] })
  if is_locked { expect stuck.trees[10] == direct }
}

test "one round shows where nets would overlap, even if there's a way round" {
  :stuck(stuck) = route(star().graph(), star().nets, 1) else panic("it's too soon")
  expect stuck.hot_spots == [HotSpot { node: 4, capacity: 1, nets: [0, 1] }]
}
