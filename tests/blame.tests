// When one part of a design is stuck, the parts that fit aren't blamed for it.

import random { Rng }
import wireroute { Edge, HotSpot, Net, Node, Tree }
import ../samples/boards { Scatter, scattered_board }
import ../samples/buses { Corridor, Plan, bus, corridor_grid, drawn_bus, half_bus, tracks_on }
import ../samples/designs { Design, Order, crossing, star, trees_of }
import ./audit { audit, audit_blame }

type Variation = apart | joined | with_earlier_routes

test "beside an overfull bus, a net still takes the long way round" {
  set_time_limit(120s)
  var design = half_bus(10).beside(star(1000))
  first = design.nodes.size - 6
  match each(Variation.all) {
    :apart => {}
    :joined => design.edges.push(Edge { from: 0, to: first + 5 })
    :with_earlier_routes => {
      design.nets[10].earlier = Tree.of_path([first, first + 4, first + 1])
      design.nets[11].earlier = Tree.of_path([first + 2, first + 4, first + 3])
    }
  }

  outcome = design.outcome()
  audit(design, outcome)
  expect outcome is :stuck(stuck) and stuck.hot_spots.all(spot => spot.node < first)
  trees = trees_of(outcome)
  expect trees[10].nodes.has(first + 5) and trees[11].nodes.has(first + 4)
}

test "a net that's locked, or barred from the long way round, stays on its hot spot" {
  set_time_limit(120s)
  var design = half_bus(10).beside(star(1000))
  first = design.nodes.size - 6
  direct = Tree.of_path([first, first + 4, first + 1])
  is_locked = each(true, false)
  if is_locked { design.nets[10].locked = direct } else { design.nets[10].barred = [first + 5] }

  :stuck(stuck) = design.outcome() else panic("the bus is overfull")
  expect stuck.hot_spots.has(HotSpot { node: first + 4, capacity: 1, nets: [10, 11] })
  if is_locked { expect stuck.trees[10] == direct }
}

test "one round shows where nets would overlap, even if there's a way round" {
  :stuck(stuck) = star(1000).outcome(1) else panic("it's too soon")
  expect stuck.hot_spots == [HotSpot { node: 4, capacity: 1, nets: [0, 1] }]
}

// Some of its ways are very dear, and its nets may share terminals and have barred nodes.
fn small_part(edit rng: Rng) -> Design {
  nodes = List.filled_by(14, _ => Node { capacity: 1 + rng.below(6) / 5 })
  edges = List.filled_by(26, _ => {
    Edge { from: rng.below(14), to: rng.below(14), cost: 1 << (rng.below(3) * rng.below(28)) }
  })

  nets = List.filled_by(3, _ => {
    terminals = List.filled_by(rng.between(2, 3), _ => rng.below(14))
    Net { terminals, barred: List.filled_by(rng.below(2), _ => rng.below(14)) }
  })

  Design { nodes, edges, nets }
}

test "in a design of many parts, a net is on a hot spot only if it has no free way" {
  set_time_limit(120s)
  var rng = random.new(each(0..8)), design = half_bus(6)
  for _ in 0..60 { design = design.beside(small_part(edit rng)) }
  if each(false, true) { design = design.with_earlier(design.trees(1)) }

  outcome = design.outcome()
  audit(design, outcome)
  audit_blame(design, outcome)
}

test "on an overfull board, a net is on a hot spot only if it has no free way" {
  set_time_limit(120s)
  var design = scattered_board(16, Scatter { nets: 20, terminals: 3, spread: 16 }, each(0..6))
  if each(false, true) { design = design.with_earlier(design.trees(1)) }
  outcome = design.outcome(each(200, 230))
  audit(design, outcome)
  audit_blame(design, outcome)
}

test "a bus that fits isn't blamed for crossings that have no answer" {
  set_time_limit(120s)
  count = each(14, 50)
  var design = bus(4)
  first = design.nodes.size
  for _ in 0..count { design = design.beside(crossing()) }
  design = design.in_order(each(Order.all), each(0..3))
  expect design.hot_spots().map(spot => spot.node)
    == List.filled_by(count, at => first + 5 * at + 4)
}

test "a bus that fits isn't blamed for one that's overfull" {
  set_time_limit(120s)
  (n, is_joined) = each((10, false), (16, false), (10, true))
  first = bus(4).nodes.size
  var design = bus(4).beside(half_bus(n))
  if is_joined { design.edges.push(Edge { from: 0, to: first, cost: 1000 }) }

  spots = design.hot_spots()
  expect spots.all(spot => spot.node >= first)
  for column in 2 * n + 5..=2 * n + 24 {
    expect spots.any(spot => design.nodes[spot.node].x == column)
  }
}

test "a bus that fits isn't blamed for one beside it that doesn't" {
  set_time_limit(120s)

  // A wall runs along row 24. The corridor above it is a row short.
  var design = corridor_grid(60, 49, [
    Corridor { left: 20, length: 20, top: 8, lanes: 7 },
    Corridor { left: 20, length: 20, top: 33, lanes: 8 },
  ])

  for x in 0..60 { design.nodes[24 * 60 + x].capacity = 0 }
  design.nets = tracks_on(List.filled_by(16, i => 3 * i + 1 + i / 8), 60)
  outcome = design.in_order(:shuffled, each(0..5)).outcome()
  :stuck(stuck) = outcome else panic("eight nets have seven rows")
  expect stuck.hot_spots.all(spot => spot.node / 60 < 24)
}

type Trouble = crossings | overfull_bus | overfull_board | small_parts

fn troubled(edit rng: Rng, trouble: Trouble) -> Design {
  var design = Design {}
  match trouble {
    :crossings => for _ in 0..300 { design = design.beside(crossing()) }
    :overfull_bus => design = half_bus(2 * rng.between(3, 5))
    :overfull_board => {
      scatter = Scatter { nets: 32, terminals: 3, spread: 20 }
      design = scattered_board(20, scatter, rng.below(100))
    }
    :small_parts => for _ in 0..60 { design = design.beside(small_part(edit rng)) }
  }

  design
}

test "a bus that fits has no hot spot, whatever else is stuck" {
  set_time_limit(120s)
  trouble = each(Trouble.all)
  var rng = random.new(each(0..10))
  tracks = rng.between(3, 8)
  var fitting = drawn_bus(edit rng, tracks, rng.between(2, 3), tracks * rng.between(2, 8))
  if rng.below(2) == 0 { fitting = fitting.with_walls_barred() }
  first = fitting.nodes.size
  var design = fitting.beside(troubled(edit rng, trouble)).shuffled(edit rng)

  // One edge leads no net through the bus.
  if rng.below(2) == 0 { design.edges.push(Edge { from: 0, to: first }) }
  expect design.outcome() is :stuck(stuck) and stuck.hot_spots.all(spot => spot.node >= first)
}

test "nets that give way in a late round aren't blamed for an overfull bus beside them" {
  set_time_limit(120s)
  var rng = random.new(each(0..6))
  length = rng.between(2, 5)

  // The last net has only one bridge, so each of the others has to push the one before it aside.
  var chain = Design { nodes: List.filled(3 * length + 3, Node {}) }
  for net_id in 0..=length {
    terminals = [3 * net_id + 1, 3 * net_id + 2]
    chain.nets.push(Net { terminals })
    for from in terminals {
      chain.edges.push(Edge { from, to: 3 * min(net_id + 1, length) })
      if net_id < length {
        chain.edges.push(Edge { from, to: 3 * net_id, cost: 1 << rng.between(10, 20) })
      }
    }
  }

  expect chain.outcome() is :routed(_)
  first = chain.nodes.size
  expect chain.beside(half_bus(10)).hot_spots().all(spot => spot.node >= first)
}

test "a bus isn't blamed for an overfull one that runs beside it, and is barred from its room" {
  set_time_limit(120s)
  var rng = random.new(each(0..8))
  (tracks, spare) = (8, each(0..=2))
  plan = Plan { height: 17, margin: 17, length: 19, lanes: tracks + spare, tops: [1, 1] }
  fitting = plan.with_tracks(List.filled_by(tracks, i => 2 * i + 1))
  first = fitting.nodes.size
  var design = fitting.beside(half_bus(6))
  for edit net in design.nets[tracks..] { net.barred = List.filled_by(first, node => node) }

  // The boards touch at both ends.
  for x in 0..4 {
    design.edges.push(Edge { from: first - plan.width() + x, to: first + x })
    design.edges.push(Edge { from: first - 1 - x, to: first + 53 - x })
  }

  expect design.shuffled(edit rng).hot_spots().all(spot => spot.node >= first)
}
