// Buses that stop at a third row of terminals on their way.

import wireroute { Net }
import ../samples/designs { Design, Order, grid, in_order, straight_runs }
import ./audit { audit }

// Two buses in a row, where the last column of one is the first of the other.
fn double_bus(n: Size) -> Design {
  (period, width) = (4 * n + 29, 8 * n + 59)
  (nodes, edges) =
    grid(width, 3 * n, (x, y) => { not 2 * n + 5 <= x % period <= 2 * n + 24 or n <= y < 2 * n })

  nets = List.filled_by(n, i => {
    Net { terminals: List.filled_by(3, stop => (3 * i + 1) * width + stop * period) }
  })

  Design { nodes, edges, nets }
}

test "each of these buses can be drawn by hand" {
  n = each(2..=16)
  var design = double_bus(n)
  period = 4 * n + 29
  for i, edit net in design.nets {
    (row, lane, bend) = (3 * i + 1, n + i, 1 + min(i, n - 1 - i))
    (left, right) = (2 * n + 5 - bend, 2 * n + 24 + bend)
    half: List<(Int, Int)> = [(0, row), (left, row), (left, lane), (right, lane), (right, row)]
    corners = copy half + half.map(((x, y)) => (x + period, y)) + [(2 * period, row)]
    net.locked = straight_runs(2 * period + 1, corners)
  }

  expect design.outcome() is :routed(_)
}

test "a bus that stops at a third row is routed, in whatever order its nets are listed" {
  set_time_limit(120s)
  n = each(2..=16)
  var design = double_bus(n)
  design.nets = in_order(each(Order.all), design.nets, n)
  outcome = design.outcome()
  expect outcome is :routed(_)
  if n <= 6 { audit(design.graph(), design.nets, outcome) }
}

test "separate nets that share the middle row are routed, in whatever order they're listed" {
  set_time_limit(120s)
  n = each(2..=16)
  var design = double_bus(n).split()
  design.nets = in_order(each(Order.all), design.nets, n)
  expect design.outcome() is :routed(_)
}
