// Buses that stop at a third row of terminals on their way.

import ../samples/buses { bus }
import ../samples/designs { Order, straight_runs }
import ./audit { audit }

test "each of these buses can be drawn by hand" {
  n = each(2..=16)
  var design = bus(n, stops: 3)
  period = 4 * n + 29
  for i, edit net in design.nets {
    (row, lane, bend) = (3 * i + 1, n + i, 1 + min(i, n - 1 - i))
    (left, right) = (2 * n + 5 - bend, 2 * n + 24 + bend)
    half: List<(Int, Int)> = [(0, row), (left, row), (left, lane), (right, lane), (right, row)]
    corners = copy half + half.map(((x, y)) => (x + period, y)) + [(2 * period, row)]
    net.locked = straight_runs(2 * period + 1, corners)
  }

  expect design.outcome() is :routed(_)
}

test "a bus that stops at a third row is routed, in whatever order its nets are listed" {
  set_time_limit(120s)
  n = each(2..=16)
  design = bus(n, stops: 3).in_order(each(Order.all), n)
  outcome = design.outcome()
  expect outcome is :routed(_)
  if n <= 6 { audit(design, outcome) }
}

test "separate nets that share the middle row are routed, in whatever order they're listed" {
  set_time_limit(120s)
  n = each(2..=16)
  design = bus(n, stops: 3).split().in_order(each(Order.all), n)
  expect design.outcome() is :routed(_)
}
