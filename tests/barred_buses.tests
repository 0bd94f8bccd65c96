// Buses whose corridors are made by barring.

import wireroute { Net }
import ../samples/buses { bus }
import ../samples/designs { Order }
import ./audit { audit }

test "a bus whose walls are barred is routed, in whatever order its nets are listed" {
  set_time_limit(120s)
  n = each(2..=16)
  design = bus(n).with_walls_barred().in_order(each(Order.all), n)
  expect design.outcome() is :routed(_)
}

test "another net goes straight through the walls that are barred to a bus" {
  set_time_limit(120s)
  n = each(2..=16)
  var design = bus(n).with_walls_barred().in_order(each(Order.all), n)
  design.nets.push(Net { terminals: [2 * n + 5, 2 * n + 24] })
  expect design.outcome() is :routed(trees) and trees[n].links.size == 19
}

test "a bus that's barred from a row it needs is crowded all along its corridor" {
  set_time_limit(120s)
  var design = bus(5).with_walls_barred()
  for edit net in design.nets {
    net.barred.extend(List.filled_by(20, at => 9 * 50 + 15 + at))
  }

  outcome = design.outcome()
  audit(design, outcome)
  :stuck(stuck) = outcome else panic("there are five nets and four rows")
  expect stuck.unjoined == []
  for column in 15..35 { expect stuck.hot_spots.any(spot => spot.node % 50 == column) }
}
