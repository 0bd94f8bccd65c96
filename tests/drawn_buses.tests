// Buses that are drawn at random, and are known to fit.

import random
import ./designs { drawn_bus }

test "a bus is routed however far apart its terminals are" {
  set_time_limit(120s)
  var rng = random.new(each(0..60))
  (tracks, height) = (rng.between(3, 8), rng.between(300, 900))
  expect drawn_bus(edit rng, tracks, 2, height).shuffled(edit rng).outcome() is :routed(_)
}

test "a bus is routed whether its walls are obstacles or are barred to all of its nets" {
  set_time_limit(120s)
  var rng = random.new(each(0..30))
  tracks = rng.between(3, 12)
  design = drawn_bus(edit rng, tracks, 2, tracks * rng.between(2, 12)).shuffled(edit rng)
  expect design.outcome() is :routed(_)

  // It makes no difference how the nodes are listed, or whether a net's own terminals are there.
  var barred = design.with_walls_barred()
  for edit net in barred.nets {
    net.barred.extend(net.terminals)
    rng.shuffle(edit net.barred)
  }

  expect barred.outcome() is :routed(_)
}
