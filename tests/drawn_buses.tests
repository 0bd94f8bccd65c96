// Buses that are drawn at random, and are known to fit.

import random
import ./designs { drawn_bus }

test "a bus is routed however far apart its terminals are" {
  set_time_limit(120s)
  var rng = random.new(each(0..60))
  (tracks, height) = (rng.between(3, 8), rng.between(300, 900))
  expect drawn_bus(edit rng, tracks, 2, height).shuffled(edit rng).outcome() is :routed(_)
}
