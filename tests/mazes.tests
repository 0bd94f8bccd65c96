// Nets of every size, on boards that have enough obstacles to cut some of them off.

import random
import ../samples/boards { board }
import ../samples/designs { Design, trees_of }
import ./audit { audit }

type Sharing = no_terminals | some_terminals | all_terminals

// Net 0 has `count` terminals, and net 1 has a few of its own and any that they share.
fn maze(count: Size, sharing: Sharing, obstacle_percent: Int, seed: Int) -> Design {
  var rng = random.new(seed), design = board(14)
  for edit node in design.nodes {
    if rng.below(100) < obstacle_percent { node.capacity = 0 }
  }

  // The terminals are on the top layer, so that they can't wall each other in.
  var places = List.filled_by(14 * 14, node => node)
  rng.shuffle(edit places)
  shared = match sharing {
    :no_terminals => 0
    :some_terminals => count / 2
    :all_terminals => count
  }

  design.joining([places[..count], places[count - shared..count + 3]])
}

test "a net of any size is joined on an open board" {
  set_time_limit(120s)
  for count in 1..=130 {
    design = maze(count, Sharing.all[count % 3], 0, count)
    outcome = design.outcome(3)
    expect not trees_of(outcome)[0].is_empty()
    audit(design, outcome)
  }
}

test "among obstacles, a net is unjoined only if a flood can't join it either" {
  set_time_limit(120s)
  sharing = each(Sharing.all)
  var joined = 0
  for seed in 0..30 {
    design = maze(3 + seed, sharing, 30, seed)
    outcome = design.outcome(3)
    audit(design, outcome)
    joined += Int(not trees_of(outcome)[0].is_empty())
  }

  // Both answers come up.
  expect 0 < joined < 30
}
