import random
import ./graphs { Edge, Node }
import ./nets { owners_of }
import ./samples/designs { Design }
import ./tests/audit

test "with nothing barred or shared, a net is found to be cut off whenever it is" (seed: Int) {
  var rng = random.new(seed)
  nodes = List.filled_by(12, _ => Node { capacity: rng.below(4) })
  edges = List.filled_by(18, _ => Edge { from: rng.below(12), to: rng.below(12) })
  nets = List.filled_by(3, _ => Net { terminals: List.filled_by(rng.below(4), _ => rng.below(12)) })
  design = Design { nodes, edges, nets }

  (graph, owners) = (design.graph(), owners_of(nets))
  regions = Regions(graph, owners)
  for net_id in 0..nets.size {
    is_cut_off = regions.is_cut_off(graph, nets, owners, net_id)
    if audit.has_route(design, net_id) {
      expect not is_cut_off
    } else {
      expect is_cut_off or owners.any((_, owner) => owner is :several)
    }
  }
}
