// Boards on which the nodes around each terminal are dear, to keep other nets away from it.

import wireroute { Net, route }
import ../bench/boards { pad_nets, plain_board, with_halos }
import ./audit { cost_of }

test "each track pays for just one way out of each of its pads" {
  (radius, has_third, links, cost) =
    each((1, false, 9, 2009), (3, false, 9, 6009), (1, true, 10, 3010))
  nets = pad_nets(30, has_third)
  graph = with_halos(plain_board(30), nets, radius, 1000)
  :routed(trees) = route(graph, nets) else panic("there's room")
  expect trees.all(tree => tree.links.size == links and cost_of(graph, tree.links) == cost)
}
