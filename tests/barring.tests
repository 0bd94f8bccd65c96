// Nets that have to keep off nodes that the others may use.

import wireroute { BadNet, Net, route }
import ./edits { star }

test "a barred node that isn't in the graph is refused" {
  node = each(6, -1)
  nets = [Net { terminals: [0, 1] }, Net { terminals: [2, 3], barred: [node] }]
  expect route(star(1), nets) fails BadNet { net: 1, fault: :unknown_node(node) }
}
