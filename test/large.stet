// Routes inputs that are large in different ways. Work that's quadratic in any of them would take
// minutes, and is caught by its time.

import wireroute { Edge, Graph, Net, Node, Tree, route }
import ../bench/boards { Scatter, board, scattered_nets }

const size = 200_000

fn count_links(graph: Graph, nets: [Net]) -> Int {
  :routed(trees) = route(graph, nets) else panic("there's room for every net")
  trees.sum(tree => tree.links.size)
}

fn check<E>(name: Str, is_right: fn() -> Bool fails E) fails E {
  start = Clock.monotonic()
  if not is_right() { panic("a large input got a wrong answer") }
  elapsed = Clock.monotonic() - start
  Console.print("{name}: {elapsed.ms()} ms")
  if elapsed > 60s { panic("a large input took far too long") }
}

fn line() -> Graph {
  edges = List.filled_by(size, from => Edge { from, to: from + 1 })
  Graph(List.filled(size + 1, Node {}), edges)
}

// Node 0 is the hub.
fn star(capacity: Size) -> Graph {
  var nodes = List.filled(size + 1, Node {})
  nodes[0].capacity = capacity
  Graph(nodes, List.filled_by(size, spoke => Edge { from: 0, to: spoke + 1 }))
}

fn main() {
  all = List.filled_by(size + 1, node => node)
  check("one long path", () => count_links(line(), [Net { terminals: [0, size] }]) == size)
  check("one long lock", () => {
    count_links(line(), [Net { terminals: [0, size], locked: Tree.of_path(all) }]) == size
  })

  check("every node a terminal", () => count_links(line(), [Net { terminals: all }]) == size)
  check("one net around a hub", () => count_links(star(1), [Net { terminals: all[1..] }]) == size)

  spokes = all[1..].map(node => Net { terminals: [0, node] })
  check("many nets ending at a hub", () => count_links(star(size), spokes) == size)
  check("one net too many at a hub", () => {
    route(star(size - 1), spokes) is :stuck(stuck) and stuck.hot_spots[0].nets.size == size
  })

  check("a busy board", () => {
    nets = scattered_nets(400, Scatter { nets: 1500, terminals: 3, spread: 40 }, 1)
    count_links(board(400), nets) > 0
  })
}
