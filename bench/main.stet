// Times the router on boards of several kinds. Name some of them to run only those.

import wireroute { Graph, Tree, route }
import ../samples/boards { Scatter, scattered_board, with_tight_door }
import ../samples/designs { Design }

table Case | side: Size | nets: Size | terminals: Size | spread: Size {
  dense    | 100        | 190        | 3               | 24
  overfull | 100        | 400        | 3               | 24
  long     | 500        | 200        | 2               | 500
  wide     | 500        | 4          | 2000            | 500
  door     | 300        | 700        | 3               | 40
  large    | 1000       | 8000       | 3               | 40
}

fn count_links(trees: [Tree]) -> Text { trees.sum(tree => tree.links.size).with_commas() }

fn main() {
  wanted = Env.args()
  for case in Case.all {
    if not wanted.is_empty() and not wanted.any(name => name == case.name) { continue }
    scatter = Scatter { nets: case.nets, terminals: case.terminals, spread: case.spread }
    var design = scattered_board(case.side, scatter, 1)
    if case is :door { design = with_tight_door(design) }

    // Making the graph isn't timed, and a copy of it would count against the memory.
    Design { nodes, edges, nets } = take design
    graph = Graph(nodes, edges)

    start = Clock.monotonic()
    outcome = route(graph, nets)
    elapsed = Clock.monotonic() - start
    summary = match outcome {
      :routed(trees) => "routed with {count_links(trees)} links"
      :stuck(stuck) => "stuck with {stuck.hot_spots.size} hot spots"
    }

    size = "{graph.nodes.size.with_commas()} nodes, {nets.size} nets of {case.terminals}"
    Console.print("{case.name}: {size}, {summary} in {elapsed.ms()} ms")
    _ = Stdout.flush()
  }
}
