// Times the router on boards of several kinds. Name some of them to run only those.

import wireroute { Tree, route }
import ../samples/boards { Scatter, add_tight_door, board, scattered_nets }

table Case | side: Size | nets: Size | terminals: Size | spread: Size {
  dense    | 100        | 190        | 3               | 24
  overfull | 100        | 400        | 3               | 24
  long     | 500        | 200        | 2               | 500
  wide     | 500        | 4          | 2000            | 500
  door     | 300        | 700        | 3               | 40
  large    | 1000       | 8000       | 3               | 40
}

fn count_links(trees: [Tree]) -> Text { trees.sum(tree => tree.links.size).with_commas() }

fn main() {
  wanted = Env.args()
  for case in Case.all {
    if not wanted.is_empty() and not wanted.any(name => name == case.name) { continue }
    scatter = Scatter { nets: case.nets, terminals: case.terminals, spread: case.spread }
    var graph = board(case.side), nets = scattered_nets(case.side, scatter, 1)
    if case is :door { add_tight_door(edit graph, edit nets) }

    start = Clock.monotonic()
    outcome = route(graph, nets)
    elapsed = Clock.monotonic() - start
    summary = match outcome {
      :routed(trees) => "routed with {count_links(trees)} links"
      :stuck(stuck) => "stuck with {stuck.hot_spots.size} hot spots"
    }

    size = "{graph.nodes.size.with_commas()} nodes, {nets.size} nets of {case.terminals}"
    Console.print("{case.name}: {size}, {summary} in {elapsed.ms()} ms")
    _ = Stdout.flush()
  }
}
