# wireroute
A Stet package that connects many separate sets of terminals through one graph without overfilling any node, for diagram connectors, conduits or tracks. Each net is routed as a tree. The nets may overlap at first, and then crowded nodes grow dearer, round after round, until the nets that have another way take it. You get the trees, or the hot spots that remain and the nets fighting over them.

```text
After one round                             After negotiating
· · · · · · · · · · · # · · · · · · · · ·   · · · · · · · · · · · # · · · · · · · · ·
· A─────────────────┐ # ┌─────────────B ·   ┌─A · · · · · · · · · # ┌─────────────B ·
· · · · · · · · · · │ # │ · · · · · · · ·   │ · · · · · · · · · · # │ · · · · · · · ·
· B─────────────────!─!─!─────────────┐ ·   │ B─────────────────────┘ · · · · · · · ·
· · · · · · · · · · · # · · · · · · · A ·   └───────┐ · · · · · · # ┌─────────────A ·
· C─────────────────┐ # · · · · · · · · ·   · C · · └───────────┐ # │ · · · · · · · ·
· · · · · · · · · · │ # · · · # # # · · ·   · └───────────────┐ │ # │ · · # # # · · ·
· · · · D · · · · · └───────┐ # # # ┌─C ·   · · · · D · · · · │ └───┘ · · # # # ┌─C ·
· · · · │ · · · · · · # · · └─────┬─┘ · ·   · · · · │ · · · · └─┐ # · · · · · ┌─┘ · ·
· · · · │ · · · · · · # · · · · · C · · ·   · · · · │ · · · · · │ # ┌─────────C · · ·
· · · · D · · · · · · · · · · · · · · · ·   · · · · D · · · · · └───┘ · · · · · · · ·
```

## Using it
Add it to your program with `stet add PATH/TO/wireroute local/wireroute`.

```stet
import local/wireroute { Edge, Graph, Net, Node, route }

fn main() {
  // Nodes 0 to 3 all touch node 4, which has room for one net. Node 5 is a long way from 0 to 1.
  graph = Graph(List.filled(6, Node { capacity: 1 }), [
    Edge { from: 0, to: 4 }, Edge { from: 1, to: 4 },
    Edge { from: 2, to: 4 }, Edge { from: 3, to: 4 },
    Edge { from: 0, to: 5, cost: 10 }, Edge { from: 5, to: 1, cost: 10 },
  ])

  match route(graph, [Net { terminals: [0, 1] }, Net { terminals: [2, 3] }]) {
    :routed(trees) => for net, tree in trees { Console.print("net {net} uses {tree.nodes}") }
    :stuck(stuck) => {
      for spot in stuck.hot_spots { Console.print("nets {spot.nets} fight over node {spot.node}") }
      for net in stuck.unjoined { Console.print("net {net} is cut off") }
    }
  }
}
```
It prints `net 0 uses [0, 5, 1]` and `net 1 uses [2, 4, 3]`. Nodes and nets are numbered by their positions in your lists.

| Name | What it is |
|-|-|
| `Graph(nodes, edges)` | The space. It fails with `BadGraph` if an edge ends at a node that isn't there. |
| `Node { capacity, cost, x, y, z }` | Room for 1 net at a cost of 0, unless you say otherwise. A capacity of 0 is an obstacle. Positions are optional, and make the search several times faster. |
| `Edge { from, to, cost }` | Goes both ways, and costs 1 unless you say otherwise. |
| `Net { terminals, locked }` | The nodes to join. To keep a route, set `locked` to a tree from an earlier outcome, from `Tree.of_path(nodes)` or from `Tree.of_links(links)`. Those two fail with `NotATree` on a cycle or a gap. |
| `route(graph, nets, max_rounds: 200)` | Returns `:routed(trees)` or `:stuck(stuck)`. It fails with `BadNet` for a terminal that isn't in the graph, or a locked route that leaves the graph, misses a terminal or passes through another net's. |
| `Tree` | Its `nodes`, and its `links`, each with a `from` and a `to`. |
| `Stuck` | The `trees` of the least crowded round, their `hot_spots`, and the `unjoined` nets, which can't be joined at any price and have empty trees. |

Nets may share a terminal that has the capacity, and then each of them ends there. Negotiation is a heuristic: hot spots don't show that there's no answer, more rounds sometimes find one, and a tree isn't always the cheapest possible.

demo/main.stet draws the picture above, and also locks a route. Build it with `stet build demo/main.stet -o tmp/demo`, and run `tmp/demo`.

## What's proved
These hold for every outcome that `route` returns.
- Success is reported only when no node carries more nets than its capacity. An outcome is stuck only if it names a hot spot or an unjoined net.
- A locked route comes back exactly as it was given.
- The hot spots are exactly the nodes that a recount of the returned trees finds over capacity, each with exactly the nets that use it.
- Every `Tree` is connected and has no cycle.
- If no net is locked, the nets are refused only for a terminal that isn't in the graph.

## What's checked on every call
The search itself isn't proved. Every tree goes through a check before it's returned, and `route` panics if one that it found doesn't pass. That check is proved to ensure two things.
- Each net's tree reaches all of its terminals along your edges, unless the net is reported as unjoined. So success means that every net is joined.
- No net passes through another's terminal.

## What's only tested
- That `route` ends without a panic, and finds an answer where there is one. It's compared with an exhaustive search on small graphs, and run on busy boards and on problems built around an answer.
- That a net is called unjoined only if it has no route, and that a good graph or a good lock is never refused.
- That `Tree.of_path` and `Tree.of_links` keep the links that they're given.
- That routes avoid obstacles and have no loose ends, and that after a success no net of two terminals could be cheaper unless another moved.

## Speed
bench/main.stet routes two-layer boards, on one core. These times are from one run, and the largest board took about 500 MB.

| Nodes | Nets | Outcome | Time |
|-:|-|-|-:|
| 20,000 | 190 of 3 terminals | routed | 0.05 s |
| 500,000 | 200 of 2 terminals, far apart | routed | 3 s |
| 500,000 | 4 of 2,000 terminals | routed | 12 s |
| 2,000,000 | 8,000 of 3 terminals | routed | 3 s |
| 180,000 | 702, two of which need the same door | stuck | 2 s |
| 20,000 | 400 of 3 terminals, far too many | stuck | 16 s |

A problem with no answer usually takes every round, so pass a smaller `max_rounds` if someone is waiting.
