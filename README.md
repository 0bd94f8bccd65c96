# wireroute
A Stet package that connects many separate sets of terminals through one graph without overfilling any node, for diagram connectors, conduits or tracks. Each net is routed as a tree. The nets may overlap at first, and then crowded nodes grow dearer, round after round, until the nets that have another way take it. You get the trees, or the hot spots that remain and the nets fighting over them.

```text
After one round                             After negotiating
· · · · · · · · · · · # · · · · · · · · ·   · · · · · · · · · · · # · · · · · · · · ·
· A─────────────────┐ # ┌─────────────B ·   ┌─A · · · · · · · · · # ┌─────────────B ·
· · · · · · · · · · │ # │ · · · · · · · ·   │ · · · · · · · · · · # │ · · · · · · · ·
· B─────────────────!─!─!─────────────┐ ·   │ B─────────────────────┘ · · · · · · · ·
· · · · · · · · · · · # · · · · · · · A ·   └───────┐ · · · · · · # ┌─────────────A ·
· C─────────────────┐ # · · · · · · · · ·   · C · · └───────────┐ # │ · · · · · · · ·
· · · · · · · · · · │ # · · · # # # · · ·   · └───────────────┐ │ # │ · · # # # · · ·
· · · · D · · · · · └───────┐ # # # ┌─C ·   · · · · D · · · · │ └───┘ · · # # # ┌─C ·
· · · · │ · · · · · · # · · └─────┬─┘ · ·   · · · · │ · · · · └─┐ # · · · · · ┌─┘ · ·
· · · · │ · · · · · · # · · · · · C · · ·   · · · · │ · · · · · │ # ┌─────────C · · ·
· · · · D · · · · · · · · · · · · · · · ·   · · · · D · · · · · └───┘ · · · · · · · ·
```

## Using it
Add it to your program with `stet add PATH/TO/wireroute local/wireroute`.

```stet
import local/wireroute { Edge, Graph, Net, Node, route }

fn main() {
  // Nodes 0 to 3 all touch node 4, which has room for one net. Node 5 is a long way from 0 to 1.
  graph = Graph(List.filled(6, Node { capacity: 1 }), [
    Edge { from: 0, to: 4 }, Edge { from: 1, to: 4 },
    Edge { from: 2, to: 4 }, Edge { from: 3, to: 4 },
    Edge { from: 0, to: 5, cost: 10 }, Edge { from: 5, to: 1, cost: 10 },
  ])

  match route(graph, [Net { terminals: [0, 1] }, Net { terminals: [2, 3] }]) {
    :routed(trees) => for net, tree in trees { Console.print("net {net} uses {tree.nodes}") }
    :stuck(stuck) => {
      for spot in stuck.hot_spots { Console.print("nets {spot.nets} fight over node {spot.node}") }
      for net in stuck.unjoined { Console.print("net {net} is cut off") }
    }
  }
}
```
It prints `net 0 uses [0, 5, 1]` and `net 1 uses [2, 4, 3]`. Nodes and nets are numbered by their positions in your lists.

| Name | What it is |
|-|-|
| `Graph(nodes, edges)` | The space. It fails with `BadGraph` if an edge ends at a node that isn't there. |
| `Node { capacity, cost, x, y, z }` | Room for 1 net at a cost of 0, unless you say otherwise. A capacity of 0 is an obstacle. Positions are optional, and usually make the search several times faster. |
| `Edge { from, to, cost }` | Goes both ways, and costs 1 unless you say otherwise. |
| `Net { terminals, locked, earlier, barred }` | The nodes to join, and any `barred` nodes to keep off. A `locked` route is always kept, and an `earlier` one if it can be. Each is optional, and is a tree from an outcome, from `Tree.of_path(nodes)` or from `Tree.of_links(links)`. Those two fail with `NotATree` on a cycle or a gap. |
| `route(graph, nets, max_rounds: 200)` | Returns `:routed(trees)` or `:stuck(stuck)`. It fails with `BadNet` for a terminal or a barred node that isn't in the graph, or a locked route that leaves the graph, misses a terminal, passes through another net's or is on a node that's barred to its net. |
| `Tree` | Its `nodes`, and its `links`, each with a `from` and a `to`. |
| `Stuck` | Some `trees` that are no more crowded than any round was, their `hot_spots`, and the `unjoined` nets, which can't be joined at any price and have empty trees. |

Costs and capacities go from 0 to 2^56, and `max_rounds` is at least 1. Those limits are in their types, so passing a number outside them panics in your code. Check any that comes from outside, as with `Size.of(n)` or `Rounds.of(n)`.

Nets may share a terminal that has the capacity, and then each of them ends there. Negotiation is a heuristic: hot spots don't show that there's no answer, more rounds sometimes find one, and a tree isn't always the cheapest possible.

With the default rounds or more, an unlocked net is left on a hot spot, other than its own terminals, only if it can't be joined in the room that the other trees leave, however far round. With fewer, you get the least crowded round, with nets put back on their good routes wherever there's room. So one round shows where nets would overlap.

demo/main.stet draws the picture above, and also locks a route. Build it with `stet build demo/main.stet -o tmp/demo`, and run `tmp/demo`.

## Buses
Parallel tracks that go through a corridor in order need no hint that they're a bus, and may be listed in any order. After about 50 rounds, and every 16 from then on, a net that's still crowded is rerouted together with the nets that pass the same narrow place, which puts them in the right lanes. With the default rounds or more, that covers these too:
- Tracks whose terminals are far apart.
- Tracks that stop at rows of terminals on their way, as one net each or as nets that share those terminals.
- Walls that are barred to all of the bus's nets, or are filled by locked routes.
- A design that's stuck somewhere else, so long as no other net needs the bus's room.

It's still a heuristic, with these limits:
- **A bus may stay stuck if its nets have different barred nodes, or its terminals are at different depths,** even where no track can go around one.
- A bus that stops at a third row is very occasionally missed, when a track keeps visiting its terminals in the wrong order. That was about 1 in 3,000 random boards. It was about 1 in 75 where each row's terminals were also hundreds of nodes apart, on boards with another complication such as diagonal edges or dear pads.

## Keeping one net out of a place
List the nodes as `barred`, and that net never passes through them, however crowded or dear the other ways are. To every other net they're as they were.

```stet
import local/wireroute { Edge, Graph, Net, Node, route }

fn main() {
  // As in the first example, but now node 4 has room for both nets.
  graph = Graph(List.filled(6, Node { capacity: 2 }), [
    Edge { from: 0, to: 4 }, Edge { from: 1, to: 4 },
    Edge { from: 2, to: 4 }, Edge { from: 3, to: 4 },
    Edge { from: 0, to: 5, cost: 10 }, Edge { from: 5, to: 1, cost: 10 },
  ])

  nets = [Net { terminals: [0, 1], barred: [4] }, Net { terminals: [2, 3] }]
  :routed(trees) = route(graph, nets) else return Console.print("the design is stuck")
  for net, tree in trees { Console.print("net {net} uses {tree.nodes}") }
}
```
It prints `net 0 uses [0, 5, 1]` and `net 1 uses [2, 4, 3]`.

- The list's order doesn't matter, and nor do repeats. Barring the net's own terminals has no effect, so you can bar a whole area or layer that they lie in.
- If every way to join the net is barred, it's unjoined, and the others are still routed.
- An earlier route that needs a barred node is repaired. A locked route that's on one is refused, with the fault `:passes_barred(node)`.
- To keep a whole bus out of an area, bar the same nodes to all of its nets. If their lists differ, it may stay stuck even if it would fit.

## Routing again after an edit
Give each net its old tree as `earlier`, and it keeps that if it can, and moves if it must.

```stet
import local/wireroute { Edge, Graph, Net, Node, route }

fn main() {
  // A grid of 7 by 7, on which the node at (x, y) is number 7 * y + x.
  var nodes = List<Node>(), edges = List<Edge>()
  for from in 0..49 {
    nodes.push(Node { x: from % 7, y: from / 7 })
    if from % 7 > 0 { edges.push(Edge { from, to: from - 1 }) }
    if from >= 7 { edges.push(Edge { from, to: from - 7 }) }
  }

  graph = Graph(nodes, edges)
  var nets: List<Net> = [Net { terminals: [7, 13] }, Net { terminals: [35, 41] }]
  :routed(before) = route(graph, nets) else return Console.print("the design is stuck")

  // Remember the routes, and then add a net. One of its terminals lands on net 0's route.
  for net, tree in before { nets[net].earlier = tree }
  nets.push(Net { terminals: [10, 17] })

  :routed(after) = route(graph, nets) else return Console.print("the edit is stuck")
  for net, tree in after {
    if nets[net].earlier != tree { Console.print("check net {net}: {tree.nodes}") }
  }
}
```
It prints `check net 0: [7, 8, 9, 2, 3, 4, 11, 12, 13]` and `check net 2: [10, 17]`. Net 0 has stepped around the new terminal, and net 1 is as it was.

The graph may have changed too. Nodes are matched by number, and no earlier route is ever refused. A locked net's is ignored. To have a net drawn afresh, give it none.
- **Good routes.** Branches that lead to none of the net's terminals are dropped. What's left is its *good route*, if that joins it along today's edges, and keeps the rules about other nets' terminals, obstacles and barred nodes. The net gets that back, even if a cheaper one is free or routing is stuck, unless the other trees leave it no room.
- **Free room first.** A net with no good route first looks for a way through the room that the others leave, however long. If there's none, or good routes overlap, the nets negotiate as usual. This applies once any unlocked net has an earlier route, even an empty one.
- **Repairs.** A net pays nothing for the nodes and links of its own earlier route, apart from crowding, so one that has to change keeps what it can.

## What's proved
These hold for every input, whatever its earlier routes. Apart from the cases of free room below, they don't promise that an answer is found where there is one. Most of the claims are on `route`, `Graph.new` and `Tree`, and the lemmas are in proofs/.

**Outcomes**
- Each net's tree reaches all of its terminals along your edges, unless the net is reported as unjoined. Every `Tree` is connected and has no cycle.
- Success is reported only when every net is joined and no node carries more nets than its capacity. An outcome is stuck only if it names a hot spot or an unjoined net.
- A locked route comes back exactly as it was given.
- No net passes through another's terminal. Where nets share a terminal, each of them ends there.
- A route that wasn't locked is on a node of capacity 0 only at its own terminals, even if the outcome is stuck.
- No net is on a node that's barred to it, apart from its own terminals, even if it's locked or the outcome is stuck.
- A net is called unjoined only if no tree could join it within the rules above, however much it overlapped the others. So what's barred to other nets never cuts it off.
- The hot spots are exactly the nodes that a recount of the returned trees finds over capacity, each with exactly the nets that use it.
- With the default rounds or more, an unlocked net is on a hot spot, other than its own terminals, only if no route for it fits in the room that the other returned trees leave.
- The negotiation runs at most `max_rounds` rounds. It runs fewer only if no node is crowded, or the only crowding left is on terminals or among locked routes.
- The negotiation remembers its least crowded round, and the earliest if there's a tie, and ends with trees that are no more crowded than that. For this rule and the one before, the negotiation is proved. It's only tested that it's given your `max_rounds`, that a stuck outcome has its trees, and that with fewer than the default rounds those are the round that it remembered.

**Earlier routes**
- No earlier route gets your input refused, or a joinable net called unjoined.
- A net is on its good route, routed or stuck, unless the other returned trees fill a node of it that isn't one of its terminals.
- Dropping branches leaves a part of your tree that has all of the terminals that it had, and no loose end. If it had no loose end, it's the very tree that you gave.
- If the locked and good routes fit together, and every net has one, routing succeeds with those trees, even in one round.
- If they fit, and the only net that has neither can be joined in the free room, routing succeeds and no other net moves, even in one round. This applies once some unlocked net has an earlier route. A node that's barred only to other nets counts as room.

**Input**
- The nets are refused exactly when a terminal or a barred node isn't in the graph, or a locked route is bad. A bad one leaves the graph's nodes or edges, misses a terminal, passes through another net's, or is on a node that's barred to its net. One that crosses an obstacle or overfills a node isn't refused, and gives a hot spot.
- A refusal names the first net that's at fault, and a fault that it really has.
- A graph is refused exactly when an edge ends at a node that isn't there, or it has more than 2^30 nodes or edges.
- `Tree.of_path` keeps its nodes in order, each linked to the next, and fails exactly when one is repeated. `Tree.of_links` keeps exactly its links, though it may reorder them and turn them around, and fails only if no tree has just those links.

**Ending**
- `route`, `Graph`, `Tree.of_path` and `Tree.of_links` always end, and never panic. That doesn't limit how long they take, and doesn't cover running out of memory.

The proofs rely on what Stet's standard library and its `graph` package claim. The trees that are proposed for a bus are checked at run time, and the proved search replaces any that breaks a rule. `route` also checks each tree before returning it, and that check is proved to pass.

## What's only tested
- That negotiation finds an answer where there is one. It's compared with an exhaustive search on small graphs, and run on busy boards and on problems built around an answer. A net that's the only one free to move is compared with a flood of the room that's left.
- That a bus which fits is routed. It's compared with a maximum flow where the terminals are on the rim of the board, and run on boards of many other shapes that are built around an answer. Those include each kind that's listed under Buses, and buses beside several kinds of stuck design.
- That routes have no loose ends, that a lone net of two terminals takes a cheapest path, and that after a success no net of two terminals could be cheaper unless another moved.
- That a repair keeps what it can: a lone net of two terminals takes a path whose new nodes and links cost least, and after a success no such net's could cost less unless another moved.
- That an edit moves few nets, and that a bus which fits is routed whatever its earlier routes. Adding a net to a board of 85 typically moves one of them.
- That a lone net of two terminals takes a cheapest path of those that it's allowed, that a node costs a net no more for being barred to another, and that the order of barred nodes, repeats and a net's own terminals among them don't change the outcome.
- That negotiation does stop early when no round could help.
- That the same input gives the same outcome, the wording of the failures, and the time that large inputs take.

## Speed
bench/main.stet routes two-layer boards, on one core. These times are from one run, and the largest board took about 520 MB.

| Nodes | Nets | Outcome | Time |
|-:|-|-|-:|
| 20,000 | 190 of 3 terminals | routed | 0.04 s |
| 500,000 | 200 of 2 terminals, far apart | routed | 1.4 s |
| 500,000 | 4 of 2,000 terminals | routed | 14 s |
| 2,000,000 | 8,000 of 3 terminals | routed | 4 s |
| 180,000 | 702, two of which need the same door | stuck | 2 s |
| 20,000 | 400 of 3 terminals, far too many | stuck | 11 s |

An edit takes a pass over the graph and the earlier routes, and searches only for the nets that change. On 500,000 nodes, 3,000 nets took 2.7 s afresh, and adding one more took 0.06 s.

A problem with no answer usually takes every round, so pass a smaller `max_rounds` if someone is waiting.

Dear terminals are harmless, and so, as a rule, are dear edges and nodes around them. With a cost of 1,000 up to three edges from each terminal, 225 nets on 45,000 nodes take 0.01 s. Above 2^52, such costs make positions of little use.

These inputs are slow too:
- **A wide dear stretch that many nets can't avoid.** A search looks at everything cheaper first, which may be all of the graph on its side. That goes for a wall across the board, even one made of other nets' dear pads.
- **Dear nodes around a terminal whose cheap way out is taken.** If another route has that way, the dear nodes may slow the net down. With 64 nets of 12 terminals on 320,000 nodes, a cost of 1,000 took 2.4 s in place of 0.12 s.
- **A bus that's very long or wide.** It takes about 50 rounds before it's put in order. Three tracks that were 10,000 rows apart took 14 s, and 64 tracks took 7 s.
- **A crowded board that's mostly dear.** The dearer a way out is, the more rounds it takes to make a net pay for it. With 400 nets of three terminals on 45,000 nodes, a cost of 1,000 beside each terminal took 0.6 s. Up to two edges away it took 7 s, and 20 s at a cost of a million.
- **An edge that's very cheap for its length.** Even one makes positions of little use. Free vias made a board of that size 5 times slower, which you can avoid by giving both layers the same `z`.
- **Earlier routes that are of no use.** A route is free to its net, so positions are of little help in a repair. The 200 long nets above took 7 times as long when each was given another's route. If you renumber the nodes, route afresh.
- **Hubs.** Each net that passes through a node looks at all of its edges, and a net of three or more terminals that are all shared may search once for each edge at one of them. With 10,000 such edges, that took up to 3 s, and it grows with their square.
- **Many nets that are cut off only by shared terminals or barred nodes.** Each takes a search of all that it can reach, which was 0.1 s on 500,000 nodes.
- **Long lists of barred nodes on many nets.** Each search for a net goes through its whole list. With a layer of 250,000 nodes barred to each, 100 nets took 0.5 s, and the lists for 1,000 nets took 2 GB.
