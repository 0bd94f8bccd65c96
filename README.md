# wireroute
wireroute is a Stet package that finds room for many connections in one space, such as the connectors of a diagram, the conduits in a building or the tracks on a circuit board.

You give it a graph, whose nodes each have room for some number of connections. You also give it some *nets*, each of which is a set of nodes to join, called its *terminals*. It routes each net as a tree. The nets may overlap at first, and then crowded nodes grow dearer, round after round, until the nets that have another way take it. You get the trees, or else the overfull nodes that remain and the nets that are fighting over them.

```text
After one round                             After negotiating
· · · · · · · · · · · # · · · · · · · · ·   · · · · · · · · · · · # · · · · · · · · ·
· A─────────────────┐ # ┌─────────────B ·   ┌─A · · · · · · · · · # ┌─────────────B ·
· · · · · · · · · · │ # │ · · · · · · · ·   │ · · · · · · · · · · # │ · · · · · · · ·
· B─────────────────!─!─!─────────────┐ ·   │ B─────────────────────┘ · · · · · · · ·
· · · · · · · · · · · # · · · · · · · A ·   └───────┐ · · · · · · # ┌─────────────A ·
· C─────────────────┐ # · · · · · · · · ·   · C · · └───────────┐ # │ · · · · · · · ·
· · · · · · · · · · │ # · · · # # # · · ·   · └───────────────┐ │ # │ · · # # # · · ·
· · · · D · · · · · └───────┐ # # # ┌─C ·   · · · · D · · · · │ └───┘ · · # # # ┌─C ·
· · · · │ · · · · · · # · · └─────┬─┘ · ·   · · · · │ · · · · └─┐ # · · · · · ┌─┘ · ·
· · · · │ · · · · · · # · · · · · C · · ·   · · · · │ · · · · · │ # ┌─────────C · · ·
· · · · D · · · · · · · · · · · · · · · ·   · · · · D · · · · · └───┘ · · · · · · · ·
```

demo/main.stet draws this picture, and also locks a route. Build it with `stet build demo/main.stet -o tmp/demo`, and run `tmp/demo`.

## Routing a design
Add the package to your program with `stet add PATH/TO/wireroute local/wireroute`. Then make a graph, list the nets, and call `route`.

```stet
import local/wireroute { Edge, Graph, Net, Node, route }

fn main() {
  // Nodes 0 to 3 all touch node 4, which has room for one net. Node 5 is a long way from 0 to 1.
  graph = Graph(List.filled(6, Node { capacity: 1 }), [
    Edge { from: 0, to: 4 }, Edge { from: 1, to: 4 },
    Edge { from: 2, to: 4 }, Edge { from: 3, to: 4 },
    Edge { from: 0, to: 5, cost: 10 }, Edge { from: 5, to: 1, cost: 10 },
  ])

  match route(graph, [Net { terminals: [0, 1] }, Net { terminals: [2, 3] }]) {
    :routed(trees) => for net_id, tree in trees { Console.print("net {net_id} uses {tree.nodes}") }
    :stuck(stuck) => {
      for spot in stuck.hot_spots { Console.print("nets {spot.nets} fight over node {spot.node}") }
      for net_id in stuck.unjoined { Console.print("net {net_id} is cut off") }
    }
  }
}
```
It prints `net 0 uses [0, 5, 1]` and `net 1 uses [2, 4, 3]`. Net 0 takes the long way, since net 1 has no other.

### The graph
Nodes and nets are numbered by their positions in your lists. A `Node` has room for 1 net at a cost of 0, unless you give it a `capacity` or a `cost`. A capacity of 0 makes it an obstacle. You may also give it a position as `x`, `y` and `z`, which usually makes the search several times faster.

An `Edge` goes both ways, and costs 1 unless you give it a `cost`. It has no capacity, so to limit an edge, put a node in the middle of it. `Graph(nodes, edges)` fails with `BadGraph` if an edge ends at a node that isn't there.

### The nets
A `Net` needs only its `terminals`. No net passes through another's terminal. Nets may share a terminal that has the capacity, and then each of them ends there, with a single link. A net has three optional fields too:
- **`locked`** is a route that's always kept, exactly as you gave it.
- **`earlier`** is a route that's kept if it can be, as the section on edits explains.
- **`barred`** lists nodes that this net never passes through, however crowded or dear the other ways are. To every other net they're as they were. The list's order doesn't matter, and nor do repeats. Barring the net's own terminals has no effect, so you can bar a whole area or layer that they lie in.

A route is a `Tree`, which has `nodes`, and `links` that each have a `from` and a `to`. You can take one from an outcome, or make one with `Tree.of_path(nodes)` or `Tree.of_links(links)`. Those two fail with `NotATree` on a cycle or a gap.

Parallel tracks that go through a corridor in order are called a *bus*. They need no hint that they are one. After about 50 rounds, and every 16 from then on, a net that's still crowded is rerouted together with the nets that pass the same narrow place, which puts them in the right lanes.

### The outcome
`route(graph, nets, max_rounds: 200)` returns `:routed(trees)`, with a tree for each net, or else `:stuck(stuck)`. A `Stuck` has three fields:
- **`trees`** is an attempt that's no more crowded than any round was.
- **`hot_spots`** lists the nodes that those trees overfill, each with its capacity and its nets.
- **`unjoined`** lists the nets that can't be joined at any price, as when every way is barred. Their trees are empty, and the other nets are still routed.

With the default rounds or more, an unlocked net is left on a hot spot, other than its own terminals, only if it can't be joined in the room that the other trees leave, however far round. With fewer, you get the least crowded round, with nets put back on their good earlier routes wherever there's room. So one round shows where nets would overlap.

`route` fails with `BadNet` if a terminal or a barred node isn't in the graph. It also fails if a locked route leaves the graph, misses a terminal, passes through another net's terminal or is on a node that's barred to its net. The failure has the net's number and a `Fault`, such as `:passes_barred(node)`.

### Routing again after an edit
Give each net its old tree as `earlier`, and it keeps that if it can, and moves if it must.

```stet
import local/wireroute { Edge, Graph, Net, Node, route }

fn main() {
  // A grid of 7 by 7, on which the node at (x, y) is number 7 * y + x.
  var nodes = List<Node>(), edges = List<Edge>()
  for from in 0..49 {
    nodes.push(Node { x: from % 7, y: from / 7 })
    if from % 7 > 0 { edges.push(Edge { from, to: from - 1 }) }
    if from >= 7 { edges.push(Edge { from, to: from - 7 }) }
  }

  graph = Graph(nodes, edges)
  var nets: List<Net> = [Net { terminals: [7, 13] }, Net { terminals: [35, 41] }]
  :routed(before) = route(graph, nets) else return Console.print("the design is stuck")

  // Remember the routes, and then add a net. One of its terminals lands on net 0's route.
  for net_id, tree in before { nets[net_id].earlier = tree }
  nets.push(Net { terminals: [10, 17] })

  :routed(after) = route(graph, nets) else return Console.print("the edit is stuck")
  for net_id, tree in after {
    if nets[net_id].earlier != tree { Console.print("check net {net_id}: {tree.nodes}") }
  }
}
```
It prints `check net 0: [7, 8, 9, 2, 3, 4, 11, 12, 13]` and `check net 2: [10, 17]`. Net 0 has stepped around the new terminal, and net 1 is as it was.

The graph may have changed too. Nodes are matched by number, and no earlier route is ever refused. A locked net's earlier route is ignored. To have a net drawn afresh, give it none.

First, the branches of an earlier route that lead to none of the net's terminals are dropped. What's left is the net's *good route*, if that joins it along today's edges, and keeps the rules about other nets' terminals, obstacles and barred nodes. The net gets its good route back unless the other trees leave it no room, even if a cheaper one is free or routing is stuck.

A net that has no good route first looks for a way through the room that the others leave, however long. If there's none, or good routes overlap, the nets negotiate as usual. This applies once any unlocked net has an earlier route, even an empty one. A net pays nothing for the nodes and links of its own earlier route, apart from crowding, so one that has to be repaired keeps what it can.

## Limits
### Numbers
Costs and capacities go from 0 to 2^56, and `max_rounds` is at least 1. Those limits are in their types, so passing a number outside them panics in your code. Check any that comes from outside, as with `Size.of(n)` or `Rounds.of(n)`. A graph may have up to 2^30 nodes, and as many edges.

### What it may not find
Negotiation is a heuristic. Hot spots don't show that there's no answer, more rounds sometimes find one, and a tree isn't always the cheapest possible.

With the default rounds or more, a bus that fits is routed in any graph, however its tracks are listed, however far apart their terminals are and whatever their earlier routes. The tracks may stop at rows of terminals on their way, as one net each or as nets that share those terminals. The corridor's walls may be obstacles, nodes that are barred to all of the bus's nets, or nodes that locked routes fill. Such a bus has no hot spot even if the design is stuck somewhere else, so long as no other net needs its room. There are three exceptions:
- A bus may stay stuck if its nets have different barred nodes. So to keep a whole bus out of an area, bar the same nodes to all of its nets.
- A bus may stay stuck if its terminals are at different depths, even where no track can go around one.
- A bus that stops at a third row is very occasionally missed, when a track keeps visiting its terminals in the wrong order. That was about 1 in 3,000 random boards. It was about 1 in 75 where each row's terminals were also hundreds of nodes apart, on boards with another complication such as diagonal edges or dear pads.

### Speed
bench/main.stet routes two-layer boards, on one core. These times are from one run, and the largest board took about 520 MB.

| Nodes | Nets | Outcome | Time |
|-:|-|-|-:|
| 20,000 | 190 of 3 terminals | routed | 0.04 s |
| 500,000 | 200 of 2 terminals, far apart | routed | 1.4 s |
| 500,000 | 4 of 2,000 terminals | routed | 14 s |
| 2,000,000 | 8,000 of 3 terminals | routed | 4 s |
| 180,000 | 702, two of which need the same door | stuck | 2 s |
| 20,000 | 400 of 3 terminals, far too many | stuck | 11 s |

An edit takes a pass over the graph and the earlier routes, and searches only for the nets that change. On 500,000 nodes, 3,000 nets took 2.7 s afresh, and adding one more took 0.06 s.

Dear terminals are harmless, and so, as a rule, are dear edges and nodes around them. With a cost of 1,000 up to three edges from each terminal, 225 nets on 45,000 nodes take 0.01 s.

Some inputs are slow:
- **A problem with no answer usually takes every round.** Pass a smaller `max_rounds` if someone is waiting.
- **A wide dear stretch is slow to cross, if many nets can't avoid it.** A search looks at everything cheaper first, which may be all of the graph on its side. That goes for a wall across the board, even one made of other nets' dear pads.
- **Dear nodes around a terminal may slow its net down, if another route has taken the cheap way out.** With 64 nets of 12 terminals on 320,000 nodes, a cost of 1,000 took 2.4 s in place of 0.12 s.
- **A crowded board that's mostly dear takes many rounds.** The dearer a way out is, the more rounds it takes to make a net pay for it. With 400 nets of three terminals on 45,000 nodes, a cost of 1,000 beside each terminal took 0.6 s. Up to two edges away it took 7 s, and 20 s at a cost of a million.
- **A very long or wide bus is slow,** since it takes about 50 rounds before it's put in order. Three tracks that were 10,000 rows apart took 14 s, and 64 tracks took 7 s.
- **Some costs make positions of little use.** That goes for costs above 2^52 around a terminal, and for even one edge that's very cheap for its length. Free vias made a board of 45,000 nodes 5 times slower, which you can avoid by giving both layers the same `z`.
- **Earlier routes that are of no use slow the search.** A route is free to its net, so positions are of little help in a repair. The 200 long nets above took 7 times as long when each was given another's route. If you renumber the nodes, route afresh.
- **A node with very many edges is slow to pass.** Each net that passes through a node looks at all of its edges, and a net of three or more terminals that are all shared may search once for each edge at one of them. With 10,000 such edges, that took up to 3 s, and it grows with their square.
- **A net that's cut off only by shared terminals or barred nodes takes a search of all that it can reach.** That was 0.1 s for each such net on 500,000 nodes.
- **Long lists of barred nodes take time and memory.** Each search for a net goes through its whole list. With a layer of 250,000 nodes barred to each, 100 nets took 0.5 s, and the lists for 1,000 nets took 2 GB.

## What's proved
Stet's prover has checked that the following hold for every input, whatever its earlier routes. Apart from the cases of free room below, they don't promise that an answer is found where there is one. Most of the claims are on `route`, `Graph.new` and `Tree`, and the lemmas are in proofs/.

These are proved of every outcome:
- Each net's tree reaches all of its terminals along your edges, unless the net is reported as unjoined. Every `Tree` is connected and has no cycle.
- Success is reported only when every net is joined and no node carries more nets than its capacity. An outcome is stuck only if it names a hot spot or an unjoined net.
- A locked route comes back exactly as it was given.
- No net passes through another's terminal. Where nets share a terminal, each of them ends there.
- A route that wasn't locked is on a node of capacity 0 only at its own terminals, even if the outcome is stuck.
- No net is on a node that's barred to it, apart from its own terminals, even if it's locked or the outcome is stuck.
- A net is called unjoined only if no tree could join it within the rules above, however much it overlapped the others. So what's barred to other nets never cuts it off.
- The hot spots are exactly the nodes that a recount of the returned trees finds over capacity, each with exactly the nets that use it.
- With the default rounds or more, an unlocked net is on a hot spot, other than its own terminals, only if no route for it fits in the room that the other returned trees leave.
- The negotiation runs at most `max_rounds` rounds. It runs fewer only if no node is crowded, or the only crowding left is on terminals or among locked routes.
- The negotiation remembers its least crowded round, and the earliest if there's a tie, and ends with trees that are no more crowded than that. For this rule and the one before, the negotiation is proved. It's only tested that it's given your `max_rounds`, that a stuck outcome has its trees, and that with fewer than the default rounds those are the round that it remembered.

These are proved of earlier routes:
- No earlier route gets your input refused, or a joinable net called unjoined.
- A net is on its good route, routed or stuck, unless the other returned trees fill a node of it that isn't one of its terminals.
- Dropping branches leaves a part of your tree that has all of the terminals that it had, and no loose end. If it had no loose end, it's the very tree that you gave.
- If the locked and good routes fit together, and every net has one, routing succeeds with those trees, even in one round.
- If they fit, and the only net that has neither can be joined in the free room, routing succeeds and no other net moves, even in one round. This applies once some unlocked net has an earlier route. A node that's barred only to other nets counts as room.

These are proved of your input:
- The nets are refused exactly when a terminal or a barred node isn't in the graph, or a locked route is bad. A bad one leaves the graph's nodes or edges, misses a terminal, passes through another net's, or is on a node that's barred to its net. One that crosses an obstacle or overfills a node isn't refused, and gives a hot spot.
- A refusal names the first net that's at fault, and a fault that it really has.
- A graph is refused exactly when an edge ends at a node that isn't there, or it has more than 2^30 nodes or edges.
- `Tree.of_path` keeps its nodes in order, each linked to the next, and fails exactly when one is repeated. `Tree.of_links` keeps exactly its links, though it may reorder them and turn them around, and fails only if no tree has just those links.

It's also proved that `route`, `Graph`, `Tree.of_path` and `Tree.of_links` always end, and never panic. That doesn't limit how long they take, and doesn't cover running out of memory.

The proofs rely on what Stet's standard library and its `graph` package claim. The trees that are proposed for a bus are checked at run time, and the proved search replaces any that breaks a rule. `route` also checks each tree before returning it, and that check is proved to pass.

## What's only tested
Tests check the following, and nothing proves them.
- Negotiation usually finds an answer where there is one. It's compared with an exhaustive search on small graphs, and run on busy boards and on problems that are built around an answer. A net that's the only one free to move is compared with a flood of the room that's left.
- A bus that fits is routed, within the limits above, whatever its earlier routes. It's compared with a maximum flow where the terminals are on the rim of the board, and run on boards of many other shapes that are built around an answer. Those include each kind of bus that's described above, and buses beside several kinds of stuck design.
- The routes that the package finds have no loose ends.
- A lone net of two terminals takes a cheapest path of those that it's allowed. After a success, no net of two terminals could be cheaper unless another moved. For a net that has an earlier route, both of those count only what its new nodes and links cost.
- An edit moves few nets. Adding a net to a board of 85 typically moves one of them.
- A node costs a net no more for being barred to another. The order of barred nodes, repeats and a net's own terminals among them don't change the outcome.
- Negotiation does stop early when no round could help.
- The same input gives the same outcome.
- The failures are worded as intended, and large inputs are routed in reasonable time.
