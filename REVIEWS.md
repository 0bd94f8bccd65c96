# Reviews

## 2027-01-09, at 741821a
One bug was found. A grid below has a node at each (x, y), numbered row by row, with that position, capacity 1 and cost 0. Edges of cost 1 join neighbors in a row or a column.

### Bug: a plain bus that fits comes back stuck when its terminals are far apart
**Input.** Three tracks go in order through a door that has room for three. Their terminals are on the board's left and right edges, so all are at one depth. Nothing is barred, locked or dear, and there are no earlier routes.

```stet
var nodes = List<Node>(), edges = List<Edge>()
for from in 0..81 * 338 {
  (x, y) = (from % 81, from / 81)
  nodes.push(Node { x, y, capacity: Int(x != 40 or y >= 335) })
  if x > 0 { edges.push(Edge { from: from - 1, to: from }) }
  if y > 0 { edges.push(Edge { from: from - 81, to: from }) }
}

rows: List<Int> = [0, 37, 315]
outcome = route(Graph(nodes, edges), rows.map(y => Net { terminals: [81 * y, 81 * y + 80] }))
```

**Right answer.** It's routed. NOTES.md says that such tracks "are routed within the default rounds, in any graph, however they're listed", and neither of its exceptions applies. Net i, on row y, can go by (38 − i, y), (38 − i, 335 + i), (42 + i, 335 + i) and (42 + i, y). With those three routes locked, the package reports success.

**What it did.** It's stuck, and says that nets 0 and 1 fight over (39, 335), (40, 335) and (41, 335). That looks like a door that's too narrow. It's routed with 400 rounds, or with the nets in any of their five other orders.

**More inputs.**
- Evenly spaced tracks do it too. Take a grid 78 wide and 661 high, where only rows 330 to 341 are open in columns 29 to 48. Net i, from 0 to 11, joins (0, 60i) to (77, 60i). It's stuck with 20 hot spots, and routed with the nets in reverse.
- Of 2,500 random buses of 3 to 8 tracks, on boards up to 600 high, 16 were stuck. Each of those had terminals spread over more than 300 rows, and was accepted with its answer locked.

### Known gaps that could hurt, for the owner to decide
README.md or NOTES.md allows each of these, so they aren't counted as bugs.
- **A bus whose corridor is made by barring is usually stuck.** Bus(n) is a grid 4n + 30 wide and 3n high. In columns 2n + 5 to 2n + 24, only rows n to 2n − 1 are open. Net i joins (0, 3i + 1) to (4n + 29, 3i + 1). With walls of capacity 0, it's routed for each n from 2 to 16. With the same walls barred to every net instead, 12 of those 15 are stuck, starting at n = 4. Keeping a whole bus out of an area is a likely use of barring. Scattered barred nodes did little harm: 1 of 60 such buses was stuck.
- **Terminals at different depths can stall a bus even where no track can go around one.** In Bus(n), move the left terminal of nets 0, 2, 4 and so on to the end of a chain of 400 nodes that leads off the board. It's stuck for n of 4, 6, 8 and 12, and routed with chains of 30 or 100. NOTES.md's exception covers this, but README.md only warns of tracks that are free to go around each other's terminals.
- **Nets that barring cuts off are slow to report.** On two layers of 500 by 500, bar to each net the five neighbors of its second terminal. 100 such nets took 11 s, and 1,000 hadn't finished after 100 s.
- **A small shortage on a large board is slow to report.** Eight nets that cross a grid of 500 by 500, through a door for seven, took 32 s to come back stuck.

### What was tried, and held
All of it went through a caller that isn't committed. Some times were taken with four runs going at once.
- 10,000 random problems, with ties, free edges, costs up to 2^56, odd positions, barred nodes and stale earlier routes. There was no panic or loose end. About 5,400 routes of two terminals matched a separate search for the cheapest allowed path or repair. Shuffling and repeating the barred nodes, and adding the net's terminals to them, changed no outcome.
- About 700 other buses: bent, long, cluttered, dear, partly locked, on two layers, ending at a hub, 30 to a graph, and with shifted or stuck earlier routes. Those that fit were routed, apart from the gaps above. Bus(64) took 9 s, and Bus(128) took 88 s.
- Dear nodes around terminals, in 39 arrangements on 400 by 400, including barred ways in and repairs. None took over 0.25 s.
- A net of 20,000 terminals, 3,000 nets between the same two nodes, 50,000 earlier routes, edits to a board of 500,000 nodes, and 10,000 rounds on a problem with no answer.

## 2027-01-09, a second review, at 45e456d
Two more bugs were found, both in buses that fit. The code is the same as in the review above, so its bug is still open. Grids and Bus(n) are as they are there.

### Bug 1: a bus that stops at a third row of terminals on its way is usually stuck
**Input.** Five tracks go in order from one part to a second, and on to a third, through two corridors that each have room for five. Every track has its terminals in the same three columns. Nothing is barred, locked or dear, and there are no earlier routes.

```stet
var nodes = List<Node>(), edges = List<Edge>()
for from in 0..99 * 15 {
  (x, y) = (from % 99, from / 99)
  nodes.push(Node { x, y, capacity: Int(not 15 <= x % 49 <= 34 or 5 <= y <= 9) })
  if x > 0 { edges.push(Edge { from: from - 1, to: from }) }
  if y > 0 { edges.push(Edge { from: from - 99, to: from }) }
}

rows: List<Int> = [1, 4, 7, 10, 13]
nets = rows.map(y => Net { terminals: [99 * y, 99 * y + 49, 99 * y + 98] })
outcome = route(Graph(nodes, edges), nets)
```

**Right answer.** It's routed, since NOTES.md promises that for "parallel tracks, in order, through a corridor that has room for them all". Its exception is for terminals "scattered at different depths", and these are lined up. With d = 1 + min(i, 4 − i), net i, on row y, can go by (15 − d, y), (15 − d, 5 + i), (34 + d, 5 + i) and (34 + d, y), and then the same way 49 columns further on. With those routes locked, the package reports success.

README.md does warn of tracks that "are free to go around each other's terminals", as these are at the middle column. But it gives that as about 1 in 20, for scattered terminals on boards with a second complication.

**What it did.** It's stuck, and says that nets 3 and 4 fight over (13, 11) and (97, 12). It's routed with the nets in reverse, or with 2,000 rounds.

**More inputs.** The board above is two copies of Bus(5), where the last column of one is the first of the other.
- Made in that way from Bus(n), for n from 2 to 16, 10 of the 15 are stuck. With the nets shuffled, 85 of 150 are, starting at n = 4. Each of the 15 is accepted with its answer locked, and is routed without its middle terminals, or with 2,000 rounds.
- Splitting each track into two nets, which share a middle terminal of capacity 2, routes 14 of the 15. For n = 16 that's stuck too, with 53 hot spots, though its answer is accepted when it's locked.

### Bug 2: a bus that fits is reported as crowded when another part of the design is stuck
**Input.** Take Bus(4), with its nets listed first. Then add 14 crossings, which no edge joins to the bus or to each other. A crossing is README.md's first example without node 5: four nodes touch a fifth, and two nets both need that one.

**Right answer.** It's stuck with 14 hot spots, one at each crossing. Bus(4) is routed when it's alone, and NOTES.md promises that "in any graph". tests/corridors.tests asks for the same, in "a bus that fits isn't blamed for one beside it that doesn't".

**What it did.** It gives 16 hot spots. The other two say that nets 2 and 3 fight over (12, 7) and (44, 7), so a user would redesign a corridor that's fine. With 400 rounds there are just the 14.

**More inputs.**
- One other fault is enough. In place of the crossings, add a separate Bus(m) in which only rows m to 3m/2 − 1 of the corridor are open. Bus(4) has two hot spots for m = 10, and for each even m from 14 to 24. For m = 16, it still has them with 1,000 rounds.
- With the nets shuffled, a bus of 4, 6 or 8 was blamed in none of 300 orders beside 10 crossings, in 15 beside 20, and in 70 beside 50.

### Known gaps that could hurt, for the owner to decide
- **One overfull area can leave easy hot spots everywhere else.** Put README.md's first example, with its two long edges at 1,000, in the same graph as the half-closed Bus(24) above, listed after it. Node 4 is reported as a hot spot, though net 0's way by node 5 is free. README.md allows it, since it promises only the least crowded round of the whole design. A user can't tell such hot spots from the real ones.
- **Dear pads do slow a net down if its cheap way out is taken.** On two layers of 400 by 400, take 64 nets of 12 terminals, with dear nodes up to three edges from each terminal. Leave the three nodes to each terminal's left free, and lock a route on the nearer two. That took 0.12 s with no dear nodes, 2.4 s at a cost of 1,000, and 6.4 s at a billion. README.md warns of this only for "a crowded board that's mostly dear", and NOTES.md's rule about dear nodes has no such exception.

### What was tried, and held
All of it went through a caller that isn't committed, which added the package as README.md says. Times were taken with four runs going at once.
- About 3,000 buses of two-terminal tracks that fit, all of which were routed. They had capacities of 2 and 4, nodes in the middle of edges, up to eight corridors in a row, several doors in one wall, brick and diagonal grids, a cylinder, free or wildly mixed costs, some locked tracks, or meandering earlier routes. So were 300 buses in one graph.
- 1,500 lone nets of 3 to 20 terminals, among dear nodes and edges, each then cut by one new obstacle. Every repair cost the least that a separate search found. One first tree cost 3,030 where joining pairs of terminals costs 3,029, which README.md allows.
- Dear pads on nets of 2, 3 and 12 terminals, with no positions, all terminals shared, free edges, uneven costs or stale earlier routes. None took over 0.4 s.
- Edits to a board of 320,000 nodes that has a net of 1,500 terminals, and takes about 14 s afresh. Adding or moving a terminal, merging nets, adding ten nets or adding a wall of 20 nodes took under 0.5 s. A wall of 100 nodes, which moved 31 nets, took nearly as long as routing afresh.
- README.md's three examples print what it says they do.
