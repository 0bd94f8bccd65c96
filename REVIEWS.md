# Reviews

## 2027-01-09, at 741821a
One bug was found. A grid below has a node at each (x, y), numbered row by row, with that position, capacity 1 and cost 0. Edges of cost 1 join neighbors in a row or a column.

### Bug: a plain bus that fits comes back stuck when its terminals are far apart
**Input.** Three tracks go in order through a door that has room for three. Their terminals are on the board's left and right edges, so all are at one depth. Nothing is barred, locked or dear, and there are no earlier routes.

```stet
var nodes = List<Node>(), edges = List<Edge>()
for from in 0..81 * 338 {
  (x, y) = (from % 81, from / 81)
  nodes.push(Node { x, y, capacity: Int(x != 40 or y >= 335) })
  if x > 0 { edges.push(Edge { from: from - 1, to: from }) }
  if y > 0 { edges.push(Edge { from: from - 81, to: from }) }
}

rows: List<Int> = [0, 37, 315]
outcome = route(Graph(nodes, edges), rows.map(y => Net { terminals: [81 * y, 81 * y + 80] }))
```

**Right answer.** It's routed. NOTES.md says that such tracks "are routed within the default rounds, in any graph, however they're listed", and neither of its exceptions applies. Net i, on row y, can go by (38 − i, y), (38 − i, 335 + i), (42 + i, 335 + i) and (42 + i, y). With those three routes locked, the package reports success.

**What it did.** It's stuck, and says that nets 0 and 1 fight over (39, 335), (40, 335) and (41, 335). That looks like a door that's too narrow. It's routed with 400 rounds, or with the nets in any of their five other orders.

**More inputs.**
- Evenly spaced tracks do it too. Take a grid 78 wide and 661 high, where only rows 330 to 341 are open in columns 29 to 48. Net i, from 0 to 11, joins (0, 60i) to (77, 60i). It's stuck with 20 hot spots, and routed with the nets in reverse.
- Of 2,500 random buses of 3 to 8 tracks, on boards up to 600 high, 16 were stuck. Each of those had terminals spread over more than 300 rows, and was accepted with its answer locked.

### Known gaps that could hurt, for the owner to decide
README.md or NOTES.md allows each of these, so they aren't counted as bugs.
- **A bus whose corridor is made by barring is usually stuck.** Bus(n) is a grid 4n + 30 wide and 3n high. In columns 2n + 5 to 2n + 24, only rows n to 2n − 1 are open. Net i joins (0, 3i + 1) to (4n + 29, 3i + 1). With walls of capacity 0, it's routed for each n from 2 to 16. With the same walls barred to every net instead, 12 of those 15 are stuck, starting at n = 4. Keeping a whole bus out of an area is a likely use of barring. Scattered barred nodes did little harm: 1 of 60 such buses was stuck.
- **Terminals at different depths can stall a bus even where no track can go around one.** In Bus(n), move the left terminal of nets 0, 2, 4 and so on to the end of a chain of 400 nodes that leads off the board. It's stuck for n of 4, 6, 8 and 12, and routed with chains of 30 or 100. NOTES.md's exception covers this, but README.md only warns of tracks that are free to go around each other's terminals.
- **Nets that barring cuts off are slow to report.** On two layers of 500 by 500, bar to each net the five neighbors of its second terminal. 100 such nets took 11 s, and 1,000 hadn't finished after 100 s.
- **A small shortage on a large board is slow to report.** Eight nets that cross a grid of 500 by 500, through a door for seven, took 32 s to come back stuck.

### What was tried, and held
All of it went through a caller that isn't committed. Some times were taken with four runs going at once.
- 10,000 random problems, with ties, free edges, costs up to 2^56, odd positions, barred nodes and stale earlier routes. There was no panic or loose end. About 5,400 routes of two terminals matched a separate search for the cheapest allowed path or repair. Shuffling and repeating the barred nodes, and adding the net's terminals to them, changed no outcome.
- About 700 other buses: bent, long, cluttered, dear, partly locked, on two layers, ending at a hub, 30 to a graph, and with shifted or stuck earlier routes. Those that fit were routed, apart from the gaps above. Bus(64) took 9 s, and Bus(128) took 88 s.
- Dear nodes around terminals, in 39 arrangements on 400 by 400, including barred ways in and repairs. None took over 0.25 s.
- A net of 20,000 terminals, 3,000 nets between the same two nodes, 50,000 earlier routes, edits to a board of 500,000 nodes, and 10,000 rounds on a problem with no answer.
