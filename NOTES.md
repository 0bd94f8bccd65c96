# Notes

## Open questions about the spec
- **Is it still a bus if its terminals are scattered at different depths inside the board?** Here such nets are treated as one, and are nearly always routed. But they can go around each other's terminals, so paths that fit needn't be in order. With diagonal edges, mixed costs or a second corridor as well, about 1 in 20 stayed stuck.
- **Is a wall of other nets' dear pads "a wide dear stretch"?** Here it is, so a net that has to cross one may search all of its side of the board, though each dear node is near some terminal.

## Rules that must always hold
1. When I'm told that routing succeeded, each of my nets is one tree that reaches all of its terminals along edges of my graph.
2. When I'm told that routing succeeded, no node carries more nets than its capacity.
3. A route that I locked comes back exactly as I gave it, whether routing succeeds or not.
4. No net passes through another net's terminal, whether routing succeeds or not.
5. If I recount the trees that I get back, I find exactly the hot spots that were reported, with the same nets at each.
6. A net is called unjoined only if there's no way to join it, however much it might overlap the others.
7. A route that I didn't lock never crosses a node of capacity 0, except at its own terminals, whether routing succeeds or not.
8. Good input is never refused, and a refusal names a net that's really at fault.
9. A tree that I make from a path or from links has just those nodes and links.
10. Routing always ends, and never panics.
11. Negotiation stops short of `max_rounds` when no node is crowded, or when the only crowding left is on terminals or among locked routes, and at no other time.

## Other rules that a user would notice
- Nets may share a terminal, and each counts against its capacity. Each ends there, with a single link.
- A locked route through another net's terminal is refused.
- A net that can't be joined at any price is reported as unjoined, with an empty tree, and the others are still routed.
- Parallel tracks, in order, through a corridor that has room for them all, are routed within the default rounds, in any graph and however they're listed.
- Negotiation is a heuristic. Apart from those buses, it needn't find every answer, and there's to be no exhaustive search.
- Numbers outside their limits are ruled out by their types, and have no failure of their own.
- Capacity counts nets. A net counts once at a node, even where it branches, and counts at its own terminals.
- Edges have no capacity. To limit one, put a node in the middle of it.
- A terminal or a locked route on a node with no capacity is a hot spot, and so is a node that locked routes overfill. Neither is refused.
- A node that locked routes have filled is dear, but not closed. A net with no other way is reported as fighting them there, and not as unjoined.
- An unjoined net takes up no room, but its terminals are still closed to other nets.
- A net with no terminals counts as joined, and has an empty tree unless it's locked. A repeated terminal counts once.
- A locked route that runs into another net's terminal is the fault of the locked net, and not of the terminal's.
- A locked route may have branches that lead to no terminal.
- An unjoined net's empty tree is refused as a lock, since it misses the net's terminals.
- The least crowded round is the one with the fewest nets too many, added up over all nodes, and the earliest if there's a tie.
- Once no node is crowded, unlocked nets move to cheaper trees in the room that's left. That doesn't count toward `max_rounds`.
- The same input always gives the same outcome. Positions, and the order of nets, terminals and edges, may change which trees are found.
- Where dear nodes lie within three edges of a terminal, the work for a net doesn't grow with how dear they are, or with the size of the board. A lone net of two terminals still takes a cheapest path.
- The cost of a net's own terminals doesn't steer its search, since every tree has them. Where steps are free, a search prefers fewer of them.
- Prices are floats, so paths whose costs differ by less than a part in a billion may be treated as equal. A node's price stops rising at 1e40, which is more than any graph costs.
- A graph has at most 2^30 nodes and as many edges, which is what the `graph` library can index.
