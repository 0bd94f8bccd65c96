# Notes

## Rules that must always hold
1. When I'm told that routing succeeded, each of my nets is one tree that reaches all of its terminals along edges of my graph.
2. When I'm told that routing succeeded, no node carries more nets than its capacity.
3. A route that I locked comes back exactly as I gave it, whether routing succeeds or not.
4. No net passes through another net's terminal, whether routing succeeds or not.
5. If I recount the trees that I get back, I find exactly the hot spots that were reported, with the same nets at each.
6. A net is called unjoined only if there's no way to join it that it's allowed, however much it might overlap the others.
7. A route that I didn't lock never crosses a node of capacity 0, except at its own terminals, whether routing succeeds or not.
8. Good input is never refused, and a refusal names a net that's really at fault.
9. A tree that I make from a path or from links has just those nodes and links.
10. Routing always ends, and never panics.
11. Negotiation stops short of `max_rounds` when no node is crowded, or when the only crowding left is on terminals or among locked routes, and at no other time.
12. A net is never off its good route while there's room for it there, whether routing succeeds or not.
13. No earlier route, however stale, gets my input refused, or gets a joinable net called unjoined.
14. A net is never on a node that's barred to it, apart from its own terminals, whether routing succeeds or not.
15. Barring a node to one net never closes it to another.
16. With the default rounds or more, an unlocked net is left on a hot spot, other than its own terminals, only if it can't be joined in the room that the other returned trees leave.
17. A stuck outcome is never more crowded than its least crowded round.

## Other rules that a user would notice
- Nets may share a terminal, and each counts against its capacity. Each ends there, with a single link.
- A locked route is refused if it's through another net's terminal, or on a node that's barred to its own net.
- A net that can't be joined at any price is reported as unjoined, with an empty tree, and the others are still routed.
- Parallel tracks, in order, through a corridor that has room for them all, are routed within the default rounds, in any graph, however they're listed, however far apart they start and whatever their earlier routes. Nodes that are barred to all of them, or that locked routes fill, count as obstacles. They may stop at rows of terminals on the way, as one net each or as nets that share those terminals, though a bus that stops at a third row is on rare occasions missed.
- Such a bus has no hot spot, whatever else is stuck, so long as no other net needs its room.
- A bus may stay stuck if its nets have different barred nodes, or its terminals are at different depths, even where no track can go around one.
- Negotiation is a heuristic. Apart from those buses, it needn't find every answer, and there's to be no exhaustive search.
- Numbers outside their limits are ruled out by their types, and have no failure of their own.
- Capacity counts nets. A net counts once at a node, even where it branches, and counts at its own terminals.
- Edges have no capacity. To limit one, put a node in the middle of it.
- A terminal or a locked route on a node with no capacity is a hot spot, and so is a node that locked routes overfill. Neither is refused.
- A node that locked routes have filled is dear, but not closed. A net with no other way is reported as fighting them there, and not as unjoined.
- An unjoined net takes up no room, but its terminals are still closed to other nets.
- A net with no terminals counts as joined, and has an empty tree unless it's locked. A repeated terminal counts once.
- A locked route that runs into another net's terminal is the fault of the locked net, and not of the terminal's.
- A locked route may have branches that lead to no terminal.
- An unjoined net's empty tree is refused as a lock, since it misses the net's terminals.
- The least crowded round is the one with the fewest nets too many, added up over all nodes, and the earliest if there's a tie.
- With the default rounds or more, any part of the design that was less crowded in the last round is taken from there, and then crowded nets move to any free room, however far round. If that ends the crowding, routing has succeeded. With fewer rounds they don't, so one round shows where nets would overlap.
- Once no node is crowded, unlocked nets that aren't on their good routes move to cheaper trees in the room that's left. That doesn't count toward `max_rounds`.
- The same input always gives the same outcome. Positions, and the order of nets, terminals and edges, may change which trees are found.
- Where dear nodes lie within three edges of a terminal, the work for a net doesn't grow with how dear they are, or with the size of the board. But they may slow a net down when another route has taken its cheap way out. A lone net of two terminals still takes a cheapest path. A wall of other nets' dear pads is a wide dear stretch, and may be slow to cross.
- The cost of a net's own terminals doesn't steer its search, since every tree has them. Where steps are free, a search prefers fewer of them.
- Prices are floats, so paths whose costs differ by less than a part in a billion may be treated as equal. A node's price stops rising at 1e40, which is more than any graph costs.
- A graph has at most 2^30 nodes and as many edges, which is what the `graph` library can index.
- A net's good route is its earlier route without the branches that lead to none of its terminals, if that joins the net within rules 4, 7 and 14. A locked net's earlier route is ignored.
- Nets are put back on their good routes after the least crowded round is chosen. If that ends the crowding, routing has succeeded.
- If the locked and good routes fit, and at most one net has neither, and it can be joined in the room that's left, one round succeeds and moves no other net. For a net that has neither, that applies only once some unlocked net has an earlier route, even an empty one.
- The nodes and links of a net's whole earlier route cost it nothing but their crowding. An edge between two of those nodes that wasn't a link costs what it always does.
- After an edit, each net with no good route tries the free room first, however many of them there are. Those with earlier routes go before those with none.
- A net also goes back to its good route if the only full nodes on that are ones that it's on anyway.
- A net with no terminals has the empty tree as its good route, whatever its earlier route is.
- A barred node that isn't in the graph is refused, even if the net is locked or has no terminals. If a net has several, the lowest is named, so that the list's order doesn't matter.
- An earlier route that needs a barred node is repaired, and one that has it only on a branch that's dropped is still good. A locked route is refused for one on any branch.
- A lone net of two terminals takes a cheapest path of those that it's allowed.
