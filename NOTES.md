# Notes

## Rules that must always hold
1. When I'm told that routing succeeded, each of my nets is one tree that reaches all of its terminals along edges of my graph, and no node carries more nets than its capacity.
2. A route that I locked comes back exactly as I gave it, whether routing succeeds or not.
3. No net passes through another net's terminal, whether routing succeeds or not.
4. A route that I didn't lock never crosses a node of capacity 0, except at its own terminals, whether routing succeeds or not.
5. A net is never on a node that's barred to it, apart from its own terminals, whether routing succeeds or not. Barring a node to one net never closes it to another.
6. A net is never off its good route while there's room for it there, whether routing succeeds or not.
7. If I recount the trees that I get back, I find exactly the hot spots that were reported, with the same nets at each.
8. A net is called unjoined only if there's no way to join it that it's allowed, however much it might overlap the others, and however stale any earlier route is.
9. With the default rounds or more, an unlocked net is left on a hot spot, other than its own terminals, only if it can't be joined in the room that the other returned trees leave.
10. A stuck outcome is never more crowded than its least crowded round.
11. Negotiation stops short of `max_rounds` when no node is crowded, or when the only crowding left is on terminals or among locked routes, and at no other time.
12. Good input is never refused, however stale its earlier routes, and a refusal names a net that's really at fault.
13. A tree that I make from a path or from links has just those nodes and links.
14. Routing always ends, and never panics.

## Other rules that a user would notice
- A net counts once against a node's capacity, even where it branches, and counts at its own terminals. So a terminal on a node with no capacity is a hot spot, and isn't refused. A repeated terminal counts once.
- A net with no terminals counts as joined. Unless it's locked it has the empty tree, which is its good route whatever its earlier route is.
- An unjoined net takes up no room, but its terminals are still closed to other nets. Its empty tree is refused as a lock, since it misses those terminals.
- A node that locked routes have filled is dear, but not closed. A net with no other way is reported as fighting them there, and not as unjoined.
- A locked route may have branches that lead to no terminal, but is refused for a barred node on any branch. If it runs into another net's terminal, the locked net is the one at fault.
- A barred node that isn't in the graph is refused even if the net is locked or has no terminals. If a net has several, the lowest is named.
- The least crowded round is the one with the fewest nets too many, added up over all nodes. With the default rounds or more, any part of the design that was less crowded in the last round is taken from there. If that, going back to good routes or moving to free room ends the crowding, routing has succeeded.
- Once no node is crowded, unlocked nets that aren't on their good routes move to cheaper trees in the room that's left. That doesn't count toward `max_rounds`.
- A net also goes back to its good route if the only full nodes on that are ones that it's on anyway.
- All of a net's earlier route is free to it, even the branches that are dropped. An edge between two of its nodes that wasn't a link costs what it always does.
- After an edit, the nets that have earlier routes try the free room before those that have none.
- Positions, and the order of nets, terminals and edges, may change which trees are found. There's to be no exhaustive search.
- The cost of a net's own terminals doesn't steer its search. Nor do dear nodes within three edges of a terminal make its work grow with their cost or the size of the board, apart from the slow inputs in README.md. Where steps are free, a search prefers fewer of them.
- Prices are floats, so paths whose costs differ by less than a part in a billion may be treated as equal. A node's price stops rising at 1e40, which is more than any graph costs.
