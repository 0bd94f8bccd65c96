# Notes

## Open questions about the spec
- **May two nets have the same terminal?** Here they may, as when several connectors end at one box, and each counts against that node's capacity. Since no net may pass through another's terminal, every one of them has to end there, with a single link.
- **What if a locked route passes through another net's terminal?** It can neither move nor stay, so the input is refused.
- **What if a net can't be joined at any price?** The spec names only crowding as a way to fall short. Such a net is reported as unjoined, its tree is empty, and the other nets are still routed.

## Rules that must always hold
1. When I'm told that routing succeeded, each of my nets is one tree that reaches all of its terminals along edges of my graph.
2. When I'm told that routing succeeded, no node carries more nets than its capacity.
3. A route that I locked comes back exactly as I gave it, whether routing succeeds or not.
4. No net passes through another net's terminal, whether routing succeeds or not.
5. If I recount the trees that I get back, I find exactly the hot spots that were reported, with the same nets at each.
6. A net is called unjoined only if there's no way to join it, however much it might overlap the others.
