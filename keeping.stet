// Keeps each net on the route that it had before, wherever there's room for it.

part of negotiation

// Returns each net's good route, which is what it needs of its earlier one, if that still joins it.
fn find_good_routes(graph: Graph, nets: [Net], owners: Owners) -> List<Tree?> {
  List.filled_by(nets.size, own => find_good_route(graph, nets, owners, own))
}

fn find_good_route(graph: Graph, nets: [Net], owners: Owners, own: Size) -> Tree? {
  net = nets[own]
  if net.locked is not none { return none }
  tree = (try net.earlier).trimmed(net.terminals)
  if can_take(graph, nets, owners, own, tree) { tree } else { none }
}

// If the net is crowded, moves it to the room that's left, however long its way round. Then no
// other net has to give way to it.
fn move_to_free_room(
  graph: Graph,
  nets: [Net],
  owners: Owners,
  own: Size,
  edit market: Market,
  edit search: Search,
  edit trees: [Tree],
) {
  worst = worst_crowding(market, owners, trees[own]) else return
  terminals = terminals_from(worst, nets[own], trees[own])
  former = lift(graph, edit market, edit trees, own)
  fitting = find_route(graph, nets, own, terminals, market, :must_fit, edit search)
  lay(graph, edit market, edit trees, own, fitting else former)
}

// Moves nets back to their good routes until there's room for no more, since each may make room for
// another. No node ends up more crowded than it was.
fn put_back(graph: Graph, good_routes: [Tree?], edit market: Market, edit trees: [Tree]) {
  var has_moved = true
  while replace(edit has_moved, false) {
    for own in 0..trees.size {
      good = good_routes[own] else continue
      if trees[own] == good or not has_room_to_move(market, trees[own], good) { continue }
      replace_tree(graph, edit market, edit trees, own, good)
      has_moved = true
    }
  }
}

fn has_room_to_move(market: Market, from: Tree, to: Tree) -> Bool {
  held = Set.of(from.nodes)
  to.nodes.all(node => market.has_room(node) or held.has(node))
}

// Goes back to the trees of an earlier round.
fn return_to(graph: Graph, round: [Tree], edit market: Market, edit trees: [Tree]) {
  for own, tree in round {
    if trees[own] != tree { replace_tree(graph, edit market, edit trees, own, tree) }
  }
}
