// Harms that must never happen. Each is worded without the definitions that route's own claims use,
// though some use those to say what they're given. This file is only here for its proofs, and the
// package's users can't import it.

import ./crowding { load }
import ./negotiation { is_clear, is_clear_if_room }
import ./nets as rules
import ./wireroute { Graph, Net, Outcome, Rounds, Stuck, Tree, route }

// After a success, no two nets meet at a node that has room for one, and none is on a closed node.
pub fn no_short_circuit(graph: Graph, nets: [Net], a: Size, b: Size, node: Size) -> List<Tree>? {
  require a < b < nets.size, node < graph.nodes.size
  claim if succeeds and result is some(trees) {
    trees.size == nets.size
      and Int(trees[a].nodes.has(node)) + Int(trees[b].nodes.has(node))
        <= graph.nodes[node].capacity
  }

  :routed(trees) = route(graph, nets) else return none
  trees
}

// After a success, no net is in two pieces. However the nodes are divided, a net that has a
// terminal on each side has a link that crosses.
pub fn no_open_circuit(graph: Graph, nets: [Net], net_id: Size, side: Set<Int>) -> Tree? {
  require net_id < nets.size
  claim if succeeds and result is some(tree) {
    terminals = nets[net_id].terminals
    if terminals.any(node => side.has(node)) and terminals.any(node => not side.has(node)) {
      tree.links.any(link => side.has(link.from) != side.has(link.to))
    }
  }

  :routed(trees) = route(graph, nets) else return none
  proof stays_on_one_side(trees[net_id], side, trees[net_id].nodes.size)
  trees[net_id]
}

proof fn stays_on_one_side(tree: Tree, side: Set<Int>, count: Int) {
  require 0 <= count <= tree.nodes.size
  claim if tree.links.all(link => side.has(link.from) == side.has(link.to)) {
    every i in 0..count { side.has(tree.nodes[i]) == side.has(tree.nodes[0]) }
  }

  if count > 1 { stays_on_one_side(tree, side, count - 1) }
}

// Even when routing gets stuck, a net that was free to move isn't laid across an obstacle.
pub fn no_wire_in_a_wall(graph: Graph, nets: [Net], net_id: Size, wall: Size) -> Stuck? {
  require net_id < nets.size, wall < graph.nodes.size
  require graph.nodes[wall].capacity == 0,
    nets[net_id].locked is none,
    not nets[net_id].terminals.has(wall)
  claim if succeeds and result is some(stuck) {
    stuck.trees.size == nets.size and not stuck.trees[net_id].nodes.has(wall)
  }

  :stuck(stuck) = route(graph, nets) else return none
  stuck
}

// No clock track ends up under the antenna, whether it was locked, kept or routed, and even when
// routing gets stuck.
pub fn no_trespass(
  graph: Graph,
  nets: [Net],
  net_id: Size,
  place: Int,
  rounds: Rounds,
) -> List<Tree> {
  require net_id < nets.size, nets[net_id].barred.has(place), not nets[net_id].terminals.has(place)
  claim if succeeds {
    result.size == nets.size and not result[net_id].nodes.has(place)
  }

  match route(graph, nets, rounds) {
    :routed(trees) => trees
    :stuck(stuck) => stuck.trees
  }
}

// Nobody is told to give up on a net that they could wire by hand, along a path through its
// terminals that keeps off obstacles, other nets' terminals and its own barred nodes. What's barred
// to the other nets doesn't come into it.
pub fn no_false_alarm(graph: Graph, nets: [Net], net_id: Size, path: [Int]) -> Stuck? {
  require net_id < nets.size
  proved require path.all_distinct(node => node), nets[net_id].terminals.all(node => path.has(node))
  proved require every i in 1..path.size { graph.has_edge(path[i - 1], path[i]) }
  proved require every node in path {
    graph.nodes.get(node) is some(place)
      and place.capacity > 0
      and (nets[net_id].terminals.has(node) or not nets[net_id].barred.has(node))
      and every other, net in nets { other == net_id or not net.terminals.has(node) }
  }

  claim if succeeds and result is some(stuck) { not stuck.unjoined.has(net_id) }
  claim never panics

  by_hand = Tree.of_path(path) catch _ { panic("no node is repeated") }
  prove rules.is_route(graph, nets, net_id, by_hand)
  :stuck(stuck) = route(graph, nets) else return none
  stuck
}

// Nobody is told that a net is fighting over a node when they could move it by hand, to a sound
// route that no other net touches.
pub fn no_needless_fight(graph: Graph, nets: [Net], net_id: Size, by_hand: Tree) -> Stuck? {
  require net_id < nets.size, nets[net_id].locked is none
  proved require rules.is_route(graph, nets, net_id, by_hand)
  claim if succeeds and result is some(stuck) {
    (every spot in stuck.hot_spots {
      if stuck.trees[net_id].nodes.has(spot.node) { nets[net_id].terminals.has(spot.node) }
    })
      or any other, tree in stuck.trees {
        other != net_id and tree.nodes.any(node => by_hand.nodes.has(node))
      }
  }

  :stuck(stuck) = route(graph, nets) else return none
  spec trees = stuck.trees
  spec is_free = every other, tree in trees {
    other == net_id or every node in tree.nodes { not by_hand.nodes.has(node) }
  }

  prove is_clear_if_room(graph, nets, trees, net_id)
  prove if is_free {
    every node in by_hand.nodes { load(trees, node) == Int(trees[net_id].nodes.has(node)) }
  }

  stuck
}

// Nobody has to check a net again if its route is still sound and no other net has come near it,
// even when routing gets stuck elsewhere. `trimmed` returns unless memory runs out.
pub fn no_needless_move(graph: Graph, nets: [Net], net_id: Size, checked: Tree) -> List<Tree> {
  require net_id < nets.size, nets[net_id].locked is none, nets[net_id].earlier == checked
  proved require rules.is_route(graph, nets, net_id, checked),
    checked.has_no_loose_ends(nets[net_id].terminals)
  claim if succeeds and checked.trimmed(nets[net_id].terminals) returns _ {
    result.get(net_id) == checked or any other, tree in result {
      other != net_id and tree.nodes.any(node => checked.nodes.has(node))
    }
  }

  prove if checked.trimmed(nets[net_id].terminals) returns _ {
    rules.good_route(graph, nets, net_id) == checked
  }

  match route(graph, nets) {
    :routed(trees) => trees
    :stuck(stuck) => stuck.trees
  }
}
