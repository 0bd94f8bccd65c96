// Counts the nets at each node. This works from the trees alone, and so can't share a mistake with
// the running totals that the negotiation keeps.

import ./graphs { Graph }
import ./trees { Tree }

// A node that carries more nets than its capacity. All of those nets are listed, lowest first.
pub data HotSpot { node: Int, capacity: Int, nets: List<Int> }

// How many of the trees use the node.
pub spec fn load(trees: [Tree], node: Int) -> Int { trees.count(tree => tree.nodes.has(node)) }

// No node is over capacity.
pub spec fn fits(graph: Graph, trees: [Tree]) -> Bool {
  every number, node in graph.nodes { load(trees, number) <= node.capacity }
}

// The numbers of the trees that use the node, lowest first.
pub spec fn users(trees: [Tree], node: Int) -> [Int] {
  claim result.size == load(trees, node)

  last = trees.last() else return []
  earlier = users(trees[..trees.size - 1], node)
  if last.nodes.has(node) { earlier + [trees.size - 1] } else { earlier }
}

// Each node that's over capacity is listed once, with the nets that use it, and no other node is.
pub spec fn matches_recount(graph: Graph, trees: [Tree], spots: [HotSpot]) -> Bool {
  (every spot in spots { is_hot_spot(graph, trees, spot) })
    and (every node in 0..graph.nodes.size {
      if load(trees, node) > graph.nodes[node].capacity {
        any spot in spots { spot.node == node }
      }
    })
    and every i in 1..spots.size { spots[i - 1].node < spots[i].node }
}

pub spec fn is_hot_spot(graph: Graph, trees: [Tree], spot: HotSpot) -> Bool {
  0 <= spot.node < graph.nodes.size
    and spot.capacity == graph.nodes[spot.node].capacity
    and spot.nets == users(trees, spot.node)
    and load(trees, spot.node) > spot.capacity
}

internal fn find_hot_spots(graph: Graph, trees: [Tree]) -> List<HotSpot> {
  proved require every tree in trees { graph.has_nodes(tree.nodes) }
  claim matches_recount(graph, trees, result)
  claim never panics

  var spots = List<HotSpot>()
  for node, nets in users_by_node(graph, trees) {
    capacity = graph.nodes[node].capacity
    if nets.size > capacity { spots.push(HotSpot { node, capacity, nets }) }
  }

  spots
}

fn users_by_node(graph: Graph, trees: [Tree]) -> List<List<Int>> {
  proved require every tree in trees { graph.has_nodes(tree.nodes) }
  claim never panics
  claim result.size == graph.nodes.size
  claim every node in 0..graph.nodes.size { result[node] == users(trees, node) }

  var found = List.filled(graph.nodes.size, List<Int>())
  for net_id, tree in trees {
    for at, used in tree.nodes {
      invariant every node in 0..graph.nodes.size {
        earlier = users(trees[..net_id], node)
        found[node] == if tree.nodes[..at].has(node) { earlier + [net_id] } else { earlier }
      }

      found[used].push(net_id)
    }
  }

  found
}
