// Takes each net off its hot spots, if the others leave it a way.

part of negotiation

// If a net that isn't locked could be joined in the room that the others leave, it's in that room.
pub spec fn leaves_no_easy_hot_spot(graph: Graph, nets: [Net], trees: [Tree]) -> Bool {
  every own in 0..nets.size { is_clear_if_room(graph, nets, trees, own) }
}

pub spec fn is_clear_if_room(graph: Graph, nets: [Net], trees: [Tree], own: Int) -> Bool {
  0 <= own < nets.size
    and own < trees.size
    and (nets[own].locked is not none
      or is_clear(graph, nets[own], trees, trees[own], trees[own])
      or every tree: Tree {
        not (is_route(graph, nets, own, tree)
          and is_clear(graph, nets[own], trees, trees[own], tree))
      })
}

// In place of the net's `current` tree, this one would be on no hot spot but its own terminals.
pub spec fn is_clear(graph: Graph, net: Net, trees: [Tree], current: Tree, tree: Tree) -> Bool {
  every node in tree.nodes {
    others = load(trees, node) - Int(current.nodes.has(node))
    net.terminals.has(node) or (graph.nodes.get(node) is some(place) and others < place.capacity)
  }
}
