type Small = Int where -1 <= it <= 5

test "a graph has exactly the edges that it was given, in both directions" (
  ends: List<(Small, Small)>,
) {
  real = ends.filter(((from, to)) => 0 <= from < 5 and 0 <= to < 5)
  graph = Graph(List.filled(5, Node {}), real.map(((from, to)) => Edge { from, to }))
  for a in -1..=5 {
    for b in -1..=5 {
      expect graph.has_edge(a, b) == (real.has((a, b)) or real.has((b, a)))
    }
  }
}

test "an edge to a node that isn't there is refused" {
  node = each(-1, 2, Int.max_value())
  bad = each(Edge { from: 0, to: node }, Edge { from: node, to: 0 })
  expect Graph([Node {}, Node {}], [Edge { from: 0, to: 1 }, bad]) fails :unknown_end(UnknownEnd {
    edge: 1,
    node,
  })
}

expect "{BadGraph.unknown_end(UnknownEnd { edge: 1, node: 7 })}"
  == "edge 1 ends at node 7, which isn't in the graph"
