// The space that the nets compete for.

import graph { Network }

pub data Node {
  // How many nets may use the node. No net is routed through a node whose capacity is 0.
  capacity: Size = 1,
  // What a net pays to use the node when nothing else wants it.
  cost: Size = 0,
  // Where the node lies, in any unit. This is optional, and only helps the search to head the right
  // way.
  x: Int = 0,
  y: Int = 0,
  z: Int = 0,
}

// Joins two nodes, in both directions. A node's number is its position in the graph's list.
pub data Edge { from: Int, to: Int, cost: Size = 1 }

pub data UnknownEnd { edge: Int, node: Int }
pub type BadGraph = unknown_end(UnknownEnd) | too_large

BadGraph is Shown {
  fn text(self) -> Text {
    match self {
      :unknown_end(end) => "edge {end.edge} ends at node {end.node}, which isn't in the graph"
      :too_large => "the graph has too many nodes or edges to index"
    }
  }
}

pub type Graph {
  pub readonly nodes: List<Node>,
  pub readonly edges: List<Edge>,
  internal readonly network: Network,
}

pub fn Graph.new(take nodes: List<Node>, take edges: List<Edge>) -> Graph fails BadGraph {
  claim if succeeds { result.nodes == old nodes and result.edges == old edges }

  for index, edge in edges {
    for node in [edge.from, edge.to] {
      if not 0 <= node < nodes.size { fail :unknown_end(UnknownEnd { edge: index, node }) }
    }
  }

  ends = edges.map(edge => (edge.from, edge.to))
  network = Network.undirected(nodes.size, ends) else fail :too_large
  Graph { nodes, edges, network }
}

pub fn Graph.has_node(self, node: Int) -> Bool {
  claim result == (0 <= node < @nodes.size)

  0 <= node < @nodes.size
}

pub fn Graph.has_edge(self, a: Int, b: Int) -> Bool {
  claim if result { @is_edge(a, b) }

  @has_node(a) and @has_node(b) and @edges_near(a, b).any(index => @edges[index].joins(a, b))
}

// Returns the cost of the cheapest edge between two of the graph's nodes.
internal fn Graph.edge_cost(self, a: Int, b: Int) -> Size? {
  between = @edges_near(a, b).filter(index => @edges[index].joins(a, b))
  between.map(index => @edges[index].cost).min()
}

// Returns the edges of whichever node has fewer, which keeps a lookup quick beside a hub.
fn Graph.edges_near(self, a: Int, b: Int) -> [u32] {
  at_a = @network.out_edges(a)
  at_b = @network.out_edges(b)
  if at_a.size <= at_b.size { at_a } else { at_b }
}

fn Edge.joins(self, a: Int, b: Int) -> Bool {
  (@from == a and @to == b) or (@from == b and @to == a)
}

// Whether the caller's list has an edge between the two nodes.
pub spec fn Graph.is_edge(self, a: Int, b: Int) -> Bool {
  any edge in @edges {
    (edge.from, edge.to) == (a, b) or (edge.from, edge.to) == (b, a)
  }
}
