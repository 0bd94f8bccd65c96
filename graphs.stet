// The space that the nets compete for.

import graph { Network }

// The `graph` library can index this many nodes, and as many edges.
pub const max_size = 1 << 30

pub data Node {
  // How many nets may use the node. A node whose capacity is 0 is an obstacle.
  capacity: Size = 1,
  // What a net pays to use the node when nothing else wants it.
  cost: Size = 0,
  // Where the node lies, in any unit. This is optional, and only helps the search to head the right
  // way.
  x: Int = 0,
  y: Int = 0,
  z: Int = 0,
}

// Joins two nodes, in both directions. A node's number is its position in the graph's list.
pub data Edge { from: Int, to: Int, cost: Size = 1 }

// If edges were quite free to a search, it would wander among paths that tie. A path's free edges
// add up to less than 1 at this cost, so they never make it look dearer than one that really is.
internal const least_cost = 0.5 / F64(max_size)

internal fn Edge.search_cost(self) -> F64 {
  if @cost == 0 { least_cost } else { F64(@cost) }
}

pub data UnknownEnd { edge: Int, node: Int }
pub type BadGraph = unknown_end(UnknownEnd) | too_large

BadGraph is Shown {
  fn text(self) -> Text {
    match self {
      :unknown_end(end) => "edge {end.edge} ends at node {end.node}, which isn't in the graph"
      :too_large => "the graph has too many nodes or edges to index"
    }
  }
}

pub type Graph {
  pub readonly nodes: List<Node>,
  pub readonly edges: List<Edge>,
  internal readonly network: Network,
  // A search mostly waits for memory, and reads these much faster than it does the edges.
  internal readonly search_costs: List<F64>,
}
  claim every edge in @edges { edge.is_within(@nodes.size) }
  claim @search_costs.size == @edges.size and every cost in @search_costs { 0.0 < cost <= 1e17 }
  claim @nodes.size <= max_size and @edges.size <= max_size
  claim @network.graph.node_count == @nodes.size and @network.edge_count == @edges.size
  claim every node in 0..@nodes.size { is_indexed(@network, @edges, node) }

spec fn Edge.is_within(self, node_count: Int) -> Bool {
  0 <= @from < node_count and 0 <= @to < node_count
}

// The network lists all of the node's edges and no others, each beside the node at its far end.
spec fn is_indexed(network: Network, edges: [Edge], node: Int) -> Bool {
  opaque

  if not 0 <= node < network.graph.node_count or network.edge_count != edges.size { return false }
  (neighbors, indexes) = (network.successors(node), network.out_edges(node))
  neighbors.size == indexes.size
    and (every at, index in indexes { edges[index].joins(node, neighbors[at]) })
    and every index, edge in edges {
      if edge.from == node or edge.to == node {
        any listed in indexes { Int(listed) == index }
      }
    }
}

pub fn Graph.new(take nodes: List<Node>, take edges: List<Edge>) -> Graph fails BadGraph {
  claim if succeeds { result.nodes == old nodes and result.edges == old edges }
  claim fails
    == (max(nodes.size, edges.size) > max_size or edges.any(edge => not edge.is_within(nodes.size)))
  claim if fails :unknown_end(end) {
    edges.get(end.edge) is some(edge)
      and (edge.from == end.node or edge.to == end.node)
      and not 0 <= end.node < nodes.size
  }

  claim never panics
  claim terminates

  for index, edge in edges {
    for node in [edge.from, edge.to] {
      if not 0 <= node < nodes.size { fail :unknown_end(UnknownEnd { edge: index, node }) }
    }
  }

  ends = edges.map(edge => (edge.from, edge.to))
  network = Network.undirected(nodes.size, ends) else fail :too_large
  search_costs = edges.map(edge => edge.search_cost())
  Graph { nodes, edges, network, search_costs }
}

pub fn Graph.has_node(self, node: Int) -> Bool {
  claim result == (0 <= node < @nodes.size)

  0 <= node < @nodes.size
}

internal spec fn Graph.has_nodes(self, nodes: [Int]) -> Bool {
  every node in nodes { 0 <= node < @nodes.size }
}

pub fn Graph.has_edge(self, a: Int, b: Int) -> Bool {
  claim result == @is_edge(a, b)
  claim never panics

  @has_node(a) and @has_node(b) and @edges_near(a, b).any(index => @edges[index].joins(a, b))
}

// Returns the cost of the cheapest edge between two of the graph's nodes.
internal fn Graph.edge_cost(self, a: Int, b: Int) -> Size? {
  require @has_node(a), @has_node(b)
  claim (result is not none) == @is_edge(a, b)
  claim never panics

  var least: Size? = none
  near = @edges_near(a, b)
  for at, index in near {
    invariant (least is not none) == any i in 0..at { @edges[near[i]].joins(a, b) }

    edge = @edges[index]
    if edge.joins(a, b) { least = min(edge.cost, least else edge.cost) }
  }

  least
}

// Returns the edges of whichever node has fewer, which keeps a lookup quick beside a hub.
fn Graph.edges_near(self, a: Int, b: Int) -> [u32] {
  require @has_node(a), @has_node(b)
  claim every index in result { index < @edges.size }
  claim @is_edge(a, b) == any index in result { @edges[index].joins(a, b) }

  at_a = @network.out_edges(a)
  at_b = @network.out_edges(b)
  if at_a.size <= at_b.size { at_a } else { at_b }
}

fn Edge.joins(self, a: Int, b: Int) -> Bool {
  (@from == a and @to == b) or (@from == b and @to == a)
}

// Whether the caller's list has an edge between the two nodes.
pub spec fn Graph.is_edge(self, a: Int, b: Int) -> Bool {
  any edge in @edges {
    (edge.from, edge.to) == (a, b) or (edge.from, edge.to) == (b, a)
  }
}

// A search that goes through a node's successors sees all of its neighbors, and nothing else.
internal proof fn Graph.lists_neighbors(self, node: Size) {
  require node < @nodes.size
  claim @network.successors(node).size == @network.out_edges(node).size
  claim every other: Int {
    @is_edge(node, other) == any listed in @network.successors(node) { Int(listed) == other }
  }
}
