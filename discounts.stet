// What one net gets for nothing: the nodes and links of its earlier route.

import ./graphs { Graph, least_cost }
import ./market { is_price }
import ./trees { Tree, connects }

// Maps each node to the one that it hangs from. The first hangs from itself.
internal type Discount { parents: Map<Int, Int> = Map() }

internal fn Discount.new(earlier: Tree?) -> Discount {
  claim every node: Int {
    result.has_node(node) == (earlier is some(tree) and tree.nodes.has(node))
  }

  claim every a: Int {
    every b: Int {
      a == b or result.has_link(a, b) == (earlier is some(tree) and connects(tree.links, a, b))
    }
  }

  claim never panics

  tree = earlier else return Discount {}
  var parents = Map.of(tree.links, link => (link.to, link.from))
  if tree.nodes.first() is some(root) { parents[root] = root }
  Discount { parents }
}

internal fn Discount.is_empty(self) -> Bool { @parents.is_empty() }

internal fn Discount.size(self) -> Size { @parents.size }

// Some may not be in the graph.
internal fn Discount.nodes(self) -> List<Int> { @parents.keys() }

// The first test keeps this quick for a net that has no earlier route.
internal inline fn Discount.has_node(self, node: Int) -> Bool {
  not @is_empty() and @parents.has(node)
}

internal inline fn Discount.has_link(self, a: Int, b: Int) -> Bool {
  @has_node(a) and (@parents.get(a) == b or @parents.get(b) == a)
}

// Takes the node's own cost off its price, which leaves what crowding has added.
internal inline fn Discount.node_price(self, graph: Graph, node: Size, price: F64) -> F64 {
  require node < graph.nodes.size
  claim if is_price(price) {
    is_price(result) and (result == F64.infinity()) == (price == F64.infinity())
  }

  if not @has_node(node) or price == F64.infinity() { return price }
  max(price - F64(graph.nodes[node].cost), 0.0)
}

internal inline fn Discount.search_cost(self, graph: Graph, from: Int, to: Int, edge: Size) -> F64 {
  require edge < graph.edges.size
  claim 0.0 < result <= 1e17

  if @has_link(from, to) { least_cost } else { graph.search_costs[edge] }
}
