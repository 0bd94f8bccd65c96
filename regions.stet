// Spots a net that can't be joined, without a search. A search only finds that out by visiting all
// that it can reach, which may be most of the graph for each such net.

import graph { UnionFind }
import ./graphs { Graph }
import ./nets { Net, Owners, has_route, is_route, lists_terminals }
import ./trees { Link, Tree, connects, reached_from }

part proofs/regions

// Nodes that a path of open nodes joins have the same label. Any other node has one to itself.
internal type Regions { labels: List<Size> }

// A shared terminal counts as open, though no net may pass through it. Otherwise each of its nets
// would have to look at all of its edges.
fn is_open(graph: Graph, owners: Owners, node: Int) -> Bool {
  proved require graph.has_node(node)

  if owners.get(node) is some(owner) { owner is :several } else { graph.nodes[node].capacity > 0 }
}

internal fn Regions.new(graph: Graph, owners: Owners) -> Regions {
  claim result.are_of(graph, owners)
  claim never panics
  claim terminates

  open = List.filled_by(graph.nodes.size, node => is_open(graph, owners, node))
  var sets = UnionFind()
  for edge in graph.edges {
    if open[edge.from] and open[edge.to] { _ = sets.union(edge.from, edge.to) }
  }

  Regions { labels: sets.labels(graph.nodes.size) }
}

// Returns true only if the net has no route. It misses a net that would have one if it could pass
// through shared terminals and the nodes that are barred to it.
internal fn Regions.is_cut_off(
  self,
  graph: Graph,
  nets: [Net],
  owners: Owners,
  net_id: Size,
) -> Bool {
  proved require @are_of(graph, owners), lists_terminals(owners, nets), net_id < nets.size
  proved require graph.has_nodes(nets[net_id].terminals)
  claim if result { not has_route(graph, nets, net_id) }
  claim never panics
  claim terminates

  terminals = Set.of(nets[net_id].terminals).keys()
  first = terminals.first() else return false
  bridges = @bridges(graph, owners, net_id, terminals)
  reached = reached_from(@labels[first], bridges)
  missed = terminals.first_where(terminal => not reached.has(@labels[terminal])) else return false
  prove every tree: Tree { not is_route(graph, nets, net_id, tree) } by {
    if is_route(graph, nets, net_id, tree) {
      route_follows_bridges(self, graph, nets, owners, net_id, tree, bridges)
      stays_on_one_side(self, tree, reached, tree.nodes.size)
      prove tree.nodes.has(first) and tree.nodes.has(missed)
    }
  }

  true
}

// A terminal that only one net has is a region by itself, and that net can cross it to any region
// beside it. This returns those links between labels.
fn Regions.bridges(
  self,
  graph: Graph,
  owners: Owners,
  net_id: Size,
  terminals: [Int],
) -> List<Link> {
  proved require @are_of(graph, owners), graph.has_nodes(terminals)
  claim every terminal in terminals { @has_bridges(graph, owners, net_id, terminal, result) }
  claim never panics

  var links = List<Link>()
  for index, terminal in terminals {
    if is_open(graph, owners, terminal) { continue }
    neighbors = graph.network.successors(terminal)
    for at, to in neighbors {
      invariant every i in 0..index { @has_bridges(graph, owners, net_id, terminals[i], links) }
      invariant every i in 0..at {
        @has_bridge(graph, owners, net_id, terminal, neighbors[i], links)
      }

      if is_open(graph, owners, to) or owners.get(to) == :net(net_id) {
        links.push(Link { from: @labels[terminal], to: @labels[to] })
      }
    }
  }

  links
}
