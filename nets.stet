// Nets, and the rules that a net's tree has to keep whatever the other trees do.

import ./graphs { Graph }
import ./trees { Link, Tree }

pub data Net {
  // The nodes to join. Their order doesn't matter to the rules, and nor do repeats.
  terminals: List<Int>,
  // A route that has to be kept as it is. It takes up room like any other.
  locked: Tree? = none,
}

pub type Fault =
  | unknown_node(Int)
  | no_such_edge(Link)
  | misses_terminal(Int)
  | passes_terminal(Int)

// A net's number is its position in the list of nets.
pub data BadNet { net: Int, fault: Fault }

BadNet is Shown {
  fn text(self) -> Text {
    lock = "the locked route of net {@net}"
    match @fault {
      :unknown_node(node) => "net {@net} names node {node}, which isn't in the graph"
      :no_such_edge(link) => "{lock} goes from node {link.from} to {link.to}, where no edge does"
      :misses_terminal(node) => "{lock} doesn't reach its terminal at node {node}"
      :passes_terminal(node) => "{lock} runs into another net's terminal at node {node}"
    }
  }
}

// The tree reaches all of the net's terminals, and is made of the graph's nodes and edges.
pub spec fn is_joined(graph: Graph, net: Net, tree: Tree) -> Bool {
  (every terminal in net.terminals { tree.nodes.has(terminal) })
    and (every node in tree.nodes { 0 <= node < graph.nodes.size })
    and every link in tree.links { graph.is_edge(link.from, link.to) }
}

// The tree touches another net's terminal only if that's its own net's too, and then it ends there.
pub spec fn respects_terminals(nets: [Net], own: Int, tree: Tree) -> Bool {
  0 <= own < nets.size and every other, net in nets {
    every terminal in net.terminals {
      if other != own and tree.nodes.has(terminal) {
        nets[own].terminals.has(terminal) and links_at(tree.links, terminal) <= 1
      }
    }
  }
}

pub spec fn links_at(links: [Link], node: Int) -> Int {
  links.count(link => link.from == node or link.to == node)
}

// Whose terminal a node is.
internal type Owner = net(Int) | several
internal type Owners = Map<Int, Owner>

internal spec fn lists_terminals(owners: Owners, nets: [Net]) -> Bool {
  every index, net in nets {
    every terminal in net.terminals { is_listed(owners, index, terminal) }
  }
}

spec fn is_listed(owners: Owners, net: Int, terminal: Int) -> Bool {
  owners.get(terminal) is some(owner) and (owner is :several or owner == :net(net))
}

internal fn owners_of(nets: [Net]) -> Owners {
  claim lists_terminals(result, nets)

  var owners = Owners()
  for index, net in nets {
    for terminal in net.terminals {
      edit owner = owners.get_or_insert(terminal, :net(index))
      if owner != :net(index) { owner = :several }
    }
  }

  owners
}

// Refuses a terminal that isn't in the graph, and a locked route that breaks a rule. Moving such a
// route would break its lock.
internal fn check_nets(graph: Graph, nets: [Net], owners: Owners) fails BadNet {
  for index, net in nets {
    if net.terminals.first_where(node => not graph.has_node(node)) is some(node) {
      fail BadNet { net: index, fault: :unknown_node(node) }
    }

    if net.locked is some(tree) and find_fault(graph, nets, owners, index, tree) is some(fault) {
      fail BadNet { net: index, fault }
    }
  }
}

// Returns a reason why the tree can't be the route of the net whose number is `own`.
internal fn find_fault(graph: Graph, nets: [Net], owners: Owners, own: Size, tree: Tree) -> Fault? {
  require own < nets.size
  claim if result is none { is_joined(graph, nets[own], tree) }
  claim if result is none and lists_terminals(owners, nets) { respects_terminals(nets, own, tree) }

  if tree.nodes.first_where(node => not graph.has_node(node)) is some(node) {
    return :unknown_node(node)
  }

  if tree.links.first_where(link => not graph.has_edge(link.from, link.to)) is some(link) {
    return :no_such_edge(link)
  }

  degrees = degrees_of(tree)
  if nets[own].terminals.first_where(node => not degrees.has(node)) is some(node) {
    return :misses_terminal(node)
  }

  terminals = Set.of(nets[own].terminals)
  for node in tree.nodes {
    owner = owners.get(node) else continue
    ends_here = terminals.has(node) and degrees[node] <= 1
    if owner != :net(own) and not ends_here { return :passes_terminal(node) }
  }

  none
}

// Returns the number of links at each of the tree's nodes.
fn degrees_of(tree: Tree) -> Map<Int, Int> {
  claim every node: Int { result.has(node) == tree.nodes.has(node) }
  claim every node in tree.nodes { result.get(node) == links_at(tree.links, node) }

  var degrees = Map.of(tree.nodes, node => (node, 0))
  for at, link in tree.links {
    invariant every node: Int { degrees.has(node) == tree.nodes.has(node) }
    invariant every node in tree.nodes { degrees.get(node) == links_at(tree.links[..at], node) }

    prove link.from != link.to
    degrees[link.from] += 1
    degrees[link.to] += 1
  }

  degrees
}
