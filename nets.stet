// Nets, and the rules that each net's tree has to keep whatever the other trees do.

import ./graphs { Graph }
import ./trees { Link, Tree }

pub data Net {
  // The nodes to join. Their order doesn't matter to the rules, and nor do repeats.
  terminals: List<Int>,
  // A route that has to be kept as it is. It takes up room like any other.
  locked: Tree? = none,
  // A route that the net keeps if it can, and otherwise changes as little as it can. It may be any
  // tree, however stale, and is ignored if the net is locked.
  earlier: Tree? = none,
  // Nodes that this net has to keep off, though others may use them. Its own terminals don't count,
  // and nor do order and repeats.
  barred: List<Int> = [],
}

pub type Fault =
  | unknown_node(Int)
  | no_such_edge(Link)
  | misses_terminal(Int)
  | passes_terminal(Int)
  | passes_barred(Int)

// A net's number is its position in the list of nets. Inside the package, that's called `net_id`.
pub data BadNet { net: Int, fault: Fault }

BadNet is Shown {
  fn text(self) -> Text {
    lock = "the locked route of net {@net}"
    match @fault {
      :unknown_node(node) => "net {@net} names node {node}, which isn't in the graph"
      :no_such_edge(link) => "{lock} goes from node {link.from} to {link.to}, where no edge does"
      :misses_terminal(node) => "{lock} doesn't reach its terminal at node {node}"
      :passes_terminal(node) => "{lock} runs into another net's terminal at node {node}"
      :passes_barred(node) => "{lock} runs into node {node}, which is barred to it"
    }
  }
}

// The tree reaches all of the net's terminals, and is made of the graph's nodes and edges.
pub spec fn is_joined(graph: Graph, net: Net, tree: Tree) -> Bool {
  (every terminal in net.terminals { tree.nodes.has(terminal) })
    and graph.has_nodes(tree.nodes)
    and every link in tree.links { graph.is_edge(link.from, link.to) }
}

// The tree touches another net's terminal only if that's its own net's too, and then it ends there.
pub spec fn respects_terminals(nets: [Net], net_id: Int, tree: Tree) -> Bool {
  0 <= net_id < nets.size and every other, net in nets {
    every terminal in net.terminals {
      if other != net_id and tree.nodes.has(terminal) {
        nets[net_id].terminals.has(terminal) and links_at(tree.links, terminal) <= 1
      }
    }
  }
}

// The tree is on a node of capacity 0 only where it has no choice, which is at its own terminals.
pub spec fn avoids_obstacles(graph: Graph, net: Net, tree: Tree) -> Bool {
  every node in tree.nodes {
    0 <= node < graph.nodes.size and (graph.nodes[node].capacity > 0 or net.terminals.has(node))
  }
}

// The tree is on a node that's barred to the net only if that's one of the net's terminals.
pub spec fn avoids_barred(net: Net, tree: Tree) -> Bool {
  every node in tree.nodes { not net.barred.has(node) or net.terminals.has(node) }
}

// The tree is a way to join the net, however much it overlaps the others.
pub spec fn is_route(graph: Graph, nets: [Net], net_id: Int, tree: Tree) -> Bool {
  opaque

  respects_terminals(nets, net_id, tree)
    and is_joined(graph, nets[net_id], tree)
    and avoids_obstacles(graph, nets[net_id], tree)
    and avoids_barred(nets[net_id], tree)
}

pub spec fn has_route(graph: Graph, nets: [Net], net_id: Int) -> Bool {
  any tree: Tree { is_route(graph, nets, net_id, tree) }
}

// The net isn't locked, and a search will find it a route.
internal spec fn can_move(graph: Graph, nets: [Net], net_id: Int) -> Bool {
  0 <= net_id < nets.size and nets[net_id].locked is none and has_route(graph, nets, net_id)
}

// There's a tree for each net, and a locked net's tree is the one that it came with.
pub spec fn keeps_locks(nets: [Net], trees: [Tree]) -> Bool {
  trees.size == nets.size and every net_id, net in nets {
    if net.locked is some(locked) { trees[net_id] == locked }
  }
}

// Each net that isn't locked has a route, unless there is none, and then its tree is empty.
pub spec fn routes_all_it_can(graph: Graph, nets: [Net], trees: [Tree]) -> Bool {
  trees.size == nets.size
    and every net_id, tree in trees { is_best_effort(graph, nets, net_id, tree) }
}

pub spec fn is_best_effort(graph: Graph, nets: [Net], net_id: Int, tree: Tree) -> Bool {
  0 <= net_id < nets.size
    and if nets[net_id].locked is none {
      is_route(graph, nets, net_id, tree)
        or (tree.nodes.size == 0 and not has_route(graph, nets, net_id))
    }
}

// What the net needs of its earlier route, if that's still a way to join it.
pub spec fn good_route(graph: Graph, nets: [Net], net_id: Int) -> Tree? {
  opaque

  claim if result is some(tree) {
    0 <= net_id < nets.size and nets[net_id].locked is none and is_route(graph, nets, net_id, tree)
  }

  net = try nets.get(net_id)
  tree = (try net.earlier).trimmed(net.terminals)
  if net.locked is none and is_route(graph, nets, net_id, tree) { tree } else { none }
}

pub spec fn links_at(links: [Link], node: Int) -> Int {
  links.count(link => link.from == node or link.to == node)
}

// The node is a terminal of some net other than this one.
pub spec fn is_foreign(nets: [Net], net_id: Int, node: Int) -> Bool {
  any other, net in nets { other != net_id and net.terminals.has(node) }
}

// The net names only nodes of the graph, and if it has a locked route, that keeps the rules.
pub spec fn is_acceptable(graph: Graph, nets: [Net], net_id: Int) -> Bool {
  0 <= net_id < nets.size
    and graph.has_nodes(nets[net_id].terminals)
    and graph.has_nodes(nets[net_id].barred)
    and if nets[net_id].locked is some(tree) {
      is_joined(graph, nets[net_id], tree)
        and respects_terminals(nets, net_id, tree)
        and avoids_barred(nets[net_id], tree)
    }
}

// What the refusal says is true, and it names the first net that has anything wrong with it.
pub spec fn is_fair_refusal(graph: Graph, nets: [Net], bad: BadNet) -> Bool {
  0 <= bad.net < nets.size
    and (every earlier in 0..bad.net { is_acceptable(graph, nets, earlier) })
    and ((bad.fault is :unknown_node(node)
        and (nets[bad.net].terminals.has(node) or nets[bad.net].barred.has(node))
        and not 0 <= node < graph.nodes.size)
      or (nets[bad.net].locked is some(tree) and has_fault(graph, nets, bad.net, tree, bad.fault)))
}

pub spec fn has_fault(graph: Graph, nets: [Net], net_id: Int, tree: Tree, fault: Fault) -> Bool {
  0 <= net_id < nets.size and match fault {
    :unknown_node(node) => tree.nodes.has(node) and not 0 <= node < graph.nodes.size
    :no_such_edge(link) => tree.links.has(link) and not graph.is_edge(link.from, link.to)
    :misses_terminal(node) => nets[net_id].terminals.has(node) and not tree.nodes.has(node)
    :passes_terminal(node) => tree.nodes.has(node)
      and is_foreign(nets, net_id, node)
      and (not nets[net_id].terminals.has(node) or links_at(tree.links, node) > 1)
    :passes_barred(node) => tree.nodes.has(node)
      and nets[net_id].barred.has(node)
      and not nets[net_id].terminals.has(node)
  }
}

// Whose terminal a node is.
internal type Owner = net(Int) | several
internal type Owners = Map<Int, Owner>

internal spec fn lists_terminals(owners: Owners, nets: [Net]) -> Bool {
  (every net_id, net in nets {
    every terminal in net.terminals { is_listed(owners, net_id, terminal) }
  }) and every node, owner in owners { is_owner(nets, node, owner) }
}

spec fn is_owner(nets: [Net], node: Int, owner: Owner) -> Bool {
  match owner {
    :net(net_id) => 0 <= net_id < nets.size and nets[net_id].terminals.has(node)
    :several => any net_id, net in nets {
      net.terminals.has(node) and is_foreign(nets, net_id, node)
    }
  }
}

spec fn is_listed(owners: Owners, net_id: Int, terminal: Int) -> Bool {
  owners.get(terminal) is some(owner) and (owner is :several or owner == :net(net_id))
}

// The nets have been checked, and `owners` was made from them.
internal spec fn is_problem(graph: Graph, nets: [Net], owners: Owners) -> Bool {
  lists_terminals(owners, nets)
    and every net_id in 0..nets.size { is_acceptable(graph, nets, net_id) }
}

internal fn owners_of(nets: [Net]) -> Owners {
  claim lists_terminals(result, nets)
  claim never panics

  var owners = Owners()
  for net_id, net in nets {
    for terminal in net.terminals {
      edit owner = owners.get_or_insert(terminal, :net(net_id))
      if owner != :net(net_id) { owner = :several }
    }
  }

  owners
}

// Refuses a terminal or a barred node that isn't in the graph, and a locked route that breaks a
// rule. Moving such a route would break its lock.
internal fn check_nets(graph: Graph, nets: [Net], owners: Owners) fails BadNet {
  proved require lists_terminals(owners, nets)
  claim succeeds == every net_id in 0..nets.size { is_acceptable(graph, nets, net_id) }
  claim if fails BadNet(bad) { is_fair_refusal(graph, nets, bad) }
  claim never panics

  for net_id, net in nets {
    if net.terminals.first_where(node => not graph.has_node(node)) is some(node) {
      fail BadNet { net: net_id, fault: :unknown_node(node) }
    }

    // This names the lowest, so that the list's order doesn't matter.
    if net.barred.filter(node => not graph.has_node(node)).min() is some(node) {
      fail BadNet { net: net_id, fault: :unknown_node(node) }
    }

    if net.locked is some(tree) and find_fault(graph, nets, owners, net_id, tree) is some(fault) {
      fail BadNet { net: net_id, fault }
    }
  }
}

// Returns the nodes where locked routes leave no room.
internal fn filled_by_locks(graph: Graph, nets: [Net]) -> Set<Int> {
  proved require every net_id in 0..nets.size { is_acceptable(graph, nets, net_id) }
  claim graph.has_nodes(result.keys())
  claim never panics

  var rooms = Map<Int, Size>(), filled = Set<Int>()
  for net in nets {
    tree = net.locked else continue
    for node in tree.nodes {
      edit room = rooms.get_or_insert(node, graph.nodes[node].capacity)
      if room > 1 { room -= 1 } else { filled.add(node) }
    }
  }

  filled
}

// Returns a reason why the tree can't be the net's locked route. Crossing an obstacle isn't one.
internal fn find_fault(
  graph: Graph,
  nets: [Net],
  owners: Owners,
  net_id: Size,
  tree: Tree,
) -> Fault? {
  require net_id < nets.size
  proved require lists_terminals(owners, nets)
  claim (result is none)
    == (is_joined(graph, nets[net_id], tree)
      and respects_terminals(nets, net_id, tree)
      and avoids_barred(nets[net_id], tree))
  claim if result is some(fault) { has_fault(graph, nets, net_id, tree, fault) }
  claim never panics

  if tree.nodes.first_where(node => not graph.has_node(node)) is some(node) {
    return :unknown_node(node)
  }

  if tree.links.first_where(link => not graph.has_edge(link.from, link.to)) is some(link) {
    return :no_such_edge(link)
  }

  degrees = degrees_of(tree)
  if nets[net_id].terminals.first_where(node => not degrees.has(node)) is some(node) {
    return :misses_terminal(node)
  }

  terminals = Set.of(nets[net_id].terminals)
  for node in tree.nodes {
    owner = owners.get(node) else continue
    ends_here = terminals.has(node) and degrees[node] <= 1
    if owner != :net(net_id) and not ends_here { return :passes_terminal(node) }
  }

  trespasses = nets[net_id].barred.filter(node => degrees.has(node) and not terminals.has(node))
  :passes_barred(try trespasses.min())
}

// Whether the tree could be the net's route if it isn't locked, which rules out obstacles too.
internal fn can_take(graph: Graph, nets: [Net], owners: Owners, net_id: Size, tree: Tree) -> Bool {
  proved require lists_terminals(owners, nets), net_id < nets.size
  claim result == is_route(graph, nets, net_id, tree)
  claim never panics

  find_fault(graph, nets, owners, net_id, tree) is none
    and tree.nodes.all(node => graph.nodes[node].capacity > 0 or owners.has(node))
}

// Returns the number of links at each of the tree's nodes.
fn degrees_of(tree: Tree) -> Map<Int, Int> {
  claim every node: Int { result.has(node) == tree.nodes.has(node) }
  claim every node in tree.nodes { result.get(node) == links_at(tree.links, node) }
  claim never panics

  var degrees = Map.of(tree.nodes, node => (node, 0))
  for at, link in tree.links {
    invariant every node: Int { degrees.has(node) == tree.nodes.has(node) }
    invariant every node in tree.nodes { degrees.get(node) == links_at(tree.links[..at], node) }

    prove link.from != link.to
    degrees[link.from] += 1
    degrees[link.to] += 1
  }

  degrees
}
