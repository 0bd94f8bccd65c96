// The rules, written slowly from their words. None of this calls the package's own checks.

import wireroute { HotSpot, Link, Outcome, Rounds, Stuck, Tree }
import ../samples/designs { Design, trees_of }

pub fn nodes_of(links: [Link]) -> Set<Int> { Set.of(links.flat_map(link => [link.from, link.to])) }

fn form_a_tree(links: [Link]) -> Bool {
  var reached = Set.of([links[0].from])
  for _ in links {
    for link in links {
      if reached.has(link.from) or reached.has(link.to) { reached.extend([link.from, link.to]) }
    }
  }

  reached == nodes_of(links) and reached.size == links.size + 1
}

// Whether the links could be the route of this net, if no other net took up any room.
pub fn is_route(design: Design, net_id: Int, links: [Link]) -> Bool {
  terminals = Set.of(design.nets[net_id].terminals)
  if links.is_empty() { return terminals.size <= 1 }

  nodes = nodes_of(links)
  if not nodes.has_all(terminals) or not form_a_tree(links) { return false }
  if design.nets[net_id].barred.any(node => nodes.has(node) and not terminals.has(node)) {
    return false
  }

  for other, net in design.nets {
    for node in net.terminals {
      uses = links.count(link => link.from == node or link.to == node)
      if other != net_id and uses > Int(terminals.has(node)) { return false }
    }
  }

  links.all(link => {
    design.edges.any(edge => [edge.from, edge.to].sorted() == [link.from, link.to].sorted())
  })
}

// Whether the net could be joined, if no other net took up any room. This floods the graph from
// each node that the net may pass through.
pub fn has_route(design: Design, net_id: Int) -> Bool {
  terminals = Set.of(design.nets[net_id].terminals)
  if terminals.size <= 1 { return true }

  var can_pass = List.filled_by(design.nodes.size, node => {
    (design.nodes[node].capacity > 0 and not design.nets[net_id].barred.has(node))
      or terminals.has(node)
  })

  for other, net in design.nets {
    for node in net.terminals {
      if other != net_id { can_pass[node] = false }
    }
  }

  var neighbors = List.filled(design.nodes.size, List<Int>())
  for edge in design.edges {
    if Set.of([edge.from, edge.to]) == terminals { return true }
    neighbors[edge.from].push(edge.to)
    neighbors[edge.to].push(edge.from)
  }

  for start in 0..design.nodes.size {
    var reached = Set<Int>(), waiting: List<Int> = [start]
    while waiting.pop() is some(node) {
      reached.add(node)
      if replace(edit can_pass[node], false) { waiting.extend(neighbors[node]) }
    }

    if reached.has_all(terminals) { return true }
  }

  false
}

// Returns the links of the net's good route, if it has one.
pub fn good_links(design: Design, net_id: Int) -> List<Link>? {
  (net, earlier) = (design.nets[net_id], try design.nets[net_id].earlier)
  if net.locked is not none or not Set.of(earlier.nodes).has_all(Set.of(net.terminals)) {
    return none
  }

  var links = copy earlier.links
  while nodes_of(links).keys().first_where(node => {
    not net.terminals.has(node) and links.count(link => link.from == node or link.to == node) == 1
  }) is some(loose) {
    links.retain(link => link.from != loose and link.to != loose)
  }

  is_open = nodes_of(links).all(node => {
    net.terminals.has(node) or (design.nodes.get(node) is some(place) and place.capacity > 0)
  })

  if is_open and is_route(design, net_id, links) { links } else { none }
}

// A net is on its good route, unless the others leave it no room there.
fn audit_keeping(design: Design, trees: [Tree], net_id: Int) {
  good = good_links(design, net_id) else return
  is_free = nodes_of(good).all(node => {
    others = trees.count(tree => tree.nodes.has(node)) - Int(trees[net_id].nodes.has(node))
    design.nets[net_id].terminals.has(node) or others < design.nodes[node].capacity
  })

  if not is_free { return }
  expect trees[net_id].links == good
  if design.nets[net_id].earlier is some(earlier)
      and earlier.links == good
      and not good.is_empty() {
    expect trees[net_id] == earlier
  }
}

fn recount(design: Design, trees: [Tree]) -> List<HotSpot> {
  var spots = List<HotSpot>()
  for number, node in design.nodes {
    nets = List.filled_by(trees.size, at => at).filter(net_id => trees[net_id].nodes.has(number))
    if nets.size > node.capacity {
      spots.push(HotSpot { node: number, capacity: node.capacity, nets })
    }
  }

  spots
}

pub fn audit(design: Design, outcome: Outcome) {
  trees = trees_of(outcome)
  expect trees.size == design.nets.size

  var unjoined = List<Int>()
  for net_id, tree in trees {
    net = design.nets[net_id]
    if net.locked is some(locked) { expect tree == locked }
    audit_keeping(design, trees, net_id)
    if tree.nodes.is_empty() and not net.terminals.is_empty() {
      expect not has_route(design, net_id)
      unjoined.push(net_id)
      continue
    }

    expect is_route(design, net_id, tree.links)
    expect Set.of(tree.nodes) == nodes_of(tree.links).union(Set.of(net.terminals))
    if net.locked is not none { continue }

    // The package's own routes have no loose ends, and stay off obstacles.
    for node in tree.nodes.filter(each_node => not net.terminals.has(each_node)) {
      expect tree.links.count(link => link.from == node or link.to == node) >= 2
      expect design.nodes[node].capacity > 0
    }
  }

  spots = recount(design, trees)
  expect (outcome is :routed(_)) == (spots.is_empty() and unjoined.is_empty())
  if outcome is :stuck(stuck) {
    expect stuck.hot_spots == spots and stuck.unjoined == unjoined
  }
}

// No unlocked net is on a hot spot, other than its own terminals, if the other trees leave it a
// way.
pub fn audit_blame(design: Design, outcome: Outcome) {
  :stuck(stuck) = outcome else return
  for net_id, net in design.nets {
    is_blamed =
      stuck.hot_spots.any(spot => spot.nets.has(net_id) and not net.terminals.has(spot.node))
    if net.locked is not none or not is_blamed { continue }

    var nodes = copy design.nodes
    for other, tree in stuck.trees {
      for node in tree.nodes {
        if other != net_id and nodes[node].capacity > 0 { nodes[node].capacity -= 1 }
      }
    }

    expect not has_route(Design { ..design, nodes }, net_id)
  }
}

pub fn cost_of(design: Design, links: [Link]) -> Int {
  nodes_of(links).keys().sum(node => design.nodes[node].cost) + links.sum(link => {
    edges =
      design.edges.filter(edge => [edge.from, edge.to].sorted() == [link.from, link.to].sorted())
    edges.map(edge => edge.cost).min() else panic("the link follows an edge")
  })
}

// Returns the design as a net sees it, with the nodes and links of its earlier route at no cost.
pub fn discounted(design: Design, earlier: Tree) -> Design {
  var nodes = copy design.nodes, edges = copy design.edges
  for node in earlier.nodes {
    if 0 <= node < nodes.size { nodes[node].cost = 0 }
  }

  linked = Set.of(earlier.links.flat_map(link => [(link.from, link.to), (link.to, link.from)]))
  for edit edge in edges {
    if linked.has((edge.from, edge.to)) { edge.cost = 0 }
  }

  Design { ..design, nodes, edges }
}

// Routes a design that has an answer, and returns its trees once they've passed the audit.
pub fn routed(design: Design, rounds: Rounds? = none) -> List<Tree> {
  outcome = design.outcome(rounds)
  audit(design, outcome)
  :routed(trees) = outcome else panic("the design should be routed")
  trees
}

// Routes a design that gets stuck, and returns the report once it has passed the audit.
pub fn stuck(design: Design, rounds: Rounds? = none) -> Stuck {
  outcome = design.outcome(rounds)
  audit(design, outcome)
  :stuck(report) = outcome else panic("the design should be stuck")
  report
}
