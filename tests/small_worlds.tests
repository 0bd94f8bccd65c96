// Compares the router with trying every set of edges, on graphs small enough for that.

import random { Rng }
import wireroute { BadNet, Edge, Link, Net, Node, Tree }
import ../samples/designs { Design, trees_of }
import ./audit { audit, cost_of, discounted, has_route, is_route, nodes_of }

// The graph may have loops, doubled edges, free edges and obstacles, and be in pieces. The nets
// may repeat and share terminals.
fn world(seed: Int) -> Design {
  var rng = random.new(seed)
  size = 4 + rng.below(4)
  nodes = List.filled_by(size, _ => {
    capacity = [0, 1, 1, 1, 2, 2, 3, 3][rng.below(8)]
    Node { capacity, cost: rng.below(3), x: rng.below(3), y: -rng.below(2), z: rng.below(2) }
  })

  edges = List.filled_by(9, _ => {
    Edge { from: rng.below(size), to: rng.below(size), cost: [0, 1, 2, 900][rng.below(4)] }
  })

  nets = List.filled_by(1 + rng.below(3), _ => {
    Net { terminals: List.filled_by([0, 1, 2, 2, 2, 3, 3, 4][rng.below(8)], _ => rng.below(size)) }
  })

  Design { nodes, edges, nets }
}

fn chosen_edges(design: Design, choice: Int) -> List<Edge> {
  var edges = List<Edge>()
  for index, edge in design.edges {
    if (choice >> index) % 2 == 1 { edges.push(edge) }
  }

  edges
}

fn links_of(edges: [Edge]) -> List<Link> {
  edges.map(edge => Link { from: edge.from, to: edge.to })
}

// Every set of edges that the net could use, if it were the only one that took up room.
fn all_routes(design: Design, net_id: Int) -> List<List<Edge>> {
  List.filled_by(1 << design.edges.size, choice => chosen_edges(design, choice)).filter(edges => {
    links = links_of(edges)
    is_route(design, net_id, links) and nodes_of(links).all(node => {
      design.nodes[node].capacity > 0 or design.nets[net_id].terminals.has(node)
    })
  })
}

// Whether the nets can each have one of their routes, in the room that's left.
fn can_all_fit(room: [Int], nets: [Net], routes: [List<List<Edge>>]) -> Bool {
  if room.any(left => left < 0) { return false }
  if nets.is_empty() { return true }
  routes[0].any(edges => {
    used = nodes_of(links_of(edges)).union(Set.of(nets[0].terminals))
    left = List.filled_by(room.size, node => room[node] - Int(used.has(node)))
    can_all_fit(left, nets[1..], routes[1..])
  })
}

test "the rules hold after any number of rounds" (seed: Int, rounds: u8) {
  design = world(seed)
  audit(design, design.outcome(1 + Int(rounds) % 20))
}

test "a net is unjoined exactly when it has no route" (seed: Int) {
  design = world(seed)
  outcome = design.outcome()
  for net_id in 0..design.nets.size {
    is_unjoined = outcome is :stuck(stuck) and stuck.unjoined.has(net_id)
    expect is_unjoined == all_routes(design, net_id).is_empty()
    expect is_unjoined == not has_route(design, net_id)
  }
}

// Negotiation doesn't promise this, so the worlds are fixed ones.
test "each of these worlds is routed if it can be" {
  for seed in 0..300 {
    design = world(seed)
    routes = List.filled_by(design.nets.size, net_id => all_routes(design, net_id))
    room: List<Int> = design.nodes.map(node => node.capacity)
    expect (design.outcome() is :routed(_)) == can_all_fit(room, design.nets, routes)
  }
}

fn try_every_lock(unlocked: Design) {
  for choice in 1..1 << unlocked.edges.size {
    links = links_of(chosen_edges(unlocked, choice))
    tree = Tree.of_links(links) catch _ { continue }
    var design = copy unlocked
    net_id = choice % design.nets.size
    design.nets[net_id].locked = tree
    if is_route(design, net_id, links) {
      outcome = design.outcome(5)
      audit(design, outcome)
      expect trees_of(outcome)[net_id] == tree
    } else {
      expect design.outcome() fails BadNet { net: net_id, .. }
    }
  }
}

test "any tree is either refused as a lock, for a rule that it breaks, or kept" (seed: Int) {
  design = world(seed)
  try_every_lock(design)
}

test "a net of two terminals takes a cheapest path, wherever the nodes are said to lie" (
  seed: Int,
) {
  design = world(seed).joining([[0, 1]])
  least = all_routes(design, 0).map(edges => cost_of(design, links_of(edges))).min()
  tree = design.trees()[0]
  expect least == if tree.is_empty() { none } else { cost_of(design, tree.links) }
}

// Grows a tree along the graph's edges, and now and then to any node, even one that isn't there.
fn any_tree(edit rng: Rng, design: Design) -> Tree {
  var nodes: List<Int> = [rng.below(design.nodes.size)], links = List<Link>()
  for _ in 0..rng.below(60) {
    edge = design.edges[rng.below(design.edges.size)]
    var (from, to) = if rng.below(2) == 0 { (edge.from, edge.to) } else { (edge.to, edge.from) }
    if rng.below(12) == 0 { to = rng.between(-1, design.nodes.size) }
    if nodes.has(from) and not nodes.has(to) {
      nodes.push(to)
      links.push(Link { from, to })
    }
  }

  if links.is_empty() { Tree.of_path(nodes) } else { Tree.of_links(links) }
}

// The first net has an earlier route, and so do most of the others.
fn edited_world(seed: Int) -> Design {
  var design = world(seed), rng = random.new(~seed)
  for net_id in 0..design.nets.size {
    if net_id == 0 or rng.below(4) > 0 { design.nets[net_id].earlier = any_tree(edit rng, design) }
  }

  design
}

test "the rules hold whatever the earlier routes are" {
  set_time_limit(120s)
  for seed in 0..5000 {
    design = edited_world(seed)
    audit(design, design.outcome(1 + seed % 20))
  }
}

test "a net of two terminals takes a path whose new nodes and links cost least" (seed: Int) {
  var design = world(seed), rng = random.new(~seed)
  earlier = any_tree(edit rng, design)
  design.nets = [Net { terminals: [0, 1], earlier }]
  as_seen = discounted(design, earlier)
  least = all_routes(design, 0).map(edges => cost_of(as_seen, links_of(edges))).min()
  tree = design.trees()[0]
  expect least == if tree.is_empty() { none } else { cost_of(as_seen, tree.links) }
}

// Each net has up to three barred nodes. Half of these worlds have earlier routes too.
fn barred_world(seed: Int) -> Design {
  var rng = random.new(seed ^ 0x5555)
  var design = if rng.below(2) == 0 { world(seed) } else { edited_world(seed) }
  for edit net in design.nets {
    net.barred = List.filled_by(rng.below(4), _ => rng.below(design.nodes.size))
  }

  design
}

test "the rules hold whatever is barred" {
  set_time_limit(120s)
  for seed in 0..5000 {
    design = barred_world(seed)
    audit(design, design.outcome(1 + seed % 20))
  }
}

test "with barred nodes, any tree is still either refused as a lock or kept" (seed: Int) {
  design = barred_world(seed)
  try_every_lock(design)
}

test "the order of barred nodes, repeats and a net's own terminals change nothing" (seed: Int) {
  design = barred_world(seed)
  padded = design.nets.map(net => Net {
    ..net,
    barred: net.barred.reversed() + net.terminals + net.barred,
  })

  expect design.with_nets(padded).outcome() == design.outcome()
}

test "with room for all, each net takes the cheapest path that its own barred nodes allow" {
  set_time_limit(120s)
  for seed in 0..200 {
    var design = barred_world(seed)
    for edit node in design.nodes { node.capacity = 3 }
    design.nets = design.nets.map(net => Net { terminals: [0, 1], barred: net.barred })
    for net_id, tree in design.trees() {
      alone = design.with_nets([design.nets[net_id]])
      least = all_routes(alone, 0).map(edges => cost_of(design, links_of(edges))).min()
      expect least == if tree.is_empty() { none } else { cost_of(design, tree.links) }
    }
  }
}
