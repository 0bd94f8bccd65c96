// Routes inputs that are large in different ways. Work that's quadratic in any of them would take
// minutes, and is caught by its time.

import wireroute { Edge, Net, Node, Tree, route }
import ../samples/boards {
  Scatter, board, pad_board, plain_board, scattered_board, spaced_board, with_halos,
}
import ../samples/buses { Plan }
import ../samples/designs { Design }

const size = 200_000

fn count_links(design: Design) -> Int {
  :routed(trees) = design.outcome() else panic("there's room for every net")
  trees.sum(tree => tree.links.size)
}

fn check<E>(name: Str, is_right: fn() -> Bool fails E) fails E {
  start = Clock.monotonic()
  if not is_right() { panic("a large input got a wrong answer") }
  elapsed = Clock.monotonic() - start
  Console.print("{name}: {elapsed.ms()} ms")
  if elapsed > 60s { panic("a large input took far too long") }
}

fn line() -> Design {
  edges = List.filled_by(size, from => Edge { from, to: from + 1 })
  Design { nodes: List.filled(size + 1, Node {}), edges }
}

// Node 0 has an edge to each of the others.
fn hub(capacity: Size, spokes: Size = size) -> Design {
  edges = List.filled_by(spokes, spoke => Edge { from: 0, to: spoke + 1 })
  Design { nodes: List.filled(spokes + 1, Node {}), edges }.with_capacity(0, capacity)
}

fn count_unjoined(design: Design) -> Int {
  :stuck(stuck) = design.outcome() else panic("some nets are cut off")
  stuck.unjoined.size
}

const side = 500

// Each of these nets joins two nodes of the top layer, one on each half of the board.
fn crossing_nets() -> List<Net> {
  List.filled_by(4000, net_id => {
    left = (net_id / 40 * 4 + 2) * side + net_id % 40 * 4 + 2
    Net { terminals: [left, left + side / 2] }
  })
}

// The nodes beside the second terminal of each net.
fn rings(design: Design) -> List<Int> {
  ends = Set.of(design.nets.map(net => net.terminals[1]))
  design.edges.filter_map(edge => {
    if ends.has(edge.from) { edge.to } else if ends.has(edge.to) { edge.from } else { none }
  })
}

fn with_obstacles(take design: Design, obstacles: [Int]) -> Design {
  for node in obstacles { design.nodes[node].capacity = 0 }
  design
}

// The nodes around each terminal cost 1,000, and so each net has to pay that for each step out.
fn check_pads(name: Str, width: Size, has_third_pad: Bool, radius: Size, limit: Duration) {
  design = with_halos(pad_board(width, has_third_pad), radius, 1000)
  start = Clock.monotonic()
  check(name, () => count_links(design) == design.nets.size * (9 + Int(has_third_pad)))
  if Clock.monotonic() - start > limit { panic("dear nodes around terminals took too long") }
}

// Routes a board without its last net, and then adds that. Making the graph isn't timed.
fn check_edit(name: Str, design: Design) {
  (graph, last) = (design.graph(), design.nets.size - 1)
  start = Clock.monotonic()
  :routed(trees) = route(graph, design.nets[..last]) else panic("there's room for every net")
  afresh = Clock.monotonic() - start
  edited = design.with_earlier(trees)
  restart = Clock.monotonic()
  check(name, () => route(graph, edited.nets) is :routed(_))
  if Clock.monotonic() - restart > afresh / 5 { panic("a small edit took too long") }
}

fn check_earlier_routes() {
  check_edit("one more net on a large board", spaced_board(side, 3000, 30, 1))

  all = List.filled_by(size + 1, node => node)
  (whole, half) = (Tree.of_path(all), Tree.of_path(all[..size / 2]))
  check("a long route that's mostly dropped", () => {
    count_links(line().with_nets([Net { terminals: [size / 2, size / 2 + 1], earlier: whole }]))
      == 1
  })

  check("a long route that's half there", () => {
    count_links(line().with_nets([Net { terminals: [0, size], earlier: half }])) == size
  })

  check("many terminals that an earlier route misses", () => {
    count_links(line().with_nets([Net { terminals: all, earlier: half }])) == size
  })

  check("many repairs that end at a hub", () => {
    nets = all[1..].map(node => Net { terminals: [0, node], earlier: Tree.of_path([0, node + 1]) })
    count_links(hub(size).with_nets(nets)) == size
  })
}

fn check_barred_nodes() {
  all = List.filled_by(size + 1, node => node)
  check("every node a terminal, locked and barred", () => {
    count_links(line().with_nets([Net { terminals: all, locked: Tree.of_path(all), barred: all }]))
      == size
  })

  check("a long earlier route that's all barred", () => {
    nets = [Net { terminals: [0, size], earlier: Tree.of_path(all), barred: all }]
    count_unjoined(line().with_nets(nets)) == 1
  })

  check("many nets with a few barred nodes each", () => {
    nets = all[1..].map(node => Net { terminals: [0, node], barred: [0, node - 1] })
    count_links(hub(size).with_nets(nets)) == size
  })

  // Each net goes down, across half of the board, and up.
  top_layer = List.filled_by(side * side, node => node)
  nets = List.filled_by(100, net_id => {
    Net { terminals: [4 * net_id * side, 4 * net_id * side + side / 2], barred: top_layer }
  })

  check("a layer that's barred to many nets", () => {
    count_links(plain_board(side).with_nets(nets)) == nets.size * (side / 2 + 2)
  })
}

// Each track stops on its row in every `period`th column, and there's a wall halfway between those.
// Its door has a row for each track, at the bottom of the board.
fn count_bus_hot_spots(rows: [Int], height: Size, period: Size, stops: Size) -> Int {
  tops = List.filled(stops - 1, height - rows.size)
  plan = Plan { height, margin: period / 2, length: 1, lanes: rows.size, tops }
  plan.with_tracks(rows).hot_spots().size
}

fn check_crowding() {
  check("a bus whose terminals are thousands of rows apart", () => {
    count_bus_hot_spots([0, 37, 2980], 3000, 40, 2) == 0
  })

  check("a wide bus that stops at a third row", () => {
    count_bus_hot_spots(List.filled_by(24, i => 3 * i), 72, 100, 3) == 0
  })

  check(
    "a bus that stops at many rows",
    () => count_bus_hot_spots([0, 3, 6, 9, 12], 15, 30, 40) == 0,
  )

  check("many crossings that have no answer", () => {
    edges = List.filled_by(40_000, at => Edge { from: at / 4 * 5 + at % 4, to: at / 4 * 5 + 4 })
    nets =
      List.filled_by(20_000, at => Net { terminals: [edges[2 * at].from, edges[2 * at + 1].from] })
    Design { nodes: List.filled(50_000, Node {}), edges, nets }.hot_spots().size == 10_000
  })

  check("one net too many through a hub", () => {
    nets = List.filled_by(3000, at => Net { terminals: [2 * at + 1, 2 * at + 2] })
    hub(2999, spokes: 6000).with_nets(nets).hot_spots().size == 1
  })
}

fn main() {
  check_crowding()
  check_earlier_routes()
  check_barred_nodes()
  check_pads("dear nodes beside pads", 150, false, 1, 500ms)
  check_pads("dear nodes up to three edges from pads", 150, false, 3, 500ms)
  check_pads("dear nodes beside three pads", 150, true, 1, 500ms)
  check_pads("dear nodes beside pads on a large board", 500, false, 1, 5s)

  all = List.filled_by(size + 1, node => node)
  check("one long path", () => count_links(line().joining([[0, size]])) == size)
  check("one long lock", () => {
    count_links(line().with_nets([Net { terminals: [0, size], locked: Tree.of_path(all) }])) == size
  })

  check("every node a terminal", () => count_links(line().joining([all])) == size)
  check("one net around a hub", () => count_links(hub(1).joining([all[1..]])) == size)

  spokes = all[1..].map(node => Net { terminals: [0, node] })
  check("many nets ending at a hub", () => count_links(hub(size).with_nets(spokes)) == size)
  check("one net too many at a hub", () => {
    hub(size - 1).with_nets(spokes).hot_spots()[0].nets.size == size
  })

  check("a busy board", () => {
    count_links(scattered_board(400, Scatter { nets: 1500, terminals: 3, spread: 40 }, 1)) > 0
  })

  open = board(side).with_nets(crossing_nets())
  check("many terminals that are walled in", () => {
    count_unjoined(with_obstacles(open, rings(open))) == open.nets.size
  })

  check("many terminals that are hemmed in by others", () => {
    others = rings(open).map(node => Net { terminals: [node] })
    count_unjoined(open.with_nets(copy open.nets + others)) == open.nets.size
  })

  check("a board in two halves", () => {
    wall = List.filled_by(2 * side, row => row * side + side / 2)
    count_unjoined(with_obstacles(open, wall)) == open.nets.size
  })
}
