// Routes inputs that are large in different ways. Work that's quadratic in any of them would take
// minutes, and is caught by its time.

import wireroute { Edge, Graph, Net, Node, Tree, route }
import ../samples/boards {
  Scatter, board, pad_nets, plain_board, scattered_nets, spaced_nets, with_earlier, with_halos,
}
import ../samples/buses { Plan }

const size = 200_000

fn count_links(graph: Graph, nets: [Net]) -> Int {
  :routed(trees) = route(graph, nets) else panic("there's room for every net")
  trees.sum(tree => tree.links.size)
}

fn check<E>(name: Str, is_right: fn() -> Bool fails E) fails E {
  start = Clock.monotonic()
  if not is_right() { panic("a large input got a wrong answer") }
  elapsed = Clock.monotonic() - start
  Console.print("{name}: {elapsed.ms()} ms")
  if elapsed > 60s { panic("a large input took far too long") }
}

fn line() -> Graph {
  edges = List.filled_by(size, from => Edge { from, to: from + 1 })
  Graph(List.filled(size + 1, Node {}), edges)
}

// Node 0 is the hub.
fn star(capacity: Size) -> Graph {
  var nodes = List.filled(size + 1, Node {})
  nodes[0].capacity = capacity
  Graph(nodes, List.filled_by(size, spoke => Edge { from: 0, to: spoke + 1 }))
}

fn count_unjoined(graph: Graph, nets: [Net]) -> Int {
  :stuck(stuck) = route(graph, nets) else panic("some nets are cut off")
  stuck.unjoined.size
}

const side = 500

// Each of these nets joins two nodes of the top layer, one on each half of the board.
fn crossing_nets() -> List<Net> {
  List.filled_by(4000, net => {
    left = (net / 40 * 4 + 2) * side + net % 40 * 4 + 2
    Net { terminals: [left, left + side / 2] }
  })
}

// The nodes beside the second terminal of each net.
fn rings(graph: Graph, nets: [Net]) -> List<Int> {
  ends = Set.of(nets.map(net => net.terminals[1]))
  graph.edges.filter_map(edge => {
    if ends.has(edge.from) { edge.to } else if ends.has(edge.to) { edge.from } else { none }
  })
}

fn with_obstacles(graph: Graph, obstacles: [Int]) -> Graph {
  var nodes = copy graph.nodes
  for node in obstacles { nodes[node].capacity = 0 }
  Graph(nodes, copy graph.edges)
}

// The nodes around each terminal cost 1,000, and so each net has to pay that for each step out.
fn check_pads(name: Str, width: Size, has_third_pad: Bool, radius: Size, limit: Duration) {
  nets = pad_nets(width, has_third_pad)
  graph = with_halos(plain_board(width), nets, radius, 1000)
  start = Clock.monotonic()
  check(name, () => count_links(graph, nets) == nets.size * (9 + Int(has_third_pad)))
  if Clock.monotonic() - start > limit { panic("dear nodes around terminals took too long") }
}

// Routes a board without its last net, and then adds that.
fn check_edit(name: Str, graph: Graph, nets: [Net]) {
  start = Clock.monotonic()
  :routed(trees) = route(graph, nets[..nets.size - 1]) else panic("there's room for every net")
  afresh = Clock.monotonic() - start
  edited = with_earlier(nets, trees)
  restart = Clock.monotonic()
  check(name, () => route(graph, edited) is :routed(_))
  if Clock.monotonic() - restart > afresh / 5 { panic("a small edit took too long") }
}

fn check_earlier_routes() {
  check_edit("one more net on a large board", plain_board(side), spaced_nets(side, 3000, 30, 1))

  all = List.filled_by(size + 1, node => node)
  (whole, half) = (Tree.of_path(all), Tree.of_path(all[..size / 2]))
  check("a long route that's mostly dropped", () => {
    count_links(line(), [Net { terminals: [size / 2, size / 2 + 1], earlier: whole }]) == 1
  })

  check("a long route that's half there", () => {
    count_links(line(), [Net { terminals: [0, size], earlier: half }]) == size
  })

  check("many terminals that an earlier route misses", () => {
    count_links(line(), [Net { terminals: all, earlier: half }]) == size
  })

  check("many repairs that end at a hub", () => {
    nets = all[1..].map(node => Net { terminals: [0, node], earlier: Tree.of_path([0, node + 1]) })
    count_links(star(size), nets) == size
  })
}

fn check_barred_nodes() {
  all = List.filled_by(size + 1, node => node)
  check("every node a terminal, locked and barred", () => {
    count_links(line(), [Net { terminals: all, locked: Tree.of_path(all), barred: all }]) == size
  })

  check("a long earlier route that's all barred", () => {
    nets = [Net { terminals: [0, size], earlier: Tree.of_path(all), barred: all }]
    count_unjoined(line(), nets) == 1
  })

  check("many nets with a few barred nodes each", () => {
    nets = all[1..].map(node => Net { terminals: [0, node], barred: [0, node - 1] })
    count_links(star(size), nets) == size
  })

  // Each net goes down, across half of the board, and up.
  top_layer = List.filled_by(side * side, node => node)
  nets = List.filled_by(100, net => {
    Net { terminals: [4 * net * side, 4 * net * side + side / 2], barred: top_layer }
  })

  check("a layer that's barred to many nets", () => {
    count_links(plain_board(side), nets) == nets.size * (side / 2 + 2)
  })
}

fn count_hot_spots(graph: Graph, nets: [Net]) -> Int {
  if route(graph, nets) is :stuck(stuck) { stuck.hot_spots.size } else { 0 }
}

// Each track stops on its row in every `period`th column, and there's a wall halfway between those.
// Its door has a row for each track, at the bottom of the board.
fn count_bus_hot_spots(rows: [Int], height: Size, period: Size, stops: Size) -> Int {
  tops = List.filled(stops - 1, height - rows.size)
  plan = Plan { height, margin: period / 2, length: 1, lanes: rows.size, tops }
  plan.with_tracks(rows).hot_spots().size
}

fn check_crowding() {
  check("a bus whose terminals are thousands of rows apart", () => {
    count_bus_hot_spots([0, 37, 2980], 3000, 40, 2) == 0
  })

  check("a wide bus that stops at a third row", () => {
    count_bus_hot_spots(List.filled_by(24, i => 3 * i), 72, 100, 3) == 0
  })

  check(
    "a bus that stops at many rows",
    () => count_bus_hot_spots([0, 3, 6, 9, 12], 15, 30, 40) == 0,
  )

  check("many crossings that have no answer", () => {
    edges = List.filled_by(40_000, at => Edge { from: at / 4 * 5 + at % 4, to: at / 4 * 5 + 4 })
    nets =
      List.filled_by(20_000, at => Net { terminals: [edges[2 * at].from, edges[2 * at + 1].from] })
    count_hot_spots(Graph(List.filled(50_000, Node {}), edges), nets) == 10_000
  })

  check("one net too many through a hub", () => {
    var nodes = List.filled(6001, Node {})
    nodes[0].capacity = 2999
    edges = List.filled_by(6000, spoke => Edge { from: 0, to: spoke + 1 })
    nets = List.filled_by(3000, at => Net { terminals: [2 * at + 1, 2 * at + 2] })
    count_hot_spots(Graph(nodes, edges), nets) == 1
  })
}

fn main() {
  check_crowding()
  check_earlier_routes()
  check_barred_nodes()
  check_pads("dear nodes beside pads", 150, false, 1, 500ms)
  check_pads("dear nodes up to three edges from pads", 150, false, 3, 500ms)
  check_pads("dear nodes beside three pads", 150, true, 1, 500ms)
  check_pads("dear nodes beside pads on a large board", 500, false, 1, 5s)

  all = List.filled_by(size + 1, node => node)
  check("one long path", () => count_links(line(), [Net { terminals: [0, size] }]) == size)
  check("one long lock", () => {
    count_links(line(), [Net { terminals: [0, size], locked: Tree.of_path(all) }]) == size
  })

  check("every node a terminal", () => count_links(line(), [Net { terminals: all }]) == size)
  check("one net around a hub", () => count_links(star(1), [Net { terminals: all[1..] }]) == size)

  spokes = all[1..].map(node => Net { terminals: [0, node] })
  check("many nets ending at a hub", () => count_links(star(size), spokes) == size)
  check("one net too many at a hub", () => {
    route(star(size - 1), spokes) is :stuck(stuck) and stuck.hot_spots[0].nets.size == size
  })

  check("a busy board", () => {
    nets = scattered_nets(400, Scatter { nets: 1500, terminals: 3, spread: 40 }, 1)
    count_links(board(400), nets) > 0
  })

  (open, crossing) = (board(side), crossing_nets())
  check("many terminals that are walled in", () => {
    count_unjoined(with_obstacles(open, rings(open, crossing)), crossing) == crossing.size
  })

  check("many terminals that are hemmed in by others", () => {
    others = rings(open, crossing).map(node => Net { terminals: [node] })
    count_unjoined(open, copy crossing + others) == crossing.size
  })

  check("a board in two halves", () => {
    wall = List.filled_by(2 * side, row => row * side + side / 2)
    count_unjoined(with_obstacles(open, wall), crossing) == crossing.size
  })
}
