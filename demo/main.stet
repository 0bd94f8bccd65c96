// Wires up a small floor plan, and draws the result. Change the plan, and run it again.

import wireroute { Edge, Graph, Net, Node, Outcome, route }
import ./drawing { draw }

// Each letter is a terminal of the net with that name. A dot has room for one wire, and a # for
// none.
const plan = """
  ...........#.........
  .A.........#.......B.
  ...........#.........
  .B...................
  ...........#.......A.
  .C.........#.........
  ...........#...###...
  ....D..........###.C.
  ...........#.........
  ...........#.....C...
  ....D................
  """

// The node for a cell is numbered `y * width + x`.
fn graph_of(rows: [Str]) -> Graph {
  var nodes = List<Node>(), edges = List<Edge>()
  for y, row in rows {
    for x, cell in row.bytes {
      from = nodes.size
      nodes.push(Node { capacity: if cell == '#' { 0 } else { 1 }, x, y })
      if x > 0 { edges.push(Edge { from, to: from - 1 }) }
      if y > 0 { edges.push(Edge { from, to: from - row.size }) }
    }
  }

  Graph(nodes, edges)
}

// Net 0 is A, net 1 is B, and so on.
fn nets_of(rows: [Str]) -> List<Net> {
  var nets = List<Net>()
  for node, cell in rows.join("").bytes {
    if cell is not 'A'..='Z' { continue }
    nets.grow_to(cell - 'A' + 1, Net { terminals: [] })
    nets[cell - 'A'].terminals.push(node)
  }

  nets
}

fn name_of(net_id: Int) -> Text { "{Char(u8('A' + net_id))}" }

fn show(title: Str, rows: [Str], outcome: Outcome) {
  Console.print(title)
  match outcome {
    :routed(trees) => Console.print("{draw(rows, trees, [])}Every net is joined, and all fit.")
    :stuck(stuck) => {
      Console.print("{draw(rows, stuck.trees, stuck.hot_spots)}Not routed:")
      for spot in stuck.hot_spots {
        place = "({spot.node % rows[0].size}, {spot.node / rows[0].size})"
        Console.print("  {spot.nets.map(name_of).join(" and ")} fight over {place}")
      }

      for net_id in stuck.unjoined { Console.print("  {name_of(net_id)} is cut off") }
    }
  }

  Console.print("")
}

fn main() {
  rows = plan.lines()
  graph = graph_of(rows)
  var nets = nets_of(rows)

  first_try = route(graph, nets, max_rounds: 1)
  show("After one round:", rows, first_try)
  show("After negotiating:", rows, route(graph, nets))

  // A tree from one outcome can be locked for the next.
  if first_try is :stuck(stuck) {
    nets[0].locked = stuck.trees[0]
    show("With A locked to its first route:", rows, route(graph, nets))
  }
}
