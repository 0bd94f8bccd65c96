// Buses, which are parallel tracks that go through a corridor in order.

import random { Rng }
import wireroute { Graph, Net }
import ./designs { Design, grid }

// The corridor is 20 long, and has a row for each of the `n` nets and `spare` more.
pub fn bus(n: Size, spare: Int) -> (Graph, List<Net>) {
  width = 4 * n + 30
  (nodes, edges) =
    grid(width, 3 * n, (x, y) => { not 2 * n + 5 <= x <= 2 * n + 24 or n <= y < 2 * n + spare })

  nets = List.filled_by(n, i => Net { terminals: [(3 * i + 1) * width, (3 * i + 2) * width - 1] })
  (Graph(nodes, edges), nets)
}

pub fn bus_design(n: Size, spare: Int = 0) -> Design {
  (graph, nets) = bus(n, spare)
  Design { nodes: graph.nodes, edges: graph.edges, nets }
}

// A bus whose corridor has room for half of its nets.
pub fn half_bus(n: Size) -> Design { bus_design(n, -n / 2) }

// Draws tracks that go in order from each of several columns of terminals to the next, through a
// corridor that has just a row for each. They fit, since each has a column to turn in on both sides
// of each wall. A column's terminals are on odd rows, anywhere in the board's height.
pub fn drawn_bus(edit rng: Rng, tracks: Size, stops: Size, height: Size) -> Design {
  (margin, length) = (2 * tracks + rng.below(8), rng.between(1, 12))
  period = 2 * margin + length - 1
  width = period * (stops - 1) + 1
  tops = List.filled_by(stops - 1, _ => rng.below(height - tracks + 1))
  (nodes, edges) = grid(width, height, (x, y) => {
    not margin <= x % period < margin + length or 0 <= y - tops[x / period] < tracks
  })

  var nets = List.filled(tracks, Net { terminals: [] })
  var rows = List.filled_by(height / 2, at => 2 * at + 1)
  for stop in 0..stops {
    if stop == 0 or rng.below(2) == 0 { rng.shuffle(edit rows) }
    for i, y in rows[..tracks].sorted() { nets[i].terminals.push(y * width + stop * period) }
  }

  Design { nodes, edges, nets }
}
