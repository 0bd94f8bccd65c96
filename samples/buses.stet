// Buses, which are parallel tracks that go through a corridor in order.

import random { Rng }
import wireroute { Net }
import ./designs { Design, grid }

// A way through a wall that's `length` columns thick. It has a row for each lane.
pub data Corridor { left: Int, length: Int, top: Int, lanes: Int }

// The corridors' columns are walls from top to bottom, and only the corridors lead through them.
pub fn corridor_grid(width: Size, height: Size, corridors: [Corridor]) -> Design {
  by_column = List.filled_by(width, x => corridors.filter(way => 0 <= x - way.left < way.length))
  grid(width, height, (x, y) => {
    by_column[x].is_empty() or by_column[x].any(way => 0 <= y - way.top < way.lanes)
  })
}

// Returns a net for each row of a grid, that joins its two ends and stops at even steps between.
pub fn tracks_on(rows: [Int], width: Size, stops: Size = 2) -> List<Net> {
  period = (width - 1) / (stops - 1)
  rows.map(y => Net { terminals: List.filled_by(stops, stop => y * width + stop * period) })
}

pub fn every_third_row(count: Size) -> List<Int> { List.filled_by(count, i => 3 * i + 1) }

// A board that has columns of terminals, and a wall with one corridor between each and the next.
pub data Plan {
  height: Size,
  // How many columns each wall is from the terminals on either side of it, and how thick it is.
  margin: Size,
  length: Size,
  lanes: Size,
  // The first row of each wall's corridor.
  tops: List<Int>,
}

// How far apart the columns of terminals are.
pub fn Plan.period(self) -> Size { 2 * @margin + @length - 1 }

pub fn Plan.width(self) -> Size { @period() * @tops.size + 1 }

// Returns the board, with a track on each of these rows.
pub fn Plan.with_tracks(self, rows: [Int]) -> Design {
  corridors = List.filled_by(@tops.size, at => {
    Corridor { left: at * @period() + @margin, length: @length, top: @tops[at], lanes: @lanes }
  })

  corridor_grid(@width(), @height, corridors).with_nets(tracks_on(rows, @width(), @tops.size + 1))
}

// Each corridor is 20 long, and has a row for each of the `n` tracks and `spare` more. With two
// stops, the board is `4 * n + 30` wide.
pub fn bus(n: Size, spare: Int = 0, stops: Size = 2) -> Design {
  tops = List.filled(stops - 1, Int(n))
  plan = Plan { height: 3 * n, margin: 2 * n + 5, length: 20, lanes: n + spare, tops }
  plan.with_tracks(every_third_row(n))
}

// A bus whose corridor has room for half of its nets.
pub fn half_bus(n: Size) -> Design { bus(n, -n / 2) }

// Buses of five tracks, one below another on the same board.
pub fn stacked_buses(count: Size) -> Design {
  corridors =
    List.filled_by(count, at => Corridor { left: 15, length: 20, top: 15 * at + 5, lanes: 5 })
  corridor_grid(50, 15 * count, corridors).with_nets(tracks_on(every_third_row(5 * count), 50))
}

// Draws tracks that go in order from each of several columns of terminals to the next, through a
// corridor that has just a row for each. They fit, since each has a column to turn in on both sides
// of each wall. A column's terminals are on odd rows, anywhere in the board's height.
pub fn drawn_bus(edit rng: Rng, tracks: Size, stops: Size, height: Size) -> Design {
  (margin, length) = (2 * tracks + rng.below(8), rng.between(1, 12))
  tops: List<Int> = List.filled_by(stops - 1, _ => rng.below(height - tracks + 1))
  plan = Plan { height, margin, length, lanes: tracks, tops }

  var nets = List.filled(tracks, Net { terminals: [] })
  var rows = List.filled_by(height / 2, at => 2 * at + 1)
  for stop in 0..stops {
    if stop == 0 or rng.below(2) == 0 { rng.shuffle(edit rows) }
    for i, y in rows[..tracks].sorted() {
      nets[i].terminals.push(y * plan.width() + stop * plan.period())
    }
  }

  plan.with_tracks([]).with_nets(nets)
}
