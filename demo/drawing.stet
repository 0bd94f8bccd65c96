// Draws trees over a floor plan, in box-drawing characters.

import wireroute { HotSpot, Tree }

const left = 1
const right = 2
const up = 4
const down = 8

// One for each set of directions that wires leave a cell in.
const strokes = "·╴╶─╵┘└┴╷┐┌┬│┤├┼"

pub fn draw(rows: [Str], trees: [Tree], hot_spots: [HotSpot]) -> Text {
  width = rows[0].size
  var exits = List.filled(rows.size * width, 0)
  for tree in trees {
    for link in tree.links {
      (first, second) = (min(link.from, link.to), max(link.from, link.to))
      is_across = first / width == second / width
      exits[first] |= if is_across { right } else { down }
      exits[second] |= if is_across { left } else { up }
    }
  }

  var picture = ""
  for y, row in rows {
    for x, cell in row.bytes {
      node = y * width + x
      if x > 0 {
        picture.add(if (exits[node] & left) != 0 { "─" } else { " " })
      }

      picture.push_char(
        if hot_spots.any(spot => spot.node == node) {
          '!'
        } else if cell == '.' {
          strokes.char_list()[exits[node]]
        } else {
          Char(cell)
        }
      )
    }

    picture.add("\n")
  }

  picture
}
