// Traces the edge of all the ground that has caught fire.

import ./grid { Cell }
import ./ground { Ground }

// A point where grid lines cross. It's the northwest corner of the cell with the same x and y.
pub data Corner { x: Int, y: Int }

// A closed outline, whose last corner joins its first. The fire is on its right, so it goes
// clockwise around a fire, and the other way around an island that hasn't burned.
pub data Ring { corners: List<Corner>, is_island: Bool }

data Heading { east: Int, south: Int }

const eastward = Heading { east: 1, south: 0 }

fn Heading.left(self) -> Heading { Heading { east: @south, south: -@east } }
fn Heading.right(self) -> Heading { Heading { east: -@south, south: @east } }

fn beside(cell: Cell, heading: Heading) -> Cell {
  Cell { x: cell.x + heading.east, y: cell.y + heading.south }
}

// Cells that meet only at a corner are parts of one fire.
pub fn trace_perimeter(ground: Ground) -> List<Ring> {
  // Every ring runs along the north side of some cell, so those are the only places to start.
  var rings = List<Ring>(), traced_north_sides = Set<Cell>()
  for ignition in ground.ignitions {
    cell = ignition.cell
    if ground.has_caught(beside(cell, eastward.left())) or traced_north_sides.has(cell) { continue }
    rings.push(trace_ring(ground, cell, edit traced_north_sides))
  }

  rings
}

// Walks over burned cells, with unburned ground always on the left, until it's back at the start.
fn trace_ring(ground: Ground, start: Cell, edit traced_north_sides: Set<Cell>) -> Ring {
  var corners = List<Corner>(), cell = start, heading = eastward, net_right_turns = 0
  loop {
    if heading == eastward { traced_north_sides.add(cell) }

    ahead = beside(cell, heading)
    ahead_left = beside(ahead, heading.left())
    if ground.has_caught(ahead_left) {
      corners.push(front_left_corner(cell, heading))
      (cell, heading) = (ahead_left, heading.left())
      net_right_turns -= 1
    } else if ground.has_caught(ahead) {
      cell = ahead
    } else {
      corners.push(front_left_corner(cell, heading))
      heading = heading.right()
      net_right_turns += 1
    }

    if cell == start and heading == eastward {
      return Ring { corners, is_island: net_right_turns < 0 }
    }
  }
}

fn front_left_corner(cell: Cell, heading: Heading) -> Corner {
  left = heading.left()
  Corner {
    x: cell.x + Int(heading.east + left.east > 0),
    y: cell.y + Int(heading.south + left.south > 0),
  }
}
