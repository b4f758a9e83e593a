// The map's square cells, and how they're numbered.

import arrays
import vectors { Vec2, vec2 }

// A cell of the map. x counts east from the west edge, and y counts south from the north edge.
pub data Cell { x: Int, y: Int }

pub data Grid { columns: Size, rows: Size }

pub fn Grid.has(self, cell: Cell) -> Bool { 0 <= cell.x < @columns and 0 <= cell.y < @rows }

// Returns a cell's position in a list that goes row by row from the northwest corner.
pub fn Grid.index(self, cell: Cell) -> Int {
  require @has(cell)
  claim 0 <= result < @columns * @rows

  cell.y * @columns + cell.x
}

// Returns whether two different cells share a side or a corner.
pub fn Cell.touches(self, other: Cell) -> Bool {
  claim result == (max((@x - other.x).abs(), (@y - other.y).abs()) == 1)

  self != other and (@x - other.x).abs() <= 1 and (@y - other.y).abs() <= 1
}

pub fn Cell.neighbors(self) -> [Cell; 8] {
  arrays.map(compass, ((east, south)) => Cell { x: @x + east, y: @y + south })
}

const compass = [(0, -1), (1, -1), (1, 0), (1, 1), (0, 1), (-1, 1), (-1, 0), (-1, -1)]

// Returns the way from this cell to another, measured in cells.
pub fn Cell.offset_to(self, other: Cell) -> Vec2<F64> { vec2(F64(other.x - @x), F64(other.y - @y)) }
