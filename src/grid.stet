// The map's square cells, and how they're numbered.

import vectors { Vec2, vec2 }

// A cell of the map. x counts east from the west edge, and y counts south from the north edge.
pub data Cell { x: Int, y: Int }

pub data Grid { columns: Size, rows: Size }

pub spec fn is_on(grid: Grid, cell: Cell) -> Bool {
  0 <= cell.x < grid.columns and 0 <= cell.y < grid.rows
}

pub fn Grid.has(self, cell: Cell) -> Bool { 0 <= cell.x < @columns and 0 <= cell.y < @rows }

pub fn Grid.first_outside(self, cells: [Cell]) -> Cell? {
  cells.first_where(cell => not @has(cell))
}

// Returns a cell's position in a list that goes row by row from the northwest corner.
pub fn Grid.index(self, cell: Cell) -> Int {
  require @has(cell)
  claim 0 <= result < @columns * @rows

  cell.y * @columns + cell.x
}

// Returns whether two different cells share a side or a corner.
pub fn Cell.touches(self, other: Cell) -> Bool {
  claim result == (max((@x - other.x).abs(), (@y - other.y).abs()) == 1)

  self != other and (@x - other.x).abs() <= 1 and (@y - other.y).abs() <= 1
}

// Clockwise from the north. Some may be off the map.
pub fn Cell.neighbors(self) -> [Cell; 8] {
  var cells = [self; 8]
  for index, (east, south) in compass { cells[index] = Cell { x: @x + east, y: @y + south } }
  cells
}

const compass = [(0, -1), (1, -1), (1, 0), (1, 1), (0, 1), (-1, 1), (-1, 0), (-1, -1)]

// Returns the two cells that a diagonal step passes between, or the two ends of a straight step.
pub fn Cell.corners_with(self, other: Cell) -> [Cell; 2] {
  [Cell { x: @x, y: other.y }, Cell { x: other.x, y: @y }]
}

pub fn Cell.center(self) -> Vec2<F64> { vec2(F64(@x), F64(@y)) }

pub fn Cell.nearest(place: Vec2<F64>) -> Cell {
  Cell { x: nearest_whole(place.x), y: nearest_whole(place.y) }
}

fn nearest_whole(number: F64) -> Int {
  (number + 0.5).floor().to_int() else panic("a place is on the map or near it")
}

// Returns the way from this cell to another, measured in cells.
pub fn Cell.offset_to(self, other: Cell) -> Vec2<F64> { other.center() - @center() }

// Returns the cells on straight lines from each point to the next. Each touches the one before.
pub fn cells_along(path: [Cell]) -> List<Cell> {
  var cells = copy path.first_items(1)
  for leg in 1..path.size {
    from = path[leg - 1]
    (east, south) = (path[leg].x - from.x, path[leg].y - from.y)
    steps = steps_between(from, path[leg])
    for step in 1..=steps {
      cells.push(Cell {
        x: from.x + nearest(east * step, steps),
        y: from.y + nearest(south * step, steps),
      })
    }
  }

  cells
}

// Returns how far along a path each of those cells is, in cells, measured on its straight lines.
pub fn distances_along(path: [Cell]) -> List<F64> {
  var distances = path.first_items(1).map(_ => 0.0), total = 0.0
  for leg in 1..path.size {
    length = path[leg - 1].offset_to(path[leg]).length()
    steps = steps_between(path[leg - 1], path[leg])
    for step in 1..=steps { distances.push(total + length * F64(step) / F64(steps)) }
    total += length
  }

  distances
}

fn steps_between(from: Cell, to: Cell) -> Int { max((to.x - from.x).abs(), (to.y - from.y).abs()) }

fn nearest(numerator: Int, denominator: Int) -> Int {
  (2 * numerator + denominator).floor_div(2 * denominator)
}
