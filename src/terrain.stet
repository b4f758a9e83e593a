// The lie of the land and what grows on it, which stay the same for a whole exercise.

import vectors { Vec2, vec2 }
import ./fuel { Fuel }
import ./grid { Cell, Grid }
import ./problem { Problem }

// Both lists have an item for each cell, row by row from the northwest corner.
pub data Landscape {
  columns: Int,
  rows: Int,
  // The width of a cell, from 1 to 250 meters. Few embers could fly clear of a wider one.
  cell_size: F64,
  fuels: [Fuel],
  // Meters above sea level, from -9,000 to 9,000. Any "no data" has to be filled in first.
  elevations: [F32],
}

pub type Terrain {
  pub readonly grid: Grid,
  pub readonly cell_size: F64,
  pub readonly fuels: List<Fuel>,
  elevations: List<F32>,
}

// No land is more than 9,000 meters from sea level.
pub spec fn is_real_land(land: Landscape) -> Bool {
  land.columns >= 1
    and land.rows >= 1
    and land.fuels.size == land.elevations.size == land.columns * land.rows
    and 1.0 <= land.cell_size <= 250.0
    and every meters in land.elevations { -9000.0 <= meters <= 9000.0 }
}

pub fn Terrain.new(landscape: Landscape) -> Terrain fails Problem {
  claim succeeds == is_real_land(landscape)

  Landscape { columns, rows, cell_size, fuels, elevations } = landscape
  if columns < 1 or rows < 1 or columns.checked_mul(rows) != fuels.size { fail :bad_map_size }
  if elevations.size != fuels.size { fail :bad_map_size }
  if not 1.0 <= cell_size <= 250.0 { fail :bad_cell_size }

  // This also catches the numbers that elevation files use for "no data", such as -9999.
  if elevations.find_where(meters => not meters.abs() <= 9000.0) is some(index) {
    fail :bad_elevation(index)
  }

  Terrain { grid: Grid { columns, rows }, cell_size, fuels, elevations }
}

pub fn Terrain.fuel(self, cell: Cell) -> Fuel { @fuels[@grid.index(cell)] }

// Returns a vector that points uphill, and whose length is the rise over the run.
pub fn Terrain.slope(self, cell: Cell) -> Vec2<F64> {
  west = Cell { ..cell, x: max(cell.x - 1, 0) }
  east = Cell { ..cell, x: min(cell.x + 1, @grid.columns - 1) }
  north = Cell { ..cell, y: max(cell.y - 1, 0) }
  south = Cell { ..cell, y: min(cell.y + 1, @grid.rows - 1) }
  vec2(@grade(west, east, east.x - west.x), @grade(north, south, south.y - north.y))
}

fn Terrain.grade(self, from: Cell, to: Cell, cells_apart: Int) -> F64 {
  if cells_apart == 0 { return 0.0 }  // The map is one cell across.
  rise = F64(@elevations[@grid.index(to)]) - F64(@elevations[@grid.index(from)])
  rise / (F64(cells_apart) * @cell_size)
}
