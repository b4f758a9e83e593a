// Parts of the map in which a fire matters to the town, and a quick way to find those at a cell.

import ./grid { Cell, Grid }

// All that's within `reach` cells of a line, measured between the cells' centers.
pub type Zone {
  pub readonly line: List<Cell>,
  pub readonly reach: F64,
  pub readonly is_filled: Bool,
} where line.size > 0

pub fn Zone.along(take line: List<Cell>, reach: F64) -> Zone {
  require not line.is_empty()

  Zone { line, reach, is_filled: false }
}

// This is over half a cell's diagonal, so that a fire can't step across an outline unseen.
const outline_reach = 0.71

// An outline, whose last corner joins its first, with all that's inside it.
pub fn Zone.inside(outline: [Cell]) -> Zone {
  require not outline.is_empty()

  Zone { line: outline + [outline[0]], reach: outline_reach, is_filled: true }
}

// A reach is meters divided by a cell's width, so it may fall just short of a cell at its limit.
const hair = 1e-9

pub fn Zone.contains(self, cell: Cell) -> Bool {
  claim never panics

  var previous = @line[0], turns = 0
  for point in @line {
    if is_near_segment(cell, previous, point, @reach + hair) { return true }
    turns += crossing(cell, previous, point)
    previous = point
  }

  @is_filled and turns != 0
}

fn is_near_segment(cell: Cell, from: Cell, to: Cell, reach: F64) -> Bool {
  (way, offset) = (from.offset_to(to), from.offset_to(cell))
  along = way.dot(offset)
  if along <= 0.0 { return offset.length_squared() <= reach * reach }
  if along >= way.length_squared() { return to.offset_to(cell).length_squared() <= reach * reach }
  way.cross(offset).powi(2) <= reach * reach * way.length_squared()
}

// Returns 1 or -1, by its direction, if a segment passes due east of the cell, and otherwise 0.
fn crossing(cell: Cell, from: Cell, to: Cell) -> Int {
  side = side_of(cell, from, to)
  if from.y <= cell.y < to.y and side > 0.0 { return 1 }
  if to.y <= cell.y < from.y and side < 0.0 { -1 } else { 0 }
}

// Its sign says which side of a line a cell is on. It's exactly 0 for a cell that's in line.
fn side_of(cell: Cell, from: Cell, to: Cell) -> F64 {
  from.offset_to(to).cross(from.offset_to(cell))
}

// Returns whether the straight way between two cells' centers crosses or touches the zone's line.
pub fn Zone.is_met(self, from: Cell, to: Cell) -> Bool {
  claim never panics

  var previous = @line[0]
  for point in @line {
    if segments_meet(from, to, previous, point) { return true }
    previous = point
  }

  false
}

// Comparing their extents tells apart two that are in line, and have a gap between them.
fn segments_meet(a: Cell, b: Cell, c: Cell, d: Cell) -> Bool {
  max(min(a.x, b.x), min(c.x, d.x)) <= min(max(a.x, b.x), max(c.x, d.x))
    and max(min(a.y, b.y), min(c.y, d.y)) <= min(max(a.y, b.y), max(c.y, d.y))
    and side_of(a, c, d) * side_of(b, c, d) <= 0.0
    and side_of(c, a, b) * side_of(d, a, b) <= 0.0
}

// In cells.
const tile_size = 8

// Zones, filed under each square tile of the map that their bounding boxes overlap.
pub type ZoneIndex { pub readonly zones: List<Zone>, tiling: Grid, tiles: List<List<Int>> }

pub fn ZoneIndex.new(grid: Grid, take zones: List<Zone>) -> ZoneIndex {
  claim identical(result.zones, zones)

  tiling = Grid { columns: grid.columns.ceil_div(tile_size), rows: grid.rows.ceil_div(tile_size) }
  var tiles = List.filled(tiling.columns * tiling.rows, List<Int>())
  for number, zone in zones {
    (west, east) = tile_span(zone.line.map(point => point.x), zone.reach, tiling.columns)
    (north, south) = tile_span(zone.line.map(point => point.y), zone.reach, tiling.rows)
    for y in north..=south {
      for x in west..=east { tiles[tiling.index(Cell { x, y })].push(number) }
    }
  }

  ZoneIndex { zones, tiling, tiles }
}

// Returns the first and last of the map's tiles, along one axis, that are within reach.
fn tile_span(coordinates: [Int], reach: F64, tiles: Size) -> (Int, Int) {
  margin = reach.ceil().to_int() else panic("a reach is checked when it comes in")
  low = coordinates.min() else panic("a zone has a point")
  high = coordinates.max() else panic("a zone has a point")
  (max(low - margin, 0) / tile_size, min((high + margin) / tile_size, tiles - 1))
}

// Whether a zone is filed under a cell's tile, and contains the cell. Tests show that the first
// follows from the second, and that `contains` has the right shape. Neither is proved.
pub spec fn is_in_zone(index: ZoneIndex, number: Int, cell: Cell) -> Bool {
  filed_at(index, cell).has(number)
    and index.zones.get(number) is some(zone)
    and zone.contains(cell)
}

pub spec fn filed_at(index: ZoneIndex, cell: Cell) -> [Int] {
  index.tiles.get(cell.y / tile_size * index.tiling.columns + cell.x / tile_size) else []
}

// Returns, in order, the positions of the zones that may contain a cell. No other does.
pub fn ZoneIndex.candidates(self, cell: Cell) -> [Int] {
  claim result == filed_at(self, cell)

  @tiles[@tiling.index(Cell { x: cell.x / tile_size, y: cell.y / tile_size })]
}

// The same, for the zones that may be met on the straight way between two cells.
pub fn ZoneIndex.candidates_between(self, from: Cell, to: Cell) -> List<Int> {
  var found = Set<Int>()
  for y in min(from.y, to.y) / tile_size..=max(from.y, to.y) / tile_size {
    for x in min(from.x, to.x) / tile_size..=max(from.x, to.x) / tile_size {
      found.extend(@tiles[@tiling.index(Cell { x, y })])
    }
  }

  found.keys().sorted()
}
