// When a cell throws its embers. A small one does so as it catches, and a large one waits.

import ./grid { Cell }
import ./spread { Spread }
import ./terrain { Terrain }
import ./timing { Millis, from_minutes }
import ./weather { Air }

// The burning cells that have yet to throw their embers.
pub type HeldEmbers { cells: Set<Cell> }

pub fn HeldEmbers.new() -> HeldEmbers { HeldEmbers { cells: Set() } }

// Call this as a cell catches. It returns how long the cell holds its embers, or none if it throws
// them at once.
pub fn HeldEmbers.hold(edit self, terrain: Terrain, cell: Cell, air: Air) -> Millis? {
  claim if result is some(time) { time > 0 }

  wait = try holding_time(terrain, cell, air)
  _ = @cells.add(cell)
  wait
}

// Call this when that time is up, and when the cell goes out. It returns whether the cell throws
// its embers now. Only the first call can say so, and not if the cell has become too wet to burn.
pub fn HeldEmbers.release(edit self, terrain: Terrain, cell: Cell, air: Air) -> Bool {
  @cells.swap_remove(cell) and terrain.fuel(cell).dryness(air.moisture) > 0.0
}

// A cell up to this many meters wide throws its embers as it catches.
const prompt_width = 50.0

// A wider one holds them while the fire's head covers this share of its further width. It's fitted,
// so that a fire's speed is the same at each size of cell (test/cell_sizes.sh).
const share_held = 0.8

// A fire takes time to burn all the ground whose embers a large cell throws. Without that wait,
// each spot fire would send hectares' worth on to the next within a minute or two.
fn holding_time(terrain: Terrain, cell: Cell, air: Air) -> Millis? {
  claim if result is some(time) { time > 0 }

  if terrain.cell_size <= prompt_width { return none }
  spread = try Spread.of(terrain.fuel(cell), terrain.slope(cell), air)
  from_minutes(share_held * (terrain.cell_size - prompt_width) / spread.head_speed())
}
