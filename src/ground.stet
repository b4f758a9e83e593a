// The record of what has burned, and why. The rest of the model only proposes changes to it, so the
// rules here hold whatever the wind, the embers and the crews do.

import ./timing { Millis }
import ./grid { Cell, Grid, is_on }

// What a cell is like now. A `barren` one never had fuel, and a crew has stripped a `cleared` one.
pub type State = unburned | barren | cleared | burning | burned

// What lit a cell: the burning cell next to it, an ember from the given cell, or the scripted start
// that the console gave this number.
pub type Cause = neighbor(Cell) | ember(Cell) | start(Int)

pub data Ignition { cell: Cell, at: Millis, cause: Cause }

pub type Ground {
  pub readonly grid: Grid,
  // The exercise's clock. Each change is dated by it.
  pub readonly now: Millis = 0,
  pub readonly states: List<State>,
  // In the order in which they happened.
  pub readonly ignitions: List<Ignition>,
  // For each cell that has caught fire, its position in `ignitions`.
  entries: List<Int>,
  // For each cell that has burned out, when it did.
  pub readonly went_out_at: List<Millis>,
}
  claim @states.size == @entries.size == @went_out_at.size == @grid.columns * @grid.rows
  // **Every fire has a record,** and the record is of that cell.
  claim every index, state in @states {
    if state is :burning | :burned {
      0 <= @entries[index] < @ignitions.size
        and position(@grid, @ignitions[@entries[index]].cell) == index
    }
  }
  // **Every record is of a fire,** and is that cell's only one.
  claim every entry, ignition in @ignitions {
    is_on(@grid, ignition.cell)
      and 0 <= position(@grid, ignition.cell) < @states.size
      and @states[position(@grid, ignition.cell)] is :burning | :burned
      and @entries[position(@grid, ignition.cell)] == entry
  }
  // **Every cause is real.**
  claim every entry in 0..@ignitions.size { is_explained(@ignitions, entry) }
  // **The record is in order of time,** and nothing in it is in the future.
  claim @now >= 0
  claim every later, ignition in @ignitions {
    0 <= ignition.at <= @now and every earlier in 0..later { @ignitions[earlier].at <= ignition.at }
  }
  claim every index, state in @states {
    if state == :burned {
      @ignitions[@entries[index]].at <= @went_out_at[index] <= @now
    }
  }
  // **A neighbor that's named was still burning.**
  claim every ignition in @ignitions {
    if ignition.cause is :neighbor(source) { was_alight(self, source, ignition.at) }
  }

spec fn position(grid: Grid, cell: Cell) -> Int { cell.y * grid.columns + cell.x }

// A neighbor is next to the cell that it lit, and a neighbor or an ember's source was lit earlier.
// So following the causes back always ends at a scripted start.
pub spec fn is_explained(ignitions: [Ignition], entry: Int) -> Bool {
  require 0 <= entry < ignitions.size

  cell = ignitions[entry].cell
  match ignitions[entry].cause {
    :neighbor(source) => max((cell.x - source.x).abs(), (cell.y - source.y).abs()) == 1
      and any earlier in 0..entry { ignitions[earlier].cell == source }
    :ember(source) => any earlier in 0..entry { ignitions[earlier].cell == source }
    :start(_) => true
  }
}

// When a cell caught fire, if it has.
pub spec fn lit_at(ground: Ground, cell: Cell) -> Millis? {
  if state_of(ground, cell) is not (:burning | :burned) { return none }
  entry = try ground.entries.get(position(ground.grid, cell))
  ground.ignitions.get(entry)?.at
}

// When a cell burned out, if it has.
pub spec fn out_at(ground: Ground, cell: Cell) -> Millis? {
  if state_of(ground, cell) != :burned { return none }
  ground.went_out_at.get(position(ground.grid, cell))
}

// Whether a cell had caught by a time, and hadn't gone out before it.
pub spec fn was_alight(ground: Ground, cell: Cell, time: Millis) -> Bool {
  lit_at(ground, cell) is some(lit) and lit <= time and (out_at(ground, cell) else time) >= time
}

pub spec fn state_of(ground: Ground, cell: Cell) -> State {
  if not is_on(ground.grid, cell) { return :barren }
  ground.states.get(position(ground.grid, cell)) else :barren
}

pub spec fn has_fuel(ground: Ground, cell: Cell) -> Bool {
  state_of(ground, cell) is :unburned | :burning
}

// Whether a step starts from fuel, and doesn't pass between two cells that have none. A break's
// cells each touch the next, so no such step gets across one.
pub spec fn is_clear_of_breaks(ground: Ground, from: Cell, to: Cell) -> Bool {
  has_fuel(ground, from)
    and (has_fuel(ground, Cell { x: from.x, y: to.y })
      or has_fuel(ground, Cell { x: to.x, y: from.y }))
}

// **Nothing burns again.** Unburned ground may become anything, and a fire may go out. No other
// cell changes, and no record is changed or lost.
// **The front crosses no break** that was there before.
pub spec fn follows(before: Ground, after: Ground) -> Bool {
  after.grid == before.grid
    and after.now >= before.now
    and after.states.size == before.states.size
    and before.ignitions.is_prefix_of(after.ignitions)
    and (every entry in before.ignitions.size..after.ignitions.size {
      Ignition { cell, at, cause } = after.ignitions[entry]
      at >= before.now
        and (cause is not :neighbor(source) or is_clear_of_breaks(before, source, cell))
    })
    and every index, was in before.states {
      (after.states[index] == was
          or was == :unburned
          or (was == :burning and after.states[index] == :burned))
        and if was == :burned {
          after.went_out_at[index] == before.went_out_at[index]
        } else {
          after.states[index] != :burned or after.went_out_at[index] >= before.now
        }
    }
}

// Whether each new ignition came after the earlier record's clock, and not in the same millisecond.
pub spec fn is_all_later(before: Ground, after: Ground) -> Bool {
  every entry in before.ignitions.size..after.ignitions.size {
    after.ignitions[entry].at > before.now
  }
}

// Whether each new ignition names a neighbor or an ember.
pub spec fn adds_no_start(before: Ground, after: Ground) -> Bool {
  every entry in before.ignitions.size..after.ignitions.size {
    after.ignitions[entry].cause is not :start(_)
  }
}

pub fn Ground.new(grid: Grid, has_fuel: [Bool]) -> Ground {
  require has_fuel.size == grid.columns * grid.rows

  states = has_fuel.map(is_fuel => if is_fuel { State.unburned } else { :barren })
  zeros = List.filled(states.size, 0)
  Ground { grid, states, ignitions: [], entries: zeros, went_out_at: zeros }
}

// Returns a cell's state. Nothing burns beyond the edge of the map, so it's all barren there.
pub fn Ground.state(self, cell: Cell) -> State {
  claim result == state_of(self, cell)

  if @grid.has(cell) { @states[@grid.index(cell)] } else { :barren }
}

pub fn Ground.has_caught(self, cell: Cell) -> Bool { @state(cell) is :burning | :burned }

// Returns when and how a cell caught fire, or none if it hasn't.
pub fn Ground.ignition_of(self, cell: Cell) -> Ignition? {
  claim (result is not none) == @has_caught(cell)
  claim result?.at == lit_at(self, cell)
  claim if result is some(ignition) { ignition.cell == cell and @ignitions.has(ignition) }

  if not @has_caught(cell) { return none }
  @ignitions[@entries[@grid.index(cell)]]
}

pub fn Ground.wait_until(edit self, time: Millis) {
  proved require time >= @now
  claim follows(old self, self)

  @now = time
}

// Sets a cell on fire, and returns true, if it has fuel left and the cause is there to light it.
pub fn Ground.light(edit self, cell: Cell, cause: Cause) -> Bool {
  proved require if cause is :neighbor(source) and state_of(self, source) == :burning {
    is_clear_of_breaks(self, source, cell)
  }

  claim follows(old self, self)
  claim result == (old self).can_light(cell, cause)
  claim if result {
    @ignitions == old @ignitions + [Ignition { cell, at: @now, cause }] and @state(cell) == :burning
  } else {
    identical(self, old self)
  }

  if not @can_light(cell, cause) { return false }

  index = @grid.index(cell)
  @states[index] = :burning
  @entries[index] = @ignitions.size
  @ignitions.push(Ignition { cell, at: @now, cause })
  true
}

fn Ground.can_light(self, cell: Cell, cause: Cause) -> Bool {
  @state(cell) == :unburned and match cause {
    :neighbor(source) => @state(source) == :burning and source.touches(cell)
    :ember(source) => @has_caught(source)  // It may have gone out while the ember flew.
    :start(_) => true
  }
}

pub fn Ground.burn_out(edit self, cell: Cell) {
  require @state(cell) == :burning
  claim follows(old self, self)

  index = @grid.index(cell)
  @states[index] = :burned
  @went_out_at[index] = @now
}

// Strips a cell of any unburned fuel.
pub fn Ground.clear(edit self, cell: Cell) {
  claim follows(old self, self) and @ignitions == old @ignitions and @now == old @now
  claim state_of(self, cell)
    == if state_of(old self, cell) == :unburned { :cleared } else { state_of(old self, cell) }

  if @state(cell) == :unburned { @states[@grid.index(cell)] = :cleared }
}
