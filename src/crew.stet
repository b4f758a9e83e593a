// A crew that cuts a firebreak one cell wide.

part proofs/crew

import ./grid { Cell, Grid, cells_along, distances_along, is_on }
import ./ground { Ground, follows, lit_at, out_at, state_of, was_alight }
import ./problem { Problem }
import ./timing { Millis, hour, nearest_millis }

// A firebreak to cut, in straight lines from each point of `path` to the next.
pub data Assignment {
  path: [Cell],
  // From 1 to 100,000.
  meters_per_hour: F64,
}

// A crew is `overrun` from the first moment that the cell it's working on is burning.
pub type CrewPhase = working | finished | overrun | recalled

pub data CrewStatus {
  phase: CrewPhase,
  // The cell that it's working on, or where it stopped.
  cell: Cell,
  // When it began that cell, or when it stopped.
  since: Millis,
}

pub type Crew {
  pub readonly status: CrewStatus,
  pub readonly cells: List<Cell>,
  // How many of those it has finished.
  pub readonly current: Size = 0,
  // When it's to be done with each cell. These aren't rounded, so that no error builds up.
  timetable: List<F64>,
  // When it will be done with its present cell.
  pub readonly done_at: Millis,
  // When it set out, and then when it finished each cell.
  pub readonly began: ProofOnly<List<Millis>>,
}
  claim 0 < @cells.size and @current <= @cells.size and @began.size == @current + 1
  claim (@status.phase == :finished) == (@current == @cells.size)
  claim @status.cell == @cells[min(@current, @cells.size - 1)]
  claim if @status.phase is :working | :finished { @status.since == @began[@current] }

// **A crew's status is true to the fire.** A working crew's cell has never caught, or had gone out
// by the time that the crew began it. So no crew is shown as working in a fire, or where one has
// been since it began that cell.
pub spec fn is_truthful(crew: Crew, ground: Ground) -> Bool {
  CrewStatus { phase, cell, since } = crew.status
  began = crew.began[crew.current]
  has_left_a_break(crew, ground) and began <= since <= ground.now and match phase {
    :working => lit_at(ground, cell) is none or was_out_by(ground, cell, began)
    :finished => true
    // It was overrun at the first moment that its cell was alight.
    :overrun => lit_at(ground, cell) is some(lit)
      and since == max(lit, began)
      and was_alight(ground, cell, since)
    // A start in the same millisecond may have come just after the recall.
    :recalled => (lit_at(ground, cell) else since) >= since or was_out_by(ground, cell, began)
  }
}

// Each cell that a crew has finished is bare or cleared, and so never burns, or else it had burned
// out before the crew began it.
pub spec fn has_left_a_break(crew: Crew, ground: Ground) -> Bool {
  every index in 0..crew.current {
    state_of(ground, crew.cells[index]) is :barren | :cleared
      or was_out_by(ground, crew.cells[index], crew.began[index])
  }
}

spec fn was_out_by(ground: Ground, cell: Cell, time: Millis) -> Bool {
  out_at(ground, cell) is some(out) and out <= time
}

pub spec fn is_real_assignment(assignment: Assignment, grid: Grid) -> Bool {
  assignment.path.size > 0
    and (every cell in assignment.path { is_on(grid, cell) })
    and 1.0 <= assignment.meters_per_hour <= 100_000.0
}

pub fn Crew.new(assignment: Assignment, grid: Grid, cell_size: F64, now: Millis) -> Crew
    fails Problem {
  claim succeeds == is_real_assignment(assignment, grid)
  claim if succeeds {
    result.status == CrewStatus { phase: :working, cell: assignment.path[0], since: now }
      and result.cells == cells_along(assignment.path)
      and result.current == 0
      and result.done_at > now
  }

  Assignment { path, meters_per_hour } = assignment
  if path.is_empty() { fail :empty_path }
  if grid.first_outside(path) is some(cell) { fail :off_map(cell) }
  if not 1.0 <= meters_per_hour <= 100_000.0 { fail :bad_crew_speed }

  time_per_cell = F64(hour) * cell_size / meters_per_hour
  Crew {
    status: CrewStatus { phase: :working, cell: path[0], since: now },
    cells: cells_along(path),
    timetable: distances_along(path).map(cells => F64(now) + (1.0 + cells) * time_per_cell),
    done_at: now + nearest_millis(time_per_cell),
    began: proof_only([now]),
  }
}

// Returns when the crew will be done with its present cell, or none if it has stopped.
pub fn Crew.due(self) -> Millis? {
  if @status.phase == :working { @done_at } else { none }
}

// Clears the present cell and moves on, unless the fire got there first. Call it when that's due.
pub fn Crew.finish_cell(edit self, edit ground: Ground) {
  proved require is_truthful_so_far(self, ground)
  claim is_truthful_so_far(self, ground)
  claim follows(old ground, ground) and ground.now == old ground.now
  claim ground.ignitions == old ground.ignitions and @cells == old @cells
  claim if @status.phase == :recalled { old @status.phase == :recalled }
  claim old @status.phase == :working or @status == old @status
  claim @status.phase != :working or @done_at > ground.now

  @notice_fire(ground)
  if @status.phase != :working { return }

  ground.clear(@status.cell)
  @began = proof_only(@began + [ground.now])
  @status.since = ground.now
  @current += 1
  next = @cells.get(@current) else {
    @status.phase = :finished
    return
  }

  @done_at = ground.now + nearest_millis(@timetable[@current] - F64(ground.now))
  @status.cell = next
  @notice_fire(ground)
}

// Stops a working crew as of the first moment that its cell was burning, if there has been one.
// Ground that had burned out before the crew got there is part of the break, and it carries on.
pub fn Crew.notice_fire(edit self, ground: Ground) {
  proved require is_ready_to_look(self, ground)
  claim is_truthful(self, ground)
  claim @cells == old @cells
    and @current == old @current
    and @done_at == old @done_at
    and @began == old @began
  claim @status.phase == old @status.phase or @status.phase == :overrun
  claim old @status.phase == :working or @status == old @status

  if @status.phase != :working { return }
  ignition = ground.ignition_of(@status.cell) else return
  if ground.state(@status.cell) == :burning or ignition.at > @status.since {
    @status = CrewStatus { ..@status, phase: :overrun, since: max(ignition.at, @status.since) }
  }
}

// Stops a crew that's working. What it has cleared stays clear.
pub fn Crew.recall(edit self, now: Millis) {
  if @status.phase == :working {
    @status = CrewStatus { ..@status, phase: :recalled, since: now }
  }
}
