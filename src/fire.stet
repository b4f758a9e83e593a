// Moves the fire. Everything that it's about to do waits in a queue, in order of time, so there's
// no time step, and the fire is the same however the console divides up the time.

import ./embers { Ember, holding_time, loft }
import ./fuel { traits }
import ./grid { Cell }
import ./ground {
  Cause, Ground, Ignition, adds_no_start, follows, is_all_later, is_clear_of_breaks, state_of,
}
import ./terrain { Terrain }
import ./timing { Millis, from_minutes, minute, to_minutes }
import ./tracer { Scene, Tracer }
import ./weather { Air, Spell, is_same_air }

// A fire can only step to eight neighbors. If each step were timed on its own, a fire whose wind
// fell between two of those directions would zigzag along its slow flanks, and reach the town at
// under half its true speed. So a neighbor can also be reached by a line from the cell's *tail*, a
// point that the fire passed up to this many cells back. The whole line is traced, since the land
// or the weather along it may slow it or block it. A longer line gives a truer ellipse, and takes
// longer to work out.
const tail_cells = 8.0

// A tracer on its way to a cell: where it began, where it has got to, and the minute at which it
// will arrive if the weather holds.
data Trip { start: Tracer, latest: Tracer, arrival: F64 }

fn Trip.new(start: Tracer) -> Trip { Trip { start, latest: start, arrival: F64.infinity() } }

// Brings a trip up to the present, or returns none if something is in its way.
fn Trip.updated(self, scene: Scene, goal: Cell, now: Millis) -> Trip? {
  latest = try scene.follow(@latest, goal, to_minutes(now))
  end = try scene.follow(latest, goal, F64.infinity())
  Trip { start: @start, latest, arrival: end.minute }
}

// Returns the tail of the cell that a trip has reached. On a narrow fire's shoulder, the cells
// nearer the head catch first, so tails that were only handed on would all drift to the head's side
// of the true way. A cell that caught beside the tail takes its place, if it gives a quicker line.
fn Trip.tail(self, scene: Scene, goal: Cell, now: Millis) -> Tracer? {
  tail = try scene.follow(@start, goal, to_minutes(now), short_by: tail_cells)
  other = scene.likeliest_start_beside(tail, goal) else return tail
  line = Trip(other).updated(scene, goal, now) else return tail
  if line.arrival + to_minutes(1) < @arrival { other } else { tail }
}

// The front, on its way from a burning cell to a neighbor. It goes both by a step from the middle
// of that cell, and by a line from the cell's tail, and the first to arrive lights the neighbor.
data Run { from: Cell, to: Cell, step: Trip, line: Trip? }

// The line wins a tie, to within the clock's rounding, so that a straight run keeps its tail.
fn Run.winner(self) -> Trip {
  if @line is some(line) and line.arrival < @step.arrival + to_minutes(1) { line } else { @step }
}

type Action = arrive(Run) | release_embers(Cell) | land(Ember) | try_burning_out(Cell)

// `serial` breaks ties, in favor of what was scheduled first. The queue is most of the work in a
// large fire, and the Box makes its items quick to move.
data Pending { due: Millis, serial: Int, action: Box<Action> }

fn is_sooner(a: Pending, b: Pending) -> Bool { (a.due, a.serial) < (b.due, b.serial) }

pub type Fire {
  pub readonly terrain: Terrain,
  // All the weather so far, since a line can begin before the latest change.
  pub readonly spells: List<Spell>,
  seed: u64,
  queue: Heap<Pending> = Heap(),
  // Runs into fuel that's too wet, which go on if it dries before their cells burn out.
  stalled: List<Run> = [],
  // Burning cells that have yet to throw their embers.
  holding_embers: Set<Cell> = Set(),
  next_serial: Int = 0,
}
  claim is_heap(@queue.items(), is_sooner)
  claim @spells.size > 0
  claim every method except [change_weather] { identical(@spells, old @spells) }

// The latest weather that the console has given.
pub spec fn present_air(fire: Fire) -> Air { fire.spells[fire.spells.size - 1].air }

// Whether the fire has done all that was due by a time.
pub spec fn is_done_until(fire: Fire, time: Millis) -> Bool {
  every pending in fire.queue.items() { pending.due > time }
}

// Whether all that's bare on the fire's map is barren in the record, and so never burns.
pub spec fn is_same_land(fire: Fire, ground: Ground) -> Bool {
  fire.terrain.grid == ground.grid
    and fire.terrain.fuels.size == ground.states.size
    and every index, fuel in fire.terrain.fuels {
      if fuel == :bare { ground.states[index] == :barren }
    }
}

// Whether all that's new in the queue is due after a time.
spec fn only_adds_after(before: Fire, after: Fire, time: Millis) -> Bool {
  identical(after.terrain, before.terrain) and every limit: Millis {
    if limit <= time and is_done_until(before, limit) { is_done_until(after, limit) }
  }
}

pub fn Fire.new(take terrain: Terrain, air: Air, seed: u64) -> Fire {
  Fire { terrain, spells: [Spell { air, since: 0.0 }], seed }
}

fn Fire.air(self) -> Air { @spells[@spells.size - 1].air }

fn Fire.scene(self, ground: Ground) -> Scene {
  Scene { terrain: @terrain, ground, spells: @spells }
}

// Makes a scripted start, and returns false if the cell has nothing to burn.
pub fn Fire.start(edit self, edit ground: Ground, cell: Cell, number: Int) -> Bool {
  proved require is_same_land(self, ground)
  claim only_adds_after(old self, self, ground.now) and ground.now == old ground.now
  claim follows(old ground, ground)
  claim result == (state_of(old ground, cell) == :unburned)
  claim if result {
    ground.ignitions
        == old ground.ignitions + [Ignition { cell, at: ground.now, cause: :start(number) }]
      and every other: Cell {
        state_of(ground, other)
          == if other == cell { :burning } else { state_of(old ground, other) }
      }
  } else {
    identical(self, old self) and identical(ground, old ground)
  }

  @light(edit ground, cell, :start(number), none)
}

// Does all that's due up to and including `time`, and moves the ground's clock on to then.
pub fn Fire.advance_to(edit self, edit ground: Ground, time: Millis) {
  proved require time >= ground.now
    and is_done_until(self, ground.now)
    and is_same_land(self, ground)
  claim follows(old ground, ground) and identical(@terrain, old @terrain)
  claim ground.now == time and is_done_until(self, time)
  claim is_all_later(old ground, ground)
  claim adds_no_start(old ground, ground)

  while @queue.peek() is some(next) and next.due <= time {
    invariant follows(old ground, ground) and identical(@terrain, old @terrain)
    invariant ground.now <= time and is_done_until(self, old ground.now)
    invariant is_done_until(self, ground.now - 1)

    // The prover can find this one, but only by a long search.
    invariant adds_no_start(old ground, ground)

    Pending { due, action, .. } = @queue.pop(is_sooner) else panic("the queue had an item")

    // It was the soonest, so the clock passes nothing by.
    prove is_done_until(self, due - 1)
    ground.wait_until(due)
    match action {
      :arrive(run) => @arrive(edit ground, run)
      :release_embers(cell) => @release_embers(cell, due)
      :land(ember) => @land(edit ground, ember)
      :try_burning_out(cell) => @try_burning_out(edit ground, cell)
    }
  }

  // The first in the queue isn't due yet, so nothing is.
  proof heap_root_is_minimum(@queue.items(), is_sooner)
  ground.wait_until(time)
}

// Each run keeps the ground that it has made, and covers the rest at its new speed. All that's due
// by now has to have been done.
pub fn Fire.change_weather(edit self, ground: Ground, air: Air) {
  claim only_adds_after(old self, self, ground.now)
  claim is_same_air(present_air(self), air)

  // Timing the runs again would reorder ties, and a console may well repeat the weather each frame.
  if air.wind == @air().wind and air.moisture == @air().moisture { return }
  @spells.push(@spells[@spells.size - 1].followed_by(air, to_minutes(ground.now)))

  var runs = replace(edit @stalled, [])
  for pending in @queue.unordered() {
    if pending.action is :arrive(run) { runs.push(run) }
  }

  @queue.retain(pending => pending.action is not :arrive(_), is_sooner)
  for run in runs {
    if ground.state(run.from) == :burning and is_open(ground, run.from, run.to) {
      @set_off(ground, run)
    }
  }
}

fn Fire.schedule(edit self, due: Millis, action: Action) {
  claim only_adds_after(old self, self, due - 1)

  @queue.push(Pending { due, serial: @next_serial, action: Box.of(action) }, is_sooner)
  @next_serial += 1
}

// A new fire has no tail.
fn Fire.light(edit self, edit ground: Ground, cell: Cell, cause: Cause, tail: Tracer?) -> Bool {
  proved require if cause is :neighbor(source) and state_of(ground, source) == :burning {
    is_clear_of_breaks(ground, source, cell)
  }

  proved require is_same_land(self, ground)
  claim only_adds_after(old self, self, ground.now) and ground.now == old ground.now
  claim follows(old ground, ground)
  claim if not result { identical(self, old self) and identical(ground, old ground) }

  if not ground.light(cell, cause) { return false }

  at = ground.now
  step = Trip(Tracer.at(cell, at))
  line = tail.map(start => Trip(start))
  for neighbor in cell.neighbors() {
    if is_open(ground, cell, neighbor) {
      @set_off(ground, Run { from: cell, to: neighbor, step, line })
    }
  }

  if holding_time(@terrain, cell, @air()) is some(wait) {
    _ = @holding_embers.add(cell)
    @schedule(at + wait, :release_embers(cell))
  } else {
    @throw_embers(cell, at)
  }

  @schedule(at + traits(@terrain.fuel(cell)).flame_minutes * minute, :try_burning_out(cell))
  true
}

fn Fire.set_off(edit self, ground: Ground, run: Run) {
  claim only_adds_after(old self, self, ground.now)

  if @terrain.fuel(run.to).dryness(@air().moisture) == 0.0 {
    @stalled.push(run)
    return
  }

  (scene, now) = (@scene(ground), ground.now)
  step = run.step.updated(scene, run.to, now) else return
  updated = Run { ..run, step, line: run.line?.updated(scene, run.to, now) }

  // A line can get there before any neighbor is alight, and then the cell has to wait for one.
  @schedule(max(from_minutes(updated.winner().arrival), now + 1), :arrive(updated))
}

fn Fire.arrive(edit self, edit ground: Ground, run: Run) {
  proved require is_same_land(self, ground)
  claim only_adds_after(old self, self, ground.now) and ground.now == old ground.now
  claim follows(old ground, ground)

  if not is_open(ground, run.from, run.to) { return }
  tail = run.winner().tail(@scene(ground), run.to, ground.now)
  _ = @light(edit ground, run.to, :neighbor(run.from), tail)
}

fn Fire.throw_embers(edit self, cell: Cell, now: Millis) {
  claim only_adds_after(old self, self, now)

  for ember in loft(@terrain, cell, @air(), @seed) { @schedule(now + ember.delay, :land(ember)) }
}

// Throws any embers that a cell still holds, unless it has become too wet to burn.
fn Fire.release_embers(edit self, cell: Cell, now: Millis) {
  claim only_adds_after(old self, self, now)

  was_holding = @holding_embers.swap_remove(cell)
  if was_holding and @terrain.fuel(cell).dryness(@air().moisture) > 0.0 { @throw_embers(cell, now) }
}

fn Fire.land(edit self, edit ground: Ground, ember: Ember) {
  proved require is_same_land(self, ground)
  claim only_adds_after(old self, self, ground.now) and ground.now == old ground.now
  claim follows(old ground, ground)

  if not ember.catches(@terrain.fuel(ember.to), @air()) { return }
  _ = @light(edit ground, ember.to, :ember(ember.from), none)
}

// Returns whether a neighbor has fuel, and a way to it. A fire can't slip between two cells with no
// fuel that meet at a corner, or it would cross every creek and firebreak that runs diagonally.
fn is_open(ground: Ground, from: Cell, to: Cell) -> Bool {
  if ground.state(to) != :unburned { return false }
  from.corners_with(to).any(corner => ground.state(corner) is :unburned | :burning)
}

// A cell goes out within this time of having nowhere left to spread.
const longest_smolder = 10 * minute

// A cell stays alight for as long as the front is still creeping out of it.
fn Fire.try_burning_out(edit self, edit ground: Ground, cell: Cell) {
  claim only_adds_after(old self, self, ground.now) and ground.now == old ground.now
  claim follows(old ground, ground)

  is_spreading = cell.neighbors().any(neighbor => {
    is_open(ground, cell, neighbor) and @terrain.fuel(neighbor).dryness(@air().moisture) > 0.0
  })

  if not is_spreading {
    @release_embers(cell, ground.now)
    ground.burn_out(cell)
    return
  }

  // The wait grows with the fire's age, so that a slow one doesn't fill the time with these checks.
  ignition = ground.ignition_of(cell) else panic("only a burning cell is checked")
  wait = ((ground.now - ignition.at) / 4).clamp(minute, longest_smolder)
  @schedule(ground.now + wait, :try_burning_out(cell))
}
