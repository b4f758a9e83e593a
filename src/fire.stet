// Moves the fire. Everything that it's about to do waits in a queue, in order of time, so there's
// no time step, and the fire is the same however the console divides up the time.

import vectors { Vec2 }
import ./embers { Ember, loft }
import ./fuel { traits }
import ./grid { Cell }
import ./ground { Ground, Ignition, follows }
import ./spread { Spread, extend_trail }
import ./terrain { Terrain }
import ./timing { Millis, from_minutes, minute }
import ./weather { Air }

// The front, on its way from a burning cell to a neighbor.
data Run {
  from: Cell,
  to: Cell,
  trail: Vec2<F64>,
  // When it last changed speed, and the share of the way that it had left then.
  since: Millis,
  left: F64 = 1.0,
}

type Action = arrive(Run) | land(Ember) | try_burning_out(Cell)

// `serial` breaks ties, in favor of what was scheduled first.
data Pending { due: Millis, serial: Int, action: Action }

fn is_sooner(a: Pending, b: Pending) -> Bool { (a.due, a.serial) < (b.due, b.serial) }

pub type Fire {
  pub readonly terrain: Terrain,
  air: Air,
  seed: u64,
  queue: Heap<Pending> = Heap(),
  // Runs into fuel that's too wet, which go on if it dries before their cells burn out.
  stalled: List<Run> = [],
  next_serial: Int = 0,
}

pub fn Fire.new(take terrain: Terrain, air: Air, seed: u64) -> Fire { Fire { terrain, air, seed } }

// Makes a scripted start, and returns false if the cell has nothing to burn.
pub fn Fire.start(edit self, edit ground: Ground, cell: Cell, number: Int, now: Millis) -> Bool {
  claim follows(old ground, ground)
  claim if not result { identical(self, old self) and identical(ground, old ground) }

  @light(edit ground, Ignition { cell, at: now, cause: :start(number) }, Vec2.zero())
}

// Does all that's due up to and including `time`.
pub fn Fire.advance_to(edit self, edit ground: Ground, time: Millis) {
  claim follows(old ground, ground)

  while @queue.peek() is some(next) and next.due <= time {
    Pending { due, action, .. } = @queue.pop(is_sooner) else panic("the queue had an item")
    match action {
      :arrive(run) => @arrive(edit ground, run, due)
      :land(ember) => @land(edit ground, ember, due)
      :try_burning_out(cell) => @try_burning_out(edit ground, cell, due)
    }
  }
}

// Each run keeps the ground that it has made, and covers the rest at its new speed. All that's due
// by `now` has to have been done.
pub fn Fire.change_weather(edit self, ground: Ground, air: Air, now: Millis) {
  // Timing the runs again would reorder ties, and a console may well repeat the weather each frame.
  if air.wind == @air.wind and air.moisture == @air.moisture { return }
  @air = air

  var runs = replace(edit @stalled, [])
  for pending in @queue.unordered() {
    :arrive(run) = pending.action else continue
    runs.push(Run { ..run, left: run.left * F64(pending.due - now) / F64(pending.due - run.since) })
  }

  @queue.retain(pending => pending.action is not :arrive(_), is_sooner)
  for run in runs {
    if ground.state(run.from) == :burning and is_open(ground, run.from, run.to) {
      @set_off(Run { ..run, since: now })
    }
  }
}

fn Fire.schedule(edit self, due: Millis, action: Action) {
  @queue.push(Pending { due, serial: @next_serial, action }, is_sooner)
  @next_serial += 1
}

fn Fire.light(edit self, edit ground: Ground, ignition: Ignition, trail: Vec2<F64>) -> Bool {
  claim follows(old ground, ground)
  claim if not result { identical(self, old self) and identical(ground, old ground) }

  if not ground.light(ignition) { return false }

  Ignition { cell, at, .. } = ignition
  for neighbor in cell.neighbors() {
    if is_open(ground, cell, neighbor) {
      @set_off(Run { from: cell, to: neighbor, trail, since: at })
    }
  }

  for ember in loft(@terrain, cell, @air, @seed) { @schedule(at + ember.delay, :land(ember)) }
  @schedule(at + traits(@terrain.fuel(cell)).flame_minutes * minute, :try_burning_out(cell))
  true
}

fn Fire.set_off(edit self, run: Run) {
  spread = Spread.of(@terrain.fuel(run.to), @terrain.slope(run.to), @air) else {
    @stalled.push(run)
    return
  }

  minutes = spread.minutes_to_step(run.trail, run.from.offset_to(run.to), @terrain.cell_size)
  @schedule(run.since + from_minutes(run.left * minutes), :arrive(run))
}

fn Fire.arrive(edit self, edit ground: Ground, run: Run, now: Millis) {
  claim follows(old ground, ground)

  if not is_open(ground, run.from, run.to) { return }
  trail = extend_trail(run.trail, run.from.offset_to(run.to))
  _ = @light(edit ground, Ignition { cell: run.to, at: now, cause: :neighbor(run.from) }, trail)
}

fn Fire.land(edit self, edit ground: Ground, ember: Ember, now: Millis) {
  claim follows(old ground, ground)

  if not ember.catches(@terrain.fuel(ember.to), @air) { return }
  _ = @light(
    edit ground,
    Ignition { cell: ember.to, at: now, cause: :ember(ember.from) },
    Vec2.zero(),
  )
}

// Returns whether a neighbor has fuel, and a way to it. A fire can't slip between two cells with no
// fuel that meet at a corner, or it would cross every creek and firebreak that runs diagonally.
fn is_open(ground: Ground, from: Cell, to: Cell) -> Bool {
  if ground.state(to) != :unburned { return false }
  corners = [Cell { x: from.x, y: to.y }, Cell { x: to.x, y: from.y }]
  corners.any(corner => ground.state(corner) is :unburned | :burning)
}

// A cell stays alight for as long as the front is still creeping out of it.
fn Fire.try_burning_out(edit self, edit ground: Ground, cell: Cell, now: Millis) {
  claim follows(old ground, ground)

  is_spreading = cell.neighbors().any(neighbor => {
    is_open(ground, cell, neighbor) and @terrain.fuel(neighbor).dryness(@air.moisture) > 0.0
  })

  if not is_spreading {
    ground.burn_out(cell)
    return
  }

  // The wait grows with the fire's age, so that a slow one doesn't fill the time with these checks.
  ignition = ground.ignition_of(cell) else panic("only a burning cell is checked")
  @schedule(now + max(minute, (now - ignition.at) / 4), :try_burning_out(cell))
}
