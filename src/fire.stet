// Moves the fire. Everything that it's about to do waits in a queue, in order of time, so there's
// no time step, and the fire is the same however the console divides up the time.
// front/run.stet explains how long the front takes from one cell to the next.

import ./embers { Ember, loft }
import ./front/run { Run }
import ./front/spells { Spell }
import ./front/tracer { Scene, Tracer }
import ./fuel { traits }
import ./grid { Cell }
import ./ground {
  Cause, Ground, Ignition, adds_no_start, follows, is_all_later, is_clear_of_breaks, state_of,
}
import ./held_embers { HeldEmbers }
import ./terrain { Terrain }
import ./timing { Millis, minute, to_minutes }
import ./weather { Air, is_same_air }

type Action = arrive(Run) | release_embers(Cell) | land(Ember) | try_burning_out(Cell)

// `serial` breaks ties, in favor of what was scheduled first. The queue is most of the work in a
// large fire, and the Box makes its items quick to move.
data Pending { due: Millis, serial: Int, action: Box<Action> }

fn is_sooner(a: Pending, b: Pending) -> Bool { (a.due, a.serial) < (b.due, b.serial) }

pub type Fire {
  pub readonly terrain: Terrain,
  // All the weather so far, since a line can begin before the latest change.
  pub readonly spells: List<Spell>,
  seed: u64,
  queue: Heap<Pending> = Heap(),
  // Runs into fuel that's too wet, which go on if it dries before their cells burn out.
  stalled: List<Run> = [],
  held_embers: HeldEmbers = HeldEmbers(),
  next_serial: Int = 0,
}
  claim is_heap(@queue.items(), is_sooner)
  claim @spells.size > 0
  claim every method except [change_weather] { identical(@spells, old @spells) }

// The latest weather that the console has given.
pub spec fn present_air(fire: Fire) -> Air { fire.spells[fire.spells.size - 1].air }

// Whether the fire has done all that was due by a time.
pub spec fn is_done_until(fire: Fire, time: Millis) -> Bool {
  every pending in fire.queue.items() { pending.due > time }
}

// Whether all that's bare on the fire's map is barren in the record, and so never burns.
pub spec fn is_same_land(fire: Fire, ground: Ground) -> Bool {
  fire.terrain.grid == ground.grid
    and fire.terrain.fuels.size == ground.states.size
    and every index, fuel in fire.terrain.fuels {
      if fuel == :bare { ground.states[index] == :barren }
    }
}

// Whether all that's new in the queue is due after a time.
spec fn only_adds_after(before: Fire, after: Fire, time: Millis) -> Bool {
  identical(after.terrain, before.terrain) and every limit: Millis {
    if limit <= time and is_done_until(before, limit) { is_done_until(after, limit) }
  }
}

pub fn Fire.new(take terrain: Terrain, air: Air, seed: u64) -> Fire {
  Fire { terrain, spells: [Spell { air, since: 0.0 }], seed }
}

fn Fire.air(self) -> Air { @spells[@spells.size - 1].air }

fn Fire.scene(self, ground: Ground) -> Scene {
  Scene { terrain: @terrain, ground, spells: @spells }
}

// Makes a scripted start, and returns false if the cell has nothing to burn.
pub fn Fire.start(edit self, edit ground: Ground, cell: Cell, number: Int) -> Bool {
  proved require is_same_land(self, ground)
  claim only_adds_after(old self, self, ground.now) and ground.now == old ground.now
  claim follows(old ground, ground)
  claim result == (state_of(old ground, cell) == :unburned)
  claim if result {
    ground.ignitions
        == old ground.ignitions + [Ignition { cell, at: ground.now, cause: :start(number) }]
      and every other: Cell {
        state_of(ground, other)
          == if other == cell { :burning } else { state_of(old ground, other) }
      }
  } else {
    identical(self, old self) and identical(ground, old ground)
  }

  @light(edit ground, cell, :start(number), none)
}

// Does all that's due up to and including `time`, and moves the ground's clock on to then.
pub fn Fire.advance_to(edit self, edit ground: Ground, time: Millis) {
  proved require time >= ground.now
    and is_done_until(self, ground.now)
    and is_same_land(self, ground)
  claim follows(old ground, ground) and identical(@terrain, old @terrain)
  claim ground.now == time and is_done_until(self, time)
  claim is_all_later(old ground, ground)
  claim adds_no_start(old ground, ground)

  while @queue.peek() is some(next) and next.due <= time {
    invariant follows(old ground, ground) and identical(@terrain, old @terrain)
    invariant ground.now <= time and is_done_until(self, old ground.now)
    invariant is_done_until(self, ground.now - 1)

    // The prover can find this one, but only by a long search.
    invariant adds_no_start(old ground, ground)

    Pending { due, action, .. } = @queue.pop(is_sooner) else panic("the queue had an item")

    // It was the soonest, so the clock passes nothing by.
    prove is_done_until(self, due - 1)
    ground.wait_until(due)
    match action {
      :arrive(run) => @arrive(edit ground, run)
      :release_embers(cell) => @release_embers(cell, due)
      :land(ember) => @land(edit ground, ember)
      :try_burning_out(cell) => @try_burning_out(edit ground, cell)
    }
  }

  // The first in the queue isn't due yet, so nothing is.
  proof heap_root_is_minimum(@queue.items(), is_sooner)
  ground.wait_until(time)
}

// Each run keeps the ground that it has made, and covers the rest at its new speed. All that's due
// by now has to have been done.
pub fn Fire.change_weather(edit self, ground: Ground, air: Air) {
  claim only_adds_after(old self, self, ground.now)
  claim is_same_air(present_air(self), air)

  // Timing the runs again would reorder ties, and a console may well repeat the weather each frame.
  if air.wind == @air().wind and air.moisture == @air().moisture { return }
  @spells.push(@spells[@spells.size - 1].followed_by(air, to_minutes(ground.now)))

  var runs = replace(edit @stalled, [])
  for pending in @queue.unordered() {
    if pending.action is :arrive(run) { runs.push(run) }
  }

  @queue.retain(pending => pending.action is not :arrive(_), is_sooner)
  for run in runs {
    if ground.state(run.from) == :burning and can_spread(ground, run.from, run.to) {
      @set_off(ground, run)
    }
  }
}

fn Fire.schedule(edit self, due: Millis, action: Action) {
  claim only_adds_after(old self, self, due - 1)

  @queue.push(Pending { due, serial: @next_serial, action: Box.of(action) }, is_sooner)
  @next_serial += 1
}

fn Fire.light(edit self, edit ground: Ground, cell: Cell, cause: Cause, tail: Tracer?) -> Bool {
  proved require if cause is :neighbor(source) and state_of(ground, source) == :burning {
    is_clear_of_breaks(ground, source, cell)
  }

  proved require is_same_land(self, ground)
  claim only_adds_after(old self, self, ground.now) and ground.now == old ground.now
  claim follows(old ground, ground)
  claim if not result { identical(self, old self) and identical(ground, old ground) }

  if not ground.light(cell, cause) { return false }

  at = ground.now
  for neighbor in cell.neighbors() {
    if can_spread(ground, cell, neighbor) { @set_off(ground, Run(cell, neighbor, tail, at)) }
  }

  if @held_embers.hold(@terrain, cell, @air()) is some(wait) {
    @schedule(at + wait, :release_embers(cell))
  } else {
    @throw_embers(cell, at)
  }

  @schedule(at + traits(@terrain.fuel(cell)).flame_minutes * minute, :try_burning_out(cell))
  true
}

fn Fire.set_off(edit self, ground: Ground, run: Run) {
  claim only_adds_after(old self, self, ground.now)

  if @terrain.fuel(run.to).dryness(@air().moisture) == 0.0 {
    @stalled.push(run)
    return
  }

  updated = run.updated(@scene(ground), ground.now) else return

  // A line can get there before any neighbor is alight, and then the cell has to wait for one.
  @schedule(max(updated.arrival(), ground.now + 1), :arrive(updated))
}

fn Fire.arrive(edit self, edit ground: Ground, run: Run) {
  proved require is_same_land(self, ground)
  claim only_adds_after(old self, self, ground.now) and ground.now == old ground.now
  claim follows(old ground, ground)

  if not can_spread(ground, run.from, run.to) { return }
  tail = run.next_tail(@scene(ground), ground.now)
  _ = @light(edit ground, run.to, :neighbor(run.from), tail)
}

fn Fire.throw_embers(edit self, cell: Cell, now: Millis) {
  claim only_adds_after(old self, self, now)

  for ember in loft(@terrain, cell, @air(), @seed) { @schedule(now + ember.delay, :land(ember)) }
}

fn Fire.release_embers(edit self, cell: Cell, now: Millis) {
  claim only_adds_after(old self, self, now)

  if @held_embers.release(@terrain, cell, @air()) { @throw_embers(cell, now) }
}

fn Fire.land(edit self, edit ground: Ground, ember: Ember) {
  proved require is_same_land(self, ground)
  claim only_adds_after(old self, self, ground.now) and ground.now == old ground.now
  claim follows(old ground, ground)

  if not ember.catches(@terrain.fuel(ember.to), @air()) { return }
  _ = @light(edit ground, ember.to, :ember(ember.from), none)
}

// Returns whether a neighbor has fuel, and a way to it. A fire can't slip between two cells with no
// fuel that meet at a corner, or it would cross every creek and firebreak that runs diagonally.
fn can_spread(ground: Ground, from: Cell, to: Cell) -> Bool {
  if ground.state(to) != :unburned { return false }
  from.corners_with(to).any(corner => ground.state(corner) is :unburned | :burning)
}

// A cell goes out within this time of having nowhere left to spread.
const longest_smolder = 10 * minute

// A cell stays alight for as long as the front is still creeping out of it.
fn Fire.try_burning_out(edit self, edit ground: Ground, cell: Cell) {
  claim only_adds_after(old self, self, ground.now) and ground.now == old ground.now
  claim follows(old ground, ground)

  is_spreading = cell.neighbors().any(neighbor => {
    can_spread(ground, cell, neighbor) and @terrain.fuel(neighbor).dryness(@air().moisture) > 0.0
  })

  if not is_spreading {
    @release_embers(cell, ground.now)
    ground.burn_out(cell)
    return
  }

  // The wait grows with the fire's age, so that a slow one doesn't fill the time with these checks.
  ignition = ground.ignition_of(cell) else panic("only a burning cell is checked")
  wait = ((ground.now - ignition.at) / 4).clamp(minute, longest_smolder)
  @schedule(ground.now + wait, :try_burning_out(cell))
}
