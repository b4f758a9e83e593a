// How the front gets from a burning cell to a neighbor. The fire keeps a `Run` in its queue for
// each such pair, and lights the neighbor when that arrives.
//
// A fire can only step to eight neighbors. If each step were timed on its own, a fire whose wind
// fell between two of those directions would zigzag along its slow flanks, and reach the town at
// under half its true speed. So a run goes two ways at once, and the first to arrive wins:
// - The *step* goes from the middle of the burning cell, from the moment that it caught.
// - The *line* goes straight from that cell's *tail*, which is a point that the fire passed a few
//   cells back, from the moment that it was there. A scripted start or a spot fire has no tail.
//
// A point on the winner's way then becomes the neighbor's tail, so the tails follow the front.
//
// A line begins in the past, and the land or the weather along it may slow it or block it. So all
// of it is traced (tracer.stet) through the weather of the time (spells.stet), with care where the
// moisture has changed since it set out (damp.stet).

import ../grid { Cell }
import ../spread { Spread }
import ../timing { Millis, from_minutes, to_minutes }
import ./damp { at_present_moisture, has_moisture_changed_since, was_put_out_between }
import ./tracer { Scene, Tracer }

// A tail is up to this many cells back. A longer line gives a truer ellipse, and takes longer to
// work out.
const tail_cells = 8.0

pub type Run { pub readonly from: Cell, pub readonly to: Cell, step: Approach, line: Approach? }

// A step or a line: where its tracer began, where it has got to, and the minute at which it will
// arrive if the weather holds.
data Approach { start: Tracer, latest: Tracer, arrival: F64 }

// Begins a run from a cell that has just caught. It has no arrival until it has been updated.
pub fn Run.new(from: Cell, to: Cell, tail: Tracer?, now: Millis) -> Run {
  Run { from, to, step: Approach(Tracer.at(from, now)), line: tail.map(start => Approach(start)) }
}

// Brings a run up to the present, and times the rest of it by the present weather. Returns none if
// its step is blocked. If only its line is, it goes on without that.
pub fn Run.updated(self, scene: Scene, now: Millis) -> Run? {
  step = try @step.updated(scene, @to, now)
  Run { ..self, step, line: @line?.updated(scene, @to, now) }
}

pub fn Run.arrival(self) -> Millis { from_minutes(@winner().arrival) }

// Returns the tail of the cell that a run has reached. On a narrow fire's shoulder, the cells
// nearer the head catch first, so tails that were only handed on would all drift to the head's side
// of the true way. A cell that caught beside the tail takes its place, if it gives a quicker line.
pub fn Run.next_tail(self, scene: Scene, now: Millis) -> Tracer? {
  winner = @winner()
  tail = try scene.follow(winner.start, @to, to_minutes(now), short_by: tail_cells)
  other = likeliest_start_beside(scene, tail, @to) else return tail
  line = Approach(other).updated(scene, @to, now) else return tail
  if line.arrival + to_minutes(1) < winner.arrival { other } else { tail }
}

// The line wins a tie, to within the clock's rounding, so that a straight run keeps its tail.
fn Run.winner(self) -> Approach {
  if @line is some(line) and line.arrival < @step.arrival + to_minutes(1) { line } else { @step }
}

fn Approach.new(start: Tracer) -> Approach {
  Approach { start, latest: start, arrival: F64.infinity() }
}

// Returns none if something is in its way.
fn Approach.updated(self, scene: Scene, goal: Cell, now: Millis) -> Approach? {
  latest = try scene.follow(@latest, goal, to_minutes(now))
  end = try scene.follow(latest, goal, F64.infinity())
  Approach { start: @start, latest, arrival: end.minute }
}

// Returns the cell beside a tail, as it caught, from which a line looks to reach a goal soonest, or
// none if the tail looks better. It's only a guess, from the goal's own fuel, slope and wind.
fn likeliest_start_beside(scene: Scene, tail: Tracer, goal: Cell) -> Tracer? {
  present = scene.spells[scene.spells.size - 1]
  spread = try Spread.of(scene.terrain.fuel(goal), scene.terrain.slope(goal), present.air)

  here = Cell.nearest(tail.place)
  var best: Tracer? = none, soonest = guess_arrival(scene, spread, tail, goal)
  for cell in here.neighbors() {
    start = Tracer.at(cell, scene.ground.ignition_of(cell)?.at else continue)

    // A fire that was put out would look the soonest, though no line can leave it.
    may_have_dried = has_moisture_changed_since(scene.spells, start.minute)
    if may_have_dried and was_put_out_between(scene.ground, cell, here) { continue }
    arrival = guess_arrival(scene, spread, start, goal)
    if arrival < soonest { (best, soonest) = (start, arrival) }
  }

  best
}

fn guess_arrival(scene: Scene, spread: Spread, start: Tracer, goal: Cell) -> F64 {
  minute = at_present_moisture(scene.spells, scene.terrain.fuel(goal), start.minute)
  minute + spread.minutes_to((goal.center() - start.place).scale(scene.terrain.cell_size))
}
