// Follows one point of the fire over the land and through the weather. It only ever moves as a
// fresh fire would there and then, so a time that it gives is one that the fire could really make.

import vectors { Vec2 }
import ../grid { Cell }
import ../ground { Ground }
import ../spread { Spread, best_heading }
import ../terrain { Terrain }
import ../timing { Millis, to_minutes }
import ../weather { Air }
import ./damp { has_moisture_changed_since, was_put_out_between }
import ./spells { Spell, mean_wind }

// Where the point is, in cells, and when, in minutes since the exercise began.
pub data Tracer { place: Vec2<F64>, minute: F64 }

pub fn Tracer.at(cell: Cell, time: Millis) -> Tracer {
  Tracer { place: cell.center(), minute: to_minutes(time) }
}

// All that decides how a tracer moves.
pub data Scene {
  terrain: read Terrain,
  ground: read Ground,
  // All the weather so far, oldest first.
  spells: [Spell],
}

// Two places that are this many cells apart differ only by rounding.
const hair = 1e-9

// Moves a tracer toward a cell until it's there, or `short_by` cells from it, or the minute is
// `until`. Returns none if it meets ground with nothing to burn, or passes where the fire was put
// out. It waits at fuel that's too wet, so if it has forever, its minute may be infinite.
pub fn Scene.follow(self, start: Tracer, goal: Cell, until: F64, short_by: F64 = 0.0) -> Tracer? {
  if start.minute >= until { return start }

  first = @spells.partition_point(spell => spell.since <= start.minute) - 1
  spells = @spells[first..@spells.partition_point(spell => spell.since < until)]
  usual_wind = if spells.size > 1 { mean_wind(spells, start.minute, until) } else { Vec2.zero() }
  may_have_dried = has_moisture_changed_since(@spells, start.minute)

  var tracer = start
  for index, Spell { air, .. } in spells {
    is_last = index == spells.size - 1
    end = if is_last { until } else { spells[index + 1].since }
    while tracer.minute < end {
      way = goal.center() - tracer.place
      cells_left = extent(way)
      if cells_left < short_by + hair { return tracer }

      here = Cell.nearest(tracer.place)
      if not @has_fuel(here, tracer.minute) { return none }

      // It leans with each wind that won't last, and aims straight for the goal at the end.
      heading = if is_last or cells_left < 1.0 + hair {
        way
      } else {
        best_heading(way, @terrain.slope(here), air.wind, usual_wind)
      }

      step = first_step(way, heading)
      next = Cell.nearest(tracer.place + step)
      if not @can_step(here, next, tracer.minute) { return none }
      minutes = @minutes_to_cross(next, step, air)
      tracer = if tracer.minute + minutes <= end {
        Tracer { place: tracer.place + step, minute: tracer.minute + minutes }
      } else {
        Tracer { place: tracer.place + step.scale((end - tracer.minute) / minutes), minute: end }
      }

      if may_have_dried and was_put_out_between(@ground, here, Cell.nearest(tracer.place)) {
        return none
      }
    }
  }

  tracer
}

// Returns how many rows or columns a way crosses, whichever is more.
fn extent(way: Vec2<F64>) -> F64 { max(way.x.abs(), way.y.abs()) }

// Returns the step along `heading` that ends in the middle of the next row or column, given the way
// to the middle of some cell. A step goes at the pace of the cell where it ends, so a tracer that's
// stopped and started has to aim for the same place again, or it could skip a slow cell.
fn first_step(way: Vec2<F64>, heading: Vec2<F64>) -> Vec2<F64> {
  axis = heading.dominant_axis()
  ahead = if heading.component(axis) > 0.0 { way.component(axis) } else { -way.component(axis) }
  whole_steps_after = (ahead - 1.0 - hair).ceil()
  heading.scale((ahead - whole_steps_after) / extent(heading))
}

fn Scene.minutes_to_cross(self, cell: Cell, step: Vec2<F64>, air: Air) -> F64 {
  spread = Spread.of(@terrain.fuel(cell), @terrain.slope(cell), air) else return F64.infinity()
  spread.minutes_to(step.scale(@terrain.cell_size))
}

// Like the front, a tracer can't slip between two cells with no fuel that meet at a corner.
fn Scene.can_step(self, from: Cell, to: Cell, minute: F64) -> Bool {
  @has_fuel(to, minute) and from.corners_with(to).any(corner => @has_fuel(corner, minute))
}

// A tracer may be retracing the past, when a cell that has since burned out still had fuel.
fn Scene.has_fuel(self, cell: Cell, minute: F64) -> Bool {
  match @ground.state(cell) {
    :unburned | :burning => true
    :burned => minute <= to_minutes(@ground.went_out_at[@ground.grid.index(cell)])
    :barren | :cleared => false
  }
}
