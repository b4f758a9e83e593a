// How fast a fire spreads in each direction. From a point it grows as an ellipse, with that point
// at its rear focus. Wind and slope add up as vectors, to give the ellipse's heading and length.

import vectors { Vec2 }
import ./fuel { Fuel, traits }
import ./weather { Air }

// A slope of 45 degrees drives a fire like a wind of this many km/h, and a steeper one no harder.
const steepest_slope_wind = 25.0

// The ellipse is never more than this many times as long as it's wide.
const max_elongation = 4.0

pub type Spread {
  // Meters a minute, at the head of the fire.
  head_speed: F64,
  // Points where the head goes. Its length is the ellipse's eccentricity.
  lean: Vec2<F64>,
}

// Returns none if the fuel won't carry a fire. `slope` points uphill, and is the rise over the run.
pub fn Spread.of(fuel: Fuel, slope: Vec2<F64>, air: Air) -> Spread? {
  dryness = fuel.dryness(air.moisture)
  if dryness == 0.0 { return none }

  drive = air.wind + slope.scale(steepest_slope_wind / max(slope.length(), 1.0))
  force = drive.length()
  elongation = min(1.0 + 0.075 * force, max_elongation)
  eccentricity = (1.0 - 1.0 / (elongation * elongation)).sqrt()
  Spread {
    head_speed: traits(fuel).calm_speed * dryness * (1.0 + 0.2 * force * force.sqrt()),
    lean: drive.normalize_or_zero().scale(eccentricity),
  }
}

// Returns how long the fire takes to reach a place that's `offset` meters from where it began.
fn Spread.minutes_to(self, offset: Vec2<F64>) -> F64 {
  (offset.length() - offset.dot(@lean)) / (@head_speed * (1.0 - @lean.length()))
}

// A fire can only step to eight neighbors. If each step were timed on its own, a fire whose wind
// fell between two of those directions would zigzag along its slow flanks, and reach the town at
// under half its true speed. So a step is timed as the end of a straight line from some cells back,
// and a *trail* is that line so far. A longer one gives a truer ellipse on even ground, but is
// slower to forget its old heading after a wind shift or the end of a firebreak.
const trail_cells = 12.0

// Nor is a step ever much faster than the head, or a fire would cut the corner when it turned. This
// is the cosine of 22.5 degrees, which allows for the extra length of the worst zigzag.
const zigzag_allowance = 0.924

// Returns how long the fire takes to go one step further. `trail` and `step` are in cells.
pub fn Spread.minutes_to_step(self, trail: Vec2<F64>, step: Vec2<F64>, cell_size: F64) -> F64 {
  at_full_speed = zigzag_allowance * step.length() / @head_speed
  cell_size * max(@minutes_to(trail + step) - @minutes_to(trail), at_full_speed)
}

pub fn extend_trail(trail: Vec2<F64>, step: Vec2<F64>) -> Vec2<F64> {
  whole = trail + step
  whole.scale(trail_cells / max(whole.length(), trail_cells))
}
