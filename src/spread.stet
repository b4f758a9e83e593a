// How fast a fire spreads in each direction. From a point it grows as an ellipse, with that point
// at its rear focus. Wind and slope add up as vectors, to give the ellipse's heading and length.

import vectors { Vec2 }
import ./fuel { Fuel, traits }
import ./weather { Air }

// A slope of 45 degrees drives a fire like a wind of this many km/h, and a steeper one no harder.
const steepest_slope_wind = 25.0

// The ellipse is never more than this many times as long as it's wide.
const max_elongation = 4.0

pub type Spread {
  // Meters a minute, at right angles to the head.
  side_speed: F64,
  // Points where the head goes. Its length is the ellipse's eccentricity.
  lean: Vec2<F64>,
}

// Returns none if the fuel won't carry a fire. `slope` points uphill, and is the rise over the run.
pub fn Spread.of(fuel: Fuel, slope: Vec2<F64>, air: Air) -> Spread? {
  dryness = fuel.dryness(air.moisture)
  if dryness == 0.0 { return none }

  drive = drive_of(air.wind, slope)
  force = drive.length()
  head_speed = traits(fuel).calm_speed * dryness * (1.0 + 0.2 * force * force.sqrt())
  Spread { side_speed: head_speed * (1.0 - eccentricity(force)), lean: lean_of(drive) }
}

fn drive_of(wind: Vec2<F64>, slope: Vec2<F64>) -> Vec2<F64> {
  capped = if slope.length_squared() > 1.0 { slope.normalize_or_zero() } else { slope }
  wind + capped.scale(steepest_slope_wind)
}

fn eccentricity(force: F64) -> F64 {
  elongation = min(1.0 + 0.075 * force, max_elongation)
  (1.0 - 1.0 / (elongation * elongation)).sqrt()
}

fn lean_of(drive: Vec2<F64>) -> Vec2<F64> {
  drive.normalize_or_zero().scale(eccentricity(drive.length()))
}

// Returns how long the fire takes to reach a place that's `offset` meters from where it began.
pub fn Spread.minutes_to(self, offset: Vec2<F64>) -> F64 {
  (offset.length() - offset.dot(@lean)) / @side_speed
}

// In meters a minute.
pub fn Spread.head_speed(self) -> F64 { @side_speed / (1.0 - @lean.length()) }

// In a wind that swings, a fire's quickest path isn't straight: it leans with each gust. This
// returns the direction that gains the most ground along `way` in `wind`, for a front that has been
// shaped by `usual_wind`. If the two winds are the same, that's the direction of `way` itself.
pub fn best_heading(
  way: Vec2<F64>,
  slope: Vec2<F64>,
  wind: Vec2<F64>,
  usual_wind: Vec2<F64>,
) -> Vec2<F64> {
  // The result points to where this wind's ellipse faces the same way as the front.
  facing = way.normalize_or_zero() - lean_of(drive_of(usual_wind, slope))
  lean = lean_of(drive_of(wind, slope))
  from_center = facing.scale(1.0 - lean.length_squared()) + lean.scale(lean.dot(facing))
  lean + from_center.scale(1.0 / from_center.dot(facing).sqrt())
}
