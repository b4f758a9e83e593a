// What each fuel does in an exercise. The figures are written out here, and not read from the
// library's table, so that a slip in that table shows.

import random
import /src/fuel { Fuel }
import /src/timing { end_of_time, minute }
import /src/weather { Weather }
import ./maps { calm, cell, cell_size, drawn, lit_time, meadow, picture }

// Returns its meters a minute in a dry calm, and the moisture that stops it.
table figures_of(fuel: Fuel) -> (F64, Int) {
  :bare        => (0.0, 0)
  :short_grass => (2.0, 15)
  :tall_grass  => (2.4, 25)
  :brush       => (0.6, 20)
  :chaparral   => (1.4, 20)
}

test "each fuel has its own speed, which falls evenly to nothing as it gets wetter" {
  plot = drawn([each("..", "tt", "bb", "cc")])
  (meters_a_minute, too_wet) = figures_of(plot.fuels[0])
  for moisture in 0..=30 {
    var exercise = plot.lit_at(cell(0, 0), Weather { ..calm, moisture })
    exercise.advance_to(end_of_time)
    if moisture >= too_wet {
      expect picture(exercise, 2) == "x."
      continue
    }

    minutes = cell_size / (meters_a_minute * (1.0 - F64(moisture) / F64(too_wet)))
    expect lit_time(exercise, cell(1, 0)) is some(at)
      and (F64(at) - minutes * F64(minute)).abs() < 1.0
  }
}

test "each fuel burns for its own time, when it has nowhere to spread" {
  (row, minutes) = each((".", 1), ("t", 2), ("b", 5), ("c", 10))
  var exercise = drawn([row]).lit_at(cell(0, 0))
  exercise.advance_to(minutes * minute - 1)
  expect picture(exercise, 1) == "*"
  exercise.advance_to(minutes * minute)
  expect picture(exercise, 1) == "x"
}

// `drive` is the wind and the slope together, in km/h along the way that the fire is going.
fn minutes_to_cross(fuel: Fuel, moisture: Int, drive: F64) -> F64 {
  (calm_speed, too_wet) = figures_of(fuel)
  head = calm_speed * (1.0 - F64(moisture) / F64(too_wet)) * (1.0 + 0.2 * drive.abs().pow(1.5))
  eccentricity = (1.0 - (1.0 + 0.075 * drive.abs()).powi(-2)).sqrt()
  cell_size / if drive >= 0.0 { head } else { head * (1.0 - eccentricity) / (1.0 + eccentricity) }
}

test "along a rough strip, each cell is crossed at the pace of its own fuel and slope" (seed: u64) {
  var rng = random.new(seed)
  (length, is_east) = (20, rng.below(2) == 0)
  var plot = if is_east { meadow(length, 1) } else { meadow(1, length) }
  for edit fuel in plot.fuels { fuel = Fuel.all[rng.between(1, 4)] }
  for edit meters in plot.elevations { meters = F32(rng.below(40)) }

  // The wind is behind the fire, and too light for embers.
  weather = Weather {
    wind_speed: 14.0 * rng.float(),
    wind_from: if is_east { 270.0 } else { 0.0 },
    moisture: rng.below(15),
  }

  var exercise = plot.lit_at(cell(0, 0), weather), minutes = 0.0
  exercise.advance_to(end_of_time)
  for at in 1..length {
    next = min(at + 1, length - 1)
    slope = F64(plot.elevations[next] - plot.elevations[at - 1]) / (F64(next - at + 1) * cell_size)
    drive = weather.wind_speed + 25.0 * slope.clamp(-1.0, 1.0)
    minutes += minutes_to_cross(plot.fuels[at], weather.moisture, drive)
    expect (F64(exercise.ignitions()[at].at) - minutes * F64(minute)).abs() <= F64(at)
  }
}
