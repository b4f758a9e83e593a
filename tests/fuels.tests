// What each fuel does in an exercise, by the tests' own figures.

import random { Rng }
import /src/fuel { Fuel }
import /src/timing { end_of_time, from_minutes, minute, to_minutes }
import /src/weather { Weather }
import ./figures { calm_speed, dryness, too_wet }
import ./maps { Plot, calm, cell, cell_size, drawn, lit_time, meadow, picture }

test "each fuel has its own speed, which falls evenly to nothing as it gets wetter" {
  plot = drawn([each("..", "tt", "bb", "cc")])
  fuel = plot.fuels[0]
  for moisture in 0..=30 {
    var exercise = plot.lit_at(cell(0, 0), Weather { ..calm, moisture })
    exercise.advance_to(end_of_time)
    if moisture >= too_wet(fuel) {
      expect picture(exercise, 2) == "x."
      continue
    }

    minutes = cell_size / (calm_speed(fuel) * dryness(fuel, moisture))
    expect lit_time(exercise, cell(1, 0)) is some(at)
      and (F64(at) - minutes * F64(minute)).abs() < 1.0
  }
}

test "each fuel burns for its own time, when it has nowhere to spread" {
  (row, minutes) = each((".", 1), ("t", 2), ("b", 5), ("c", 10))
  var exercise = drawn([row]).lit_at(cell(0, 0))
  exercise.advance_to(minutes * minute - 1)
  expect picture(exercise, 1) == "*"
  exercise.advance_to(minutes * minute)
  expect picture(exercise, 1) == "x"
}

// `drive` is the wind and the slope together, in km/h along the way that the fire is going.
fn minutes_to_cross(fuel: Fuel, moisture: Int, drive: F64) -> F64 {
  head = calm_speed(fuel) * dryness(fuel, moisture) * (1.0 + 0.2 * drive.abs().pow(1.5))
  eccentricity = (1.0 - (1.0 + 0.075 * drive.abs()).powi(-2)).sqrt()
  cell_size / if drive >= 0.0 { head } else { head * (1.0 - eccentricity) / (1.0 + eccentricity) }
}

const length = 20

// Returns one row or one column, of every fuel and with steep slopes both ways.
fn any_strip(edit rng: Rng) -> Plot {
  var plot = if rng.below(2) == 0 { meadow(length, 1) } else { meadow(1, length) }
  for edit fuel in plot.fuels { fuel = Fuel.all[rng.between(1, 4)] }
  for edit meters in plot.elevations { meters = F32(rng.below(40)) }
  plot
}

// The wind is behind the fire, and too light for embers.
fn any_breeze(edit rng: Rng, strip: Plot) -> Weather {
  Weather {
    wind_speed: 14.0 * rng.float(),
    wind_from: if strip.rows == 1 { 270.0 } else { 0.0 },
    moisture: rng.below(15),
  }
}

// Returns how long the front takes to reach a cell of a strip from the one before.
fn minutes_into(strip: Plot, at: Int, weather: Weather) -> F64 {
  next = min(at + 1, length - 1)
  slope = F64(strip.elevations[next] - strip.elevations[at - 1]) / (F64(next - at + 1) * cell_size)
  drive = weather.wind_speed + 25.0 * slope.clamp(-1.0, 1.0)
  minutes_to_cross(strip.fuels[at], weather.moisture, drive)
}

test "along a rough strip, each cell is crossed at the pace of its own fuel and slope" (seed: u64) {
  var rng = random.new(seed)
  strip = any_strip(edit rng)
  weather = any_breeze(edit rng, strip)
  var exercise = strip.lit_at(cell(0, 0), weather), minutes = 0.0
  exercise.advance_to(end_of_time)
  for at in 1..length {
    minutes += minutes_into(strip, at, weather)
    expect (F64(exercise.ignitions()[at].at) - minutes * F64(minute)).abs() <= F64(at)
  }
}

test "however the weather changes, each cell of a strip is crossed at the pace of the moment" (
  seed: u64,
) {
  var rng = random.new(seed)
  strip = any_strip(edit rng)
  var weather = any_breeze(edit rng, strip), exercise = strip.lit_at(cell(0, 0), weather)
  longest_spell = 30.0.pow(rng.float())  // In minutes.

  // How much of the way the front has made from the last cell that caught to the next.
  var share = 0.0
  loop {
    var (since, goal) = (exercise.time(), exercise.ignitions().size)
    exercise.advance_to(since + from_minutes(longest_spell * rng.float()))
    for lit in exercise.ignitions()[goal..] {
      share += to_minutes(lit.at - since) / minutes_into(strip, goal, weather)
      expect (share - 1.0).abs() < 0.01
      (share, since, goal) = (0.0, lit.at, goal + 1)
    }

    if goal == length { break }
    share += to_minutes(exercise.time() - since) / minutes_into(strip, goal, weather)
    expect share < 1.01
    weather = any_breeze(edit rng, strip)
    exercise.set_weather(weather)
  }
}
