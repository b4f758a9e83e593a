// Changes of wind and moisture that leave the fuel dry enough to burn. Rain is in rain.tests.

import /src/timing { hour, minute }
import /src/weather { Weather }
import /wildfire { Exercise }
import ./maps { calm, cell, drawn, lit_time, meadow, west_wind }

test "the front keeps the ground that it made before the weather changed" {
  var exercise = meadow(2, 1).lit_at(cell(0, 0))
  exercise.advance_to(4 * minute)
  exercise.set_weather(Weather { ..calm, moisture: 12 })  // A third of the speed.
  exercise.advance_to(13 * minute)
  exercise.set_weather(calm)
  exercise.advance_to(hour)

  // It made 4 tenths of the way, then 3 more, and had 3 left.
  expect lit_time(exercise, cell(1, 0)) == 16 * minute
}

test "a wind shift turns a flank into a head" {
  var exercise = meadow(30, 30).lit_at(cell(0, 0), west_wind(20.0))
  exercise.advance_to(15 * minute)
  expect lit_time(exercise, cell(20, 0)) is not none and lit_time(exercise, cell(15, 8)) is none

  exercise.set_weather(Weather { ..west_wind(20.0), wind_from: 0.0 })
  exercise.advance_to(30 * minute)
  expect every x in 5..25 { lit_time(exercise, cell(x, 24)) is not none }
}

// Burns for 40 minutes in a west wind, and then for hours in a wind from elsewhere.
fn after_a_shift(wind_from: F64) -> Exercise {
  var exercise = meadow(100, 60).with_cell_size(30.0).lit_at(cell(20, 30), west_wind(25.0))
  exercise.advance_to(40 * minute)
  exercise.set_weather(Weather { ..west_wind(25.0), wind_from })
  exercise.advance_to(4 * hour)
  exercise
}

test "a flank goes quiet when the wind turns against it" {
  expect lit_time(after_a_shift(45.0), cell(32, 19)) is some(flank) and flank >= 85 * minute
}

test "when the wind reverses, the back becomes the head and the flanks stay slow" {
  exercise = after_a_shift(90.0)
  expect lit_time(exercise, cell(45, 46)) is some(flank) and flank >= 90 * minute
  expect lit_time(exercise, cell(0, 30)) is some(head) and head <= 66 * minute
}

test "a wind that swings from side to side hardly holds the head back" {
  var exercise = meadow(41, 21).lit_at(cell(0, 10), west_wind(25.0))
  for swing in 0..120 {
    exercise.set_weather(Weather { ..west_wind(25.0), wind_from: [250.0, 290.0][swing % 2] })
    exercise.advance_to(exercise.time() + 10_000)
  }

  // It takes 15.4 minutes in a steady wind, and about 16.3 at best in this one.
  expect lit_time(exercise, cell(40, 10)) is some(at) and 16 * minute < at < 18 * minute
}

test "changing the wind every second doesn't make the front drift" {
  var exercise = meadow(11, 1).lit_at(cell(0, 0))
  for second in 1..=7000 {
    exercise.advance_to(second * 1000)
    exercise.set_weather(west_wind(F64(second % 2) * 1e-12))
  }

  expect lit_time(exercise, cell(10, 0)) is some(at) and (at - 100 * minute).abs() < 100
}

test "belts of damp brush hold the front for as long, however often the wind is updated" {
  damp = Weather { ..west_wind(14.0), moisture: 18 }
  var exercise = drawn(["ttttt" + "btttt".repeat(11)]).with_cell_size(30.0).lit_at(cell(0, 0), damp)
  period = each(24 * hour, 5 * minute, 30_000)
  for update in 1..=24 * hour / period {
    exercise.advance_to(update * period)
    exercise.set_weather(Weather { ..damp, wind_speed: 14.0 - F64(update % 2) * 1e-6 })
  }

  // Each of 48 cells of grass takes 3.89 minutes, and each of 11 cells of brush takes 43.6.
  expect lit_time(exercise, cell(59, 0))?.floor_div(minute) == 665
}
