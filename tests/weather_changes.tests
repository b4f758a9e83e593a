import /src/timing { hour, minute, to_minutes }
import /src/weather { Weather }
import /wildfire { Exercise }
import ./ideal { fresh_minutes }
import ./maps { calm, cell, drawn, lit_time, meadow, picture, west_wind }

const rain = Weather { ..calm, moisture: 40 }

test "the front keeps the ground that it made before the weather changed" {
  var exercise = meadow(2, 1).lit_at(cell(0, 0))
  exercise.advance_to(4 * minute)
  exercise.set_weather(Weather { ..calm, moisture: 12 })  // A third of the speed.
  exercise.advance_to(13 * minute)
  exercise.set_weather(calm)
  exercise.advance_to(hour)

  // It made 4 tenths of the way, then 3 more, and had 3 left.
  expect lit_time(exercise, cell(1, 0)) == 16 * minute
}

test "a wind shift turns a flank into a head" {
  var exercise = meadow(30, 30).lit_at(cell(0, 0), west_wind(20.0))
  exercise.advance_to(15 * minute)
  expect lit_time(exercise, cell(20, 0)) is not none and lit_time(exercise, cell(15, 8)) is none

  exercise.set_weather(Weather { ..west_wind(20.0), wind_from: 0.0 })
  exercise.advance_to(30 * minute)
  expect every x in 5..25 { lit_time(exercise, cell(x, 24)) is not none }
}

// Burns for 40 minutes in a west wind, and then for hours in a wind from elsewhere.
fn after_a_shift(wind_from: F64) -> Exercise {
  var exercise = meadow(100, 60).with_cell_size(30.0).lit_at(cell(20, 30), west_wind(25.0))
  exercise.advance_to(40 * minute)
  exercise.set_weather(Weather { ..west_wind(25.0), wind_from })
  exercise.advance_to(4 * hour)
  exercise
}

test "a flank goes quiet when the wind turns against it" {
  expect lit_time(after_a_shift(45.0), cell(32, 19)) is some(flank) and flank >= 85 * minute
}

test "when the wind reverses, the back becomes the head and the flanks stay slow" {
  exercise = after_a_shift(90.0)
  expect lit_time(exercise, cell(45, 46)) is some(flank) and flank >= 90 * minute
  expect lit_time(exercise, cell(0, 30)) is some(head) and head <= 66 * minute
}

test "a wind that swings from side to side hardly holds the head back" {
  var exercise = meadow(41, 21).lit_at(cell(0, 10), west_wind(25.0))
  for swing in 0..120 {
    exercise.set_weather(Weather { ..west_wind(25.0), wind_from: [250.0, 290.0][swing % 2] })
    exercise.advance_to(exercise.time() + 10_000)
  }

  // It takes 15.4 minutes in a steady wind, and about 16.3 at best in this one.
  expect lit_time(exercise, cell(40, 10)) is some(at) and 16 * minute < at < 18 * minute
}

test "a shower holds the front for as long as it lasts" {
  var exercise = meadow(2, 1).lit_at(cell(0, 0))
  exercise.advance_to(10_000)
  exercise.set_weather(rain)
  exercise.advance_to(40_000)
  exercise.set_weather(calm)
  exercise.advance_to(hour)
  expect lit_time(exercise, cell(1, 0)) == 10 * minute + 30_000
}

test "a fire that rain has put out doesn't come back when the grass dries" {
  var exercise = meadow(4, 1).lit_at(cell(0, 0))
  exercise.advance_to(15 * minute)
  exercise.set_weather(rain)
  exercise.advance_to(hour)
  exercise.set_weather(west_wind(60.0))
  exercise.advance_to(9 * hour)
  expect picture(exercise, 4) == "xx.."
}

type Second = Int where 60 <= it <= 300
type Degrees = Int where 270 <= it <= 315

test "a fire that's started beside one that rain has put out gains nothing from it" (
  rain_at: Second,
  wind_from: Degrees,
) {
  wind = Weather { ..west_wind(25.0), wind_from: F64(wind_from) }
  var exercise = meadow(30, 30).lit_at(cell(0, 0), wind)
  exercise.advance_to(rain_at * 1000)
  exercise.set_weather(rain)
  exercise.advance_to(hour)
  exercise.set_weather(wind)
  exercise.advance_to(2 * hour)

  scar = exercise.ignitions().map(lit => lit.cell)
  tip = scar.max_by(place => (place.x, place.y)) else panic("the first fire was lit")
  origin = cell(tip.x + 1, tip.y)
  exercise.ignite(origin, 2)
  exercise.advance_to(3 * hour)
  for lit in exercise.ignitions()[scar.size..] {
    expect to_minutes(lit.at - 2 * hour) >= 0.999 * fresh_minutes(origin.offset_to(lit.cell), wind)
  }
}

test "two hours of rain put out a fire that was creeping through damp brush" {
  var exercise =
    drawn(["bbb"]).with_cell_size(30.0).lit_at(cell(0, 0), Weather { ..calm, moisture: 19 })
  exercise.advance_to(12 * hour)
  exercise.set_weather(rain)
  exercise.advance_to(14 * hour)
  exercise.set_weather(calm)
  exercise.advance_to(24 * hour)
  expect picture(exercise, 3) == "x.."
}

test "changing the wind every second doesn't make the front drift" {
  var exercise = meadow(11, 1).lit_at(cell(0, 0))
  for second in 1..=7000 {
    exercise.advance_to(second * 1000)
    exercise.set_weather(west_wind(F64(second % 2) * 1e-12))
  }

  expect lit_time(exercise, cell(10, 0)) is some(at) and (at - 100 * minute).abs() < 100
}

test "belts of damp brush hold the front for as long, however often the wind is updated" {
  damp = Weather { ..west_wind(14.0), moisture: 18 }
  var exercise = drawn(["ttttt" + "btttt".repeat(11)]).with_cell_size(30.0).lit_at(cell(0, 0), damp)
  period = each(24 * hour, 5 * minute, 30_000)
  for update in 1..=24 * hour / period {
    exercise.advance_to(update * period)
    exercise.set_weather(Weather { ..damp, wind_speed: 14.0 - F64(update % 2) * 1e-6 })
  }

  // Each of 48 cells of grass takes 3.89 minutes, and each of 11 cells of brush takes 43.6.
  expect lit_time(exercise, cell(59, 0))?.floor_div(minute) == 665
}
