import /src/ground { Ignition }
import /src/timing { end_of_time, hour, minute, to_minutes }
import /src/weather { Weather }
import ./ideal { fresh_minutes }
import ./maps { calm, cell, drawn, lit_time, meadow, picture }

test "a fire spreads from cell to cell, and burns out behind its front" {
  var exercise = meadow(4, 1).lit_at(cell(0, 0))
  exercise.advance_to(10 * minute - 1)
  expect picture(exercise, 4) == "*..."

  exercise.advance_to(10 * minute)
  expect exercise.ignitions() == [
    Ignition { cell: cell(0, 0), at: 0, cause: :start(1) },
    Ignition { cell: cell(1, 0), at: 10 * minute, cause: :neighbor(cell(0, 0)) },
  ]

  exercise.advance_to(25 * minute)
  expect picture(exercise, 4) == "xx*."
  exercise.advance_to(end_of_time)
  expect picture(exercise, 4) == "xxxx"
}

test "a cell goes out soon after it has nowhere left to spread" {
  moisture = each(0..15)
  var exercise = meadow(2, 1).lit_at(cell(0, 0), Weather { ..calm, moisture })
  spread = 6 * minute * 15 / (15 - moisture)
  exercise.advance_to(spread - 1)
  expect picture(exercise, 2) == "*."
  exercise.advance_to(spread + spread / 4)
  expect exercise.states()[0] == :burned
}

test "a creek stops the front, even where it runs diagonally" {
  var exercise = drawn(["..#.", ".#..", "#..."]).lit_at(cell(0, 0))
  exercise.advance_to(9 * hour)
  expect picture(exercise, 4) == "xx#. x#.. #..."
}

test "the front slips between two wet cells that meet at a corner, but not two bare ones" {
  damp = Weather { ..calm, moisture: 15 }
  var past_wet = drawn(["t.", ".t"]).lit_at(cell(0, 0), damp)
  past_wet.advance_to(9 * hour)
  expect picture(past_wet, 2) == "x. .x"
  expect lit_time(past_wet, cell(1, 1)) is some(at) and (to_minutes(at) - 17.68).abs() <= 0.005

  var past_bare = drawn(["t#", "#t"]).lit_at(cell(0, 0), damp)
  past_bare.advance_to(9 * hour)
  expect picture(past_bare, 2) == "x# #."
}

test "damp stops grass before it stops brush" {
  var exercise = drawn(["bb.b"]).lit_at(cell(0, 0), Weather { ..calm, moisture: 15 })
  exercise.advance_to(9 * hour)
  expect picture(exercise, 4) == "xx.."
}

test "a fire reaches the top of a hill long before the bottom" {
  var hill = meadow(11, 1)
  hill.elevations = List.filled_by(11, x => F32(4 * x))
  var exercise = hill.lit_at(cell(5, 0))
  exercise.advance_to(9 * hour)
  expect lit_time(exercise, cell(10, 0)) is some(top) and top < 15 * minute
  expect lit_time(exercise, cell(0, 0)) is some(bottom) and bottom > hour
}

test "a fire keeps close to its ellipse, whichever way the wind crosses the grid" {
  wind_from = each(270.0, 281.0, 292.5, 315.0)
  weather = Weather { ..calm, wind_speed: each(0.0, 20.0, 40.0), wind_from }
  origin = cell(5, 5)
  var exercise = meadow(51, 51).lit_at(origin, weather)
  exercise.advance_to(99 * hour)
  expect exercise.ignitions().size == 51 * 51

  // Each cell that's 40 or more away, with when it should have caught and when it did.
  var times = List<(F64, F64)>()
  for ignition in exercise.ignitions() {
    offset = origin.offset_to(ignition.cell)
    if offset.length() < 40.0 { continue }
    times.push((fresh_minutes(offset, weather), F64(ignition.at) / F64(minute)))
  }

  // The shoulders of a narrow fire lag the most.
  expect times.all(((ideal, actual)) => 0.999 * ideal < actual < 1.1 * ideal)
  expect times.min_by(((ideal, _)) => ideal) is some((ideal, actual)) and actual < 1.05 * ideal
}

test "the shoulder of a narrow fire keeps up with its ellipse, 1,000 cells out" {
  set_time_limit(120s)
  weather = Weather { wind_speed: 40.0, wind_from: 298.0, moisture: 5 }
  var exercise = meadow(1001, 1001).with_cell_size(30.0).lit_at(cell(0, 0), weather)

  // Each cell, with its minutes by the ellipse.
  for (place, ideal) in [
    (cell(100, 31), 70.2),
    (cell(200, 64), 136.1),
    (cell(400, 130), 268.2),
    (cell(1000, 330), 660.9),
  ] {
    while lit_time(exercise, place) is none { exercise.advance_to(exercise.time() + minute) }
    expect lit_time(exercise, place) is some(at) and ideal <= to_minutes(at) <= 1.1 * ideal
  }
}

test "a start needs unburned fuel on the map" {
  var exercise = drawn([".#"]).lit_at(cell(0, 0))
  exercise.advance_to(each(0, hour))
  place = each(cell(0, 0), cell(1, 0))
  expect exercise.ignite(place, 2) fails :nothing_to_burn(place)
  expect exercise.ignite(cell(2, 0), 2) fails :off_map(cell(2, 0))
}

test "the clock doesn't go back" {
  var exercise = meadow(1, 1).lit_at(cell(0, 0))
  exercise.advance_to(5)
  expect exercise.advance_to(each(4, -1, Int.max_value())) fails :bad_time
  expect exercise.time() == 5
}

test "the clock runs for a hundred years" {
  var exercise = meadow(1, 1).lit_at(cell(0, 0))
  exercise.advance_to(100 * 365 * 24 * hour)
  expect exercise.advance_to(exercise.time() + 1) fails :bad_time
}

test "the most extreme land and weather that are allowed still burn out" {
  var plot = drawn(["cb.", "tcb", ".tc"])
  plot.elevations = List.filled_by(9, index => F32(if index % 3 == 0 { 9000 } else { -9000 }))
  weather = Weather {
    wind_speed: each(0.0, 200.0),
    wind_from: each(0.0, 360.0, 90.0),
    moisture: each(0, 14),
  }

  var exercise = plot.with_cell_size(each(1.0, 250.0)).lit_at(cell(1, 1), weather)
  exercise.advance_to(end_of_time)
  expect picture(exercise, 3) == "xxx xxx xxx"
}
