// What each fuel does in an exercise. The figures are written out here, and not read from the
// library's table, so that a slip in that table shows.

import /src/timing { end_of_time, minute }
import /src/weather { Weather }
import ./maps { calm, cell, cell_size, drawn, lit_time, picture }

test "each fuel has its own speed, which falls evenly to nothing as it gets wetter" {
  (row, meters_a_minute, too_wet) =
    each(("..", 2.0, 15), ("tt", 2.4, 25), ("bb", 0.6, 20), ("cc", 1.4, 20))
  for moisture in 0..=30 {
    var exercise = drawn([row]).lit_at(cell(0, 0), Weather { ..calm, moisture })
    exercise.advance_to(end_of_time)
    if moisture >= too_wet {
      expect picture(exercise, 2) == "x."
      continue
    }

    minutes = cell_size / (meters_a_minute * (1.0 - F64(moisture) / F64(too_wet)))
    expect lit_time(exercise, cell(1, 0)) is some(at)
      and (F64(at) - minutes * F64(minute)).abs() < 1.0
  }
}

test "each fuel burns for its own time, when it has nowhere to spread" {
  (row, minutes) = each((".", 1), ("t", 2), ("b", 5), ("c", 10))
  var exercise = drawn([row]).lit_at(cell(0, 0))
  exercise.advance_to(minutes * minute - 1)
  expect picture(exercise, 1) == "*"
  exercise.advance_to(minutes * minute)
  expect picture(exercise, 1) == "x"
}
