// A fire that the damp has put out stays out, though another part of it may still be alight.

import /src/timing { end_of_time, minute }
import /src/weather { Weather }
import ./maps { cell, lit_time, meadow, picture, west_wind }

test "a flank that a shower has put out has to wait for the fire to creep back from the head" {
  wind = west_wind(10.0)
  var exercise = meadow(10, 4).lit_at(cell(0, 0), wind)
  exercise.advance_to(690_000)
  exercise.set_weather(Weather { ..wind, moisture: 40 })
  exercise.advance_to(740_000)
  exercise.set_weather(wind)
  expect picture(exercise, 10) == "xxxxxxxxx. xxxxxxxx*. .xxxxxx... .........."

  // Even from the cell beside the one that's alight, that takes 56 minutes against the wind.
  exercise.advance_to(end_of_time)
  expect lit_time(exercise, cell(3, 3)) is some(at) and at > 740_000 + 56 * minute
}
