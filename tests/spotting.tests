import /src/ground { Ignition }
import /src/weather { Weather }
import /wildfire { Exercise, Scenario }
import ./maps { cell, drawn, hour, west_wind }

// Burns chaparral on the west bank of a river, and returns what catches on the east bank.
fn across_the_river(weather: Weather, seed: u64 = 0) -> List<Ignition> {
  row = "c".repeat(40) + "###" + ".".repeat(40)
  var exercise = Exercise(Scenario { ..drawn(List.filled(40, row[..])).scenario(weather), seed })
  exercise.ignite(cell(0, 20), 1)
  exercise.advance_to(24 * hour)
  exercise.ignitions().filter(ignition => ignition.cell.x > 40)
}

test "in a gale an ember jumps the river, and names the cell that threw it" {
  caught = across_the_river(west_wind(70.0))
  expect caught.size == 40 * 40
  expect caught[0].cause is :ember(source) and source.x < 40
}

test "the river holds in a light wind, a wind from the far bank, or when that bank is damp" {
  gale = west_wind(70.0)
  weather =
    each(west_wind(14.0), Weather { ..gale, wind_from: 90.0 }, Weather { ..gale, moisture: 15 })
  expect across_the_river(weather).is_empty()
}

test "the seed decides where embers fall" {
  first = across_the_river(west_wind(70.0), seed: 5)
  expect across_the_river(west_wind(70.0), seed: 5) == first
  expect across_the_river(west_wind(70.0), seed: 6) != first
}
