import random
import /src/embers { Ember, loft }
import /src/fuel { Fuel }
import /src/ground { Ignition }
import /src/terrain { Terrain }
import /src/timing { Millis, minute }
import /src/weather { Air, Weather }
import /wildfire { Exercise, Scenario }
import ./chance { any_plot, any_weather }
import ./maps { calm, cell, drawn, hour, lit_time, west_wind }

// Burns chaparral on the west bank of a river, and returns what catches on the east bank. The
// exercise may begin in other weather, which changes before the fire starts.
fn across_the_river(weather: Weather, seed: u64 = 0, earlier: Weather? = none) -> List<Ignition> {
  row = "c".repeat(40) + "###" + ".".repeat(40)
  plot = drawn(List.filled(40, row[..]))
  var exercise = Exercise(Scenario { ..plot.scenario(earlier else weather), seed })
  exercise.set_weather(weather)
  exercise.ignite(cell(0, 20), 1)
  exercise.advance_to(24 * hour)
  exercise.ignitions().filter(ignition => ignition.cell.x > 40)
}

test "in a gale an ember jumps the river, and names the cell that threw it" {
  caught = across_the_river(west_wind(70.0))
  expect caught.size == 40 * 40
  expect caught[0].cause is :ember(source) and source.x < 40
}

test "the river holds in a light wind, a wind from the far bank, or when that bank is damp" {
  gale = west_wind(70.0)
  weather =
    each(west_wind(14.0), Weather { ..gale, wind_from: 90.0 }, Weather { ..gale, moisture: 15 })
  expect across_the_river(weather).is_empty()
}

test "the seed decides where embers fall" {
  first = across_the_river(west_wind(70.0), seed: 5)
  expect across_the_river(west_wind(70.0), seed: 5) == first
  expect across_the_river(west_wind(70.0), seed: 6) != first
}

test "embers fly and catch by the present weather, and not by the exercise's first" {
  gale = west_wind(70.0)
  other = each(calm, Weather { ..gale, moisture: 15 })
  expect across_the_river(gale, earlier: other) == across_the_river(gale)
  expect across_the_river(other, earlier: gale).is_empty()
}

// This has its own figures, and doesn't ask the library's table.
fn is_dry_enough(ember: Ember, fuel: Fuel, moisture: Int) -> Bool {
  too_wet = match fuel {
    :bare => return false
    :short_grass => 15.0
    :tall_grass => 25.0
    :brush | :chaparral => 20.0
  }

  ember.feebleness.sqrt() < 1.0 - F64(moisture) / too_wet
}

test "spot fires are just those of embers thrown in one weather and landing in the next" (
  seed: u64,
) {
  var rng = random.new(seed), weather = any_weather(edit rng)
  plot = any_plot(edit rng, 20, 14)
  var scenario = Scenario { ..plot.scenario(weather), seed }
  scenario.landscape.cell_size = 150.0  // A large cell throws many embers.
  terrain = Terrain(scenario.landscape)

  // Each ember that's in the air, with the time when it will land.
  var exercise = Exercise(scenario), aloft = List<(Millis, Ember)>()
  for _ in 0..30 {
    seen = exercise.ignitions().size
    exercise.ignite(cell(rng.below(20), rng.below(14)), 1) catch :nothing_to_burn(_) {}
    exercise.advance_to(exercise.time() + rng.below(3 * minute))
    for lit in exercise.ignitions()[seen..] {
      aloft.append(loft(terrain, lit.cell, Air(weather), seed).map(e => (lit.at + e.delay, e)))
    }

    live = aloft.filter(((at, ember)) => {
      at <= exercise.time() and is_dry_enough(ember, terrain.fuel(ember.to), weather.moisture)
    })

    for (at, ember) in live {
      expect lit_time(exercise, ember.to) is some(lit) and lit <= at
    }

    for lit in exercise.ignitions()[seen..] {
      :ember(source) = lit.cause else continue
      expect live.any(((at, ember)) => (at, ember.from, ember.to) == (lit.at, source, lit.cell))
    }

    aloft.retain(((at, _)) => at > exercise.time())
    weather = any_weather(edit rng)
    exercise.set_weather(weather)
  }
}
