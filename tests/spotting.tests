import random
import /src/embers { Ember, loft }
import /src/fuel { Fuel }
import /src/ground { Ignition }
import /src/terrain { Terrain }
import /src/timing { Millis, minute, to_minutes }
import /src/weather { Air, Weather }
import /wildfire { Exercise, Scenario }
import ./chance { any_plot, any_weather }
import ./maps { calm, cell, drawn, hour, lit_time, meadow, west_wind }

// Burns chaparral on the west bank of a river, and returns what catches on the east bank. The
// exercise may begin in other weather, which changes before the fire starts.
fn across_the_river(weather: Weather, seed: u64 = 0, earlier: Weather? = none) -> List<Ignition> {
  row = "c".repeat(40) + "###" + ".".repeat(40)
  plot = drawn(List.filled(40, row[..]))
  var exercise = Exercise(Scenario { ..plot.scenario(earlier else weather), seed })
  exercise.set_weather(weather)
  exercise.ignite(cell(0, 20), 1)
  exercise.advance_to(24 * hour)
  exercise.ignitions().filter(ignition => ignition.cell.x > 40)
}

test "in a gale an ember jumps the river, and names the cell that threw it" {
  caught = across_the_river(west_wind(70.0))
  expect caught.size == 40 * 40
  expect caught[0].cause is :ember(source) and source.x < 40
}

test "the river holds in a light wind, a wind from the far bank, or when that bank is damp" {
  gale = west_wind(70.0)
  weather =
    each(west_wind(14.0), Weather { ..gale, wind_from: 90.0 }, Weather { ..gale, moisture: 15 })
  expect across_the_river(weather).is_empty()
}

test "the seed decides where embers fall" {
  first = across_the_river(west_wind(70.0), seed: 5)
  expect across_the_river(west_wind(70.0), seed: 5) == first
  expect across_the_river(west_wind(70.0), seed: 6) != first
}

test "embers fly and catch by the present weather, and not by the exercise's first" {
  gale = west_wind(70.0)
  other = each(calm, Weather { ..gale, moisture: 15 })
  expect across_the_river(gale, earlier: other) == across_the_river(gale)
  expect across_the_river(other, earlier: gale).is_empty()
}

// This has its own figures, and doesn't ask the library's table.
fn is_dry_enough(ember: Ember, fuel: Fuel, moisture: Int) -> Bool {
  too_wet = match fuel {
    :bare => return false
    :short_grass => 15.0
    :tall_grass => 25.0
    :brush | :chaparral => 20.0
  }

  ember.feebleness.sqrt() < 1.0 - F64(moisture) / too_wet
}

test "spot fires are just those of embers thrown in one weather and landing in the next" (
  seed: u64,
) {
  var rng = random.new(seed), weather = any_weather(edit rng)
  plot = any_plot(edit rng, 20, 14)
  var scenario = Scenario { ..plot.scenario(weather), seed }
  scenario.landscape.cell_size = 150.0  // A large cell throws many embers.
  terrain = Terrain(scenario.landscape)

  // Each ember that's in the air, with the time when it will land.
  var exercise = Exercise(scenario), aloft = List<(Millis, Ember)>()
  for _ in 0..30 {
    seen = exercise.ignitions().size
    exercise.ignite(cell(rng.below(20), rng.below(14)), 1) catch :nothing_to_burn(_) {}
    exercise.advance_to(exercise.time() + rng.below(3 * minute))
    for lit in exercise.ignitions()[seen..] {
      aloft.append(loft(terrain, lit.cell, Air(weather), seed).map(e => (lit.at + e.delay, e)))
    }

    live = aloft.filter(((at, ember)) => {
      at <= exercise.time() and is_dry_enough(ember, terrain.fuel(ember.to), weather.moisture)
    })

    for (at, ember) in live {
      expect lit_time(exercise, ember.to) is some(lit) and lit <= at
    }

    for lit in exercise.ignitions()[seen..] {
      :ember(source) = lit.cause else continue
      expect live.any(((at, ember)) => (at, ember.from, ember.to) == (lit.at, source, lit.cell))
    }

    aloft.retain(((at, _)) => at > exercise.time())
    weather = any_weather(edit rng)
    exercise.set_weather(weather)
  }
}

// Returns the median, over some seeds, of the minutes that a fire takes to go 12 km downwind.
fn minutes_to_12_km(fuel: Fuel, wind_speed: F64, cell_size: Int, seeds: Int = 21) -> F64 {
  per_km = 1000 / cell_size
  var plot = meadow(13 * per_km + 1, 6 * per_km + 1)
  plot.fuels = List.filled(plot.fuels.size, fuel)
  var scenario = plot.scenario(Weather { ..west_wind(wind_speed), moisture: 5 })
  scenario.landscape.cell_size = F64(cell_size)

  times = List.filled_by(seeds, number => {
    var exercise = Exercise(Scenario { ..scenario, seed: u64(number + 1) })
    exercise.ignite(cell(0, 3 * per_km), 1)
    time_to_column(edit exercise, 12 * per_km)
  })

  to_minutes(times.sorted()[seeds / 2])
}

fn time_to_column(edit exercise: Exercise, column: Int) -> Millis {
  loop {
    seen = exercise.ignitions().size
    exercise.advance_to(exercise.time() + minute)
    arrival = exercise.ignitions()[seen..].first_where(lit => lit.cell.x >= column)
    if arrival is some(lit) { return lit.at }
  }
}

test "embers carry a fire about as fast over large cells as over small ones" {
  set_time_limit(120s)
  (fuel, wind_speed, minutes) =
    each((Fuel.chaparral, 50.0, 91.0), (:chaparral, 30.0, 264.0), (:brush, 50.0, 291.0))
  fine = minutes_to_12_km(fuel, wind_speed, 50)
  expect 0.9 < fine / minutes < 1.1
  for cell_size in [100, 250] {
    expect 0.75 < minutes_to_12_km(fuel, wind_speed, cell_size) / fine < 1.25
  }
}

test "with no embers, the size of the cells makes no difference" {
  expect minutes_to_12_km(:chaparral, 15.0, each(50, 100, 250), seeds: 1).round() == 906.0
}
