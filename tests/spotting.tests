import random
import vectors { vec2 }
import /src/embers { Ember, loft }
import /src/fire { Fire }
import /src/fuel { Fuel }
import /src/grid { Cell }
import /src/ground { Ground, Ignition }
import /src/spread { Spread }
import /src/terrain { Terrain }
import /src/timing { Millis, from_minutes, hour, minute, to_minutes }
import /src/weather { Air, Weather }
import /wildfire { Exercise }
import ./chance { any_plot, any_weather }
import ./figures { dryness }
import ./maps { calm, cell, drawn, meadow, west_wind }

// Burns chaparral on the west bank of a river, and returns what catches on the east bank. The
// exercise may begin in other weather, which changes before the fire starts.
fn across_the_river(weather: Weather, seed: u64 = 0, earlier: Weather? = none) -> List<Ignition> {
  row = "c".repeat(40) + "###" + ".".repeat(40)
  plot = drawn(List.filled(40, row[..]))
  var exercise = plot.begin(earlier else weather, seed: seed)
  exercise.set_weather(weather)
  exercise.ignite(cell(0, 20), 1)
  exercise.advance_to(24 * hour)
  exercise.ignitions().filter(ignition => ignition.cell.x > 40)
}

test "in a gale an ember jumps the river, and names the cell that threw it" {
  caught = across_the_river(west_wind(70.0))
  expect caught.size == 40 * 40
  expect caught[0].cause is :ember(source) and source.x < 40
}

test "the river holds in a light wind, a wind from the far bank, or when that bank is damp" {
  gale = west_wind(70.0)
  weather =
    each(west_wind(14.0), Weather { ..gale, wind_from: 90.0 }, Weather { ..gale, moisture: 15 })
  expect across_the_river(weather).is_empty()
}

test "the seed decides where embers fall" {
  first = across_the_river(west_wind(70.0), seed: 5)
  expect across_the_river(west_wind(70.0), seed: 5) == first
  expect across_the_river(west_wind(70.0), seed: 6) != first
}

test "embers fly and catch by the present weather, and not by the exercise's first" {
  gale = west_wind(70.0)
  other = each(calm, Weather { ..gale, moisture: 15 })
  expect across_the_river(gale, earlier: other) == across_the_river(gale)
  expect across_the_river(other, earlier: gale).is_empty()
}

// Returns how long a cell of 150 meters holds its embers, which is as long as the head takes to go
// 80 meters, or none if it has no head.
fn wait_for_the_head(terrain: Terrain, place: Cell, air: Air) -> Millis? {
  (fuel, slope) = (terrain.fuel(place), terrain.slope(place))
  spread = try Spread.of(fuel, slope, air)
  heading = (air.wind + slope.scale(25.0)).normalize() else vec2(1.0, 0.0)
  from_minutes(spread.minutes_to(heading.scale(80.0)))
}

// This drives the fire without an exercise, which doesn't say when a cell went out.
test "spot fires are just those of embers thrown in one weather and landing in the next" (
  is_large: Bool,
  seed: u64,
) {
  var rng = random.new(seed), air = Air(any_weather(edit rng))
  plot = any_plot(edit rng, 20, 14).with_cell_size(if is_large { 150.0 } else { 50.0 })
  terrain = Terrain(plot.landscape())
  var fire = Fire(terrain, air, seed)
  var ground = Ground(terrain.grid, terrain.fuels.map(fuel => fuel != :bare))

  // Each cell that holds embers, and each ember that's in the air, with the time when it's due.
  var holding = Map<Cell, Millis>(), aloft = List<(Millis, Ember)>()
  for _ in 0..30 {
    seen = ground.ignitions.size
    _ = fire.start(edit ground, cell(rng.below(20), rng.below(14)), 1)
    fire.advance_to(edit ground, ground.now + rng.below(3 * minute))

    var throws = List<(Millis, Cell)>()
    for lit in ground.ignitions[seen..] {
      if is_large and wait_for_the_head(terrain, lit.cell, air) is some(wait) {
        holding[lit.cell] = lit.at + wait
      } else {
        throws.push((lit.at, lit.cell))
      }
    }

    for place, due in copy holding {
      is_out = ground.state(place) == :burned
      at = if is_out { min(due, ground.went_out_at[ground.grid.index(place)]) } else { due }
      if at > ground.now { continue }
      _ = holding.swap_remove(place)
      if terrain.fuel(place).dryness(air.moisture) > 0.0 { throws.push((at, place)) }
    }

    for (at, place) in throws {
      aloft.append(loft(terrain, place, air, seed).map(ember => (at + ember.delay, ember)))
    }

    live = aloft.filter(((at, ember)) => {
      at <= ground.now and ember.feebleness.sqrt() < dryness(terrain.fuel(ember.to), air.moisture)
    })

    for (at, ember) in live {
      expect ground.ignition_of(ember.to) is some(lit) and lit.at <= at
    }

    for lit in ground.ignitions[seen..] {
      :ember(source) = lit.cause else continue
      expect live.any(((at, ember)) => (at, ember.from, ember.to) == (lit.at, source, lit.cell))
    }

    aloft.retain(((at, _)) => at > ground.now)
    air = Air(any_weather(edit rng))
    fire.change_weather(ground, air)
  }
}

// The fire is lit in a calm, so the cell goes out long before its head could have crossed it.
test "a large cell throws its embers as it goes out, unless rain has put it out" {
  (moisture, has_jumped) = each((0, true), (40, false))
  var exercise = drawn(["c#" + "c".repeat(20)]).with_cell_size(250.0).lit_at(cell(0, 0))
  exercise.set_weather(Weather { ..west_wind(200.0), moisture })
  exercise.advance_to(10 * minute)
  expect exercise.ignitions().size == 1

  exercise.set_weather(Weather { ..west_wind(200.0), moisture: 0 })
  exercise.advance_to(20 * minute)
  expect (exercise.ignitions().size > 1) == has_jumped
  exercise.advance_to(24 * hour)
  expect (exercise.ignitions().size > 1) == has_jumped
}

// Returns the median, over some seeds, of the minutes that a fire takes to go 12 km downwind.
fn minutes_to_12_km(fuel: Fuel, wind_speed: F64, cell_size: Int, seeds: Int = 21) -> F64 {
  per_km = 1000 / cell_size
  var plot = meadow(13 * per_km + 1, 6 * per_km + 1).with_cell_size(F64(cell_size))
  plot.fuels = List.filled(plot.fuels.size, fuel)
  weather = Weather { ..west_wind(wind_speed), moisture: 5 }

  times = List.filled_by(seeds, number => {
    var exercise = plot.begin(weather, seed: u64(number + 1))
    exercise.ignite(cell(0, 3 * per_km), 1)
    time_to_column(edit exercise, 12 * per_km)
  })

  to_minutes(times.sorted()[seeds / 2])
}

fn time_to_column(edit exercise: Exercise, column: Int) -> Millis {
  loop {
    seen = exercise.ignitions().size
    exercise.advance_to(exercise.time() + minute)
    arrival = exercise.ignitions()[seen..].first_where(lit => lit.cell.x >= column)
    if arrival is some(lit) { return lit.at }
  }
}

test "embers carry a fire about as fast over large cells as over small ones" {
  set_time_limit(120s)
  (fuel, wind_speed, minutes) =
    each((Fuel.chaparral, 50.0, 91.0), (:chaparral, 30.0, 264.0), (:brush, 50.0, 291.0))
  fine = minutes_to_12_km(fuel, wind_speed, 50)
  expect 0.9 < fine / minutes < 1.1
  for cell_size in [100, 250] {
    expect 0.75 < minutes_to_12_km(fuel, wind_speed, cell_size) / fine < 1.25
  }
}

test "with no embers, the size of the cells makes no difference" {
  expect minutes_to_12_km(:chaparral, 15.0, each(50, 100, 250), seeds: 1).round() == 906.0
}
