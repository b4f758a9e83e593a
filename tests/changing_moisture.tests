// While the fuel stays dry enough to burn, the moisture changes the fire's speed and not its shape.

import random
import /src/fuel { Fuel }
import /src/grid { Cell }
import /src/timing { Millis, from_minutes, hour, minute, to_minutes }
import /src/town_plan { Junction, Neighborhood, Road, TownPlan }
import /src/weather { Weather }
import /wildfire { Exercise }
import ./figures { pace_of, too_wet }
import ./ideal { downwind, fresh_minutes }
import ./maps { Plot, cell, lit_time, meadow }

const gale = Weather { wind_speed: 40.0, wind_from: 298.0, moisture: 5 }

// A steady wind, with moistures that each last for a period, and then come round again.
data Readings { wind: Weather = gale, moistures: List<Int>, period: Millis = minute }

// Runs an exercise to the end of the present period.
fn Readings.play_next(self, edit exercise: Exercise) {
  index = exercise.time() / @period
  exercise.set_weather(Weather { ..@wind, moisture: @moistures[index % @moistures.size] })
  exercise.advance_to((index + 1) * @period)
}

// Takes each cell with its minutes by the ellipse, to the nearest tenth, and at the latest.
fn expect_on_time(plot: Plot, readings: Readings, cells: [(Cell, F64, F64)]) {
  var exercise = plot.lit_at(cell(0, 0), gale)
  for (place, ideal, limit) in cells {
    while lit_time(exercise, place) is none and to_minutes(exercise.time()) < limit {
      readings.play_next(edit exercise)
    }

    expect lit_time(exercise, place) is some(at) and ideal - 0.1 <= to_minutes(at) <= limit
  }
}

test "the shoulder keeps up with its ellipse when the moisture flickers each minute" {
  expect_on_time(meadow(401, 401).with_cell_size(30.0), Readings { moistures: [5, 6] }, [
    (cell(100, 31), 73.9, 81.3),
    (cell(200, 64), 143.3, 157.7),
    (cell(400, 130), 282.4, 310.7),
  ])
}

test "the shoulder keeps up when the moisture changes every five minutes" {
  readings = Readings { moistures: [5, 6], period: 5 * minute }
  expect_on_time(meadow(401, 401).with_cell_size(30.0), readings, [(cell(373, 84), 365.1, 401.7)])
}

test "the shoulder keeps up through a day's drying, on a coarse map" {
  readings = Readings { moistures: [8, 7, 6, 5, 4, 3, 4, 5, 6, 7], period: 30 * minute }
  expect_on_time(meadow(121, 61).with_cell_size(250.0), readings, [
    (cell(60, 18), 395.2, 434.8),
    (cell(100, 31), 621.5, 683.7),
  ])
}

test "the shoulder keeps up in tall grass, at moistures that are too wet for short grass" {
  var hill = meadow(201, 101).with_cell_size(10.0)
  hill.fuels = List.filled(201 * 101, Fuel.tall_grass)
  hill.elevations = List.filled_by(201 * 101, i => F32(8.83 * F64(i % 201) + 4.695 * F64(i / 201)))
  readings = Readings { wind: Weather { ..gale, wind_speed: 15.0 }, moistures: [16, 17] }
  expect_on_time(hill, readings, [(cell(100, 31), 38.2, 42.1), (cell(200, 64), 74.2, 81.6)])
}

test "a flickering moisture gives a neighborhood on the shoulder no more time to leave" {
  town = TownPlan {
    junctions: [
      Junction { cell: cell(200, 64), is_safe: false },
      Junction { cell: cell(210, 64), is_safe: true },
    ],
    roads: [Road { from: 0, to: 1 }],
    neighborhoods: [Neighborhood { exits: [0], vehicles: 300, time_to_get_ready: 10 * minute }],
  }

  readings = Readings { moistures: [5, 6] }
  var exercise = meadow(401, 401).with_cell_size(30.0).begin(gale, town)
  exercise.ignite(cell(0, 0), 1)
  while exercise.time() < 3 * hour {
    if exercise.time() == 2 * hour { exercise.order_evacuation(0) }
    readings.play_next(edit exercise)
  }

  expect exercise.neighborhoods()[0].cut_off_at is some(at) and 139.8 <= to_minutes(at) <= 153.8
  counts = exercise.neighborhood_traffic()[0]
  expect counts.safe < 240 and counts.at_home == 0 and counts.on_the_way == 0
}

test "in a steady moisture, the shoulder is within a minute of its ellipse" {
  var exercise = meadow(401, 401).with_cell_size(30.0).lit_at(cell(0, 0), gale)
  exercise.advance_to(270 * minute)
  for (place, minutes) in [(cell(100, 31), 70.4), (cell(200, 64), 136.9), (cell(400, 130), 269.1)] {
    expect lit_time(exercise, place) is some(at) and (to_minutes(at) - minutes).abs() <= 0.05
  }
}

type Vegetation = Fuel where it != :bare

const side = 51

// Returns an even hillside of one fuel, whose middle is at sea level. It rises with the wind.
fn hillside(fuel: Fuel, wind: Weather, meters_a_cell: F64) -> Plot {
  (middle, uphill) = (cell(side / 2, side / 2), downwind(wind).scale(meters_a_cell))
  elevations =
    List.filled_by(side * side, i => F32(middle.offset_to(cell(i % side, i / side)).dot(uphill)))
  Plot { ..meadow(side, side), fuels: List.filled(side * side, fuel), elevations }
}

test "any fire keeps to its ellipse, however its moisture changes" (fuel: Vegetation, seed: u64) {
  var rng = random.new(seed)
  cell_size = 250.0.pow(rng.float())

  // The narrowest fire is the hardest to follow, so half of them have the strongest drive. A hill
  // does the part of the driving that would loft embers.
  drive = Weather {
    wind_speed: min(80.0 * rng.float(), 40.0),
    wind_from: 360.0 * rng.float(),
    moisture: 0,
  }

  wind_speed = if fuel == :short_grass { drive.wind_speed } else { min(drive.wind_speed, 15.0) }
  hill = hillside(fuel, drive, cell_size * (drive.wind_speed - wind_speed) / 25.0)
  ahead = downwind(drive)
  origin = cell(if ahead.x < 0.0 { side - 1 } else { 0 }, if ahead.y < 0.0 { side - 1 } else { 0 })
  var exercise = hill.with_cell_size(cell_size).lit_at(origin, gale)

  // `grown` is how long the ideal's bone-dry short grass would take to make the ellipse so far.
  var grown = 0.0
  one_cell = fresh_minutes(ahead, drive)
  longest_spell = 0.5 * one_cell * 50.0.pow(rng.float())
  swing = rng.between(1, too_wet(fuel) - 1)
  driest = rng.below(too_wet(fuel) - swing)
  while grown < 100.0 * one_cell {
    moisture = driest + rng.below(swing + 1)
    pace = pace_of(fuel, moisture) * maps.cell_size / cell_size
    (since, seen) = (exercise.time(), exercise.ignitions().size)
    exercise.set_weather(Weather { ..drive, wind_speed, moisture })
    exercise.advance_to(since + from_minutes(longest_spell * rng.float() / pace))

    for lit in exercise.ignitions()[seen..] {
      offset = origin.offset_to(lit.cell)
      if offset.length() < 40.0 { continue }

      share = (grown + pace * to_minutes(lit.at - since)) / fresh_minutes(offset, drive)
      limit = if offset.cross(ahead).abs() <= 0.5 { 1.05 } else { 1.1 }
      expect 0.999 < share < limit
    }

    grown += pace * to_minutes(exercise.time() - since)
  }

  for index, state in exercise.states() {
    offset = origin.offset_to(cell(index % side, index / side))
    expect state != :unburned
      or offset.length() < 40.0
      or grown < 1.1 * fresh_minutes(offset, drive)
  }
}

// By the ellipse, this cell catches at 59.8 minutes, so by the clock a slowed fire is a third late.
test "a fire that the moisture has slowed doesn't hurry to make up its lag" {
  (moisture, times_slower) = each((5, 1.0), (14, 10.0))
  wind = Weather { ..gale, wind_from: 273.0 }
  var exercise = meadow(201, 41).with_cell_size(30.0).lit_at(cell(0, 0), wind)
  exercise.advance_to(hour)
  exercise.set_weather(Weather { ..wind, moisture })
  exercise.advance_to(90 * minute)
  expect lit_time(exercise, cell(137, 7)) is some(at)
    and (to_minutes(at - hour) / times_slower - 1.95).abs() < 0.01
}
