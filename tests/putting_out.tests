// A fire that the damp has put out stays out, though another part of it may still be alight.

import random { Rng }
import /src/fuel { Fuel }
import /src/grid { Cell }
import /src/timing { Millis, end_of_time, from_minutes, hour, minute, to_minutes }
import /src/weather { Weather }
import /wildfire { Exercise }
import ./ideal { downwind, fresh_minutes }
import ./maps { Plot, cell, lit_time, meadow, picture, west_wind }

test "a flank that a shower has put out has to wait for the fire to creep back from the head" {
  wind = west_wind(10.0)
  var exercise = meadow(10, 4).lit_at(cell(0, 0), wind)
  exercise.advance_to(690_000)
  exercise.set_weather(Weather { ..wind, moisture: 40 })
  exercise.advance_to(740_000)
  exercise.set_weather(wind)
  expect picture(exercise, 10) == "xxxxxxxxx. xxxxxxxx*. .xxxxxx... .........."

  // Even from the cell beside the one that's alight, that takes 56 minutes against the wind.
  exercise.advance_to(end_of_time)
  expect lit_time(exercise, cell(3, 3)) is some(at) and at > 740_000 + 56 * minute
}

const side = 16

// It blows into the map from its northwest corner, and is too light for embers.
fn any_breeze(edit rng: Rng) -> Weather {
  Weather { ..west_wind(15.0 * rng.float()), wind_from: 270.0 + 90.0 * rng.float() }
}

// Burns from that corner for up to 10 cells, is too wet for short grass for a time, and then dries.
fn after_damp(edit rng: Rng, plot: Plot, wind: Weather, length: Millis) -> Exercise {
  var exercise = plot.lit_at(cell(0, 0), wind)
  exercise.advance_to(from_minutes(10.0 * rng.float() * fresh_minutes(downwind(wind), wind)))
  exercise.set_weather(Weather { ..wind, moisture: [15, 19, 20, 40][rng.below(4)] })
  exercise.advance_to(exercise.time() + length)
  exercise.set_weather(wind)
  exercise
}

fn within_two_cells(middle: Cell) -> List<Cell> {
  List.filled_by(25, index => cell(middle.x + index % 5 - 2, middle.y + index / 5 - 2))
}

fn expect_spread_only_from_live_cells(seed: u64) {
  var rng = random.new(seed), plot = meadow(side, side)

  // Brush is slower than the grass, and can stay alight while the grass goes out.
  for _ in 0..rng.below(30) { plot.fuels[rng.below(side * side)] = :brush }
  wind = any_breeze(edit rng)
  longest = [minute, hour][rng.below(2)]
  length = rng.below(longest)
  var exercise = after_damp(edit rng, plot, wind, length)

  // The front has been leaving each live cell since it caught, but for the time that was damp.
  // It can be most of the way to the next cell by then, and its tip can pass between two more.
  (dried, seen) = (exercise.time(), exercise.ignitions().size)
  front = exercise.ignitions()
    .filter(lit => exercise.states()[lit.cell.y * side + lit.cell.x] == :burning)
    .flat_map(lit => within_two_cells(lit.cell).map(from => (from, min(lit.at + length, dried))))

  exercise.advance_to(end_of_time)
  for lit in exercise.ignitions()[seen..] {
    expect front.any(((from, since)) => {
      fresh_minutes(from.offset_to(lit.cell), wind) <= to_minutes(lit.at - since)
    })
  }
}

test "after the damp, a fire spreads only from where it's still alight" (seed: u64) {
  // Few fires are put out in just the part that matters, so each run burns several.
  for index in 0..10 { expect_spread_only_from_live_cells(seed *% 10 +% u64(index)) }
}

// In each of these, the front had got past cells that were still waiting for a neighbor to catch.
test "a front that's ahead of its live cells as the damp comes is within that limit" {
  expect_spread_only_from_live_cells(each(1191, 1447, 5448, 11_076))
}

test "a later fire burns beside one that was put out just as it would beside rock" (seed: u64) {
  var rng = random.new(seed), plot = meadow(side, side)

  // The fuel to the east may never have been too wet.
  (edge, fuel) = (rng.between(4, 11), Fuel.all[rng.between(1, 4)])
  for index in 0..side * side {
    if index % side >= edge { plot.fuels[index] = fuel }
  }

  wind = any_breeze(edit rng)
  exercise = after_damp(edit rng, plot, wind, 10 * minute)
  if exercise.states().has(:burning) { return }

  scar = exercise.ignitions().map(lit => lit.cell)
  for place in scar { plot.fuels[place.y * side + place.x] = :bare }
  tip = scar.max_by(place => (place.x, place.y)) else panic("the first fire was lit")
  (origin, start) = (cell(tip.x + 1, tip.y), exercise.time() + rng.below(hour))

  var fires: List<Exercise> = [exercise, plot.begin(wind)]
  for edit fire in fires {
    fire.advance_to(start)
    fire.ignite(origin, 2)
    fire.advance_to(end_of_time)
  }

  expect fires[0].ignitions()[scar.size..] == fires[1].ignitions()
}
