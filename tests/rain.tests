// Weather that's too wet to burn. It holds the front, and a fire that it has put out stays out,
// though another part of it may still be alight.

import random { Rng }
import /src/fuel { Fuel }
import /src/grid { Cell }
import /src/timing { Millis, end_of_time, from_minutes, hour, minute, to_minutes }
import /src/weather { Weather }
import /wildfire { Exercise }
import ./ideal { downwind, fresh_minutes }
import ./maps { Plot, calm, cell, drawn, lit_time, meadow, picture, west_wind }

const rain = Weather { ..calm, moisture: 40 }

test "a shower holds the front for as long as it lasts" {
  var exercise = meadow(2, 1).lit_at(cell(0, 0))
  exercise.advance_to(10_000)
  exercise.set_weather(rain)
  exercise.advance_to(40_000)
  exercise.set_weather(calm)
  exercise.advance_to(hour)
  expect lit_time(exercise, cell(1, 0)) == 10 * minute + 30_000
}

test "a fire that rain has put out doesn't come back when the grass dries" {
  var exercise = meadow(4, 1).lit_at(cell(0, 0))
  exercise.advance_to(15 * minute)
  exercise.set_weather(rain)
  exercise.advance_to(hour)
  exercise.set_weather(west_wind(60.0))
  exercise.advance_to(9 * hour)
  expect picture(exercise, 4) == "xx.."
}

test "two hours of rain put out a fire that was creeping through damp brush" {
  var exercise =
    drawn(["bbb"]).with_cell_size(30.0).lit_at(cell(0, 0), Weather { ..calm, moisture: 19 })
  exercise.advance_to(12 * hour)
  exercise.set_weather(rain)
  exercise.advance_to(14 * hour)
  exercise.set_weather(calm)
  exercise.advance_to(24 * hour)
  expect picture(exercise, 3) == "x.."
}

test "a flank that a shower has put out has to wait for the fire to creep back from the head" {
  wind = west_wind(10.0)
  var exercise = meadow(10, 4).lit_at(cell(0, 0), wind)
  exercise.advance_to(690_000)
  exercise.set_weather(Weather { ..wind, moisture: 40 })
  exercise.advance_to(740_000)
  exercise.set_weather(wind)
  expect picture(exercise, 10) == "xxxxxxxxx. xxxxxxxx*. .xxxxxx... .........."

  // Even from the cell beside the one that's alight, that takes 56 minutes against the wind.
  exercise.advance_to(end_of_time)
  expect lit_time(exercise, cell(3, 3)) is some(at) and at > 740_000 + 56 * minute
}

// Puts out a fire in short grass, and lets it dry. Returns the cells that it had burned.
fn put_out(edit exercise: Exercise, damp: Weather, dry: Weather) -> List<Cell> {
  scar = exercise.ignitions().map(lit => lit.cell)
  exercise.set_weather(damp)
  exercise.advance_to(hour)
  exercise.set_weather(dry)
  exercise.advance_to(2 * hour)
  expect exercise.ignitions().size == scar.size
  scar
}

fn just_east_of(scar: [Cell]) -> Cell {
  tip = scar.max_by(place => (place.x, place.y)) else panic("the first fire was lit")
  cell(tip.x + 1, tip.y)
}

// Starts a fire, and checks for an hour that it gets nowhere sooner than a fresh one would.
fn expect_no_head_start(edit exercise: Exercise, origin: Cell, wind: Weather) {
  (start, seen) = (exercise.time(), exercise.ignitions().size)
  exercise.ignite(origin, 2)
  exercise.advance_to(start + hour)
  for lit in exercise.ignitions()[seen..] {
    expect to_minutes(lit.at - start) >= 0.999 * fresh_minutes(origin.offset_to(lit.cell), wind)
  }
}

type Second = Int where 60 <= it <= 300
type Degrees = Int where 270 <= it <= 315

test "a fire that's started beside one that rain has put out gains nothing from it" (
  rain_at: Second,
  wind_from: Degrees,
) {
  wind = Weather { ..west_wind(25.0), wind_from: F64(wind_from) }
  var exercise = meadow(30, 30).lit_at(cell(0, 0), wind)
  exercise.advance_to(rain_at * 1000)
  scar = put_out(edit exercise, rain, wind)
  expect_no_head_start(edit exercise, just_east_of(scar), wind)
}

test "a start beside a fire that the damp put out in a gale gains nothing from it" {
  gale = Weather { wind_speed: 40.0, wind_from: 298.0, moisture: 5 }
  var exercise = meadow(401, 401).with_cell_size(30.0).lit_at(cell(0, 0), gale)
  exercise.advance_to(10 * minute)
  scar = put_out(edit exercise, Weather { ..gale, moisture: each(40, 15) }, gale)
  expect_no_head_start(edit exercise, cell(20, 11), gale)
  expect exercise.ignitions().size > 2 * scar.size
}

const side = 16

// It blows into the map from its northwest corner, and is too light for embers.
fn any_breeze(edit rng: Rng) -> Weather {
  Weather { ..west_wind(15.0 * rng.float()), wind_from: 270.0 + 90.0 * rng.float() }
}

// Burns from that corner for up to 10 cells, is too wet for short grass for a time, and then dries.
fn after_damp(edit rng: Rng, plot: Plot, wind: Weather, length: Millis) -> Exercise {
  var exercise = plot.lit_at(cell(0, 0), wind)
  exercise.advance_to(from_minutes(10.0 * rng.float() * fresh_minutes(downwind(wind), wind)))
  exercise.set_weather(Weather { ..wind, moisture: [15, 19, 20, 40][rng.below(4)] })
  exercise.advance_to(exercise.time() + length)
  exercise.set_weather(wind)
  exercise
}

fn within_two_cells(middle: Cell) -> List<Cell> {
  List.filled_by(25, index => cell(middle.x + index % 5 - 2, middle.y + index / 5 - 2))
}

fn expect_spread_only_from_live_cells(seed: u64) {
  var rng = random.new(seed), plot = meadow(side, side)

  // Brush is slower than the grass, and can stay alight while the grass goes out.
  for _ in 0..rng.below(30) { plot.fuels[rng.below(side * side)] = :brush }
  wind = any_breeze(edit rng)
  longest = [minute, hour][rng.below(2)]
  length = rng.below(longest)
  var exercise = after_damp(edit rng, plot, wind, length)

  // The front has been leaving each live cell since it caught, but for the time that was damp.
  // It can be most of the way to the next cell by then, and its tip can pass between two more.
  (dried, seen) = (exercise.time(), exercise.ignitions().size)
  front = exercise.ignitions()
    .filter(lit => exercise.states()[lit.cell.y * side + lit.cell.x] == :burning)
    .flat_map(lit => within_two_cells(lit.cell).map(from => (from, min(lit.at + length, dried))))

  exercise.advance_to(end_of_time)
  for lit in exercise.ignitions()[seen..] {
    expect front.any(((from, since)) => {
      fresh_minutes(from.offset_to(lit.cell), wind) <= to_minutes(lit.at - since)
    })
  }
}

test "after the damp, a fire spreads only from where it's still alight" (seed: u64) {
  // Few fires are put out in just the part that matters, so each run burns several.
  for index in 0..10 { expect_spread_only_from_live_cells(seed *% 10 +% u64(index)) }
}

// In each of these, the front had got past cells that were still waiting for a neighbor to catch.
test "a front that's ahead of its live cells as the damp comes is within that limit" {
  expect_spread_only_from_live_cells(each(1191, 1447, 5448, 11_076))
}

test "a later fire burns beside one that was put out just as it would beside rock" (seed: u64) {
  var rng = random.new(seed), plot = meadow(side, side)

  // The fuel to the east may never have been too wet.
  (edge, fuel) = (rng.between(4, 11), Fuel.all[rng.between(1, 4)])
  for index in 0..side * side {
    if index % side >= edge { plot.fuels[index] = fuel }
  }

  wind = any_breeze(edit rng)
  exercise = after_damp(edit rng, plot, wind, 10 * minute)
  if exercise.states().has(:burning) { return }

  scar = exercise.ignitions().map(lit => lit.cell)
  for place in scar { plot.fuels[place.y * side + place.x] = :bare }
  (origin, start) = (just_east_of(scar), exercise.time() + rng.below(hour))

  var fires: List<Exercise> = [exercise, plot.begin(wind)]
  for edit fire in fires {
    fire.advance_to(start)
    fire.ignite(origin, 2)
    fire.advance_to(end_of_time)
  }

  expect fires[0].ignitions()[scar.size..] == fires[1].ignitions()
}
