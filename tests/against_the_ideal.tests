// Compares every cell of random fires with the ideal. The limits here are those in README.md.

import random { Rng }
import vectors { vec2 }
import /src/crew { Assignment }
import /src/grid { Cell, cells_along }
import /src/timing { end_of_time, from_minutes, hour, minute, to_minutes }
import /src/weather { Weather }
import /wildfire { Exercise }
import ./figures { pace_of }
import ./ideal { Detours, downwind, fresh_minutes, front_spacing, front_speed, place_of, toward }
import ./maps { Plot, calm, cell, cell_size, lit_time, meadow }

const side = 31
const middle = 15

// The ellipse is at its narrowest from 40 km/h, and a stronger wind only makes it faster.
fn any_wind(edit rng: Rng) -> Weather {
  Weather {
    wind_speed: 50.0 * rng.float(),
    wind_from: 360.0 * rng.float(),
    moisture: rng.below(13),
  }
}

// Returns a hillside, and a lighter wind up it, that together drive a fire as `weather` does.
fn with_a_hill(weather: Weather, hill_speed: F64) -> (Plot, Weather) {
  var plot = meadow(side, side)
  uphill = downwind(weather).scale(cell_size * hill_speed / 25.0)
  plot.elevations = List.filled_by(
    side * side,
    index => F32(place_of(cell(index % side, index / side)).dot(uphill)),
  )
  (plot, Weather { ..weather, wind_speed: weather.wind_speed - hill_speed })
}

// Starts a fire now, and returns the minutes that it takes to reach each cell that's 10 or more
// away.
fn burn_from(edit exercise: Exercise, origin: Cell) -> List<(Cell, F64)> {
  start = exercise.time()
  exercise.ignite(origin, 1)
  exercise.advance_to(end_of_time)
  exercise.ignitions()
    .filter(lit => lit.at > start and origin.offset_to(lit.cell).length() >= 10.0)
    .map(lit => (lit.cell, F64(lit.at - start) / F64(minute)))
}

type Barrier = rock | firebreak | old_scar

// An exercise with a bent barrier and no fire. Its wind and its hill together act as `drive` would.
data Obstacle { exercise: Exercise, blocked: List<Cell>, origin: Cell, drive: Weather }

fn any_obstacle(edit rng: Rng, barrier: Barrier, has_hill: Bool) -> Obstacle {
  path = List.filled_by(3, _ => cell(rng.between(6, side - 7), rng.between(6, side - 7)))
  blocked = cells_along(path)
  var origin = blocked[0]
  while blocked.has(origin) { origin = cell(rng.below(side), rng.below(side)) }

  drive = any_wind(edit rng)
  (hill, weather) = with_a_hill(drive, if has_hill { min(drive.wind_speed, 25.0) } else { 0.0 })
  var plot = hill
  if barrier == :rock {
    for place in blocked { plot.fuels[place.y * side + place.x] = :bare }
  }

  var exercise = plot.begin(Weather { ..calm, moisture: 40 })
  match barrier {
    :rock => {}
    :firebreak => _ = exercise.send_crew(Assignment { path, meters_per_hour: 10_000.0 })
    :old_scar => for place in Set.of(blocked) { exercise.ignite(place, 0) }
  }

  exercise.advance_to(hour)
  exercise.set_weather(weather)
  Obstacle { exercise, blocked, origin, drive }
}

// Returns each cell's time as a share of its ideal time, for a fire that meets a bent barrier.
fn round_a_barrier(barrier: Barrier, seed: u64) -> List<F64> {
  var rng = random.new(seed)
  has_hill = rng.below(2) == 1
  var obstacle = any_obstacle(edit rng, barrier, has_hill)
  ideal = Detours(obstacle.origin, :squares(obstacle.blocked), obstacle.drive)
  burn_from(edit obstacle.exercise, obstacle.origin)
    .map(((place, minutes)) => minutes / ideal.minutes_to(place_of(place)))
}

// The same, for a fire that starts in grass, with brush from the middle row southward.
fn into_brush(seed: u64) -> List<F64> {
  var rng = random.new(seed)
  origin = cell(rng.below(side), rng.below(middle))

  // The hill does most of the driving, so that the brush throws no embers.
  drive = Weather { ..calm, wind_speed: 39.0 * rng.float(), wind_from: 360.0 * rng.float() }
  (hill, weather) = with_a_hill(drive, min(drive.wind_speed, 25.0))
  var plot = hill
  for index in middle * side..side * side { plot.fuels[index] = :brush }

  brush_pace = pace_of(:brush, drive.moisture) / pace_of(:short_grass, drive.moisture)
  edge = List
    .filled_by(4 * side - 3, step => vec2(F64(step) / 4.0, F64(middle) - 0.5))
    .map(point => (point, fresh_minutes(point - place_of(origin), drive)))
  var exercise = plot.begin(weather)
  burn_from(edit exercise, origin).map(((place, minutes)) => {
    if place.y < middle {
      return minutes / fresh_minutes(origin.offset_to(place), drive)
    }

    ways =
      edge.map(((point, at)) => at + fresh_minutes(place_of(place) - point, drive) / brush_pace)
    minutes / (ways.min() else panic("the edge has points"))
  })
}

// The wind shifts `once` or `often` to any speed and direction, or `swings` over 60 degrees.
type Shifts = once | often | swings

// Returns how many cells behind the ideal front each cell is as it catches, until the fire reaches
// the edge of an open map. The ideal's reach in each direction is the sum of each wind's reach.
fn under_shifting_winds(shifts: Shifts, seed: u64, radius: Int) -> List<F64> {
  var rng = random.new(seed), lags = List<F64>()
  (first, origin) = (any_wind(edit rng), cell(radius, radius))
  var weather = first, exercise = meadow(2 * radius + 1, 2 * radius + 1).lit_at(origin, first)
  facings = List.filled_by(180, index => toward(2.0 * F64(index)))
  var reaches = List.filled(facings.size, 0.0)
  loop {
    (since, seen) = (exercise.time(), exercise.ignitions().size)
    cells_at_the_head = match shifts {
      :once => F64(radius) * if since == 0 { rng.float() } else { 3.0 }
      :often => 15.0 * rng.float()
      :swings => 2.0 * rng.float()
    }

    seconds = cells_at_the_head * 60.0 * fresh_minutes(downwind(weather), weather)
    exercise.advance_to(since + 1000 * seconds.to_int_clamped(1, 1_000_000))
    speeds = facings.map(facing => front_speed(facing, weather) / F64(minute))
    for lit in exercise.ignitions()[seen..] {
      offset = origin.offset_to(lit.cell)
      if max(offset.x.abs(), offset.y.abs()) == F64(radius) { return lags }

      var lag = F64.infinity()
      for index, facing in facings {
        lag = min(lag, reaches[index] + speeds[index] * F64(lit.at - since) - facing.dot(offset))
      }

      lags.push(lag)
    }

    for index, speed in speeds { reaches[index] += speed * F64(exercise.time() - since) }
    weather = if shifts == :swings {
      Weather { ..first, wind_from: (first.wind_from + 60.0 * rng.float()) % 360.0 }
    } else {
      any_wind(edit rng)
    }

    exercise.set_weather(weather)
  }
}

// Returns when a fire first reaches the east edge, as a share of what a straight front needs. It
// crosses tall grass with belts of brush one cell wide, in winds that are too light for embers.
fn across_belts(seed: u64) -> F64 {
  var rng = random.new(seed), plot = meadow(16, side)
  is_belt = List.filled_by(plot.columns, x => 0 < x < plot.columns - 1 and rng.below(4) == 0)
  for index in 0..plot.fuels.size {
    plot.fuels[index] = if is_belt[index % plot.columns] { :brush } else { :tall_grass }
  }

  moisture = rng.below(20)
  (grass_pace, brush_pace) = (pace_of(:tall_grass, moisture), pace_of(:brush, moisture))
  needed = is_belt[1..].sum(is_brush => 1.0 / if is_brush { brush_pace } else { grass_pace })

  // `made` is how far a straight front would have gone in dry short grass.
  var exercise = plot.lit_at(cell(0, middle)), made = 0.0
  longest_spell = 1000.0.pow(rng.float())  // In minutes.
  loop {
    wind = Weather { wind_speed: 15.0 * rng.float(), wind_from: 360.0 * rng.float(), moisture: 0 }
    exercise.set_weather(Weather { ..wind, moisture })
    (since, seen) = (exercise.time(), exercise.ignitions().size)
    exercise.advance_to(since + from_minutes(longest_spell * rng.float()))

    arrival = exercise.ignitions()[seen..].first_where(lit => lit.cell.x == plot.columns - 1)?.at
    made += front_speed(toward(90.0), wind) * to_minutes((arrival else exercise.time()) - since)
    if arrival is not none { return made / needed }
  }
}

// The weather changes at about the time when the fire meets a barrier. Each cell has to catch
// between two ideal fires. The quick one goes round a fence, and the slow one goes round whole
// squares, at a share of the true speed.
fn expect_true_pace_through_a_shift(barrier: Barrier, seed: u64) {
  var rng = random.new(seed)
  Obstacle { exercise: unlit, blocked, origin, drive } =
    any_obstacle(edit rng, barrier, has_hill: false)
  meeting = fresh_minutes(origin.offset_to(blocked[rng.below(blocked.size)]), drive)
  (shift, weather) = (from_minutes(meeting * (0.5 + rng.float())), any_wind(edit rng))

  var exercise = unlit
  exercise.ignite(origin, 1)
  exercise.advance_to(hour + shift)
  exercise.set_weather(weather)
  exercise.advance_to(end_of_time)

  pace = 0.45
  quick = Detours(origin, :fence(blocked), drive)
    .shifted(to_minutes(shift), weather, side, lead: front_spacing)
  slow = Detours(origin, :squares(blocked), drive).shifted(pace * to_minutes(shift), weather, side)
  for index in 0..side * side {
    place = cell(index % side, index / side)
    if blocked.has(place) { continue }

    minutes = lit_time(exercise, place).map(at => to_minutes(at - hour)) else F64.infinity()
    expect minutes >= 0.999 * quick.minutes_to(place_of(place))
    expect origin.offset_to(place).length() < 10.0
      or pace * minutes <= slow.minutes_to(place_of(place))
  }
}

test "a shift of wind at a barrier puts the fire nowhere early, or far behind" (
  barrier: Barrier,
  seed: u64,
) {
  expect_true_pace_through_a_shift(barrier, seed)
}

// This was the latest of 20,000 fires. The front has to go round the barrier's tip by whole cells.
test "a cell just behind a barrier's tip is within the limits after a shift" {
  expect_true_pace_through_a_shift(:old_scar, 11_000)
}

test "a fire goes round any barrier at the pace of a fresh one" (barrier: Barrier, seed: u64) {
  for share in round_a_barrier(barrier, seed) { expect 0.8 < share < 2.0 }
}

test "a fire doesn't carry the grass's speed into brush" (seed: u64) {
  for share in into_brush(seed) { expect 0.95 < share < 1.5 }
}

test "no change of weather puts the front ahead of the ideal, or far behind" (
  shifts: Shifts,
  seed: u64,
) {
  for cells in under_shifting_winds(shifts, seed, radius: 30) { expect -0.01 < cells < 10.0 }
}

test "a belt of slow fuel holds the front for at least half as long as it should" (seed: u64) {
  expect across_belts(seed) > 0.5
}
