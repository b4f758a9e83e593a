import vectors { vec2 }
import ./weather { Weather }

const flat = vec2(0.0, 0.0)
const east = vec2(1.0, 0.0)
const south = vec2(0.0, 1.0)
const west = vec2(-1.0, 0.0)

// Returns meters a minute through short grass, under a wind from the west.
fn speed(toward: Vec2<F64>, wind_speed: F64, slope: Vec2<F64> = flat, moisture: Int = 6) -> F64 {
  air = Air(Weather { wind_speed, wind_from: 270.0, moisture })
  spread = Spread.of(:short_grass, slope, air) else return 0.0
  1.0 / spread.minutes_to(toward)
}

test "with no wind or slope, a fire creeps the same way in all directions" {
  expect (speed(each(east, south, west, vec2(0.6, 0.8)), 0.0) - 1.2).abs() < 1e-9
}

test "wind drives the head faster than the flanks, and the back slower than in a calm" {
  expect 22.0 < speed(east, 20.0) < 23.0
  expect speed(west, 20.0) < speed(south, 20.0) < speed(east, 20.0) / 5.0
  expect speed(west, 20.0) < speed(west, 0.0)
}

test "in a gale a fire is four times as long as it's wide, and no more" {
  wind_speed = each(40.0, 200.0)
  (head, back) = (speed(east, wind_speed), speed(west, wind_speed))
  expect ((head + back) / (2.0 * (head * back).sqrt()) - 4.0).abs() < 1e-9
}

test "a fire runs uphill and creeps downhill" {
  slope = south.scale(0.36)  // 20 degrees
  expect speed(south, 0.0, slope) > 4.0 * speed(south, 0.0)
  expect speed(-south, 0.0, slope) < speed(-south, 0.0)
}

test "a cliff is no faster than 45 degrees" {
  expect (speed(east, 0.0, east.scale(50.0)) - speed(east, 0.0, east)).abs() < 1e-9
}

test "moisture slows a fire, and then stops it" {
  expect 0.0 < speed(east, 20.0, moisture: 14) < speed(east, 20.0, moisture: 3)
  expect speed(east, 20.0, moisture: 15) == 0.0
}

test "a fire's best heading leans with a gust, and is straight in a steady wind" {
  (way, wind) = (each(east, south, west, vec2(0.6, 0.8)), east.scale(25.0))
  expect (best_heading(way, flat, wind, wind).normalize_or_zero() - way).length() < 1e-9
  expect best_heading(east, flat, wind + south.scale(5.0), wind).y > 0.0
}

test "bare ground carries no fire" {
  expect Spread.of(:bare, flat, Air(Weather { wind_speed: 90.0, wind_from: 0.0, moisture: 0 }))
    is none
}
