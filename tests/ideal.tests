// The ideal fire, which spreads from every point of its edge by the ellipse that a fresh start
// there would have. This is plain geometry, with no grid. Places are in cells, and the fuel is
// short grass.

import vectors { Vec2, vec2 }
import /src/grid { Cell }
import /src/weather { Weather }
import ./maps { cell_size }

// In cells a minute.
fn head_speed(weather: Weather) -> F64 {
  dryness = max(1.0 - F64(weather.moisture) / 15.0, 0.0)
  2.0 * dryness * (1.0 + 0.2 * weather.wind_speed.pow(1.5)) / cell_size
}

fn elongation(weather: Weather) -> F64 { min(1.0 + 0.075 * weather.wind_speed, 4.0) }

fn eccentricity(weather: Weather) -> F64 { (1.0 - elongation(weather).powi(-2)).sqrt() }

pub fn toward(degrees: F64) -> Vec2<F64> {
  vec2(degrees.to_radians().sin(), -degrees.to_radians().cos())
}

pub fn downwind(weather: Weather) -> Vec2<F64> { toward(weather.wind_from + 180.0) }

// Returns the minutes that a fresh fire needs to go this far, by the polar equation of an ellipse.
pub fn fresh_minutes(offset: Vec2<F64>, weather: Weather) -> F64 {
  cosine = offset.normalize_or_zero().dot(downwind(weather))
  speed =
    head_speed(weather) * (1.0 - eccentricity(weather)) / (1.0 - eccentricity(weather) * cosine)
  offset.length() / speed
}

// Returns how many cells a minute a straight front gains, if it faces this way.
pub fn front_speed(facing: Vec2<F64>, weather: Weather) -> F64 {
  half_length = head_speed(weather) / (1.0 + eccentricity(weather))
  (along, across) = (facing.dot(downwind(weather)), facing.cross(downwind(weather)))
  half_length * (eccentricity(weather) * along + vec2(along, across / elongation(weather)).length())
}

// A blocked cell is a square that reaches a little past its edges, to close the gap at a corner.
const half_width = 0.500001

// Returns whether a straight line misses a cell's square.
fn misses(from: Vec2<F64>, to: Vec2<F64>, square: Cell) -> Bool {
  (a, b) = (from - place_of(square), to - place_of(square))
  min(a.x, b.x) > half_width
    or max(a.x, b.x) < -half_width
    or min(a.y, b.y) > half_width
    or max(a.y, b.y) < -half_width
    or a.cross(b).abs() > half_width * ((b.x - a.x).abs() + (b.y - a.y).abs())
}

pub fn place_of(cell: Cell) -> Vec2<F64> { vec2(F64(cell.x), F64(cell.y)) }

// The quickest way round obstacles goes in straight lines from corner to corner.
pub type Detours { blocked: List<Cell>, weather: Weather, reached: List<(Vec2<F64>, F64)> }

pub fn Detours.new(origin: Cell, take blocked: List<Cell>, weather: Weather) -> Detours {
  var corners = List<Vec2<F64>>()
  for square in blocked {
    for degrees in [45.0, 135.0, 225.0, 315.0] {
      corner = place_of(square) + toward(degrees).scale(0.7072)
      if blocked.all(other => misses(corner, corner, other)) { corners.push(corner) }
    }
  }

  var detours = Detours { blocked, weather, reached: [(place_of(origin), 0.0)] }
  while corners.find_min_by(corner => detours.minutes_to(corner)) is some(nearest) {
    corner = corners.swap_remove(nearest)
    minutes = detours.minutes_to(corner)
    detours.reached.push((corner, minutes))
  }

  detours
}

// It's infinite if there's no way there.
pub fn Detours.minutes_to(self, place: Vec2<F64>) -> F64 {
  var best = F64.infinity()
  for (corner, minutes) in @reached {
    if minutes < best and @blocked.all(square => misses(corner, place, square)) {
      best = min(best, minutes + fresh_minutes(place - corner, @weather))
    }
  }

  best
}
