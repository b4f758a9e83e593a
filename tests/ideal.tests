// The ideal fire, which spreads from every point of its edge by the ellipse that a fresh start
// there would have. This is plain geometry, with no grid. Places are in cells, and the fuel is
// short grass.

import math { tau }
import vectors { Vec2, vec2 }
import /src/grid { Cell }
import /src/weather { Weather }
import ./maps { cell_size }

// In cells a minute.
fn head_speed(weather: Weather) -> F64 {
  dryness = max(1.0 - F64(weather.moisture) / 15.0, 0.0)
  2.0 * dryness * (1.0 + 0.2 * weather.wind_speed.pow(1.5)) / cell_size
}

fn elongation(weather: Weather) -> F64 { min(1.0 + 0.075 * weather.wind_speed, 4.0) }

fn eccentricity(weather: Weather) -> F64 { (1.0 - elongation(weather).powi(-2)).sqrt() }

pub fn toward(degrees: F64) -> Vec2<F64> {
  vec2(degrees.to_radians().sin(), -degrees.to_radians().cos())
}

pub fn downwind(weather: Weather) -> Vec2<F64> { toward(weather.wind_from + 180.0) }

// Returns the minutes that a fresh fire needs to go this far, by the polar equation of an ellipse.
pub fn fresh_minutes(offset: Vec2<F64>, weather: Weather) -> F64 {
  cosine = offset.normalize_or_zero().dot(downwind(weather))
  speed =
    head_speed(weather) * (1.0 - eccentricity(weather)) / (1.0 - eccentricity(weather) * cosine)
  offset.length() / speed
}

// Returns how many cells a minute a straight front gains, if it faces this way.
pub fn front_speed(facing: Vec2<F64>, weather: Weather) -> F64 {
  half_length = head_speed(weather) / (1.0 + eccentricity(weather))
  (along, across) = (facing.dot(downwind(weather)), facing.cross(downwind(weather)))
  half_length * (eccentricity(weather) * along + vec2(along, across / elongation(weather)).length())
}

// A blocked cell is a square that reaches a little past its edges, to close the gap at a corner.
const half_width = 0.500001

// Returns whether a straight line misses a cell's square.
fn misses(from: Vec2<F64>, to: Vec2<F64>, square: Cell) -> Bool {
  (a, b) = (from - place_of(square), to - place_of(square))
  min(a.x, b.x) > half_width
    or max(a.x, b.x) < -half_width
    or min(a.y, b.y) > half_width
    or max(a.y, b.y) < -half_width
    or a.cross(b).abs() > half_width * ((b.x - a.x).abs() + (b.y - a.y).abs())
}

pub fn place_of(cell: Cell) -> Vec2<F64> { vec2(F64(cell.x), F64(cell.y)) }

// Returns whether two straight lines cross.
fn crosses(a: Vec2<F64>, b: Vec2<F64>, c: Vec2<F64>, d: Vec2<F64>) -> Bool {
  (b - a).cross(c - a) * (b - a).cross(d - a) <= 0.0
    and (d - c).cross(a - c) * (d - c).cross(b - c) < 0.0
}

// A line of touching cells that fills their `squares`, or is a `fence` through their centers. The
// grid can't tell the two apart.
pub type Wall = squares(List<Cell>) | fence(List<Cell>)

fn Wall.is_missed(self, from: Vec2<F64>, to: Vec2<F64>) -> Bool {
  match self {
    :squares(cells) => cells.all(square => misses(from, to, square))
    :fence(posts) => every i in 1..posts.size {
      not crosses(from, to, place_of(posts[i - 1]), place_of(posts[i]))
    }
  }
}

// Returns points just clear of the wall, at each place where a path may bend round it.
fn Wall.corners(self) -> List<Vec2<F64>> {
  (cells, first_degrees, gap) = match self {
    :squares(cells) => (cells[..], 45.0, 0.7072)
    :fence(posts) => (posts[..], 22.5, 1e-5)
  }

  count = if self is :fence(_) { 8 } else { 4 }
  cells
    .flat_map(post => List.filled_by(count, index => {
      place_of(post) + toward(first_degrees + F64(360 * index / count)).scale(gap)
    }))
    .filter(corner => @is_missed(corner, corner))
}

// A point that the fire has reached, and sets out from. It may already be `lead` cells further on.
data Source { place: Vec2<F64>, minutes: F64 = 0.0, lead: F64 = 0.0 }

// The quickest way round a wall goes in straight lines from corner to corner.
pub type Detours { wall: Wall, weather: Weather, reached: List<Source> }

pub fn Detours.new(origin: Cell, wall: Wall, weather: Weather) -> Detours {
  Detours.from_all([Source { place: place_of(origin) }], wall, weather)
}

fn Detours.from_all(starts: [Source], wall: Wall, weather: Weather) -> Detours {
  var detours = Detours { wall, weather, reached: starts }
  var waiting = wall.corners().map(place => Source { place, minutes: detours.minutes_to(place) })
  while waiting.find_min_by(corner => corner.minutes) is some(nearest) {
    corner = waiting.swap_remove(nearest)
    detours.reached.push(corner)
    for edit other in waiting {
      other.minutes = detours.via(corner, other.place, other.minutes)
    }
  }

  detours
}

// It's infinite if there's no way there.
pub fn Detours.minutes_to(self, place: Vec2<F64>) -> F64 {
  var best = F64.infinity()
  for source in @reached { best = @via(source, place, best) }
  best
}

// Returns the time by a straight line from a source, if that's clear and beats `best`.
fn Detours.via(self, source: Source, place: Vec2<F64>, best: F64) -> F64 {
  if source.minutes >= best { return best }

  way = place - source.place
  var total = source.minutes + fresh_minutes(way, @weather)
  if source.lead > 0.0 {
    facing = way.normalize_or_zero() - downwind(@weather).scale(eccentricity(@weather))
    total = max(total - source.lead / front_speed(facing.normalize_or_zero(), @weather), 0.0)
  }

  if total < best and @wall.is_missed(source.place, place) { total } else { best }
}

// In cells. No part of a front is further than this from one of the points that stand for it.
pub const front_spacing = 0.5

// Returns points along the front at a minute, and the corners behind it, on a square map.
fn Detours.front(self, minute: F64, side: Int) -> List<Vec2<F64>> {
  var points = List<Vec2<F64>>()
  (ahead, across) = (downwind(@weather), toward(@weather.wind_from + 90.0))
  for source in @reached.filter(source => source.minutes < minute) {
    points.push(source.place)
    half_length = (minute - source.minutes) * head_speed(@weather) / (1.0 + eccentricity(@weather))
    count = 1 + (tau * half_length / front_spacing).to_int_clamped(0, 1_000_000)
    for index in 0..count {
      angle = tau * F64(index) / F64(count)
      point = source.place
        + ahead.scale(half_length * (eccentricity(@weather) + angle.cos()))
        + across.scale(half_length * angle.sin() / elongation(@weather))
      is_on_the_map = min(point.x, point.y) >= -0.5 and max(point.x, point.y) <= F64(side) - 0.5
      if is_on_the_map and (@minutes_to(point) / minute - 1.0).abs() < 1e-9 { points.push(point) }
    }
  }

  points
}

// A fire beside a wall whose weather changes once, and which sets out again from all its front.
pub type Shifted { before: Detours, after: Detours, minute: F64 }

// Each point of the front is given a start of `lead` cells, to make up for the gaps between them.
pub fn Detours.shifted(self, minute: F64, weather: Weather, side: Int, lead: F64 = 0.0) -> Shifted {
  starts = @front(minute, side).map(place => Source { place, lead })
  Shifted { before: self, after: Detours.from_all(starts, @wall, weather), minute }
}

pub fn Shifted.minutes_to(self, place: Vec2<F64>) -> F64 {
  early = @before.minutes_to(place)
  if early <= @minute { early } else { @minute + @after.minutes_to(place) }
}
