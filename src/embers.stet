// Embers that the wind carries ahead of the front.

import math { tau }
import random
import vectors { Vec2, vec2 }
import ./fuel { Fuel, traits }
import ./grid { Cell }
import ./terrain { Terrain }
import ./timing { Millis, from_minutes }
import ./weather { Air }

// A lighter wind than this, in km/h, drops embers back into the flames.
const lofting_wind = 15.0

// An ember flies up to this far to either side of the wind's direction.
const max_veer = tau / 24.0

// How long an ember glows where it fell before there's a flame.
const smolder_minutes = 1.0

pub data Ember {
  from: Cell,
  to: Cell,
  // From being lofted to starting a fire.
  delay: Millis,
  // From 0 to 1. The lower it is, the damper the fuel that this ember can light.
  feebleness: F64,
}

// Returns the embers that a cell throws, leaving out any that fly off the map.
//
// Each cell has its own random numbers. So when an exercise is run again with other decisions, a
// cell throws the same embers in the same weather.
pub fn loft(terrain: Terrain, from: Cell, air: Air, seed: u64) -> List<Ember> {
  claim every ember in result { ember.delay > 0 }

  var embers = List<Ember>()
  wind_speed = air.wind.length()
  if wind_speed <= lofting_wind { return embers }

  var rng = random.stream(seed, terrain.grid.index(from))
  fuel = traits(terrain.fuel(from))
  hectares = terrain.cell_size * terrain.cell_size / 10_000.0
  expected = fuel.embers_per_hectare * hectares * (wind_speed / lofting_wind - 1.0)
  for _ in 0..round_down(expected + rng.float()) {
    // Most fall close by, and a few go several times as far.
    minutes_aloft = -fuel.minutes_aloft * (1.0 - rng.float()).ln()
    veer = max_veer * (rng.float() - rng.float())
    feebleness = rng.float()

    meters = turned(air.wind, veer).scale(minutes_aloft * 1000.0 / 60.0)
    to = Cell {
      x: from.x + round_down(meters.x / terrain.cell_size + 0.5),
      y: from.y + round_down(meters.y / terrain.cell_size + 0.5),
    }

    delay = from_minutes(minutes_aloft + smolder_minutes)
    if terrain.grid.has(to) { embers.push(Ember { from, to, delay, feebleness }) }
  }

  embers
}

// Returns whether an ember can light the fuel that it fell in.
pub fn Ember.catches(self, fuel: Fuel, air: Air) -> Bool {
  @feebleness < fuel.dryness(air.moisture).powi(2)
}

fn turned(vector: Vec2<F64>, angle: F64) -> Vec2<F64> {
  vector.scale(angle.cos()) + vec2(-vector.y, vector.x).scale(angle.sin())
}

fn round_down(number: F64) -> Int {
  number.floor().to_int() else panic("the wind and the cell size are within their limits")
}
