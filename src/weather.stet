// The weather, which is the same all over the map.

import vectors { Vec2, vec2 }
import ./fuel { Fuel }
import ./problem { Problem }

pub data Weather {
  // From 0 to 200 km/h.
  wind_speed: F64,
  // Where the wind comes from, in degrees clockwise from north, from 0 to 360.
  wind_from: F64,
  // The water in fine dead fuel, as a percentage of its dry weight, from 0 to 100.
  moisture: Int,
}

// Weather that has been checked, with the wind in km/h toward the east and the south.
pub type Air { pub readonly wind: Vec2<F64>, pub readonly moisture: Int }

pub spec fn is_real_weather(weather: Weather) -> Bool {
  0.0 <= weather.wind_speed <= 200.0
    and 0.0 <= weather.wind_from <= 360.0
    and 0 <= weather.moisture <= 100
}

// A calm from the east and one from the west are the same, though their zeros differ in sign.
pub spec fn is_same_air(a: Air, b: Air) -> Bool {
  a.moisture == b.moisture and (a.wind == b.wind or identical(a.wind, b.wind))
}

pub fn Air.new(weather: Weather) -> Air fails Problem {
  claim succeeds == is_real_weather(weather)
  claim if succeeds { result.moisture == weather.moisture }

  if not 0.0 <= weather.wind_speed <= 200.0 { fail :bad_wind_speed }
  if not 0.0 <= weather.wind_from <= 360.0 { fail :bad_wind_direction }
  if not 0 <= weather.moisture <= 100 { fail :bad_moisture }

  angle = weather.wind_from.to_radians()
  Air {
    wind: vec2(-angle.sin(), angle.cos()).scale(weather.wind_speed),
    moisture: weather.moisture,
  }
}

// The weather from one change to the next. Its times are in minutes since the exercise began.
pub data Spell {
  air: Air,
  since: F64,
  // When the moisture last changed.
  moisture_since: F64 = 0.0,
}

// Returns the spell that follows this one, if the weather changes at a minute.
pub fn Spell.followed_by(self, air: Air, since: F64) -> Spell {
  moisture_since = if air.moisture == @air.moisture { @moisture_since } else { since }
  Spell { air, since, moisture_since }
}

// Returns the average wind from a minute in the first of some spells to a later one in the last.
pub fn mean_wind(spells: [Spell], from: F64, until: F64) -> Vec2<F64> {
  var total = Vec2<F64>.zero(), end = until
  for _, spell in reverse spells {
    total += spell.air.wind.scale(end - max(spell.since, from))
    end = spell.since
  }

  total.scale(1.0 / (until - from))
}

// Returns when a fire that set out at a minute would have had to, to have come as far with the
// moisture always as it is now. The fuel has to be dry enough to burn now.
pub fn at_present_moisture(spells: [Spell], fuel: Fuel, minute: F64) -> F64 {
  present = spells[spells.size - 1]
  if minute >= present.moisture_since { return minute }

  var dry_minutes = 0.0, end = present.since
  for _, spell in reverse spells {
    dry_minutes += fuel.dryness(spell.air.moisture) * (end - max(spell.since, minute))
    if spell.since <= minute { break }
    end = spell.since
  }

  present.since - dry_minutes / fuel.dryness(present.air.moisture)
}
