// The weather, which is the same all over the map.

import vectors { Vec2, vec2 }
import ./problem { Problem }

pub data Weather {
  // From 0 to 200 km/h.
  wind_speed: F64,
  // Where the wind comes from, in degrees clockwise from north, from 0 to 360.
  wind_from: F64,
  // The water in fine dead fuel, as a percentage of its dry weight, from 0 to 100.
  moisture: Int,
}

// Weather that has been checked, with the wind in km/h toward the east and the south.
pub type Air { pub readonly wind: Vec2<F64>, pub readonly moisture: Int }

pub spec fn is_real_weather(weather: Weather) -> Bool {
  0.0 <= weather.wind_speed <= 200.0
    and 0.0 <= weather.wind_from <= 360.0
    and 0 <= weather.moisture <= 100
}

// A calm from the east and one from the west are the same, though their zeros differ in sign.
pub spec fn is_same_air(a: Air, b: Air) -> Bool {
  a.moisture == b.moisture and (a.wind == b.wind or identical(a.wind, b.wind))
}

pub fn Air.new(weather: Weather) -> Air fails Problem {
  claim succeeds == is_real_weather(weather)
  claim if succeeds { result.moisture == weather.moisture }

  if not 0.0 <= weather.wind_speed <= 200.0 { fail :bad_wind_speed }
  if not 0.0 <= weather.wind_from <= 360.0 { fail :bad_wind_direction }
  if not 0 <= weather.moisture <= 100 { fail :bad_moisture }

  angle = weather.wind_from.to_radians()
  Air {
    wind: vec2(-angle.sin(), angle.cos()).scale(weather.wind_speed),
    moisture: weather.moisture,
  }
}
