import vectors { vec2 }
import ../weather { Weather }

const breeze = Weather { wind_speed: 10.0, wind_from: 0.0, moisture: 5 }

test "the mean wind counts each spell for just its part of the time" {
  spells = [
    Spell { air: Air(breeze), since: 0.0 },
    Spell { air: Air(Weather { ..breeze, wind_from: 270.0 }), since: 11.0 },
  ]

  expect (mean_wind(spells, 10.0, 14.0) - vec2(7.5, 2.5)).length() < 1e-9
}
