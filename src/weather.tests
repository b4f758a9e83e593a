const breeze = Weather { wind_speed: 10.0, wind_from: 0.0, moisture: 5 }

test "the wind blows away from where it comes from" {
  (wind_from, toward) = each((0.0, vec2(0.0, 10.0)), (270.0, vec2(10.0, 0.0)))
  expect (Air(Weather { ..breeze, wind_from }).wind - toward).length() < 1e-9
}

test "impossible weather is refused" {
  bad = each(-1.0, 361.0, 0.0 / 0.0, F64.infinity())
  expect Air(Weather { ..breeze, wind_speed: bad }) fails :bad_wind_speed
  expect Air(Weather { ..breeze, wind_from: bad }) fails :bad_wind_direction
  expect Air(Weather { ..breeze, moisture: each(-1, 101) }) fails :bad_moisture
}

test "the mean wind counts each spell for just its part of the time" {
  spells = [
    Spell { air: Air(breeze), since: 0.0 },
    Spell { air: Air(Weather { ..breeze, wind_from: 270.0 }), since: 11.0 },
  ]

  expect (mean_wind(spells, 10.0, 14.0) - vec2(7.5, 2.5)).length() < 1e-9
}

test "a minute is moved to when the fire would have set out at its present speed" {
  // Short grass burns three times as fast as it does now, then not at all, and then twice as fast.
  var spells: List<Spell> = [Spell { air: Air(Weather { ..breeze, moisture: 0 }), since: 0.0 }]
  for (moisture, since) in [(40, 100.0), (5, 101.0), (10, 110.0)] {
    spells.push(spells[spells.size - 1].followed_by(Air(Weather { ..breeze, moisture }), since))
  }

  (minute, moved) =
    each((112.0, 112.0), (110.0, 110.0), (109.0, 108.0), (100.5, 92.0), (98.0, 86.0))
  expect (at_present_moisture(spells, :short_grass, minute) - moved).abs() < 1e-9
}
