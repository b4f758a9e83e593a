import ../weather { Air, Weather }

const breeze = Weather { wind_speed: 10.0, wind_from: 0.0, moisture: 5 }

test "a minute is moved to when the fire would have set out at its present speed" {
  // Short grass burns three times as fast as it does now, then not at all, and then twice as fast.
  var spells: List<Spell> = [Spell { air: Air(Weather { ..breeze, moisture: 0 }), since: 0.0 }]
  for (moisture, since) in [(40, 100.0), (5, 101.0), (10, 110.0)] {
    spells.push(spells[spells.size - 1].followed_by(Air(Weather { ..breeze, moisture }), since))
  }

  (minute, moved) =
    each((112.0, 112.0), (110.0, 110.0), (109.0, 108.0), (100.5, 92.0), (98.0, 86.0))
  expect (at_present_moisture(spells, :short_grass, minute) - moved).abs() < 1e-9
}
