const breeze = Weather { wind_speed: 10.0, wind_from: 0.0, moisture: 5 }

test "the wind blows away from where it comes from" {
  (wind_from, toward) = each((0.0, vec2(0.0, 10.0)), (270.0, vec2(10.0, 0.0)))
  expect (Air(Weather { ..breeze, wind_from }).wind - toward).length() < 1e-9
}

test "impossible weather is refused" {
  bad = each(-1.0, 361.0, 0.0 / 0.0, F64.infinity())
  expect Air(Weather { ..breeze, wind_speed: bad }) fails :bad_wind_speed
  expect Air(Weather { ..breeze, wind_from: bad }) fails :bad_wind_direction
  expect Air(Weather { ..breeze, moisture: each(-1, 101) }) fails :bad_moisture
}
