import ./terrain { Landscape }
import ./weather { Weather }

const origin = Cell { x: 20, y: 20 }

// Returns the embers that one cell throws, over a thousand seeds, in a wind from the north. It's a
// hectare unless another size is given.
fn thrown(fuel: Fuel, wind_speed: F64, cell_size: F64 = 100.0) -> List<Ember> {
  fuels = List.filled(41 * 200, fuel)
  elevations = List.filled(fuels.size, F32(0))
  terrain = Terrain(Landscape { columns: 41, rows: 200, cell_size, fuels, elevations })
  air = Air(Weather { wind_speed, wind_from: 0.0, moisture: 5 })

  var embers = List<Ember>()
  for seed in 0..1000 { embers.append(loft(terrain, origin, air, u64(seed))) }
  embers
}

fn mean_meters(embers: [Ember]) -> Int {
  100 * embers.sum(ember => ember.to.y - origin.y) / embers.size
}

test "short grass throws no embers, and nor does anything in a light wind" {
  expect thrown(:short_grass, 100.0).is_empty() and thrown(:chaparral, 14.0).is_empty()
}

test "a stronger wind throws more embers, and further" {
  (fresh, gale) = (thrown(:chaparral, 30.0), thrown(:chaparral, 60.0))
  expect 160 < fresh.size < 240 and 540 < gale.size < 660
  expect 140 < mean_meters(fresh) < 210 and 300 < mean_meters(gale) < 400
}

test "embers begin to fly just over 15 km/h" {
  expect thrown(:chaparral, 15.0).is_empty() and not thrown(:chaparral, 16.0).is_empty()
}

// A wind of 165 km/h throws ten times as many as one of 30, and carries them 2,750 meters a minute.
test "each fuel throws its own number of embers, which fly for its own time" {
  (fuel, per_hectare, minutes_aloft) =
    each((Fuel.tall_grass, 0.02, 0.1), (:brush, 0.1, 0.2), (:chaparral, 0.2, 0.35))
  embers = thrown(fuel, 165.0)
  expect 0.85 < F64(embers.size) / (10_000.0 * per_hectare) < 1.15
  expect 0.85 < F64(mean_meters(embers)) / (2750.0 * minutes_aloft) < 1.15

  // Each smolders for a minute after its flight. The place where it falls is rounded to a cell.
  for ember in embers {
    meters = 2750.0 * F64(ember.delay - 60_000) / 60_000.0
    expect (100.0 * origin.offset_to(ember.to).length() - meters).abs() < 71.0
  }
}

test "embers fall downwind, and to both sides" {
  offsets = thrown(:chaparral, 60.0).map(ember => origin.offset_to(ember.to))
  expect offsets.all(offset => offset.y >= 0.0 and offset.x.abs() <= 0.27 * offset.y + 0.7)
  expect offsets.any(offset => offset.x < 0.0) and offsets.any(offset => offset.x > 0.0)
}

test "embers veer by up to 15 degrees" {
  offsets = thrown(:chaparral, 165.0).map(ember => origin.offset_to(ember.to))
  expect offsets.any(offset => offset.x.abs() > 0.2 * offset.y + 0.7)
}

test "smaller cells throw as many embers to the hectare, and just as far" {
  embers = thrown(:chaparral, 165.0, cell_size: 50.0)
  expect 425 < embers.size < 575
  expect 820 < 50 * embers.sum(ember => ember.to.y - origin.y) / embers.size < 1100
}

test "the share of embers that catch is the square of the fuel's dryness" {
  embers = thrown(:chaparral, 165.0)
  (moisture, percent) = each((0, 100), (4, 64), (10, 25), (16, 4), (20, 0))
  air = Air(Weather { wind_speed: 0.0, wind_from: 0.0, moisture })
  expect (100 * embers.count(ember => ember.catches(:brush, air)) / embers.size - percent).abs()
    <= 3
}

test "a damper fuel needs a stronger ember" {
  ember = Ember { from: origin, to: origin, delay: 1, feebleness: 0.5 }
  air = Air(Weather { wind_speed: 0.0, wind_from: 0.0, moisture: 5 })
  expect ember.catches(:tall_grass, air) and not ember.catches(:short_grass, air)
  expect not Ember { ..ember, feebleness: 0.0 }.catches(:bare, air)
}
