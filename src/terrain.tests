const grass = [Fuel.short_grass; 6]
const ramp: [F32; 6] = [0.0, 5.0, 10.0, -1.0, 4.0, 9.0]

fn hillside() -> Landscape {
  Landscape { columns: 3, rows: 2, cell_size: 10.0, fuels: grass, elevations: ramp }
}

test "an even hillside has the same slope everywhere, even at the map's edge" {
  expect Terrain(hillside()).slope(Cell { x: each(0..3), y: each(0..2) }) == vec2(0.5, -0.1)
}

test "a map that's one row has no slope across it" {
  terrain = Terrain(Landscape { ..hillside(), columns: 6, rows: 1 })
  expect terrain.slope(Cell { x: 0, y: 0 }) == vec2(0.5, 0.0)
}

test "a map whose sizes disagree is refused" {
  (columns, rows) = each((0, 0), (-3, -2), (3, 3), (Int.max_value(), 2))
  expect Terrain(Landscape { ..hillside(), columns, rows }) fails :bad_map_size
  expect Terrain(Landscape { ..hillside(), elevations: ramp[1..] }) fails :bad_map_size
}

test "an impossible cell size or elevation is refused" {
  cell_size = each(0.0, 250.1, 500.0, 1000.0, 1001.0, 0.0 / 0.0)
  expect Terrain(Landscape { ..hillside(), cell_size }) fails :bad_cell_size

  var elevations = ramp
  elevations[4] = each(F32(-32768.0), F32(0.0 / 0.0))
  expect Terrain(Landscape { ..hillside(), elevations }) fails :bad_elevation(4)
}

test "an elevation file's usual mark for no data is refused" {
  var elevations = ramp
  elevations[4] = each(F32(-9999.0), F32(9999.0))
  expect Terrain(Landscape { ..hillside(), elevations }) fails :bad_elevation(4)
}

test "the highest peak, the lowest shore and a deep sea floor are accepted" {
  var elevations = ramp
  elevations[4] = each(F32(8849.0), F32(-430.0), F32(-6000.0))
  expect Terrain(Landscape { ..hillside(), elevations }) succeeds
}
