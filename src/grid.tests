type Coordinate = Int where 0 <= it <= 30

test "a path's cells go through each of its points, with no gap" (
  points: List<(Coordinate, Coordinate)>,
) {
  path = points.map(((x, y)) => Cell { x, y })
  cells = cells_along(path)
  expect cells.first() == path.first() and cells.last() == path.last()
  expect path.all(point => cells.has(point))
  expect every i in 1..cells.size { cells[i].touches(cells[i - 1]) }
}

test "a slanting line keeps to the nearest cells" {
  cells = cells_along([Cell { x: 6, y: 2 }, Cell { x: 0, y: 0 }])
  expect cells.map(cell => cell.y) == [2, 2, 1, 1, 1, 0, 0]
}
