import ./grid { Cell }

test "a road's times are rounded to the nearest millisecond, and to at least 1" {
  junctions = [0, 100].map(x => Junction { cell: Cell { x, y: 0 }, is_safe: false })
  expect driving_time(Road { from: 0, to: 0 }, junctions, 30.0) == 1
  expect driving_time(Road { from: 0, to: 1, speed: 7.0 }, junctions, 30.0) == 1_542_857
  expect driving_time(Road { from: 0, to: 1, speed: 11.0 }, junctions, 10.0) == 327_273

  bends: List<Cell> = [Cell { x: 30, y: 40 }, Cell { x: 30, y: 0 }]
  expect driving_time(Road { from: 0, to: 0, bends, speed: 60.0 }, junctions, 30.0) == 216_000
  expect [7, 11, 256].map(capacity => spacing(Road { from: 0, to: 1, capacity }))
    == [514_286, 327_273, 14_063]
}
