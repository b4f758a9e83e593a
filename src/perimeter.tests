import ./grid { Grid }

// Returns a square of ground on which the cells with a 1 bit have caught fire.
fn scorched(side: Size, bits: u64) -> Ground {
  var ground = Ground(Grid { columns: side, rows: side }, List.filled(side * side, true))
  for index in 0..side * side {
    cell = Cell { x: index % side, y: index / side }
    if (bits >> index) & 1 == 1 { _ = ground.light(cell, :start(0)) }
  }

  ground
}

fn points(ring: Ring) -> List<(Int, Int)> { ring.corners.map(corner => (corner.x, corner.y)) }

test "a fire with an island has a ring for each, with only the corners" {
  [fire, island] = trace_perimeter(scorched(3, 0b111_101_111)) else panic("two rings")
  expect points(fire) == [(3, 0), (3, 3), (0, 3), (0, 0)] and not fire.is_island
  expect points(island) == [(2, 2), (2, 1), (1, 1), (1, 2)] and island.is_island
}

test "cells that meet at a corner are one fire, and a spot fire is another" {
  expect trace_perimeter(scorched(3, 0)).is_empty()
  expect trace_perimeter(scorched(3, 0b100_010_001)).size == 1
  expect trace_perimeter(scorched(3, 0b100_000_001)).size == 2
}

// Returns how many times a ring goes clockwise around a cell, by its sides to the cell's east.
fn winding(ring: Ring, cell: Cell) -> Int {
  var total = 0
  for index, from in ring.corners {
    to = ring.corners[(index + 1) % ring.corners.size]
    if from.x > cell.x and min(from.y, to.y) <= cell.y < max(from.y, to.y) {
      total += (to.y - from.y).sign()
    }
  }

  total
}

fn expect_exact_outline(side: Size, bits: u64) {
  ground = scorched(side, bits)
  rings = trace_perimeter(ground)
  for x in -1..=side {
    for y in -1..=side {
      cell = Cell { x, y }
      expect rings.sum(ring => winding(ring, cell)) == Int(ground.has_caught(cell))
      expect rings.all(ring => winding(ring, cell) != if ring.is_island { 1 } else { -1 })
    }
  }
}

test "the rings enclose just what has caught fire, on every small map" {
  for bits in 0..512 { expect_exact_outline(3, u64(bits)) }
}

test "the rings enclose just what has caught fire, on larger maps" (bits: u64) {
  expect_exact_outline(8, bits)
}
