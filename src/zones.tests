import random

type Coordinate = Int where 0 <= it < 27

fn cells(points: [(Coordinate, Coordinate)]) -> List<Cell> { points.map(((x, y)) => Cell { x, y }) }

// Draws a zone on a map of 7 by 5, with a space between the rows.
fn picture(zone: Zone) -> Text {
  List
    .filled_by(
      5,
      y => List.filled_by(7, x => if zone.contains(Cell { x, y }) { "o" } else { "." }).join(""),
    )
    .join(" ")
}

test "a line's zone has round ends, and includes what's exactly at its reach" {
  expect picture(Zone.along(cells([(2, 2), (4, 2)]), 2.0))
    == "..ooo.. .ooooo. ooooooo .ooooo. ..ooo.."
}

test "a line that bends doesn't take in what it encloses" {
  line = cells([(0, 4), (0, 0), (6, 0), (6, 4)])
  expect picture(Zone.along(line, 1.0)) == "ooooooo ooooooo oo...oo oo...oo oo...oo"
}

test "an outline has its inside but not its bays, in either direction" {
  outline = cells([(0, 0), (2, 0), (2, 2), (4, 2), (4, 0), (6, 0), (6, 4), (0, 4)])
  zone = Zone.inside(if each(false, true) { outline.reversed() } else { outline })
  expect picture(zone) == "ooo.ooo ooo.ooo ooooooo ooooooo ooooooo"
}

test "an outline that goes round twice still has its inside" {
  ring = cells([(0, 0), (6, 0), (6, 4), (0, 4)])
  expect picture(Zone.inside(ring + ring)) == "ooooooo ooooooo ooooooo ooooooo ooooooo"
}

test "an outline may be one cell, or a line with no diagonal gap" {
  expect picture(Zone.inside(cells([(1, 1)]))) == "....... .o..... ....... ....... ......."
  expect picture(Zone.inside(cells([(0, 0), (4, 4)]))) == "oo..... ooo.... .ooo... ..ooo.. ...oo.."
}

test "a way meets a line that it crosses or touches, but not one that it passes or stops short of" {
  line = Zone.inside(cells([(4, 2), (4, 6)]))
  (way, is_met) = each(
    (cells([(0, 4), (9, 4)]), true),
    (cells([(2, 0), (6, 4)]), true),
    (cells([(0, 4), (4, 4)]), true),
    (cells([(4, 0), (4, 9)]), true),
    (cells([(2, 0), (7, 4)]), false),
    (cells([(0, 4), (3, 4)]), false),
    (cells([(4, 7), (4, 9)]), false),
  )

  expect line.is_met(way[0], way[1]) == is_met and line.is_met(way[1], way[0]) == is_met
}

type Line = List<(Coordinate, Coordinate)> where 1 <= it.size <= 5
type Tenths = Int where 0 <= it <= 300

test "the index never misses a zone" (line: Line, reach: Tenths) {
  zones = [Zone.along(cells(line), F64(reach) / 10.0), Zone.inside(cells(line))]
  index = ZoneIndex(Grid { columns: 27, rows: 27 }, copy zones[..])
  for position in 0..27 * 27 {
    cell = Cell { x: position % 27, y: position / 27 }
    for number, zone in zones {
      expect not zone.contains(cell) or index.candidates(cell).has(number)
    }
  }
}

type Side = Int where 1 <= it <= 60

test "the index misses none of several zones, on a map of any shape" (
  columns: Side,
  rows: Side,
  seed: u64,
) {
  var rng = random.new(seed)
  zones = List.filled_by(4, number => {
    line =
      List.filled_by(rng.between(1, 4), _ => Cell { x: rng.below(columns), y: rng.below(rows) })
    if number % 2 == 0 { Zone.along(line, F64(rng.below(24)) / 2.0) } else { Zone.inside(line) }
  })

  index = ZoneIndex(Grid { columns, rows }, zones)
  for position in 0..columns * rows {
    cell = Cell { x: position % columns, y: position / columns }
    for number, zone in zones {
      expect not zone.contains(cell) or index.candidates(cell).has(number)
    }
  }
}

test "the index misses no zone on a way, and lists each once and in order" (
  outlines: List<Line>,
  way: [(Coordinate, Coordinate); 2],
) {
  (from, to) = (cells(way)[0], cells(way)[1])
  zones = outlines.map(outline => Zone.inside(cells(outline)))
  found = ZoneIndex(Grid { columns: 27, rows: 27 }, zones).candidates_between(from, to)
  expect every i in 1..found.size { found[i - 1] < found[i] }
  for number, zone in zones {
    expect found.has(number) or not (zone.is_met(from, to) or zone.contains(to))
  }
}
