import random { Rng }
import /src/crew { Assignment, CrewStatus }
import /src/grid { Cell, cells_along }
import /src/timing { end_of_time, hour, minute, nearest_millis }
import /src/weather { Weather }
import ./chance { any_plot, any_weather }
import ./maps { calm, cell, drawn, lit_time, meadow, picture }

// At 720 meters an hour, a crew clears a cell a minute.
fn line(path: [Cell], meters_per_hour: F64 = 720.0) -> Assignment {
  Assignment { path, meters_per_hour }
}

test "a crew clears one cell after another, and a diagonal takes longer" {
  var exercise = drawn([".#..", "...."]).begin()
  exercise.advance_to(hour)
  expect exercise.send_crew(line([cell(0, 0), cell(2, 0), cell(3, 1)])) == 0

  exercise.advance_to(hour + 3 * minute - 1)
  expect picture(exercise, 4) == "=#.. ...."
  expect exercise.crews()
    == [CrewStatus { phase: :working, cell: cell(2, 0), since: hour + 2 * minute }]

  exercise.advance_to(2 * hour)
  expect picture(exercise, 4) == "=#=. ...="
  expect exercise.crews()
    == [CrewStatus { phase: :finished, cell: cell(3, 1), since: hour + 3 * minute + 84_853 }]
}

test "breaks of the same length take the same time, straight, slanting or bent" {
  var exercise = meadow(261, 101).with_cell_size(30.0).begin()
  _ = exercise.send_crew(line([cell(0, 0), cell(260, 0)], 900.0))
  _ = exercise.send_crew(line([cell(0, 0), cell(240, 100)], 900.0))
  _ = exercise.send_crew(line([cell(0, 0), cell(120, 50), cell(0, 100)], 900.0))

  exercise.advance_to(262 * minute)
  for crew in exercise.crews()[1..] { expect crew.cell.offset_to(cell(120, 50)).length() <= 2.0 }

  exercise.advance_to(10 * hour)
  for crew in exercise.crews() {
    expect crew.phase == :finished and (crew.since - 522 * minute).abs() <= 1000
  }
}

// A point may be repeated, and a path may double back. The times are right to the millisecond.
test "a crew keeps its pace all along any path" (seed: u64) {
  var rng = random.new(seed)
  (width, meters_per_hour) = (250.0.pow(rng.float()), 100_000.0.pow(rng.float()))
  reach = rng.between(1, 40)
  path = List.filled_by(rng.between(1, 6), _ => cell(rng.below(reach), rng.below(reach)))
  var exercise = meadow(reach, reach).with_cell_size(width).begin()
  exercise.advance_to(hour)
  _ = exercise.send_crew(line(path, meters_per_hour))

  // `due` is when it should have cleared the start of each leg, and at last the end of the path.
  time_per_cell = F64(hour) * width / meters_per_hour
  var due = F64(hour) + time_per_cell
  for leg in 1..path.size {
    (way, share) = (path[leg - 1].offset_to(path[leg]), rng.float())
    exercise.advance_to(nearest_millis(due + share * way.length() * time_per_cell))
    place = path[leg - 1].center() + way.scale(share)
    expect (exercise.crews()[0].cell.center() - place).length() < 2.0
    due += way.length() * time_per_cell
  }

  exercise.advance_to(end_of_time)
  expect exercise.crews()[0].phase == :finished
  expect (F64(exercise.crews()[0].since) - due).abs() < 1.0
  cut = cells_along(path)
  for index, state in exercise.states() {
    expect (state == :cleared) == cut.has(cell(index % reach, index / reach))
  }
}

type Column = Int where 1 <= it <= 14
type Degrees = Int where 0 <= it <= 360

test "the front never crosses a finished break" (
  top: Column,
  bend: Column,
  bottom: Column,
  wind_from: Degrees,
) {
  var exercise =
    meadow(16, 16).begin(Weather { ..calm, wind_speed: 60.0, wind_from: F64(wind_from) })
  _ = exercise.send_crew(line([cell(top, 0), cell(bend, 7), cell(bottom, 15)]))
  exercise.advance_to(hour)
  exercise.ignite(cell(0, 8), 1)
  exercise.advance_to(99 * hour)
  expect every y in 0..16 {
    lit_time(exercise, cell(0, y)) is not none and lit_time(exercise, cell(15, y)) is none
  }
}

const side = 10

// Returns whether a step starts on a break, or passes between two of its cells.
fn crosses(from: Cell, to: Cell, cut: [Cell]) -> Bool {
  cut.has(from) or (cut.has(cell(from.x, to.y)) and cut.has(cell(to.x, from.y)))
}

// Cuts a break while fires start beside the crew and the weather changes. Returns how many cells
// caught right beside a part that was finished.
fn expect_a_hurried_break_to_hold(edit rng: Rng) -> Int {
  plot = any_plot(edit rng, side, side).with_cell_size(30.0)
  var exercise = plot.begin(any_weather(edit rng), seed: u64(rng.below(1000)))
  path = [0, rng.below(side), side - 1].map(y => cell(rng.below(side), y))
  cells = cells_along(path)

  var pressed = 0
  _ = exercise.send_crew(line(path, 500.0 + 10_000.0 * rng.float()))
  for turn in 0..40 {
    (crew, seen) = (exercise.crews()[0], exercise.ignitions().size)
    done = if crew.phase == :finished { cells.size } else { cells.find(crew.cell) else 0 }
    if rng.below(3) == 0 {
      beside = crew.cell.neighbors()[rng.below(8)]
      exercise.ignite(beside, 1) catch :off_map(_) | :nothing_to_burn(_) {}
    }

    exercise.advance_to(if turn < 39 { exercise.time() + rng.below(minute) } else { end_of_time })
    if rng.below(4) == 0 { exercise.set_weather(any_weather(edit rng)) }
    for lit in exercise.ignitions()[seen..] {
      expect not cells[..done].has(lit.cell)
      if lit.cause is :neighbor(source) { expect not crosses(source, lit.cell, cells[..done]) }
      if cells[..done].any(place => place.touches(lit.cell)) { pressed += 1 }
    }
  }

  pressed
}

test "each finished part of a break holds in mid-fire, in any fuel and through any weather" (
  seed: u64,
) {
  var rng = random.new(seed), pressed = 0
  for _ in 0..1000 {
    if pressed < 200 { pressed += expect_a_hurried_break_to_hold(edit rng) }
  }

  expect pressed >= 200
}

test "a step that's under way is stopped when a diagonal break closes in front of it" {
  var exercise = drawn(["c#", ".."]).lit_at(cell(0, 0), Weather { ..calm, moisture: 0 })
  exercise.advance_to(4 * minute)
  _ = exercise.send_crew(line([cell(0, 1)]))
  exercise.advance_to(hour)
  expect picture(exercise, 2) == "x# =."
}

test "an old scar is part of a break, and the fire goes out against it" {
  var exercise = meadow(2, 2).lit_at(cell(1, 0), Weather { ..calm, moisture: 40 })
  exercise.advance_to(hour)
  _ = exercise.send_crew(line([cell(1, 0), cell(0, 1)]))
  exercise.advance_to(2 * hour)
  exercise.set_weather(calm)
  exercise.ignite(cell(0, 0), 2)
  exercise.advance_to(3 * hour)
  expect picture(exercise, 2) == "xx =."
}

test "a cell that's cleared as the front creeps toward it doesn't catch, unless it's a tie" {
  var exercise = meadow(3, 1).lit_at(cell(0, 0))
  (start, outcome) = each((9 * minute - 1, "x=."), (9 * minute, "xxx"))
  exercise.advance_to(start)
  _ = exercise.send_crew(line([cell(1, 0)]))
  exercise.advance_to(hour)
  expect picture(exercise, 3) == outcome
}

test "a crew that the fire overtakes stops there, even if the flames have passed" {
  var exercise = drawn(["..#."]).lit_at(cell(0, 0))
  _ = exercise.send_crew(line([cell(1, 0), cell(3, 0)], meters_per_hour: 12.0))
  exercise.advance_to(9 * hour)
  expect exercise.crews() == [CrewStatus { phase: :overrun, cell: cell(1, 0), since: 10 * minute }]
  expect picture(exercise, 4) == "xx#."
}

test "a crew carries on through ground that has burned out, but not through flames" {
  var exercise = drawn(["c#."]).lit_at(cell(0, 0))
  (start, outcome) = each((hour, "x#="), (minute, "x#."))
  exercise.advance_to(start)
  _ = exercise.send_crew(line([cell(0, 0), cell(2, 0)]))
  exercise.advance_to(2 * hour)
  expect picture(exercise, 3) == outcome
}

test "crews work side by side, and one that's recalled leaves what it has cleared" {
  var exercise = meadow(4, 2).begin()
  slow = exercise.send_crew(line([cell(0, 0), cell(3, 0)]))
  fast = exercise.send_crew(line([cell(0, 1), cell(3, 1)], meters_per_hour: 1440.0))
  exercise.advance_to(2 * minute)
  exercise.recall_crew(slow)
  exercise.recall_crew(fast)
  exercise.advance_to(hour)
  expect picture(exercise, 4) == "==.. ===="
  expect exercise.crews().map(crew => crew.phase) == [:recalled, :finished]
}

test "an impossible order is refused" {
  var exercise = meadow(2, 2).begin()
  expect exercise.send_crew(line([])) fails :empty_path
  expect exercise.send_crew(line([cell(0, 0), cell(0, 2)])) fails :off_map(cell(0, 2))
  expect exercise.send_crew(line([cell(0, 0)], each(0.0, 1e6, 0.0 / 0.0))) fails :bad_crew_speed
  expect exercise.recall_crew(0) fails :unknown_crew(0)
}
