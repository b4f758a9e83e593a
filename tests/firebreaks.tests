import /src/crew { Assignment, CrewStatus }
import /src/grid { Cell }
import /src/timing { minute }
import /src/weather { Weather }
import /wildfire { Exercise }
import ./maps { calm, cell, drawn, hour, lit_time, meadow, picture }

// At 720 meters an hour, a crew clears a cell a minute.
fn line(path: [Cell], meters_per_hour: F64 = 720.0) -> Assignment {
  Assignment { path, meters_per_hour }
}

test "a crew clears one cell after another, and a diagonal takes longer" {
  var exercise = Exercise(drawn([".#..", "...."]).scenario(calm))
  exercise.advance_to(hour)
  expect exercise.send_crew(line([cell(0, 0), cell(2, 0), cell(3, 1)])) == 0

  exercise.advance_to(hour + 3 * minute - 1)
  expect picture(exercise, 4) == "=#.. ...."
  expect exercise.crews()
    == [CrewStatus { phase: :working, cell: cell(2, 0), since: hour + 2 * minute }]

  exercise.advance_to(2 * hour)
  expect picture(exercise, 4) == "=#=. ...="
  expect exercise.crews()
    == [CrewStatus { phase: :finished, cell: cell(3, 1), since: hour + 3 * minute + 84_853 }]
}

type Column = Int where 1 <= it <= 14
type Degrees = Int where 0 <= it <= 360

test "the front never crosses a finished break" (
  top: Column,
  bend: Column,
  bottom: Column,
  wind_from: Degrees,
) {
  var exercise = Exercise(meadow(16, 16)
    .scenario(Weather { ..calm, wind_speed: 60.0, wind_from: F64(wind_from) }))
  _ = exercise.send_crew(line([cell(top, 0), cell(bend, 7), cell(bottom, 15)]))
  exercise.advance_to(hour)
  exercise.ignite(cell(0, 8), 1)
  exercise.advance_to(99 * hour)
  expect every y in 0..16 {
    lit_time(exercise, cell(0, y)) is not none and lit_time(exercise, cell(15, y)) is none
  }
}

test "a cell that's cleared as the front creeps toward it doesn't catch, unless it's a tie" {
  var exercise = meadow(3, 1).lit_at(cell(0, 0))
  (start, outcome) = each((9 * minute - 1, "x=."), (9 * minute, "xxx"))
  exercise.advance_to(start)
  _ = exercise.send_crew(line([cell(1, 0)]))
  exercise.advance_to(hour)
  expect picture(exercise, 3) == outcome
}

test "a crew that the fire overtakes stops there, even if the flames have passed" {
  var exercise = drawn(["..#."]).lit_at(cell(0, 0))
  _ = exercise.send_crew(line([cell(1, 0), cell(3, 0)], meters_per_hour: 12.0))
  exercise.advance_to(9 * hour)
  expect exercise.crews() == [CrewStatus { phase: :overrun, cell: cell(1, 0), since: 10 * minute }]
  expect picture(exercise, 4) == "xx#."
}

test "a crew carries on through ground that has burned out, but not through flames" {
  var exercise = drawn(["c#."]).lit_at(cell(0, 0))
  (start, outcome) = each((hour, "x#="), (minute, "x#."))
  exercise.advance_to(start)
  _ = exercise.send_crew(line([cell(0, 0), cell(2, 0)]))
  exercise.advance_to(2 * hour)
  expect picture(exercise, 3) == outcome
}

test "crews work side by side, and one that's recalled leaves what it has cleared" {
  var exercise = Exercise(meadow(4, 2).scenario(calm))
  slow = exercise.send_crew(line([cell(0, 0), cell(3, 0)]))
  fast = exercise.send_crew(line([cell(0, 1), cell(3, 1)], meters_per_hour: 1440.0))
  exercise.advance_to(2 * minute)
  exercise.recall_crew(slow)
  exercise.recall_crew(fast)
  exercise.advance_to(hour)
  expect picture(exercise, 4) == "==.. ===="
  expect exercise.crews().map(crew => crew.phase) == [:recalled, :finished]
}

test "an impossible order is refused" {
  var exercise = Exercise(meadow(2, 2).scenario(calm))
  expect exercise.send_crew(line([])) fails :empty_path
  expect exercise.send_crew(line([cell(0, 0), cell(0, 2)])) fails :off_map(cell(0, 2))
  expect exercise.send_crew(line([cell(0, 0)], each(0.0, 1e6, 0.0 / 0.0))) fails :bad_crew_speed
  expect exercise.recall_crew(0) fails :unknown_crew(0)
}
