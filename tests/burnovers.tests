// A crew is overrun at the first moment that its cell is burning.

import /src/crew { Assignment, CrewStatus }
import /src/timing { minute }
import /src/weather { Weather }
import /wildfire { Exercise }
import ./maps { cell, hour, lit_time, meadow, west_wind }

test "a crew is overrun when its cell catches, and a later recall changes nothing" {
  var exercise = meadow(100, 60).at_full_scale(west_wind(25.0))
  exercise.ignite(cell(5, 10), 1)
  crew =
    exercise.send_crew(Assignment { path: [cell(15, 10), cell(15, 20)], meters_per_hour: 60.0 })
  exercise.advance_to(15 * minute)
  caught = lit_time(exercise, cell(15, 10)) else panic("the head has passed it")
  overrun = CrewStatus { phase: :overrun, cell: cell(15, 10), since: caught }
  expect exercise.crews() == [overrun]

  exercise.advance_to(20 * minute)
  exercise.recall_crew(crew)
  exercise.advance_to(hour)
  expect exercise.crews() == [overrun]
}

fn send_along_the_top(edit exercise: Exercise) {
  _ = exercise.send_crew(Assignment { path: [cell(0, 0), cell(3, 0)], meters_per_hour: 1800.0 })
}

// Nothing spreads here, and the crew has been clearing a cell a minute for 30 seconds.
fn crew_in_wet_grass() -> Exercise {
  var exercise = meadow(100, 60).at_full_scale(Weather { ..west_wind(25.0), moisture: 40 })
  send_along_the_top(edit exercise)
  exercise.advance_to(30_000)
  exercise
}

test "a crew is overrun as it begins a cell that's alight, and a later one gets through" {
  var exercise = crew_in_wet_grass()
  exercise.ignite(cell(1, 0), 1)
  overrun = CrewStatus { phase: :overrun, cell: cell(1, 0), since: minute }
  exercise.advance_to(each(minute, 5 * minute))
  expect exercise.crews() == [overrun] and exercise.states()[0] == :cleared

  exercise.advance_to(5 * minute)
  send_along_the_top(edit exercise)
  exercise.advance_to(hour)
  expect exercise.crews()
    == [overrun, CrewStatus { phase: :finished, cell: cell(3, 0), since: 9 * minute }]
}

test "a start under a crew, or a crew sent into flames, is a burnover before the clock moves" {
  var exercise = crew_in_wet_grass()
  exercise.ignite(cell(0, 0), 1)
  overrun = CrewStatus { phase: :overrun, cell: cell(0, 0), since: 30_000 }
  expect exercise.crews() == [overrun]

  exercise.advance_to(45_000)
  send_along_the_top(edit exercise)
  expect exercise.crews() == [overrun, CrewStatus { ..overrun, since: 45_000 }]
}
