// A crew is overrun at the first moment that its cell is burning.

import random { Rng }
import /src/crew { Assignment, CrewStatus }
import /src/grid { Cell }
import /src/timing { Millis, hour, minute }
import /src/weather { Weather }
import /wildfire { Exercise }
import ./chance { any_plot, any_weather }
import ./maps { cell, cell_size, lit_time, meadow, west_wind }

test "a crew is overrun when its cell catches, and a later recall changes nothing" {
  var exercise = meadow(100, 60).with_cell_size(30.0).lit_at(cell(5, 10), west_wind(25.0))
  crew =
    exercise.send_crew(Assignment { path: [cell(15, 10), cell(15, 20)], meters_per_hour: 60.0 })
  exercise.advance_to(15 * minute)
  caught = lit_time(exercise, cell(15, 10)) else panic("the head has passed it")
  overrun = CrewStatus { phase: :overrun, cell: cell(15, 10), since: caught }
  expect exercise.crews() == [overrun]

  exercise.advance_to(20 * minute)
  exercise.recall_crew(crew)
  exercise.advance_to(hour)
  expect exercise.crews() == [overrun]
}

fn send_along_the_top(edit exercise: Exercise) {
  _ = exercise.send_crew(Assignment { path: [cell(0, 0), cell(3, 0)], meters_per_hour: 1800.0 })
}

// Nothing spreads here, and the crew has been clearing a cell a minute for 30 seconds.
fn crew_in_wet_grass() -> Exercise {
  var exercise =
    meadow(100, 60).with_cell_size(30.0).begin(Weather { ..west_wind(25.0), moisture: 40 })
  send_along_the_top(edit exercise)
  exercise.advance_to(30_000)
  exercise
}

test "a crew is overrun as it begins a cell that's alight, and a later one gets through" {
  var exercise = crew_in_wet_grass()
  exercise.ignite(cell(1, 0), 1)
  overrun = CrewStatus { phase: :overrun, cell: cell(1, 0), since: minute }
  exercise.advance_to(each(minute, 5 * minute))
  expect exercise.crews() == [overrun] and exercise.states()[0] == :cleared

  exercise.advance_to(5 * minute)
  send_along_the_top(edit exercise)
  exercise.advance_to(hour)
  expect exercise.crews()
    == [overrun, CrewStatus { phase: :finished, cell: cell(3, 0), since: 9 * minute }]
}

test "a start under a crew, or a crew sent into flames, is a burnover before the clock moves" {
  var exercise = crew_in_wet_grass()
  exercise.ignite(cell(0, 0), 1)
  overrun = CrewStatus { phase: :overrun, cell: cell(0, 0), since: 30_000 }
  expect exercise.crews() == [overrun]

  exercise.advance_to(45_000)
  send_along_the_top(edit exercise)
  expect exercise.crews() == [overrun, CrewStatus { ..overrun, since: 45_000 }]
}

const side = 6

// Every command, and every move of a crew, comes at a multiple of this.
const tick = 30_000

// A plain version of a crew that works its way east to the edge of the map.
data PlainCrew { status: CrewStatus, time_per_cell: Millis }

// Call it at each tick, and after each command.
fn PlainCrew.watch(edit self, exercise: Exercise) {
  CrewStatus { phase, cell: place, since } = @status
  if phase != :working { return }

  if exercise.states()[place.y * side + place.x] == :burning {
    caught = lit_time(exercise, place) else panic("it's burning")
    @status = CrewStatus { phase: :overrun, cell: place, since: max(since, caught) }
  } else if exercise.time() == since + @time_per_cell {
    @status.since = exercise.time()
    if place.x == side - 1 { @status.phase = :finished } else { @status.cell.x += 1 }
    @watch(exercise)
  }
}

// Gives the same command to both exercises and to the plain crews.
fn give_any_command(edit rng: Rng, edit exercises: [Exercise], edit crews: List<PlainCrew>) {
  (place, now) = (cell(rng.below(side), rng.below(side)), exercises[0].time())
  match rng.below(3) {
    0 => for edit exercise in exercises {
      exercise.ignite(place, 1) catch :nothing_to_burn(_) {}
    }
    1 => {
      time_per_cell = tick * rng.between(1, 12)
      path: [Cell; 2] = [place, cell(side - 1, place.y)]
      meters_per_hour = cell_size * F64(hour) / F64(time_per_cell)
      for edit exercise in exercises {
        _ = exercise.send_crew(Assignment { path, meters_per_hour })
      }

      status = CrewStatus { phase: :working, cell: place, since: now }
      crews.push(PlainCrew { status, time_per_cell })
    }
    else => if not crews.is_empty() {
      number = rng.below(crews.size)
      for edit exercise in exercises { exercise.recall_crew(number) }
      edit status = crews[number].status
      if status.phase == :working {
        status = CrewStatus { ..status, phase: :recalled, since: now }
      }
    }
  }
}

test "each crew's status is what a lookout who never leaves it would report" (seed: u64) {
  var rng = random.new(seed), crews = List<PlainCrew>()
  (plot, weather) = (any_plot(edit rng, side, side), any_weather(edit rng))

  // The lookout watches the first at every tick, and the second leaps from command to command.
  var exercises = List.filled(2, plot.begin(weather))
  for _ in 0..24 {
    give_any_command(edit rng, edit exercises, edit crews)
    for edit crew in crews { crew.watch(exercises[0]) }
    expect exercises.all(exercise => exercise.crews() == crews.map(crew => crew.status))

    for _ in 0..rng.below(10) {
      exercises[0].advance_to(exercises[0].time() + tick)
      for edit crew in crews { crew.watch(exercises[0]) }
    }

    exercises[1].advance_to(exercises[0].time())
    expect exercises.all(exercise => exercise.crews() == crews.map(crew => crew.status))
  }
}
