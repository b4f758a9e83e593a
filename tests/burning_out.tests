// A cell goes out within ten minutes of having nowhere left to spread.

import random
import /src/crew { Assignment }
import /src/grid { Cell }
import /src/ground { State }
import /src/timing { Millis, minute }
import /src/weather { Weather }
import /wildfire { Exercise }
import ./chance { any_plot }
import ./figures { too_wet }
import ./maps { Plot, cell }

const side = 5

fn state_at(exercise: Exercise, x: Int, y: Int) -> State {
  if 0 <= x < side and 0 <= y < side { exercise.states()[y * side + x] } else { :barren }
}

fn can_spread(exercise: Exercise, plot: Plot, from: Cell, moisture: Int) -> Bool {
  from.neighbors().any(to => {
    state_at(exercise, to.x, to.y) == :unburned
      and moisture < too_wet(plot.fuels[to.y * side + to.x])
      and (state_at(exercise, from.x, to.y) is :unburned | :burning
        or state_at(exercise, to.x, from.y) is :unburned | :burning)
  })
}

test "no cell stays alight for long once rain, a crew or the fire has left it nothing to light" (
  seed: u64,
) {
  var rng = random.new(seed)
  plot = any_plot(edit rng, side, side)
  var weather = Weather { wind_speed: 0.0, wind_from: 0.0, moisture: rng.below(20) }
  var exercise = plot.with_cell_size(30.0).begin(weather)

  // For each cell, the end of the last minute that it began unlit or with somewhere to spread.
  var needed_until: List<Millis> = List.filled(side * side, 0)
  for _ in 0..600 {
    place = cell(rng.below(side), rng.below(side))
    match rng.below(200) {
      0..=2 => exercise.ignite(place, 1) catch :nothing_to_burn(_) {}
      3 => _ = exercise.send_crew(Assignment { path: [place], meters_per_hour: 600.0 })
      4..=5 => weather.moisture = rng.below(30)
      else => {}
    }

    exercise.set_weather(weather)
    for index, state in exercise.states() {
      here = cell(index % side, index / side)
      if state == :unburned or can_spread(exercise, plot, here, weather.moisture) {
        needed_until[index] = exercise.time() + minute
      }

      expect state != :burning or exercise.time() < needed_until[index] + 10 * minute
    }

    exercise.advance_to(exercise.time() + minute)
  }
}
