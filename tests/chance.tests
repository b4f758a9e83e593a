// Random land and weather, for the tests that play whole exercises.

import random { Rng }
import /src/fuel { Fuel }
import /src/weather { Weather }
import ./maps { Plot, meadow }

pub fn any_weather(edit rng: Rng) -> Weather {
  Weather {
    wind_speed: 200.0 * rng.float().powi(2),
    wind_from: 360.0 * rng.float(),
    moisture: rng.below(27),
  }
}

// Returns bumpy ground, with every fuel and some rock.
pub fn any_plot(edit rng: Rng, columns: Int, rows: Int) -> Plot {
  var plot = meadow(columns, rows)
  for edit fuel in plot.fuels { fuel = Fuel.all[rng.below(5)] }
  for edit meters in plot.elevations { meters = F32(rng.below(12)) }
  plot
}
