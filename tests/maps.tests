// Small maps for the tests of whole exercises.

import /src/fuel { Fuel }
import /src/grid { Cell }
import /src/ground { State }
import /src/terrain { Landscape }
import /src/timing { Millis }
import /src/town_plan { TownPlan }
import /src/weather { Weather }
import /wildfire { Exercise, Scenario }

// Short grass burns at 1.2 meters a minute in this, so it takes 10 minutes to cross a cell.
pub const calm = Weather { wind_speed: 0.0, wind_from: 0.0, moisture: 6 }
pub const cell_size = 12.0

pub fn cell(x: Int, y: Int) -> Cell { Cell { x, y } }

pub fn west_wind(wind_speed: F64) -> Weather { Weather { ..calm, wind_speed, wind_from: 270.0 } }

// A map that owns its lists.
pub data Plot { columns: Int, rows: Int, cell_size: F64, fuels: List<Fuel>, elevations: List<F32> }

// Returns a flat field of short grass.
pub fn meadow(columns: Int, rows: Int) -> Plot {
  size = columns * rows
  Plot {
    columns,
    rows,
    cell_size,
    fuels: List.filled(size, Fuel.short_grass),
    elevations: List.filled(size, F32(0)),
  }
}

// Returns a flat map with a character for each cell.
pub fn drawn(rows: [Str]) -> Plot {
  Plot { ..meadow(rows[0].size, rows.size), fuels: rows.join("").bytes.map(fuel_of) }
}

table fuel_of(symbol: u8) -> Fuel {
  '.'  => :short_grass
  't'  => :tall_grass
  'b'  => :brush
  'c'  => :chaparral
  else => :bare
}

pub fn Plot.with_cell_size(self, meters: F64) -> Plot { Plot { ..self, cell_size: meters } }

pub fn Plot.landscape(self) -> Landscape {
  Landscape {
    columns: @columns,
    rows: @rows,
    cell_size: @cell_size,
    fuels: @fuels,
    elevations: @elevations,
  }
}

// Returns an exercise at time 0, with nothing burning.
pub fn Plot.begin(
  self,
  weather: Weather = calm,
  town: TownPlan = TownPlan {},
  seed: u64 = 0,
) -> Exercise {
  Exercise(Scenario { landscape: @landscape(), weather, town, seed })
}

// Returns an exercise in which a fire has just started.
pub fn Plot.lit_at(self, origin: Cell, weather: Weather = calm) -> Exercise {
  var exercise = @begin(weather)
  exercise.ignite(origin, 1)
  exercise
}

// Returns the cells' states as text, with a space after each row but the last.
pub fn picture(exercise: Exercise, columns: Int) -> Text {
  exercise.states().map(symbol_of).chunks(columns).map(row => row.join("")).join(" ")
}

table symbol_of(state: State) -> Str {
  :unburned => "."
  :barren   => "#"
  :cleared  => "="
  :burning  => "*"
  :burned   => "x"
}

pub fn lit_time(exercise: Exercise, place: Cell) -> Millis? { exercise.ignition_of(place)?.at }
