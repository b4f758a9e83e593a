// Why a scenario or a command was refused.
//
// Numbers from the console are checked by hand and not by ranged types, because a value that breaks
// its type stops a C call, and a facilitator's slip mustn't end the exercise.

import ./grid { Cell }

pub type Problem =
  | bad_map_size
  | bad_cell_size
  | bad_elevation(Size)
  | bad_wind_speed
  | bad_wind_direction
  | bad_moisture
  | bad_time
  | off_map(Cell)
  | nothing_to_burn(Cell)
  | empty_path
  | bad_crew_speed
  | unknown_crew(Int)
  | bad_road_clearance
  | unknown_junction(Int)
  | unknown_neighborhood(Int)
  | bad_road_speed(Size)
  | bad_road_capacity(Size)
  | bad_vehicles(Size)
  | bad_time_to_get_ready(Size)
  | too_many_vehicles
  | unknown_road(Int)

Problem is Shown {
  fn text(self) -> Text {
    match self {
      :bad_map_size => "the map needs at least one cell, and a fuel and an elevation for each"
      :bad_cell_size => "a cell must be from 1 to 250 meters wide"
      :bad_elevation(index) => "elevation {index} isn't within 9,000 meters of sea level"
      :bad_wind_speed => "the wind's speed must be from 0 to 200 km/h"
      :bad_wind_direction => "the wind's direction must be from 0 to 360 degrees"
      :bad_moisture => "the fuel's moisture must be from 0 to 100 percent"
      :bad_time => "the clock only goes forward, and for at most a hundred years"
      :off_map(cell) => "cell ({cell.x}, {cell.y}) is off the map"
      :nothing_to_burn(cell) => "cell ({cell.x}, {cell.y}) has no unburned fuel"
      :empty_path => "a path or an outline needs at least one cell"
      :bad_crew_speed => "a crew must clear from 1 to 100,000 meters an hour"
      :unknown_crew(crew) => "there's no crew {crew}"
      :bad_road_clearance => "the roads' clearance must be from 0 to 10,000 meters"
      :unknown_junction(junction) => "there's no junction {junction}"
      :unknown_neighborhood(number) => "there's no neighborhood {number}"
      :bad_road_speed(road) => "road {road}'s speed must be from 1 to 200 km/h, or 0 for 50"
      :bad_road_capacity(road) =>
        "road {road}'s capacity must be from 1 to 20,000 vehicles an hour, or 0 for 600"
      :bad_vehicles(number) => "neighborhood {number} must have from 0 to 100,000 vehicles"
      :bad_time_to_get_ready(number) =>
        "neighborhood {number}'s time to get ready must be from 0 to 24 hours"
      :too_many_vehicles => "a town can have at most 1,000,000 vehicles"
      :unknown_road(road) => "there's no road {road}"
    }
  }
}
