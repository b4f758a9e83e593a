// The way that a fire came doesn't change its speed.

import /src/timing { hour, minute }
import /src/town_plan { Junction, Neighborhood, Road, TownPlan }
import ./maps { Plot, cell, lit_time, meadow, west_wind }

// The break runs along the fire's southern flank, from the west edge to column 40.
fn meadow_with_a_break() -> Plot {
  var plot = meadow(100, 60)
  for x in 0..=40 { plot.fuels[31 * 100 + x] = :bare }
  plot
}

test "a fire that rounds the end of a break only creeps back into the wind" {
  var exercise = meadow_with_a_break().with_cell_size(30.0).lit_at(cell(10, 30), west_wind(25.0))
  exercise.advance_to(465 * minute)
  expect lit_time(exercise, cell(33, 32)) is some(behind) and behind >= 200 * minute
  expect lit_time(exercise, cell(70, 30)) is some(ahead) and 52 * minute <= ahead <= 66 * minute
}

test "a break buys time for the neighborhood behind it" {
  town = TownPlan {
    junctions: [
      Junction { cell: cell(32, 33), is_safe: false },
      Junction { cell: cell(32, 59), is_safe: true },
    ],
    roads: [Road { from: 0, to: 1 }],
    neighborhoods: [Neighborhood { exits: [0] }],
    road_clearance: 0.0,
  }

  var exercise = meadow_with_a_break().with_cell_size(30.0).begin(west_wind(25.0), town)
  exercise.ignite(cell(10, 30), 1)
  exercise.advance_to(200 * minute)
  expect exercise.open_roads() == [true] and exercise.neighborhoods()[0].cut_off_at is none
  exercise.advance_to(465 * minute)
  expect exercise.neighborhoods()[0].cut_off_at is not none
}

test "a fire that rounds the end of a break only creeps back downhill" {
  var hill = meadow_with_a_break()
  hill.elevations = List.filled_by(100 * 60, index => F32(15 * (index % 100)))
  var exercise = hill.with_cell_size(30.0).lit_at(cell(10, 30))
  exercise.advance_to(24 * hour)
  expect lit_time(exercise, cell(33, 32)) is some(behind) and behind >= 250 * minute
}
