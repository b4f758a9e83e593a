// No fire gets across a trigger unannounced, on the ground or by an ember.

import random
import /src/evacuation { Event }
import /src/grid { Cell, cells_along }
import /src/timing { hour, minute }
import /src/town_plan { Junction, Neighborhood, Road, TownPlan, Trigger }
import /src/weather { Weather }
import /wildfire { Exercise }
import ./chance { any_plot, any_weather }
import ./maps { calm, cell, drawn, west_wind }

const highway_line: List<Cell> = [Cell { x: 100, y: 0 }, Cell { x: 100, y: 99 }]

// Starts a fire in chaparral, upwind of a highway in column 100 and of the town beyond it.
fn west_of_the_highway(outline: [Cell], highway: Str, wind_speed: F64, seed: u64) -> Exercise {
  row = "c".repeat(100) + highway + "c".repeat(99)
  plot = drawn(List.filled(100, row[..]))
  town = TownPlan {
    junctions: [
      Junction { cell: cell(190, 50), is_safe: false },
      Junction { cell: cell(199, 0), is_safe: true },
    ],
    roads: [Road { from: 0, to: 1 }],
    neighborhoods: [Neighborhood { exits: [0], vehicles: 100 }],
    triggers: [Trigger { outline, neighborhoods: [0] }],
  }

  weather = Weather { ..west_wind(wind_speed), moisture: 5 }
  var exercise = plot.with_cell_size(30.0).begin(weather, town, seed)
  exercise.ignite(cell(0, 50), 1)
  exercise
}

test "a trigger on a highway warns as the first cell on it or beyond it catches" {
  strip: List<Cell> = [cell(100, 0), cell(101, 0), cell(101, 99), cell(100, 99)]
  (outline, highway) = each((highway_line, "#"), (highway_line, "c"), (strip, "#"))
  var exercise = west_of_the_highway(outline, highway, 40.0, seed: u64(each(1..=20)))
  exercise.advance_to(3 * hour)

  first = exercise.ignitions().first_where(lit => lit.cell.x >= 100) else panic("it has jumped")
  crossing = Event { at: first.at, kind: :trigger_crossed, subject: 0, fire: first.cell }
  expect exercise.events().filter(event => event.kind is :trigger_crossed | :warned)
    == [crossing, Event { ..crossing, kind: :warned }]
  expect exercise.neighborhood_traffic()[0].safe == 100
}

test "neither a fire that the highway holds nor one that's started beyond it crosses its trigger" {
  var exercise = west_of_the_highway(highway_line, "#", 15.0, seed: 1)
  exercise.advance_to(100 * hour)
  expect exercise.ignitions().size == 10_000 and exercise.events().is_empty()

  exercise.ignite(cell(150, 50), 2)
  exercise.advance_to(300 * hour)
  expect exercise.ignitions().size == 19_900
  expect exercise.events().map(event => event.kind) == [:road_closed, :cut_off]
}

test "a fire that goes round a line's end doesn't cross it, but does cross an area beyond" {
  triggers: List<Trigger> = [
    Trigger { outline: [cell(2, 0), cell(2, 2)], neighborhoods: [] },
    Trigger { outline: [cell(3, 0), cell(4, 0), cell(4, 1), cell(3, 1)], neighborhoods: [] },
  ]

  plot = drawn(["..#..", "..#..", "..#..", ".....", "....."])
  var exercise = plot.begin(calm, TownPlan { triggers })
  exercise.ignite(cell(0, 0), 1)
  exercise.advance_to(9 * hour)
  expect exercise.ignitions().size == 22
  expect exercise.events().map(event => (event.kind, event.subject, event.fire))
    == [(:trigger_crossed, 1, cell(3, 1))]
}

const side = 16

// The trigger runs from one edge of the map to the other, as a line or a bent strip, and may be on
// a road. This only asks which side of it each burning cell is on, and not how the fire got there.
test "no fire is ever beyond a trigger that hasn't been crossed" (
  is_bent: Bool,
  is_paved: Bool,
  seed: u64,
) {
  var rng = random.new(seed), plot = any_plot(edit rng, side, side)
  rows: List<Int> = if is_bent { [0, rng.between(1, side - 2), side - 1] } else { [0, side - 1] }
  path = rows.map(y => cell(rng.between(3, side - 4), y))
  outline = if is_bent { path + path.reversed().map(at => cell(at.x + 1, at.y)) } else { path }
  road = cells_along(path)
  if is_paved {
    for place in road { plot.fuels[place.y * side + place.x] = :bare }
  }

  town = TownPlan { triggers: [Trigger { outline, neighborhoods: [] }] }
  weather = any_weather(edit rng)
  var exercise = plot.with_cell_size(50.0 + 200.0 * rng.float()).begin(weather, town, seed)
  for _ in 0..12 {
    exercise.ignite(cell(rng.below(2), rng.below(side)), 1) catch :nothing_to_burn(_) {}
    exercise.advance_to(exercise.time() + rng.below(20 * minute))
    exercise.set_weather(any_weather(edit rng))
    beyond = exercise.ignitions()
      .first_where(lit => road.all(place => place.y != lit.cell.y or place.x < lit.cell.x))
    if beyond is some(lit) {
      expect exercise.events().first() is some(crossing) and crossing.at <= lit.at
    }
  }
}
