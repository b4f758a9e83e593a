// Evacuations along a few straight roads, with times that can be worked out by hand.

import /src/evacuation { Event, Neighborhood, NeighborhoodStatus }
import /src/timing { Millis, minute }
import /src/town { Junction, Road, TownPlan }
import /src/weather { Weather }
import /wildfire { Exercise }
import ./maps { calm, cell, hour, meadow }

fn clock(minutes: Int, seconds: Int = 0) -> Millis { minutes * minute + seconds * 1000 }

// It admits a vehicle every 6 seconds, and takes 3 minutes for each 100 cells.
fn road(from: Int, to: Int) -> Road { Road { from, to, speed: 60.0, capacity: 600 } }

// Two roads lead east from the neighborhood to a safe point. Another lies far to the south.
fn one_way_out() -> TownPlan {
  TownPlan {
    junctions: [
      Junction { cell: cell(0, 0), is_safe: false },
      Junction { cell: cell(100, 0), is_safe: false },
      Junction { cell: cell(200, 0), is_safe: true },
      Junction { cell: cell(0, 300), is_safe: true },
    ],
    roads: [road(0, 1), road(1, 2)],
    neighborhoods: [Neighborhood { exits: [0], vehicles: 100, time_to_get_ready: 10 * minute }],
  }
}

// At 40% moisture, a start burns only its own cell.
fn begin(plan: TownPlan, moisture: Int = 40) -> Exercise {
  meadow(201, 301).at_full_scale(Weather { ..calm, moisture }, plan)
}

// Returns how many are at home, on the way, safe, caught and trapped.
fn counts(exercise: Exercise, neighborhood: Int = 0) -> [Int; 5] {
  own = exercise.neighborhood_traffic()[neighborhood]
  [own.at_home, own.on_the_way, own.safe, own.caught, own.trapped]
}

test "those who are cut off before any warning are trapped at once, and an order moves nobody" {
  var exercise = begin(one_way_out())
  exercise.advance_to(clock(1))
  expect counts(exercise) == [100, 0, 0, 0, 0]
  exercise.ignite(cell(50, 0), 1)
  expect counts(exercise) == [0, 0, 0, 0, 100]

  exercise.advance_to(clock(5))
  exercise.order_evacuation(0)
  expect exercise.order_evacuation(1) fails :unknown_neighborhood(1)
  exercise.advance_to(hour)
  expect counts(exercise) == [0, 0, 0, 0, 100]
  expect exercise.events()[2..] == [Event { at: clock(5), kind: :warned, subject: 0, fire: none }]
  expect exercise.neighborhoods()
    == [NeighborhoodStatus { warned_at: clock(5), cut_off_at: clock(1), time_to_leave: 0 }]
}

test "those who never had a way out are trapped from the start" {
  expect counts(begin(TownPlan { ..one_way_out(), roads: [road(0, 1)] })) == [0, 0, 0, 0, 100]
}
