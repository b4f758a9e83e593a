// A town of a few straight roads, whose times can be worked out by hand.

import /src/grid { Cell }
import /src/timing { Millis, end_of_time, minute }
import /src/town_plan { Junction, Neighborhood, Road, TownPlan }
import /src/weather { Weather }
import /wildfire { Exercise }
import ./maps { calm, cell, meadow }

pub fn clock(minutes: Int, seconds: Int = 0) -> Millis { minutes * minute + seconds * 1000 }

// It admits a vehicle every 6 seconds, and takes 3 minutes for each 100 cells.
pub fn road(from: Int, to: Int) -> Road { Road { from, to, speed: 60.0, capacity: 600 } }

// Two roads lead east from the neighborhood to a safe point. Another lies far to the south.
pub fn one_way_out() -> TownPlan {
  TownPlan {
    junctions: [
      Junction { cell: cell(0, 0), is_safe: false },
      Junction { cell: cell(100, 0), is_safe: false },
      Junction { cell: cell(200, 0), is_safe: true },
      Junction { cell: cell(0, 300), is_safe: true },
    ],
    roads: [road(0, 1), road(1, 2)],
    neighborhoods: [Neighborhood { exits: [0], vehicles: 100, time_to_get_ready: 10 * minute }],
  }
}

// The road to the south takes 9 minutes.
pub fn two_ways_out() -> TownPlan {
  TownPlan { ..one_way_out(), roads: [road(0, 1), road(1, 2), road(0, 3)] }
}

// At 40% moisture, a start burns only its own cell.
pub fn begin(plan: TownPlan, moisture: Int = 40) -> Exercise {
  meadow(201, 301).with_cell_size(30.0).begin(Weather { ..calm, moisture }, plan)
}

// Returns an exercise at 5:00, in which neighborhood 0 has just been ordered to leave.
pub fn ordered(plan: TownPlan, moisture: Int = 40, starts: [Cell] = []) -> Exercise {
  var exercise = begin(plan, moisture)
  for start in starts { exercise.ignite(start, 1) }
  exercise.advance_to(clock(5))
  exercise.order_evacuation(0)
  exercise
}

// Returns how many are at home, on the way, safe, caught and trapped.
pub fn counts(exercise: Exercise, neighborhood: Int = 0) -> [Int; 5] {
  own = exercise.neighborhood_traffic()[neighborhood]
  [own.at_home, own.on_the_way, own.safe, own.caught, own.trapped]
}

// Returns how many are driving, waiting and caught, for each road.
pub fn on_roads(exercise: Exercise) -> List<(Int, Int, Int)> {
  exercise.road_traffic().map(each => (each.driving, each.waiting, each.caught))
}

// Runs the exercise to its end, and returns each neighborhood that's all safe, and since when.
pub fn all_safe(edit exercise: Exercise) -> List<(Int, Millis)> {
  exercise.advance_to(end_of_time)
  exercise.events().filter(event => event.kind == :all_safe).map(event => (event.subject, event.at))
}
