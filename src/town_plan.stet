// The town as the console describes it, and the checks that a plan has to pass.

import ./grid { Cell, Grid }
import ./problem { Problem }
import ./timing { Millis, hour }

pub data Junction { cell: Cell, is_safe: Bool }

// A two-way road, in straight lines from one junction, through its bends, to another.
pub data Road {
  from: Int,
  to: Int,
  bends: List<Cell> = [],
  // From 1 to 200 km/h, or 0 for 50.
  speed: F64 = 0.0,
  // From 1 to 20,000 vehicles an hour each way, or 0 for 600.
  capacity: Int = 0,
}

// Returns the ends of a road's straight lines, in order.
pub fn Road.course(self, junctions: [Junction]) -> List<Cell> {
  [junctions[@from].cell] + @bends + [junctions[@to].cell]
}

pub data Neighborhood {
  // The junctions at which its people can get onto the roads.
  exits: List<Int>,
  // From 0 to 100,000, and at most 1,000,000 in the whole town.
  vehicles: Int = 0,
  // How long after its warning they begin to leave, from 0 to 24 hours.
  time_to_get_ready: Millis = 0,
}

// Warns its neighborhoods when any cell on or inside its outline catches fire, or an ember flies
// over it and lights a cell. The last corner joins the first, so two corners make a line. A fire
// that goes round a line's end, or is started beyond it, doesn't cross it.
pub data Trigger { outline: List<Cell>, neighborhoods: List<Int> }

// Each thing is known by its position in its list, and the console keeps the names.
pub data TownPlan {
  junctions: List<Junction> = [],
  roads: List<Road> = [],
  neighborhoods: List<Neighborhood> = [],
  triggers: List<Trigger> = [],
  // A fire this near a road closes it, from 0 to 10,000 meters. One in the next cell always does.
  road_clearance: F64 = 0.0,
}

// Whether all of a plan is on the map and in range, and it names nothing that isn't there.
pub spec fn is_real_plan(plan: TownPlan, columns: Int, rows: Int) -> Bool {
  is_real_layout(plan, columns, rows) and is_real_traffic(plan)
}

spec fn is_real_layout(plan: TownPlan, columns: Int, rows: Int) -> Bool {
  junctions = plan.junctions.size
  0.0 <= plan.road_clearance <= 10_000.0
    and plan.junctions.all(junction => are_within([junction.cell], columns, rows))
    and plan.roads.all(
      road => are_below([road.from, road.to], junctions) and are_within(road.bends, columns, rows)
    )
    and plan.neighborhoods.all(neighborhood => are_below(neighborhood.exits, junctions))
    and plan.triggers.all(
      trigger => trigger.outline.size > 0
        and are_within(trigger.outline, columns, rows)
        and are_below(trigger.neighborhoods, plan.neighborhoods.size)
    )
}

spec fn is_real_traffic(plan: TownPlan) -> Bool {
  (every road in plan.roads {
    (road.speed == 0.0 or 1.0 <= road.speed <= 200.0) and 0 <= road.capacity <= 20_000
  })
    and (every own in plan.neighborhoods {
      0 <= own.vehicles <= 100_000 and 0 <= own.time_to_get_ready <= 86_400_000
    })
    and plan.neighborhoods.sum(neighborhood => neighborhood.vehicles) <= 1_000_000
}

spec fn are_within(cells: [Cell], columns: Int, rows: Int) -> Bool {
  every cell in cells { 0 <= cell.x < columns and 0 <= cell.y < rows }
}

spec fn are_below(numbers: [Int], count: Int) -> Bool {
  every number in numbers { 0 <= number < count }
}

// Refuses a plan that no real town could have. A mistake in its layout is reported first.
pub fn check_plan(plan: TownPlan, grid: Grid) fails Problem {
  claim succeeds == is_real_plan(plan, grid.columns, grid.rows)

  check_layout(plan, grid)
  check_traffic(plan)
}

fn check_layout(plan: TownPlan, grid: Grid) fails Problem {
  claim succeeds == is_real_layout(plan, grid.columns, grid.rows)

  if not 0.0 <= plan.road_clearance <= 10_000.0 { fail :bad_road_clearance }
  check_on_map(plan.junctions.map(junction => junction.cell), grid)
  for road in plan.roads {
    check_junctions([road.from, road.to], plan)
    check_on_map(road.bends, grid)
  }

  for neighborhood in plan.neighborhoods { check_junctions(neighborhood.exits, plan) }
  for trigger in plan.triggers {
    if trigger.outline.is_empty() { fail :empty_path }
    check_on_map(trigger.outline, grid)
    for number in trigger.neighborhoods {
      if not 0 <= number < plan.neighborhoods.size { fail :unknown_neighborhood(number) }
    }
  }
}

fn check_traffic(plan: TownPlan) fails Problem {
  claim succeeds == is_real_traffic(plan)

  for number, road in plan.roads {
    if road.speed != 0.0 and not 1.0 <= road.speed <= 200.0 { fail :bad_road_speed(number) }
    if not 0 <= road.capacity <= 20_000 { fail :bad_road_capacity(number) }
  }

  for number, neighborhood in plan.neighborhoods {
    if not 0 <= neighborhood.vehicles <= 100_000 { fail :bad_vehicles(number) }
    if not 0 <= neighborhood.time_to_get_ready <= 24 * hour { fail :bad_time_to_get_ready(number) }
  }

  if plan.neighborhoods.sum(neighborhood => neighborhood.vehicles) > 1_000_000 {
    fail :too_many_vehicles
  }
}

fn check_on_map(cells: [Cell], grid: Grid) fails Problem {
  if grid.first_outside(cells) is some(cell) { fail :off_map(cell) }
}

fn check_junctions(junctions: [Int], plan: TownPlan) fails Problem {
  for junction in junctions {
    if not 0 <= junction < plan.junctions.size { fail :unknown_junction(junction) }
  }
}
