// The town on the map, which watches each cell that catches fire.

import ./evacuation { Evacuation, Neighborhood, continues }
import ./grid { Cell, Grid }
import ./ground { Ignition }
import ./network { Link, Network }
import ./problem { Problem }
import ./zones { Zone, ZoneIndex }

pub data Junction { cell: Cell, is_safe: Bool }

// A two-way road, in straight lines from one junction, through its bends, to another.
pub data Road { from: Int, to: Int, bends: List<Cell> = [] }

// Warns its neighborhoods when any cell on or inside its outline catches fire. The last corner
// joins the first, so two corners make a line. An ember can jump a line, but not an area around the
// town.
pub data Trigger { outline: List<Cell>, neighborhoods: List<Int> }

// Each thing is known by its position in its list, and the console keeps the names.
pub data TownPlan {
  junctions: List<Junction> = [],
  roads: List<Road> = [],
  neighborhoods: List<Neighborhood> = [],
  triggers: List<Trigger> = [],
  // A fire this near a road closes it, from 0 to 10,000 meters. One in the next cell always does.
  road_clearance: F64 = 0.0,
}

// In cells. A paved road never burns itself, so this has to take in the cells on either side.
const min_road_reach = 1.5

pub type Town {
  pub readonly evacuation: Evacuation,
  roadsides: ZoneIndex,
  triggers: List<Trigger>,
  trigger_zones: ZoneIndex,
  is_crossed: List<Bool>,
}

// Whether a town has just the plan's roads, safe points and neighborhoods.
pub spec fn is_as_planned(town: Town, plan: TownPlan) -> Bool {
  network = town.evacuation.network
  town.evacuation.neighborhoods == plan.neighborhoods
    and network.is_safe == plan.junctions.map(junction => junction.is_safe)
    and network.links.size == plan.roads.size
    and every number, road in plan.roads {
      network.links[number].from == road.from and network.links[number].to == road.to
    }
}

pub fn Town.new(plan: TownPlan, grid: Grid, cell_size: F64) -> Town fails Problem {
  claim if succeeds { is_as_planned(result, plan) }

  check(plan, grid)

  links = plan.roads.map(road => Link { from: road.from, to: road.to })
  network = Network(links, plan.junctions.map(junction => junction.is_safe))
  reach = max(plan.road_clearance / cell_size, min_road_reach)
  roadsides = plan.roads.map(road => Zone.along(course(road, plan.junctions), reach))
  Town {
    evacuation: Evacuation(network, plan.neighborhoods),
    roadsides: ZoneIndex(grid, roadsides),
    triggers: plan.triggers,
    trigger_zones: ZoneIndex(grid, plan.triggers.map(trigger => Zone.inside(trigger.outline))),
    is_crossed: List.filled(plan.triggers.size, false),
  }
}

fn course(road: Road, junctions: [Junction]) -> List<Cell> {
  [junctions[road.from].cell] + road.bends + [junctions[road.to].cell]
}

fn check(plan: TownPlan, grid: Grid) fails Problem {
  if not 0.0 <= plan.road_clearance <= 10_000.0 { fail :bad_road_clearance }
  check_on_map(plan.junctions.map(junction => junction.cell), grid)
  for road in plan.roads {
    check_junctions([road.from, road.to], plan)
    check_on_map(road.bends, grid)
  }

  for neighborhood in plan.neighborhoods { check_junctions(neighborhood.exits, plan) }
  for trigger in plan.triggers {
    if trigger.outline.is_empty() { fail :empty_path }
    check_on_map(trigger.outline, grid)
    for number in trigger.neighborhoods {
      if not 0 <= number < plan.neighborhoods.size { fail :unknown_neighborhood(number) }
    }
  }
}

fn check_on_map(cells: [Cell], grid: Grid) fails Problem {
  if grid.first_outside(cells) is some(cell) { fail :off_map(cell) }
}

fn check_junctions(junctions: [Int], plan: TownPlan) fails Problem {
  for junction in junctions {
    if not 0 <= junction < plan.junctions.size { fail :unknown_junction(junction) }
  }
}

// Call this with each ignition, in order.
pub fn Town.notice(edit self, ignition: Ignition) {
  claim continues(old @evacuation, @evacuation)

  for trigger in @trigger_zones.candidates(ignition.cell) {
    if not @is_crossed[trigger] and @trigger_zones.zones[trigger].contains(ignition.cell) {
      @is_crossed[trigger] = true
      @evacuation.cross_trigger(trigger, @triggers[trigger].neighborhoods, ignition)
    }
  }

  for road in @roadsides.candidates(ignition.cell) {
    if @evacuation.network.is_open[road] and @roadsides.zones[road].contains(ignition.cell) {
      @evacuation.close_road(road, ignition)
    }
  }
}
