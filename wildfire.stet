// A grass and brush fire for a tabletop exercise. The console describes the land, moves the clock,
// and gives commands, each of which takes effect at the present moment.

import ./src/crew {
  Assignment, Crew, CrewPhase, CrewStatus, is_real_assignment, is_truthful, is_truthful_so_far,
}
import ./src/evacuation {
  Event, EventKind, NeighborhoodStatus, adds_no_order, can_leave, continues, is_told,
  keeps_its_blocks, only_adds_all_safe,
}
import ./src/fire { Fire, is_done_until, is_same_land, present_air }
import ./src/fleet {
  Fleet, NeighborhoodTraffic, closures_free_nobody, fate_at, is_announced, is_complete, is_count_of,
  is_final, moves_lawfully, total,
}
import ./src/grid { Cell, cells_along }
import ./src/ground { Ground, Ignition, State, adds_no_start, follows, state_of }
import ./src/network { differs_only_in_blocks, has_way_out }
import ./src/perimeter { Ring, trace_perimeter }
import ./src/problem { Problem }
import ./src/terrain { Landscape, Terrain, is_real_land }
import ./src/timing { Millis, end_of_time }
import ./src/town { Town, is_as_planned, keeps_its_zones, watches_as_planned }
import ./src/town_plan { TownPlan, is_real_plan }
import ./src/traffic { RoadTraffic, Traffic, has_driven_until }
import ./src/weather { Air, Weather, is_real_weather, is_same_air }

// All that an exercise begins with. The library copies what it needs.
pub data Scenario {
  landscape: Landscape,
  weather: Weather,
  town: TownPlan = TownPlan {},
  // Decides where embers fly. The same seed and the same commands give the same fire.
  seed: u64 = 0,
}

pub type Exercise {
  ground: Ground,
  fire: Fire,
  town: Town,
  fleet: Fleet,
  traffic: Traffic,
  crews: List<Crew> = [],
}
  // **Burned ground never burns again,** no ignition's record is changed or lost, and the front
  // crosses no break.
  claim every method { follows(old @ground, @ground) }
  // **Only the console starts a fire.** Any other cell names a neighbor or an ember.
  claim every method except [ignite] { adds_no_start(old @ground, @ground) }
  // **Nothing is overdue.** The fire, the crews and the traffic have done all that was due by now.
  claim is_done_until(@fire, @ground.now) and is_same_land(@fire, @ground)
  claim every crew in @crews { crew.status.phase != :working or crew.done_at > @ground.now }
  claim has_driven_until(@traffic, @ground.now)
  // **The town has seen every ignition,** so its own claims are about the whole fire.
  claim @town.seen == @ground.ignitions and @town.now <= @ground.now
  // **Only the console gives an order.** Any other warning names a fire.
  claim every method except [order_evacuation] {
    adds_no_order(old @town.evacuation.events, @town.evacuation.events)
  }
  // **What's lost stays lost,** and the town keeps its layout.
  claim every method { continues(old @town.evacuation, @town.evacuation) }
  claim every method { keeps_its_zones(old @town, @town) }
  // **Each vehicle is in just one place.**
  claim is_complete(@fleet, @town.evacuation.neighborhoods)
  // **No vehicle enters or leaves a closed road, or enters a blocked one.** A block or a clearing
  // takes effect before anyone moves, so `sets_block` says this of the roads as they are after it.
  claim every method except [block_road, clear_road, set_blocked] {
    moves_lawfully(old @fleet, @fleet, old @town.evacuation)
  }
  // **Only the console blocks or clears a road.**
  claim every method except [block_road, clear_road, set_blocked] {
    keeps_its_blocks(old @town.evacuation, @town.evacuation)
  }
  // **A vehicle that's safe, caught or trapped stays so.**
  claim every method {
    every neighborhood, own in old @fleet.places {
      every number, place in own {
        was = fate_at(old @town.evacuation, neighborhood, place)
        if is_final(was) {
          fate_at(@town.evacuation, neighborhood, @fleet.places[neighborhood][number]) == was
        }
      }
    }
  }
  // **"All safe" is announced just when it's true.**
  claim is_announced(@fleet, @town.evacuation)
  // **A crew is overrun just when the fire reaches it,** so none is shown as working in a fire.
  claim every crew in @crews { is_truthful(crew, @ground) }
  // **A crew keeps its orders,** and is only recalled by the console.
  claim every method {
    every number, was in old @crews { number < @crews.size and @crews[number].cells == was.cells }
  }
  claim every method except [recall_crew] {
    every number, crew in @crews {
      if crew.status.phase == :recalled { (old @crews).get(number)?.status == crew.status }
    }
  }
  // **The weather only changes when the console says so.**
  claim every method except [set_weather] { identical(@fire.spells, old @fire.spells) }
  // **A crew that has stopped keeps its status,** so nothing hides a burnover.
  claim every method {
    every number, was in old @crews {
      was.status.phase == :working or (number < @crews.size and @crews[number].status == was.status)
    }
  }

// Begins an exercise at time 0, with nothing burning.
export fn Exercise.new(scenario: Scenario) -> Exercise fails Problem {
  spec land = scenario.landscape
  claim succeeds
    == (is_real_land(land)
      and is_real_weather(scenario.weather)
      and is_real_plan(scenario.town, land.columns, land.rows))
  claim if succeeds {
    result.ground.now == 0
      and result.crews.is_empty()
      and result.ground.grid.columns == land.columns
      and result.ground.states
        == land.fuels.map(fuel => if fuel == :bare { State.barren } else { :unburned })
      and identical(present_air(result.fire), Air(scenario.weather))
  }

  claim if succeeds { is_as_planned(result.town, scenario.town) }
  claim if succeeds { not result.town.evacuation.network.is_blocked.has(true) }
  claim if succeeds {
    every own in result.fleet.places {
      every place in own { place == :home }
    }
  }

  claim if succeeds {
    watches_as_planned(result.town, scenario.town, land.cell_size)
  }

  terrain = Terrain(scenario.landscape)
  ground = Ground(terrain.grid, terrain.fuels.map(fuel => fuel != :bare))
  air = Air(scenario.weather)
  town = Town(scenario.town, terrain.grid, terrain.cell_size)
  traffic = Traffic(scenario.town, town, terrain.cell_size)
  Exercise {
    ground,
    fire: Fire(terrain, air, scenario.seed),
    town,
    fleet: Fleet(scenario.town.neighborhoods),
    traffic,
  }
}

// Runs the exercise up to and including `time`, in milliseconds since it began.
export fn Exercise.advance_to(edit self, time: Millis) fails Problem {
  claim fails == not old @ground.now <= time <= end_of_time
  claim if fails { identical(self, old self) } else { @ground.now == time }

  if not @ground.now <= time <= end_of_time { fail :bad_time }
  already_lit = @ground.ignitions.size

  // The fire goes first, so it wins a tie for a cell.
  while next_to_finish(@crews) is some((due, crew)) and due <= time {
    // The other crews only look at the fire when they finish a cell, or at the end.
    invariant every each in @crews { is_truthful_so_far(each, @ground) }

    @fire.advance_to(edit @ground, due)
    @crews[crew].finish_cell(edit @ground)
  }

  @fire.advance_to(edit @ground, time)
  for edit crew in @crews { crew.notice_fire(@ground) }

  // The fire goes before the traffic too, which never affects it and so can catch up afterward.
  lit = @ground.ignitions[already_lit..]
  for done, ignition in lit {
    invariant @town.now <= (lit.get(done)?.at else time)
      and has_driven_until(@traffic, @town.now - 1)

    proof closures_free_nobody(old @town.evacuation, @town.evacuation)
    @traffic.advance_to(edit @fleet, edit @town, ignition.at - 1)
    @town.notice(ignition)
  }

  proof closures_free_nobody(old @town.evacuation, @town.evacuation)
  @traffic.advance_to(edit @fleet, edit @town, time)
}

// Returns when a crew will next finish a cell, and which crew that is.
fn next_to_finish(crews: [Crew]) -> (Millis, Int)? {
  claim if result is some((due, index)) {
    0 <= index < crews.size
      and crews[index].status.phase == :working
      and crews[index].done_at == due
  }

  claim every crew in crews {
    crew.status.phase != :working or (result is some((due, _)) and due <= crew.done_at)
  }

  var next: (Millis, Int)? = none
  for index, crew in crews {
    due = crew.due() else continue
    if next is not some((soonest, _)) or due < soonest { next = (due, index) }
  }

  next
}

// Starts a fire in a cell that has unburned fuel. Its cause will be `start`, with this number.
export fn Exercise.ignite(edit self, cell: Cell, number: Int) fails Problem {
  claim succeeds == (state_of(old @ground, cell) == :unburned)
  claim if fails { identical(self, old self) }
  claim if succeeds {
    @ground.now == old @ground.now
      and @ground.ignitions
        == old @ground.ignitions + [Ignition { cell, at: @ground.now, cause: :start(number) }]
      and every other: Cell {
        state_of(@ground, other)
          == if other == cell { :burning } else { state_of(old @ground, other) }
      }
  }

  if not @ground.grid.has(cell) { fail :off_map(cell) }
  if not @fire.start(edit @ground, cell, number) { fail :nothing_to_burn(cell) }
  for edit crew in @crews { crew.notice_fire(@ground) }
  @town.notice(@ground.ignition_of(cell) else panic("it has just been lit"))
  proof closures_free_nobody(old @town.evacuation, @town.evacuation)
  @traffic.advance_to(edit @fleet, edit @town, @ground.now)
}

// Changes the weather from now on.
export fn Exercise.set_weather(edit self, weather: Weather) fails Problem {
  claim succeeds == is_real_weather(weather)
  claim if fails { identical(self, old self) }
  claim if succeeds { is_same_air(present_air(@fire), Air(weather)) }
  claim identical(self, Exercise { ..old self, fire: @fire })

  air = Air(weather)
  @fire.change_weather(@ground, air)
}

// Sets a new crew to work at the start of its path, and returns its position in `crews`.
export fn Exercise.send_crew(edit self, assignment: Assignment) -> Int fails Problem {
  claim succeeds == is_real_assignment(assignment, old @ground.grid)
  claim if fails { identical(self, old self) }
  claim if succeeds {
    start = assignment.path[0]
    phase = if state_of(@ground, start) == :burning { CrewPhase.overrun } else { :working }
    result == old @crews.size
      and @crews.size == result + 1
      and identical(@crews[..result], old @crews)
      and @crews[result].status == CrewStatus { phase, cell: start, since: @ground.now }
      and @crews[result].cells == cells_along(assignment.path)
  }

  claim identical(self, Exercise { ..old self, crews: @crews })

  var crew = Crew(assignment, @ground.grid, @fire.terrain.cell_size, @ground.now)
  crew.notice_fire(@ground)
  @crews.push(crew)
  @crews.size - 1
}

// Stops a crew, unless it has stopped already. What it has cleared stays clear.
export fn Exercise.recall_crew(edit self, crew: Int) fails Problem {
  claim succeeds == (0 <= crew < old @crews.size)
  claim if fails { identical(self, old self) }
  claim @crews.size == old @crews.size and every number, was in old @crews {
    @crews[number].status
      == if number == crew and was.status.phase == :working {
        CrewStatus { ..was.status, phase: :recalled, since: @ground.now }
      } else {
        was.status
      }
  }

  claim identical(self, Exercise { ..old self, crews: @crews })

  if not 0 <= crew < @crews.size { fail :unknown_crew(crew) }
  @crews[crew].recall(@ground.now)
}

// Orders a neighborhood to leave, which warns it now. If it has been warned, nothing changes.
export fn Exercise.order_evacuation(edit self, neighborhood: Int) fails Problem {
  claim succeeds == (0 <= neighborhood < old @town.evacuation.neighborhoods.size)
  claim if fails or is_told(old @town.evacuation.events, :warned, neighborhood) {
    identical(self, old self)
  } else {
    order = Event { at: @ground.now, kind: :warned, subject: neighborhood, fire: none }
    only_adds_all_safe(old @town.evacuation.events + [order], @town.evacuation.events)
  }

  claim identical(self, Exercise { ..old self, town: @town, fleet: @fleet, traffic: @traffic })

  milestones =
    @town.evacuation.milestones.get(neighborhood) else fail :unknown_neighborhood(neighborhood)
  if milestones.warned_at is not none { return }
  @town.order_evacuation(neighborhood, @ground.now)
  @traffic.advance_to(edit @fleet, edit @town, @ground.now)
}

// Blocks a road now, as a crash would, so that no vehicle enters it until it's cleared. It still
// counts as open. If it's blocked already, nothing changes.
export fn Exercise.block_road(edit self, road: Int) fails Problem {
  claim succeeds == (0 <= road < old @town.evacuation.network.links.size)
  claim if fails { identical(self, old self) } else { sets_block(old self, self, road, true) }

  @set_blocked(road, true)
}

// Clears a road's block now. If it has none, nothing changes. A closed road stays closed.
export fn Exercise.clear_road(edit self, road: Int) fails Problem {
  claim succeeds == (0 <= road < old @town.evacuation.network.links.size)
  claim if fails { identical(self, old self) } else { sets_block(old self, self, road, false) }

  @set_blocked(road, false)
}

fn Exercise.set_blocked(edit self, road: Int, is_blocked: Bool) fails Problem {
  was_blocked = @town.evacuation.network.is_blocked.get(road) else fail :unknown_road(road)
  if was_blocked == is_blocked { return }
  @town.set_blocked(road, is_blocked, @ground.now)
  @traffic.advance_to(edit @fleet, edit @town, @ground.now)
}

// Whether just this road has been blocked or cleared, with an event, unless it was so already.
// **The fire is untouched,** and no road is closed or reopened, so nobody is cut off or trapped.
spec fn sets_block(before: Exercise, after: Exercise, road: Int, is_blocked: Bool) -> Bool {
  (was, now) = (before.town.evacuation, after.town.evacuation)
  if was.network.is_blocked.get(road) == is_blocked { return identical(after, before) }
  kind = if is_blocked { EventKind.road_blocked } else { :road_cleared }
  event = Event { at: before.ground.now, kind, subject: road, fire: none }
  0 <= road < was.network.is_blocked.size
    and now.network.is_blocked == was.network.is_blocked.with_item_at(road, is_blocked)
    and only_adds_all_safe(was.events + [event], now.events)
    and differs_only_in_blocks(was.network, now.network)
    and identical(now.milestones, was.milestones)
    and moves_lawfully(before.fleet, after.fleet, now)
    and identical(after, Exercise {
      ..before,
      town: after.town,
      fleet: after.fleet,
      traffic: after.traffic,
    })
}

// Returns the milliseconds since the exercise began.
export fn Exercise.time(self) -> Millis { @ground.now }

// Returns each cell's state, row by row from the northwest corner.
export fn Exercise.states(self) -> [State] { @ground.states }

// Returns every cell that has caught fire, oldest first. The list only grows, so the newly burning
// cells are those past its size at the last look.
export fn Exercise.ignitions(self) -> [Ignition] { @ground.ignitions }

// Returns when and how a cell caught fire, or none if it hasn't.
export fn Exercise.ignition_of(self, cell: Cell) -> Ignition? { @ground.ignition_of(cell) }

// Returns the outlines of all the ground that has caught fire, with a ring for each separate fire
// and each unburned island.
export fn Exercise.perimeter(self) -> List<Ring> { trace_perimeter(@ground) }

// Returns all that has happened to the town, oldest first. This list only grows too.
export fn Exercise.events(self) -> [Event] { @town.evacuation.events }

// Returns whether each road is still open. Only the fire closes one, so a blocked road may be open.
export fn Exercise.open_roads(self) -> [Bool] { @town.evacuation.network.is_open }

// Returns whether each road is blocked now.
export fn Exercise.blocked_roads(self) -> [Bool] { @town.evacuation.network.is_blocked }

// Returns how each neighborhood stands.
export fn Exercise.neighborhoods(self) -> List<NeighborhoodStatus> {
  // **Cut off** means that no open roads lead from any of its exits to a safe point.
  claim result.size == @town.evacuation.neighborhoods.size
  claim every number, neighborhood in @town.evacuation.neighborhoods {
    (result[number].cut_off_at is none) == can_leave(@town.evacuation.network, neighborhood)
  }

  claim every number, milestones in @town.evacuation.milestones {
    result[number] == milestones.status()
  }

  @town.evacuation.milestones.map(milestones => milestones.status())
}

// Returns how each neighborhood's vehicles stand.
export fn Exercise.neighborhood_traffic(self) -> List<NeighborhoodTraffic> {
  // **Every vehicle is counted exactly once,** under its own fate.
  claim result.size == @town.evacuation.neighborhoods.size
  claim every number, counts in result {
    total(counts) == @town.evacuation.neighborhoods[number].vehicles
      and is_count_of(counts, @town.evacuation, number, @fleet.places[number])
  }

  List.filled_by(@fleet.places.size, number => @fleet.count(@town.evacuation, number))
}

// Returns how many vehicles are on each road, or waiting for it.
export fn Exercise.road_traffic(self) -> List<RoadTraffic> {
  // **Nobody is shown as driving on a closed road,** or as caught on an open one.
  claim result.size == @town.evacuation.network.is_open.size
  claim every road, is_open in @town.evacuation.network.is_open {
    if is_open { result[road].caught == 0 } else { result[road].driving == 0 }
  }

  @traffic.count_on_roads(@fleet, @town.evacuation)
}

// Returns how many vehicles are trapped at each junction, leaving out those at home.
export fn Exercise.trapped_at_junctions(self) -> List<Int> {
  // **Nobody is shown as trapped where there's a way out.**
  claim every junction, trapped in result {
    trapped == 0 or not has_way_out(@town.evacuation.network, junction)
  }

  @fleet.count_trapped_at_junctions(@town.evacuation)
}

// Returns how each crew is doing, in the order in which they were sent.
export fn Exercise.crews(self) -> List<CrewStatus> { @crews.map(crew => crew.status) }

// Returns a sentence for the facilitator.
export fn describe(problem: Problem) -> Text { "{problem}" }
