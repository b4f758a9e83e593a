// Moves the vehicles. As with the fire, all that's about to happen waits in order of time, so the
// traffic is the same however the console divides up the time.

part proofs/traffic

import ./evacuation { Evacuation, Event, differs_only_in_events, only_adds_all_safe }
import ./fleet { Fleet, Vehicle, is_announced, moves_lawfully }
import ./routes { Routes }
import ./timing { Millis, hour, nearest_millis }
import ./town { Town, keeps_its_zones }
import ./town_plan { Junction, Road, TownPlan }

pub data RoadTraffic {
  // In both directions.
  driving: Int = 0,
  // To enter at either end, from a junction or from home.
  waiting: Int = 0,
  // They were on it when it closed.
  caught: Int = 0,
}

// A vehicle reaches the far end of a road, at this junction.
data Arrival { vehicle: Vehicle, road: Int, junction: Int }

// A neighborhood gets ready, and the line at a junction takes a turn.
type Action = get_ready(Int) | arrive(Arrival) | take_turn(Int)

data Pending { due: Millis, action: Action }

// All who get ready or arrive in a millisecond are in line before anyone enters a road. They go by
// neighborhood, which puts their events in that order.
fn Pending.rank(self) -> Int {
  match @action {
    :get_ready(neighborhood) => neighborhood
    :arrive(arrival) => arrival.vehicle.neighborhood
    :take_turn(_) => Int.max_value()
  }
}

fn is_sooner(a: Pending, b: Pending) -> Bool {
  a.due < b.due or (a.due == b.due and a.rank() < b.rank())
}

// A vehicle at a junction. With no number, it stands for all of the neighborhood's that are at
// home.
data Waiter { since: Millis, neighborhood: Int, number: Int? }

fn is_ahead(a: Waiter, b: Waiter) -> Bool { (a.since, a.neighborhood) < (b.since, b.neighborhood) }

// All at a junction want the same road, so they have one line, which a new route leaves in order.
data Line {
  waiters: Heap<Waiter> = Heap(),
  // When the next may go. Any other turn that's pending was for a route that has since changed.
  turn_at: Millis? = none,
}

// What a neighborhood's vehicles at home are waiting for. It's `nothing` before they're ready, and
// once they have all left or are cut off. Those who are blocked in wait for `a_route`, in no line.
type Wait = nothing | a_route | turn_at_exit(Int)

data Home { wait: Wait = :nothing, ready_at: Millis = 0, departed: Int = 0 }

pub type Traffic {
  routes: Routes,
  // For each road, the least time between two vehicles that enter from the same end.
  spacings: List<Millis>,
  // For each road, when it will next admit a vehicle at its `from` end, and at its `to` end.
  free_at: List<[Millis; 2]>,
  // For each junction.
  lines: List<Line>,
  // For each neighborhood.
  homes: List<Home>,
  queue: Heap<Pending> = Heap(),
  // This is only for speed. A town with no vehicles needn't mend its routes at each closure.
  needs_routes: Bool,
  // How many of the town's events it has acted on.
  events_seen: Size = 0,
}
  claim is_heap(@queue.items(), is_sooner)

// Whether the traffic has done all that was due by a time.
pub spec fn has_driven_until(traffic: Traffic, time: Millis) -> Bool {
  every pending in traffic.queue.items() { pending.due > time }
}

// Whether all that has happened to a town is that neighborhoods have been announced as safe.
pub spec fn only_hears_of_safety(before: Town, after: Town) -> Bool {
  differs_only_in_events(before.evacuation, after.evacuation)
    and only_adds_all_safe(before.evacuation.events, after.evacuation.events)
    and keeps_its_zones(before, after)
    and after.seen == before.seen
}

pub fn Traffic.new(plan: TownPlan, town: Town, cell_size: F64) -> Traffic {
  claim has_driven_until(result, 0)

  driving_times = plan.roads.map(road => driving_time(road, plan.junctions, cell_size))
  Traffic {
    routes: Routes(town.evacuation.network, driving_times),
    spacings: plan.roads.map(spacing),
    free_at: List.filled(plan.roads.size, [0, 0]),
    lines: List.filled(plan.junctions.size, Line {}),
    homes: List.filled(plan.neighborhoods.size, Home {}),
    needs_routes: plan.neighborhoods.any(neighborhood => neighborhood.vehicles > 0),
  }
}

fn driving_time(road: Road, junctions: [Junction], cell_size: F64) -> Millis {
  claim result > 0

  line = road.course(junctions)
  var cells = 0.0
  for leg in 1..line.size { cells += line[leg - 1].offset_to(line[leg]).length() }

  // A meter takes 3,600 milliseconds at 1 km/h. Dividing last keeps an exact half exact.
  speed = if road.speed == 0.0 { 50.0 } else { road.speed }
  nearest_millis(cells * cell_size * 3600.0 / speed)
}

// Returns the least time between two vehicles that enter from the same end.
fn spacing(road: Road) -> Millis {
  nearest_millis(F64(hour) / F64(if road.capacity == 0 { 600 } else { road.capacity }))
}

pub fn Traffic.count_on_roads(self, fleet: Fleet, evacuation: Evacuation) -> List<RoadTraffic> {
  is_open = evacuation.network.is_open
  var counts = List.filled(is_open.size, RoadTraffic {})
  for neighborhood, places in fleet.places {
    awaited_at_home = @road_awaited_at_home(neighborhood)
    for place in places {
      match place {
        :home => if awaited_at_home is some(road) { counts[road].waiting += 1 }
        :junction(junction) => if @routes.road_from(junction) is some(road) {
          counts[road].waiting += 1
        }
        :road(road) => if is_open[road] {
          counts[road].driving += 1
        } else {
          counts[road].caught += 1
        }
        :safe_point => {}
      }
    }
  }

  counts
}

fn Traffic.road_awaited_at_home(self, neighborhood: Int) -> Int? {
  :turn_at_exit(exit) = @homes[neighborhood].wait else return none
  @routes.road_from(exit)
}

// Acts on the town's latest news, and then does all that's due up to and including `time`. Call
// this after each ignition, order, block or clearing that the town is told of.
pub fn Traffic.advance_to(edit self, edit fleet: Fleet, edit town: Town, time: Millis) {
  proved require has_driven_until(self, town.now - 1) and is_announced(fleet, town.evacuation)
  claim has_driven_until(self, time) and town.now <= max(old town.now, time)
  claim has_driven_until(self, town.now - 1) and is_announced(fleet, town.evacuation)
  claim moves_lawfully(old fleet, fleet, old town.evacuation)
    and only_hears_of_safety(old town, town)

  if @needs_routes {
    @react(town.evacuation, town.evacuation.events[@events_seen..], town.now)
  }

  @events_seen = town.evacuation.events.size

  while @queue.peek() is some(next) and next.due <= time {
    Pending { due, action } = @queue.pop(is_sooner) else panic("the queue had an item")

    // It was the soonest, so the events stay in order of time.
    prove has_driven_until(self, due - 1)
    match action {
      :get_ready(neighborhood) => @get_ready(edit fleet, edit town, neighborhood, due)
      :arrive(arrival) => @arrive(edit fleet, edit town, arrival, due)
      :take_turn(junction) => @take_turn(edit fleet, town.evacuation, junction, due)
    }
  }

  // The first in the queue isn't due yet, so nothing is.
  proof heap_root_is_minimum(@queue.items(), is_sooner)
}

fn Traffic.schedule(edit self, due: Millis, action: Action) {
  @queue.push(Pending { due, action }, is_sooner)
}

fn Traffic.react(edit self, evacuation: Evacuation, news: [Event], now: Millis) {
  proved require every own in evacuation.neighborhoods { own.time_to_get_ready >= 0 }
  claim adds_nothing_past(old self, self, now)

  var lost = List<Int>(), is_any_cleared = false
  for Event { kind, subject, .. } in news {
    if kind is :road_closed | :road_blocked { lost.push(subject) }
    if kind == :road_cleared { is_any_cleared = true }
    if kind == :warned and evacuation.neighborhoods[subject].vehicles > 0 {
      @schedule(now + evacuation.neighborhoods[subject].time_to_get_ready, :get_ready(subject))
    }
  }

  if is_any_cleared {
    // Any route may be quicker now, so all are found again.
    @routes = Routes(evacuation.network, @routes.driving_times)
    @choose_afresh(evacuation, List.filled_by(@lines.size, junction => junction), now)
  } else if not lost.is_empty() {
    rerouted = @routes.avoid(evacuation.network, lost)
    @choose_afresh(evacuation, rerouted, now)
  }
}

fn Traffic.choose_afresh(edit self, evacuation: Evacuation, rerouted: [Int], now: Millis) {
  claim adds_nothing_past(old self, self, now)

  for junction in rerouted { @call_next(evacuation, junction, now) }
  for neighborhood in 0..@homes.size {
    if @homes[neighborhood].wait != :nothing { @choose_exit(evacuation, neighborhood, now) }
  }
}

fn Traffic.get_ready(
  edit self,
  edit fleet: Fleet,
  edit town: Town,
  neighborhood: Int,
  now: Millis,
) {
  proved require is_up_to_date(fleet, town, now)
  claim is_up_to_date(fleet, town, now) and only_hears_of_safety(old town, town)
  claim moves_lawfully(old fleet, fleet, old town.evacuation)
  claim adds_nothing_past(old self, self, now)

  own = town.evacuation.neighborhoods[neighborhood]
  if own.exits.any(exit => town.evacuation.network.is_safe[exit]) {
    for number in 0..own.vehicles {
      reach_safety(edit fleet, edit town, Vehicle { neighborhood, number }, now)
    }
  } else {
    @homes[neighborhood].ready_at = now
    @choose_exit(town.evacuation, neighborhood, now)
  }
}

fn reach_safety(edit fleet: Fleet, edit town: Town, vehicle: Vehicle, now: Millis) {
  proved require is_up_to_date(fleet, town, now)
  claim is_up_to_date(fleet, town, now) and only_hears_of_safety(old town, town)
  claim moves_lawfully(old fleet, fleet, old town.evacuation)

  fleet.move(town.evacuation, vehicle, :safe_point)
  if fleet.is_all_safe(vehicle.neighborhood) { town.announce_all_safe(vehicle.neighborhood, now) }
}

// Puts those at home in line at their best exit. A line that they've left skips them later.
fn Traffic.choose_exit(edit self, evacuation: Evacuation, neighborhood: Int, now: Millis) {
  claim adds_nothing_past(old self, self, now)

  wait: Wait = match @routes.best_exit(evacuation.neighborhoods[neighborhood].exits) {
    some(exit) => :turn_at_exit(exit)
    none if evacuation.milestones[neighborhood].cut_off_at is none => :a_route
    none => :nothing
  }

  if replace(edit @homes[neighborhood].wait, wait) == wait { return }
  :turn_at_exit(exit) = wait else return
  waiter = Waiter { since: @homes[neighborhood].ready_at, neighborhood, number: none }
  @lines[exit].waiters.push(waiter, is_ahead)
  @call_next(evacuation, exit, now)
}

fn Traffic.arrive(edit self, edit fleet: Fleet, edit town: Town, arrival: Arrival, now: Millis) {
  proved require is_up_to_date(fleet, town, now)
  claim is_up_to_date(fleet, town, now) and only_hears_of_safety(old town, town)
  claim moves_lawfully(old fleet, fleet, old town.evacuation)
  claim adds_nothing_past(old self, self, now)

  Arrival { vehicle, road, junction } = arrival
  if not town.evacuation.network.is_open[road] { return }  // It was caught on the way.
  if town.evacuation.network.is_safe[junction] {
    reach_safety(edit fleet, edit town, vehicle, now)
    return
  }

  fleet.move(town.evacuation, vehicle, :junction(junction))
  waiter = Waiter { since: now, neighborhood: vehicle.neighborhood, number: vehicle.number }
  @lines[junction].waiters.push(waiter, is_ahead)
  @call_next(town.evacuation, junction, now)
}

// Gives a junction's line its next turn, as soon as its road will admit a vehicle.
fn Traffic.call_next(edit self, evacuation: Evacuation, junction: Int, now: Millis) {
  claim adds_nothing_past(old self, self, now)

  road = @routes.road_from(junction) else return
  due = max(now, @free_at[road][end_of(evacuation, road, junction)])
  if @lines[junction].waiters.is_empty() or @lines[junction].turn_at == due { return }
  @lines[junction].turn_at = due
  @schedule(due, :take_turn(junction))
}

fn end_of(evacuation: Evacuation, road: Int, junction: Int) -> Int {
  if evacuation.network.links[road].from == junction { 0 } else { 1 }
}

fn Traffic.take_turn(
  edit self,
  edit fleet: Fleet,
  evacuation: Evacuation,
  junction: Int,
  now: Millis,
) {
  proved require is_announced(fleet, evacuation)
  claim is_announced(fleet, evacuation) and moves_lawfully(old fleet, fleet, evacuation)
  claim adds_nothing_past(old self, self, now)

  if @lines[junction].turn_at != now { return }
  @lines[junction].turn_at = none
  road = @routes.road_from(junction) else return
  vehicle = @take_first_in_line(evacuation, junction) else return

  fleet.move(evacuation, vehicle, :road(road))
  far_end = evacuation.network.links[road].other_end(junction)
  @schedule(now + @routes.driving_times[road], :arrive(Arrival {
    vehicle,
    road,
    junction: far_end,
  }))

  @free_at[road][end_of(evacuation, road, junction)] = now + @spacings[road]
  @call_next(evacuation, junction, now)
}

fn Traffic.take_first_in_line(edit self, evacuation: Evacuation, junction: Int) -> Vehicle? {
  edit waiters = @lines[junction].waiters
  while waiters.pop(is_ahead) is some(waiter) {
    neighborhood = waiter.neighborhood
    if waiter.number is some(number) { return Vehicle { neighborhood, number } }

    edit home = @homes[neighborhood]
    if home.wait != :turn_at_exit(junction) { continue }
    vehicle = Vehicle { neighborhood, number: home.departed }
    home.departed += 1
    if home.departed < evacuation.neighborhoods[neighborhood].vehicles {
      waiters.push(waiter, is_ahead)
    } else {
      home.wait = :nothing
    }

    return vehicle
  }

  none
}
