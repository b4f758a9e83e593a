// Evacuations along a few straight roads, with times that can be worked out by hand.

import /src/evacuation { Event, Neighborhood, NeighborhoodStatus }
import /src/grid { Cell }
import /src/timing { Millis, end_of_time, hour, minute }
import /src/town { Junction, Road, TownPlan, Trigger }
import /src/weather { Weather }
import /wildfire { Exercise }
import ./maps { calm, cell, meadow }

fn clock(minutes: Int, seconds: Int = 0) -> Millis { minutes * minute + seconds * 1000 }

// It admits a vehicle every 6 seconds, and takes 3 minutes for each 100 cells.
fn road(from: Int, to: Int) -> Road { Road { from, to, speed: 60.0, capacity: 600 } }

// Two roads lead east from the neighborhood to a safe point. Another lies far to the south.
fn one_way_out() -> TownPlan {
  TownPlan {
    junctions: [
      Junction { cell: cell(0, 0), is_safe: false },
      Junction { cell: cell(100, 0), is_safe: false },
      Junction { cell: cell(200, 0), is_safe: true },
      Junction { cell: cell(0, 300), is_safe: true },
    ],
    roads: [road(0, 1), road(1, 2)],
    neighborhoods: [Neighborhood { exits: [0], vehicles: 100, time_to_get_ready: 10 * minute }],
  }
}

// The road to the south takes 9 minutes.
fn two_ways_out() -> TownPlan {
  TownPlan { ..one_way_out(), roads: [road(0, 1), road(1, 2), road(0, 3)] }
}

// At 40% moisture, a start burns only its own cell.
fn begin(plan: TownPlan, moisture: Int = 40) -> Exercise {
  meadow(201, 301).with_cell_size(30.0).begin(Weather { ..calm, moisture }, plan)
}

// Returns an exercise at 5:00, in which neighborhood 0 has just been ordered to leave.
fn ordered(plan: TownPlan, moisture: Int = 40, starts: [Cell] = []) -> Exercise {
  var exercise = begin(plan, moisture)
  for start in starts { exercise.ignite(start, 1) }
  exercise.advance_to(clock(5))
  exercise.order_evacuation(0)
  exercise
}

// Returns how many are at home, on the way, safe, caught and trapped.
fn counts(exercise: Exercise, neighborhood: Int = 0) -> [Int; 5] {
  own = exercise.neighborhood_traffic()[neighborhood]
  [own.at_home, own.on_the_way, own.safe, own.caught, own.trapped]
}

// Returns how many are driving, waiting and caught, for each road.
fn on_roads(exercise: Exercise) -> List<(Int, Int, Int)> {
  exercise.road_traffic().map(each => (each.driving, each.waiting, each.caught))
}

// Runs the exercise on to a time, at which just one more vehicle must make this many safe.
fn expect_arrival(edit exercise: Exercise, time: Millis, safe: Int, neighborhood: Int = 0) {
  exercise.advance_to(time - 1)
  expect exercise.neighborhood_traffic()[neighborhood].safe == safe - 1
  exercise.advance_to(time)
  expect exercise.neighborhood_traffic()[neighborhood].safe == safe
}

// Runs the exercise to its end, and returns each neighborhood that's all safe, and since when.
fn all_safe(edit exercise: Exercise) -> List<(Int, Millis)> {
  exercise.advance_to(end_of_time)
  exercise.events().filter(event => event.kind == :all_safe).map(event => (event.subject, event.at))
}

test "an order gets everyone out, and a second changes nothing" {
  var exercise = ordered(one_way_out())
  exercise.advance_to(clock(6))
  exercise.order_evacuation(0)
  expect exercise.events() == [Event { at: clock(5), kind: :warned, subject: 0, fire: none }]
  expect on_roads(exercise) == [(0, 0, 0), (0, 0, 0)]

  exercise.advance_to(clock(22))
  expect counts(exercise) == [29, 60, 11, 0, 0] and on_roads(exercise) == [(30, 29, 0), (30, 0, 0)]
  expect_arrival(edit exercise, clock(30, 54), safe: 100)
  expect exercise.events()[1..]
    == [Event { at: clock(30, 54), kind: :all_safe, subject: 0, fire: none }]
}

test "a speed of 0 means 50, and a capacity of 0 means 600" {
  roads: List<Road> = [Road { from: 0, to: 1 }, Road { from: 1, to: 2 }]
  var exercise = ordered(TownPlan { ..one_way_out(), roads })
  expect_arrival(edit exercise, clock(32, 6), safe: 100)
  expect all_safe(edit exercise) == [(0, clock(32, 6))]
}

test "vehicles wait at a junction for a narrower road" {
  var plan = one_way_out()
  plan.roads[1].capacity = 300
  var exercise = ordered(plan)
  exercise.advance_to(clock(28))
  expect counts(exercise) == [0, 64, 36, 0, 0] and on_roads(exercise)[1] == (15, 49, 0)
  expect exercise.trapped_at_junctions() == [0, 0, 0, 0]
  expect_arrival(edit exercise, clock(40, 48), safe: 100)
  expect all_safe(edit exercise) == [(0, clock(40, 48))]
}

test "a closure catches those on the road, and traps those behind it as they reach a junction" {
  var exercise = ordered(one_way_out())
  exercise.advance_to(clock(22))
  exercise.ignite(cell(150, 0), 1)
  expect counts(exercise) == [0, 30, 11, 30, 29] and on_roads(exercise) == [(30, 0, 0), (0, 0, 30)]
  expect exercise.neighborhoods()
    == [NeighborhoodStatus { warned_at: clock(5), cut_off_at: clock(22), time_to_leave: clock(17) }]

  exercise.advance_to(clock(25))
  expect counts(exercise) == [0, 0, 11, 30, 59] and exercise.trapped_at_junctions() == [0, 30, 0, 0]
  expect all_safe(edit exercise).is_empty()
}

test "with another way out, those behind a closure turn back and take it" {
  var exercise = ordered(two_ways_out())
  exercise.advance_to(clock(22))
  exercise.ignite(cell(150, 0), 1)
  expect counts(exercise) == [28, 31, 11, 30, 0]
  expect on_roads(exercise) == [(30, 0, 0), (0, 0, 30), (1, 28, 0)]

  expect_arrival(edit exercise, clock(37), safe: 70)
  expect counts(exercise) == [0, 0, 70, 30, 0] and all_safe(edit exercise).is_empty()
}

test "those at home change to the exit that's best after a closure" {
  var plan = two_ways_out()
  plan.neighborhoods[0].exits = [0, 1]
  var exercise = ordered(plan)
  exercise.advance_to(clock(20))
  expect on_roads(exercise) == [(0, 0, 0), (30, 49, 0), (0, 0, 0)]
  exercise.ignite(cell(150, 0), 1)
  expect counts(exercise) == [48, 1, 21, 30, 0]
  while exercise.time() < clock(33) {
    expect on_roads(exercise)[0] == (0, 0, 0)
    exercise.advance_to(exercise.time() + minute)
  }

  expect_arrival(edit exercise, clock(33, 48), safe: 70)
}

test "a trigger sets a neighborhood off at once, and whoever has waited longest goes first" {
  var plan = one_way_out()
  plan.neighborhoods.push(Neighborhood { exits: [1], vehicles: 50 })
  plan.triggers.push(Trigger { outline: [cell(100, 100)], neighborhoods: [1] })
  var exercise = ordered(plan)
  exercise.advance_to(clock(17))
  exercise.ignite(cell(100, 100), 1)
  expect counts(exercise, neighborhood: 1) == [49, 1, 0, 0, 0]
    and on_roads(exercise)[1] == (1, 49, 0)

  expect_arrival(edit exercise, clock(24, 54), safe: 50, neighborhood: 1)
  expect_arrival(edit exercise, clock(34, 54), safe: 100)
  expect all_safe(edit exercise) == [(1, clock(24, 54)), (0, clock(34, 54))]
}

test "within a millisecond the fire goes first, in one step or in steps of a second" {
  var leaping = ordered(one_way_out(), moisture: 6, starts: [cell(150, 2)])
  var creeping = copy leaping
  leaping.advance_to(hour)
  expect leaping.events()[1]
    == Event { at: clock(25), kind: :road_closed, subject: 1, fire: cell(150, 1) }
  expect counts(leaping) == [0, 0, 40, 30, 30] and leaping.trapped_at_junctions() == [0, 30, 0, 0]

  while creeping.time() < hour { creeping.advance_to(creeping.time() + 1000) }
  expect counts(creeping) == counts(leaping) and creeping.events() == leaping.events()
  expect on_roads(creeping) == on_roads(leaping)
  expect creeping.trapped_at_junctions() == leaping.trapped_at_junctions()
}

test "those with a safe point as an exit are safe once they're ready" {
  var plan = one_way_out()
  plan.neighborhoods[0].exits = [0, 3]
  var exercise = ordered(plan)
  exercise.advance_to(clock(15) - 1)
  expect counts(exercise) == [100, 0, 0, 0, 0]
  exercise.advance_to(clock(15))
  expect counts(exercise) == [0, 0, 100, 0, 0] and all_safe(edit exercise) == [(0, clock(15))]
}

test "those that are all safe at once are announced after the fire, and an empty one never is" {
  var plan = one_way_out()
  plan.neighborhoods = [1, 0, 2].map(vehicles => Neighborhood { exits: [3], vehicles })
  plan.triggers.push(Trigger { outline: [cell(50, 0)], neighborhoods: [2, 1, 0] })
  var exercise = begin(plan)
  exercise.ignite(cell(50, 0), 1)
  expect exercise.events()[4..].map(event => (event.kind, event.subject))
    == [(:road_closed, 0), (:all_safe, 0), (:all_safe, 2)]
}

test "a road's times are rounded to the nearest millisecond, and to at least 1" {
  junctions = one_way_out().junctions
  expect Road { from: 0, to: 0 }.driving_time(junctions, 30.0) == 1
  expect Road { from: 0, to: 1, speed: 7.0 }.driving_time(junctions, 30.0) == 1_542_857
  expect Road { from: 0, to: 1, speed: 11.0 }.driving_time(junctions, 10.0) == 327_273
  expect Road { ..road(0, 0), bends: [cell(30, 40), cell(30, 0)] }.driving_time(junctions, 30.0)
    == clock(3, 36)
  expect [7, 11, 256].map(capacity => Road { from: 0, to: 1, capacity }.spacing())
    == [514_286, 327_273, 14_063]
}

test "those who are cut off before any warning are trapped at once, and an order moves nobody" {
  var exercise = begin(one_way_out())
  exercise.advance_to(clock(1))
  expect counts(exercise) == [100, 0, 0, 0, 0]
  exercise.ignite(cell(50, 0), 1)
  expect counts(exercise) == [0, 0, 0, 0, 100]

  exercise.advance_to(clock(5))
  exercise.order_evacuation(0)
  expect exercise.order_evacuation(1) fails :unknown_neighborhood(1)
  exercise.advance_to(hour)
  expect counts(exercise) == [0, 0, 0, 0, 100]
  expect exercise.events()[2..] == [Event { at: clock(5), kind: :warned, subject: 0, fire: none }]
  expect exercise.neighborhoods()
    == [NeighborhoodStatus { warned_at: clock(5), cut_off_at: clock(1), time_to_leave: 0 }]
}

test "those who never had a way out are trapped from the start" {
  expect counts(begin(TownPlan { ..one_way_out(), roads: [road(0, 1)] })) == [0, 0, 0, 0, 100]
}

fn blocked(road: Int, at: Millis) -> Event {
  Event { at, kind: :road_blocked, subject: road, fire: none }
}

fn cleared(road: Int, at: Millis) -> Event {
  Event { at, kind: :road_cleared, subject: road, fire: none }
}

fn block_at(edit exercise: Exercise, time: Millis, road: Int) {
  exercise.advance_to(time)
  exercise.block_road(road)
}

fn clear_at(edit exercise: Exercise, time: Millis, road: Int) {
  exercise.advance_to(time)
  exercise.clear_road(road)
}

test "a repeated block or clearing changes nothing, and a road that isn't there is refused" {
  var exercise = ordered(two_ways_out())
  expect exercise.blocked_roads() == [false, false, false]
  for time in [clock(6), clock(7)] { block_at(edit exercise, time, road: 2) }
  for time in [clock(8), clock(8, 30)] { clear_at(edit exercise, time, road: 2) }
  block_at(edit exercise, clock(9), road: 2)
  for unknown in [3, -1] {
    expect exercise.block_road(unknown) fails :unknown_road(named) and named == unknown
    expect exercise.clear_road(unknown) fails :unknown_road(named) and named == unknown
  }

  expect exercise.events()[1..]
    == [blocked(2, clock(6)), cleared(2, clock(8)), blocked(2, clock(9))]
  expect exercise.blocked_roads() == [false, false, true]
  expect all_safe(edit exercise) == [(0, clock(30, 54))]
}

test "the fire closes a road that has been cleared, as if it had never been blocked" {
  var exercise = ordered(two_ways_out())
  block_at(edit exercise, clock(6), road: 1)
  clear_at(edit exercise, clock(8), road: 1)
  exercise.advance_to(clock(22))
  exercise.ignite(cell(150, 0), 1)
  exercise.advance_to(hour)
  expect counts(exercise) == [0, 0, 70, 30, 0] and on_roads(exercise)[1] == (0, 0, 30)
}

// Runs the exercise on to a time, in steps too short for anyone to slip along the road unseen.
fn expect_unused(edit exercise: Exercise, road: Int, until: Millis) {
  while exercise.time() < until {
    expect on_roads(exercise)[road] == (0, 0, 0)
    exercise.advance_to(min(exercise.time() + minute, until))
  }
}

test "drivers choose their routes without a blocked road" {
  var exercise = ordered(two_ways_out())
  block_at(edit exercise, clock(10), road: 0)
  expect exercise.events()[1..] == [blocked(0, clock(10))]
  expect exercise.blocked_roads() == [true, false, false]

  expect_unused(edit exercise, road: 0, until: clock(20))
  expect on_roads(exercise)[2] == (51, 49, 0)
  expect_unused(edit exercise, road: 0, until: clock(34))
  expect all_safe(edit exercise) == [(0, clock(33, 54))]
}

test "those who are waiting take a quicker road as soon as it's cleared" {
  var exercise = ordered(two_ways_out())
  block_at(edit exercise, clock(10), road: 0)
  clear_at(edit exercise, clock(20), road: 0)
  expect exercise.events()[2..] == [cleared(0, clock(20))]
  expect exercise.blocked_roads() == [false, false, false]
  expect on_roads(exercise) == [(1, 48, 0), (0, 0, 0), (51, 0, 0)]
  expect all_safe(edit exercise) == [(0, clock(30, 48))]
}

test "those on a blocked road drive on, and those behind it turn back" {
  var exercise = ordered(two_ways_out())
  block_at(edit exercise, clock(22), road: 1)
  expect counts(exercise) == [28, 61, 11, 0, 0]
  expect on_roads(exercise) == [(30, 0, 0), (30, 0, 0), (1, 28, 0)]

  exercise.advance_to(clock(25))
  expect counts(exercise) == [0, 59, 41, 0, 0]
  expect on_roads(exercise) == [(30, 0, 0), (0, 0, 0), (29, 0, 0)]
  expect all_safe(edit exercise) == [(0, clock(37))] and counts(exercise) == [0, 0, 100, 0, 0]
}

test "a block that's cleared at once diverts one vehicle, and lets none in early" {
  var exercise = ordered(two_ways_out())
  block_at(edit exercise, clock(22), road: 0)
  exercise.clear_road(0)
  expect exercise.events()[1..] == [blocked(0, clock(22)), cleared(0, clock(22))]
  expect on_roads(exercise) == [(30, 28, 0), (30, 0, 0), (1, 0, 0)]

  exercise.advance_to(clock(22, 6) - 1)
  expect on_roads(exercise)[0] == (30, 28, 0)
  exercise.advance_to(clock(22, 6))
  expect on_roads(exercise)[0] == (30, 27, 0)
  expect all_safe(edit exercise) == [(0, clock(31))]
}

test "those at home change exit at a block, and change back at its clearing" {
  var plan = two_ways_out()
  plan.neighborhoods[0].exits = [0, 1]
  var exercise = ordered(plan)
  expect_unused(edit exercise, road: 0, until: clock(20))
  exercise.block_road(1)
  expect_unused(edit exercise, road: 0, until: clock(22))
  exercise.clear_road(1)
  expect counts(exercise) == [27, 32, 41, 0, 0]
  expect on_roads(exercise) == [(0, 0, 0), (11, 27, 0), (21, 0, 0)]

  expect_unused(edit exercise, road: 0, until: clock(31))
  expect all_safe(edit exercise) == [(0, clock(31))]
}

test "a block on the only way out traps nobody, and all wait where they are until it's cleared" {
  var exercise = ordered(one_way_out())
  block_at(edit exercise, clock(22), road: 1)
  exercise.advance_to(hour)
  expect counts(exercise) == [29, 30, 41, 0, 0] and on_roads(exercise) == [(0, 0, 0), (0, 0, 0)]
  expect exercise.trapped_at_junctions() == [0, 0, 0, 0] and exercise.open_roads() == [true, true]
  expect exercise.neighborhoods()[0].cut_off_at is none

  exercise.clear_road(1)
  expect on_roads(exercise) == [(1, 28, 0), (1, 29, 0)]
  expect all_safe(edit exercise) == [(0, clock(68, 48))]
}

test "those who get ready while they're blocked in keep their turn" {
  var plan = one_way_out()
  plan.neighborhoods.push(Neighborhood { exits: [0], vehicles: 10 })
  var exercise = ordered(plan)
  exercise.block_road(0)
  exercise.order_evacuation(1)
  clear_at(edit exercise, clock(20), road: 0)
  expect all_safe(edit exercise) == [(1, clock(26, 54)), (0, clock(36, 54))]
}

test "the fire closes a blocked road like any other, and clearing it frees nobody" {
  var exercise = ordered(one_way_out())
  block_at(edit exercise, clock(22), road: 1)
  exercise.advance_to(clock(23))
  exercise.ignite(cell(150, 0), 1)
  expect counts(exercise) == [0, 20, 21, 20, 39] and exercise.blocked_roads() == [false, true]
  expect exercise.neighborhoods()[0].cut_off_at == clock(23)

  clear_at(edit exercise, clock(24), road: 1)
  block_at(edit exercise, clock(25), road: 1)
  clear_at(edit exercise, clock(26), road: 1)
  exercise.advance_to(hour)
  expect exercise.events()[4..]
    == [cleared(1, clock(24)), blocked(1, clock(25)), cleared(1, clock(26))]
  expect counts(exercise) == [0, 0, 21, 20, 59] and exercise.open_roads() == [true, false]
}

test "those whose last open road is blocked aren't cut off when the fire takes the other" {
  var exercise = ordered(two_ways_out())
  block_at(edit exercise, clock(6), road: 2)
  exercise.ignite(cell(50, 0), 1)
  exercise.advance_to(clock(20))
  expect counts(exercise) == [100, 0, 0, 0, 0] and exercise.neighborhoods()[0].cut_off_at is none
  exercise.clear_road(2)
  expect all_safe(edit exercise) == [(0, clock(38, 54))]
}
