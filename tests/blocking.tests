// Evacuations of the small town, while the console blocks and clears its roads.

import /src/evacuation { Event, NeighborhoodStatus }
import /src/timing { Millis, hour, minute }
import /src/town_plan { Neighborhood }
import /wildfire { Exercise }
import ./maps { cell }
import ./small_town { all_safe, clock, counts, on_roads, one_way_out, ordered, two_ways_out }

fn blocked(road: Int, at: Millis) -> Event {
  Event { at, kind: :road_blocked, subject: road, fire: none }
}

fn cleared(road: Int, at: Millis) -> Event {
  Event { at, kind: :road_cleared, subject: road, fire: none }
}

fn block_at(edit exercise: Exercise, time: Millis, road: Int) {
  exercise.advance_to(time)
  exercise.block_road(road)
}

fn clear_at(edit exercise: Exercise, time: Millis, road: Int) {
  exercise.advance_to(time)
  exercise.clear_road(road)
}

test "a repeated block or clearing changes nothing, and a road that isn't there is refused" {
  var exercise = ordered(two_ways_out())
  expect exercise.blocked_roads() == [false, false, false]
  for time in [clock(6), clock(7)] { block_at(edit exercise, time, road: 2) }
  for time in [clock(8), clock(8, 30)] { clear_at(edit exercise, time, road: 2) }
  block_at(edit exercise, clock(9), road: 2)
  for unknown in [3, -1] {
    expect exercise.block_road(unknown) fails :unknown_road(named) and named == unknown
    expect exercise.clear_road(unknown) fails :unknown_road(named) and named == unknown
  }

  expect exercise.events()[1..]
    == [blocked(2, clock(6)), cleared(2, clock(8)), blocked(2, clock(9))]
  expect exercise.blocked_roads() == [false, false, true]
  expect all_safe(edit exercise) == [(0, clock(30, 54))]
}

test "the fire closes a road that has been cleared, as if it had never been blocked" {
  var exercise = ordered(two_ways_out())
  block_at(edit exercise, clock(6), road: 1)
  clear_at(edit exercise, clock(8), road: 1)
  exercise.advance_to(clock(22))
  exercise.ignite(cell(150, 0), 1)
  exercise.advance_to(hour)
  expect counts(exercise) == [0, 0, 70, 30, 0] and on_roads(exercise)[1] == (0, 0, 30)
}

// Runs the exercise on to a time, in steps too short for anyone to slip along the road unseen.
fn expect_unused(edit exercise: Exercise, road: Int, until: Millis) {
  while exercise.time() < until {
    expect on_roads(exercise)[road] == (0, 0, 0)
    exercise.advance_to(min(exercise.time() + minute, until))
  }
}

test "drivers choose their routes without a blocked road" {
  var exercise = ordered(two_ways_out())
  block_at(edit exercise, clock(10), road: 0)
  expect exercise.events()[1..] == [blocked(0, clock(10))]
  expect exercise.blocked_roads() == [true, false, false]

  expect_unused(edit exercise, road: 0, until: clock(20))
  expect on_roads(exercise)[2] == (51, 49, 0)
  expect_unused(edit exercise, road: 0, until: clock(34))
  expect all_safe(edit exercise) == [(0, clock(33, 54))]
}

test "those who are waiting take a quicker road as soon as it's cleared" {
  var exercise = ordered(two_ways_out())
  block_at(edit exercise, clock(10), road: 0)
  clear_at(edit exercise, clock(20), road: 0)
  expect exercise.events()[2..] == [cleared(0, clock(20))]
  expect exercise.blocked_roads() == [false, false, false]
  expect on_roads(exercise) == [(1, 48, 0), (0, 0, 0), (51, 0, 0)]
  expect all_safe(edit exercise) == [(0, clock(30, 48))]
}

test "those on a blocked road drive on, and those behind it turn back" {
  var exercise = ordered(two_ways_out())
  block_at(edit exercise, clock(22), road: 1)
  expect counts(exercise) == [28, 61, 11, 0, 0]
  expect on_roads(exercise) == [(30, 0, 0), (30, 0, 0), (1, 28, 0)]

  exercise.advance_to(clock(25))
  expect counts(exercise) == [0, 59, 41, 0, 0]
  expect on_roads(exercise) == [(30, 0, 0), (0, 0, 0), (29, 0, 0)]
  expect all_safe(edit exercise) == [(0, clock(37))] and counts(exercise) == [0, 0, 100, 0, 0]
}

test "a block that's cleared at once diverts one vehicle, and lets none in early" {
  var exercise = ordered(two_ways_out())
  block_at(edit exercise, clock(22), road: 0)
  exercise.clear_road(0)
  expect exercise.events()[1..] == [blocked(0, clock(22)), cleared(0, clock(22))]
  expect on_roads(exercise) == [(30, 28, 0), (30, 0, 0), (1, 0, 0)]

  exercise.advance_to(clock(22, 6) - 1)
  expect on_roads(exercise)[0] == (30, 28, 0)
  exercise.advance_to(clock(22, 6))
  expect on_roads(exercise)[0] == (30, 27, 0)
  expect all_safe(edit exercise) == [(0, clock(31))]
}

test "those at home change exit at a block, and change back at its clearing" {
  var plan = two_ways_out()
  plan.neighborhoods[0].exits = [0, 1]
  var exercise = ordered(plan)
  expect_unused(edit exercise, road: 0, until: clock(20))
  exercise.block_road(1)
  expect_unused(edit exercise, road: 0, until: clock(22))
  exercise.clear_road(1)
  expect counts(exercise) == [27, 32, 41, 0, 0]
  expect on_roads(exercise) == [(0, 0, 0), (11, 27, 0), (21, 0, 0)]

  expect_unused(edit exercise, road: 0, until: clock(31))
  expect all_safe(edit exercise) == [(0, clock(31))]
}

test "a block on the only way out traps nobody, and all wait where they are until it's cleared" {
  var exercise = ordered(one_way_out())
  block_at(edit exercise, clock(22), road: 1)
  exercise.advance_to(hour)
  expect counts(exercise) == [29, 30, 41, 0, 0] and on_roads(exercise) == [(0, 0, 0), (0, 0, 0)]
  expect exercise.trapped_at_junctions() == [0, 0, 0, 0] and exercise.open_roads() == [true, true]
  expect exercise.neighborhoods()[0].cut_off_at is none

  exercise.clear_road(1)
  expect on_roads(exercise) == [(1, 28, 0), (1, 29, 0)]
  expect all_safe(edit exercise) == [(0, clock(68, 48))]
}

test "those who get ready while they're blocked in keep their turn" {
  var plan = one_way_out()
  plan.neighborhoods.push(Neighborhood { exits: [0], vehicles: 10 })
  var exercise = ordered(plan)
  exercise.block_road(0)
  exercise.order_evacuation(1)
  clear_at(edit exercise, clock(20), road: 0)
  expect all_safe(edit exercise) == [(1, clock(26, 54)), (0, clock(36, 54))]
}

test "those who are blocked in wait for no road, and then leave by whichever exit is cleared" {
  var plan = two_ways_out()
  plan.neighborhoods[0].exits = [0, 1]
  var exercise = ordered(plan)
  for road in [1, 2] { exercise.block_road(road) }
  exercise.advance_to(clock(20))
  expect counts(exercise) == [100, 0, 0, 0, 0]
  expect on_roads(exercise) == [(0, 0, 0), (0, 0, 0), (0, 0, 0)]

  exercise.clear_road(1)
  expect on_roads(exercise) == [(0, 0, 0), (1, 99, 0), (0, 0, 0)]
  expect all_safe(edit exercise) == [(0, clock(32, 54))]
}

test "a neighborhood's time to leave includes the time that it spent blocked in" {
  var exercise = ordered(one_way_out())
  exercise.block_road(0)
  exercise.advance_to(clock(35))
  exercise.ignite(cell(50, 0), 1)
  expect counts(exercise) == [0, 0, 0, 0, 100]
  expect exercise.neighborhoods()
    == [NeighborhoodStatus { warned_at: clock(5), cut_off_at: clock(35), time_to_leave: clock(30) }]
}

test "the fire closes a blocked road like any other, and clearing it frees nobody" {
  var exercise = ordered(one_way_out())
  block_at(edit exercise, clock(22), road: 1)
  exercise.advance_to(clock(23))
  exercise.ignite(cell(150, 0), 1)
  expect counts(exercise) == [0, 20, 21, 20, 39] and exercise.blocked_roads() == [false, true]
  expect exercise.neighborhoods()[0].cut_off_at == clock(23)

  clear_at(edit exercise, clock(24), road: 1)
  block_at(edit exercise, clock(25), road: 1)
  clear_at(edit exercise, clock(26), road: 1)
  exercise.advance_to(hour)
  expect exercise.events()[4..]
    == [cleared(1, clock(24)), blocked(1, clock(25)), cleared(1, clock(26))]
  expect counts(exercise) == [0, 0, 21, 20, 59] and exercise.open_roads() == [true, false]
}

test "those whose last open road is blocked aren't cut off when the fire takes the other" {
  var exercise = ordered(two_ways_out())
  block_at(edit exercise, clock(6), road: 2)
  exercise.ignite(cell(50, 0), 1)
  exercise.advance_to(clock(20))
  expect counts(exercise) == [100, 0, 0, 0, 0] and exercise.neighborhoods()[0].cut_off_at is none
  exercise.clear_road(2)
  expect all_safe(edit exercise) == [(0, clock(38, 54))]
}
