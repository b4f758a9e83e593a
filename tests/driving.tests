// Evacuations of the small town, with no road blocked.

import /src/evacuation { Event, NeighborhoodStatus }
import /src/timing { Millis, hour, minute }
import /src/town_plan { Neighborhood, Road, TownPlan, Trigger }
import /wildfire { Exercise, describe }
import ./maps { cell }
import ./small_town {
  all_safe, begin, clock, counts, on_roads, one_way_out, ordered, road, two_ways_out,
}

// Runs the exercise on to a time, at which just one more vehicle must make this many safe.
fn expect_arrival(edit exercise: Exercise, time: Millis, safe: Int, neighborhood: Int = 0) {
  exercise.advance_to(time - 1)
  expect exercise.neighborhood_traffic()[neighborhood].safe == safe - 1
  exercise.advance_to(time)
  expect exercise.neighborhood_traffic()[neighborhood].safe == safe
}

test "an order gets everyone out, and a second changes nothing" {
  var exercise = ordered(one_way_out())
  exercise.advance_to(clock(6))
  exercise.order_evacuation(0)
  expect exercise.events() == [Event { at: clock(5), kind: :warned, subject: 0, fire: none }]
  expect on_roads(exercise) == [(0, 0, 0), (0, 0, 0)]

  exercise.advance_to(clock(22))
  expect counts(exercise) == [29, 60, 11, 0, 0] and on_roads(exercise) == [(30, 29, 0), (30, 0, 0)]
  expect_arrival(edit exercise, clock(30, 54), safe: 100)
  expect exercise.events()[1..]
    == [Event { at: clock(30, 54), kind: :all_safe, subject: 0, fire: none }]
}

test "a speed of 0 means 50, and a capacity of 0 means 600" {
  roads: List<Road> = [Road { from: 0, to: 1 }, Road { from: 1, to: 2 }]
  var exercise = ordered(TownPlan { ..one_way_out(), roads })
  expect_arrival(edit exercise, clock(32, 6), safe: 100)
  expect all_safe(edit exercise) == [(0, clock(32, 6))]
}

test "vehicles wait at a junction for a narrower road" {
  var plan = one_way_out()
  plan.roads[1].capacity = 300
  var exercise = ordered(plan)
  exercise.advance_to(clock(28))
  expect counts(exercise) == [0, 64, 36, 0, 0] and on_roads(exercise)[1] == (15, 49, 0)
  expect exercise.trapped_at_junctions() == [0, 0, 0, 0]
  expect_arrival(edit exercise, clock(40, 48), safe: 100)
  expect all_safe(edit exercise) == [(0, clock(40, 48))]
}

test "all wait for the quickest road, while one that's 4 seconds slower stands empty" {
  var plan = two_ways_out()
  plan.roads[0].capacity = 60
  plan.roads[2].speed = 89.0
  var exercise = ordered(plan)
  exercise.advance_to(clock(15))
  expect on_roads(exercise) == [(1, 99, 0), (0, 0, 0), (0, 0, 0)]
  expect all_safe(edit exercise) == [(0, clock(120))]
}

test "a closure catches those on the road, and traps those behind it as they reach a junction" {
  var exercise = ordered(one_way_out())
  exercise.advance_to(clock(22))
  exercise.ignite(cell(150, 0), 1)
  expect counts(exercise) == [0, 30, 11, 30, 29] and on_roads(exercise) == [(30, 0, 0), (0, 0, 30)]
  expect exercise.neighborhoods()
    == [NeighborhoodStatus { warned_at: clock(5), cut_off_at: clock(22), time_to_leave: clock(17) }]

  exercise.advance_to(clock(25))
  expect counts(exercise) == [0, 0, 11, 30, 59] and exercise.trapped_at_junctions() == [0, 30, 0, 0]
  expect all_safe(edit exercise).is_empty()
}

test "with another way out, those behind a closure turn back and take it" {
  var exercise = ordered(two_ways_out())
  exercise.advance_to(clock(22))
  exercise.ignite(cell(150, 0), 1)
  expect counts(exercise) == [28, 31, 11, 30, 0]
  expect on_roads(exercise) == [(30, 0, 0), (0, 0, 30), (1, 28, 0)]

  expect_arrival(edit exercise, clock(37), safe: 70)
  expect counts(exercise) == [0, 0, 70, 30, 0] and all_safe(edit exercise).is_empty()
}

test "those at home change to the exit that's best after a closure" {
  var plan = two_ways_out()
  plan.neighborhoods[0].exits = [0, 1]
  var exercise = ordered(plan)
  exercise.advance_to(clock(20))
  expect on_roads(exercise) == [(0, 0, 0), (30, 49, 0), (0, 0, 0)]
  exercise.ignite(cell(150, 0), 1)
  expect counts(exercise) == [48, 1, 21, 30, 0]
  while exercise.time() < clock(33) {
    expect on_roads(exercise)[0] == (0, 0, 0)
    exercise.advance_to(exercise.time() + minute)
  }

  expect_arrival(edit exercise, clock(33, 48), safe: 70)
}

test "a trigger sets a neighborhood off at once, and whoever has waited longest goes first" {
  var plan = one_way_out()
  plan.neighborhoods.push(Neighborhood { exits: [1], vehicles: 50 })
  plan.triggers.push(Trigger { outline: [cell(100, 100)], neighborhoods: [1] })
  var exercise = ordered(plan)
  exercise.advance_to(clock(17))
  exercise.ignite(cell(100, 100), 1)
  expect counts(exercise, neighborhood: 1) == [49, 1, 0, 0, 0]
    and on_roads(exercise)[1] == (1, 49, 0)

  expect_arrival(edit exercise, clock(24, 54), safe: 50, neighborhood: 1)
  expect_arrival(edit exercise, clock(34, 54), safe: 100)
  expect all_safe(edit exercise) == [(1, clock(24, 54)), (0, clock(34, 54))]
}

test "within a millisecond the fire goes first, in one step or in steps of a second" {
  var leaping = ordered(one_way_out(), moisture: 6, starts: [cell(150, 2)])
  var creeping = copy leaping
  leaping.advance_to(hour)
  expect leaping.events()[1]
    == Event { at: clock(25), kind: :road_closed, subject: 1, fire: cell(150, 1) }
  expect counts(leaping) == [0, 0, 40, 30, 30] and leaping.trapped_at_junctions() == [0, 30, 0, 0]

  while creeping.time() < hour { creeping.advance_to(creeping.time() + 1000) }
  expect counts(creeping) == counts(leaping) and creeping.events() == leaping.events()
  expect on_roads(creeping) == on_roads(leaping)
  expect creeping.trapped_at_junctions() == leaping.trapped_at_junctions()
}

test "those with a safe point as an exit are safe once they're ready" {
  var plan = one_way_out()
  plan.neighborhoods[0].exits = [0, 3]
  var exercise = ordered(plan)
  exercise.advance_to(clock(15) - 1)
  expect counts(exercise) == [100, 0, 0, 0, 0]
  exercise.advance_to(clock(15))
  expect counts(exercise) == [0, 0, 100, 0, 0] and all_safe(edit exercise) == [(0, clock(15))]
}

test "a safe point is still safe once it has burned" {
  var plan = two_ways_out()
  plan.neighborhoods[0].exits = [2]
  var exercise = ordered(plan)
  exercise.ignite(cell(200, 0), 1)
  expect exercise.events()[1..]
    == [Event { at: clock(5), kind: :road_closed, subject: 1, fire: cell(200, 0) }]
  expect all_safe(edit exercise) == [(0, clock(15))]
  expect exercise.neighborhoods()[0].cut_off_at is none
}

test "those that are all safe at once are announced after the fire, and an empty one never is" {
  var plan = one_way_out()
  plan.neighborhoods = [1, 0, 2].map(vehicles => Neighborhood { exits: [3], vehicles })
  plan.triggers.push(Trigger { outline: [cell(50, 0)], neighborhoods: [2, 1, 0] })
  var exercise = begin(plan)
  exercise.ignite(cell(50, 0), 1)
  expect exercise.events()[4..].map(event => (event.kind, event.subject))
    == [(:road_closed, 0), (:all_safe, 0), (:all_safe, 2)]
}

test "those who are cut off before any warning are trapped at once, and an order moves nobody" {
  var exercise = begin(one_way_out())
  exercise.advance_to(clock(1))
  expect counts(exercise) == [100, 0, 0, 0, 0]
  exercise.ignite(cell(50, 0), 1)
  expect counts(exercise) == [0, 0, 0, 0, 100]

  exercise.advance_to(clock(5))
  exercise.order_evacuation(0)
  expect exercise.order_evacuation(1) fails :unknown_neighborhood(1)
  exercise.advance_to(hour)
  expect counts(exercise) == [0, 0, 0, 0, 100]
  expect exercise.events()[2..] == [Event { at: clock(5), kind: :warned, subject: 0, fire: none }]
  expect exercise.neighborhoods()
    == [NeighborhoodStatus { warned_at: clock(5), cut_off_at: clock(1), time_to_leave: 0 }]
}

test "those who never had a way out are trapped from the start" {
  expect counts(begin(TownPlan { ..one_way_out(), roads: [road(0, 1)] })) == [0, 0, 0, 0, 100]
}

fn refusal(plan: TownPlan) -> Text? {
  _ = begin(plan) catch problem { return describe(problem) }
  none
}

test "a mistake in a plan's layout is reported before one in its traffic" {
  var plan = two_ways_out()
  plan.roads[0].speed = 500.0
  expect refusal(plan) == "road 0's speed must be from 1 to 200 km/h, or 0 for 50"
  plan.triggers.push(Trigger { outline: [cell(5, 5)], neighborhoods: [3] })
  expect refusal(plan) == "there's no neighborhood 3"
}
