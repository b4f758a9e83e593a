// Compares random evacuations with a slow, plain version of the rules, which looks at every vehicle
// at every moment. It takes the warnings, closures, blocks and clearings from the exercise, and
// works out all the rest.

import random { Rng }
import /src/evacuation { Event }
import /src/fleet { NeighborhoodTraffic }
import /src/timing { Millis, minute }
import /src/town_plan { Junction, Neighborhood, Road, TownPlan, Trigger }
import /src/traffic { RoadTraffic }
import /wildfire { Exercise }
import ./maps { calm, cell, cell_size, meadow }

type Stage =
  | home
  | waiting(Int)
  | driving(Int, Int)
  | safe
  | caught(Int)
  | trapped(Int)
  | trapped_at_home

// `time` is when it began waiting at a junction, or when it will reach the end of its road.
data Car { neighborhood: Int, stage: Stage = :home, time: Millis = 0 }

data Model {
  plan: TownPlan,
  cars: List<Car>,
  // For each junction, how long it takes to drive to safety.
  to_safety: List<Millis?> = [],
  // The junctions that would have a route if every block were cleared.
  connected: Set<Int> = Set(),
  closed: Set<Int> = Set(),
  blocked: Set<Int> = Set(),
  ready_at: Map<Int, Millis> = Map(),
  // By road and junction.
  free_at: Map<(Int, Int), Millis> = Map(),
  events: List<Event> = [],
  now: Millis = 0,
}

fn Model.new(plan: TownPlan) -> Model {
  var cars = List<Car>()
  for neighborhood, own in plan.neighborhoods { cars.grow_by(own.vehicles, Car { neighborhood }) }
  Model { plan, cars }
}

fn rounded(millis: F64) -> Millis {
  max((millis + 0.5).floor().to_int() else panic("it's small"), 1)
}

fn Model.driving_time(self, road: Road) -> Millis {
  line = [@plan.junctions[road.from].cell] + road.bends + [@plan.junctions[road.to].cell]
  var meters = 0.0
  for leg in 1..line.size {
    (a, b) = (line[leg - 1], line[leg])
    meters += F64((a.x - b.x).pow(2) + (a.y - b.y).pow(2)).sqrt() * cell_size
  }

  rounded(meters / 1000.0 / (if road.speed == 0.0 { 50.0 } else { road.speed }) * 3_600_000.0)
}

// Returns the time to safety, the road and its far end, for the best road from a junction.
fn Model.best_road(self, junction: Int) -> (Millis, Int, Int)? {
  var choices = List<(Millis, Int, Int)>()
  for number, road in @plan.roads {
    if @blocked.has(number) { continue }
    for (near, far) in [(road.from, road.to), (road.to, road.from)] {
      if near == junction and not @closed.has(number) and @to_safety[far] is some(rest) {
        choices.push((@driving_time(road) + rest, number, far))
      }
    }
  }

  choices.min()
}

fn Model.measure(edit self) {
  @to_safety = @plan.junctions.map(junction => if junction.is_safe { 0 } else { none })
  for _ in 0..@plan.junctions.size {
    for junction in 0..@plan.junctions.size {
      if not @plan.junctions[junction].is_safe { @to_safety[junction] = @best_road(junction)?.0 }
    }
  }

  @connected = Set()
  for number, junction in @plan.junctions {
    if junction.is_safe { @connected.add(number) }
  }

  for _ in 0..@plan.junctions.size {
    for number, road in @plan.roads {
      ends = [road.from, road.to]
      if not @closed.has(number) and ends.any(end => @connected.has(end)) {
        @connected.extend(ends)
      }
    }
  }
}

fn Model.best_exit(self, neighborhood: Int) -> Int? {
  exits = @plan.neighborhoods[neighborhood].exits
  soonest = try exits.filter_map(exit => @to_safety[exit]).min()
  exits.first_where(exit => @to_safety[exit] == soonest)
}

// Returns since when a car has been waiting, and at which junction.
fn Model.wait_of(self, car: Car) -> (Millis, Int)? {
  if car.stage is :waiting(junction) { return (car.time, junction) }
  ready = try @ready_at.get(car.neighborhood)
  if car.stage == :home and ready <= @now {
    (ready, try @best_exit(car.neighborhood))
  } else {
    none
  }
}

fn Model.next_stage(self, car: Car) -> Stage {
  if car.stage is :driving(road, _) and @closed.has(road) { return :caught(road) }
  exits = @plan.neighborhoods[car.neighborhood].exits
  if car.stage == :home and not exits.any(exit => @connected.has(exit)) { return :trapped_at_home }
  if @wait_of(car) is some((_, junction)) {
    if @plan.junctions[junction].is_safe { return :safe }
    if not @connected.has(junction) { return :trapped(junction) }
  }

  if car.stage is :driving(_, far) and car.time == @now {
    @next_stage(Car { ..car, stage: :waiting(far) })
  } else {
    car.stage
  }
}

fn Model.let_in(edit self) {
  var line = List<(Millis, Int, Int, Int)>()
  for index, car in @cars {
    if @wait_of(car) is some((since, at)) { line.push((since, car.neighborhood, index, at)) }
  }

  for (_, neighborhood, index, junction) in line.sorted() {
    (_, number, far) = @best_road(junction) else continue  // It's blocked in.
    if (@free_at.get((number, junction)) else 0) > @now { continue }
    road = @plan.roads[number]
    capacity = if road.capacity == 0 { 600 } else { road.capacity }
    @free_at[(number, junction)] = @now + rounded(3_600_000.0 / F64(capacity))
    @cars[index] = Car {
      neighborhood,
      stage: :driving(number, far),
      time: @now + @driving_time(road),
    }
  }
}

// Takes in the present moment's news, and then moves the traffic.
fn Model.step(edit self, news: [Event]) {
  for event in news {
    @events.push(event)
    if event.kind == :road_closed { @closed.add(event.subject) }
    if event.kind == :road_blocked { @blocked.add(event.subject) }
    if event.kind == :road_cleared { @blocked.retain(road => road != event.subject) }
    if event.kind == :warned {
      @ready_at[event.subject] = @now + @plan.neighborhoods[event.subject].time_to_get_ready
    }
  }

  if @to_safety.is_empty()
      or news.any(event => event.kind is :road_closed | :road_blocked | :road_cleared) {
    @measure()
  }

  @cars = @cars.map(car => Car { ..car, stage: @next_stage(car) })
  @let_in()
  for subject in 0..@plan.neighborhoods.size {
    own = @cars.filter(car => car.neighborhood == subject)
    is_known = @events.any(event => event.kind == :all_safe and event.subject == subject)
    if own.size > 0 and own.all(car => car.stage == :safe) and not is_known {
      @events.push(Event { at: @now, kind: :all_safe, subject, fire: none })
    }
  }
}

// Plays through the exercise's last call, and checks all that it reports.
fn Model.follow(edit self, exercise: Exercise) {
  news = exercise.events()[@events.size..].filter(event => event.kind != :all_safe)
  loop {
    @step(news.filter(event => event.at == @now))
    moments = news.map(event => event.at)
      + @cars.map(car => car.time)
      + @ready_at.values()
      + @free_at.values()
    next = moments.filter(time => @now < time <= exercise.time()).min() else break
    @now = next
  }

  @now = exercise.time()
  expect exercise.events() == @events
  expect exercise.blocked_roads() == List.filled_by(@plan.roads.size, road => @blocked.has(road))
  @expect_counts(exercise)
}

fn Model.expect_counts(self, exercise: Exercise) {
  var neighborhoods = @plan.neighborhoods.map(_ => NeighborhoodTraffic {})
  var roads = @plan.roads.map(_ => RoadTraffic {}), junctions = @plan.junctions.map(_ => 0)
  for car in @cars {
    edit own = neighborhoods[car.neighborhood]
    match car.stage {
      :home => own.at_home += 1
      :waiting(_) | :driving(_, _) => own.on_the_way += 1
      :safe => own.safe += 1
      :caught(_) => own.caught += 1
      :trapped(_) | :trapped_at_home => own.trapped += 1
    }

    if car.stage is :driving(road, _) { roads[road].driving += 1 }
    if car.stage is :caught(road) { roads[road].caught += 1 }
    if car.stage is :trapped(junction) { junctions[junction] += 1 }
    if @wait_of(car) is some((_, at)) and @best_road(at) is some((_, road, _)) {
      roads[road].waiting += 1
    }
  }

  expect exercise.neighborhood_traffic() == neighborhoods
  expect exercise.road_traffic() == roads and exercise.trapped_at_junctions() == junctions
}

// Streets on a grid of 3 by 3, some of them doubled, with a few roads that go anywhere. Most take
// whole minutes, as the commands and the fire do, so there are many ties.
fn any_town(edit rng: Rng) -> TownPlan {
  streets = [
    (0, 1),
    (1, 2),
    (3, 4),
    (4, 5),
    (6, 7),
    (7, 8),
    (0, 3),
    (3, 6),
    (1, 4),
    (4, 7),
    (2, 5),
    (5, 8),
  ]
  var ends = streets.filter(_ => rng.below(8) > 0) + streets.filter(_ => rng.below(8) == 0)
  ends.extend(List.filled_by(rng.below(3), _ => (rng.below(9), rng.below(9))))
  rng.shuffle(edit ends)

  safe_points = [0, rng.below(18)]
  TownPlan {
    junctions: List.filled_by(9, number => Junction {
      cell: cell(number % 3 * 8, number / 3 * 8),
      is_safe: safe_points.has(number),
    }),
    roads: ends.map(((a, b)) => any_road(edit rng, a, b)),
    neighborhoods: List.filled_by(4, _ => Neighborhood {
      exits: List.filled_by(rng.between(1, 3), _ => rng.between(1, 8)),
      vehicles: rng.below(12),
      time_to_get_ready: rng.below(4) * minute,
    }),
    triggers: List.filled_by(2, _ => Trigger {
      outline: List.filled_by(3, _ => cell(rng.below(17), rng.below(17))),
      neighborhoods: [rng.below(4), rng.below(4)],
    }),
  }
}

fn any_road(edit rng: Rng, a: Int, b: Int) -> Road {
  (from, to) = if rng.below(2) == 0 { (a, b) } else { (b, a) }
  Road {
    from,
    to,
    bends: if rng.below(12) == 0 { [cell(rng.below(17), rng.below(17))] } else { [] },
    speed: [5.76, 5.76, 5.76, 2.88, 2.88, 1.44, 0.0][rng.below(7)],
    capacity: [12, 20, 30, 30, 60, 60, 47, 0][rng.below(8)],
  }
}

test "the traffic agrees with the plain version after every call" (seed: u64) {
  var rng = random.new(seed)
  plan = any_town(edit rng)
  var exercise = meadow(17, 17).begin(calm, plan), model = Model(plan)
  model.follow(exercise)
  for _ in 0..30 {
    match rng.below(6) {
      0 => exercise.ignite(cell(rng.below(17), rng.below(17)), 1) catch :nothing_to_burn(_) {}
      1..=2 => exercise.order_evacuation(rng.below(4))
      else => exercise.advance_to(exercise.time() + rng.below(5) * minute)
    }

    model.follow(exercise)
  }

  exercise.advance_to(exercise.time() + 60 * minute)
  model.follow(exercise)
}

// Returns a road that some are waiting for, or else any road.
fn busy_road(edit rng: Rng, exercise: Exercise) -> Int {
  roads = exercise.road_traffic()
  busy = List.filled_by(roads.size, road => road).filter(road => roads[road].waiting > 0)
  rng.choice(busy) else rng.below(roads.size)
}

test "it agrees too while roads are blocked and cleared" (seed: u64) {
  var rng = random.new(seed), plan = any_town(edit rng)
  plan.roads.push(any_road(edit rng, 0, 1))
  var exercise = meadow(17, 17).begin(calm, plan), model = Model(plan)
  model.follow(exercise)
  for _ in 0..60 {
    any_one = rng.below(plan.roads.size)
    match rng.below(16) {
      0 => exercise.ignite(cell(rng.below(17), rng.below(17)), 1) catch :nothing_to_burn(_) {}
      1..=2 => exercise.order_evacuation(rng.below(4))
      3 => exercise.block_road(any_one)
      4..=6 => exercise.block_road(busy_road(edit rng, exercise))
      7..=10 => exercise.clear_road(rng.choice(model.blocked.keys()) else any_one)
      else => exercise.advance_to(exercise.time() + rng.below(4) * minute)
    }

    model.follow(exercise)
  }

  for road in 0..plan.roads.size {
    exercise.clear_road(road)
    model.follow(exercise)
  }

  exercise.advance_to(exercise.time() + 60 * minute)
  model.follow(exercise)
}
