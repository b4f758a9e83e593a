// Plays random exercises, and checks what they report against slow, plain versions of the rules.

import random { Rng }
import /src/crew { Assignment }
import /src/evacuation { EventKind }
import /src/grid { Cell }
import /src/ground { Ignition }
import /src/timing { Millis, end_of_time, minute }
import /src/town_plan { Junction, Neighborhood, Road, TownPlan, Trigger }
import /src/weather { Weather }
import /wildfire { Exercise }
import ./chance { any_plot, any_weather }
import ./maps { calm, cell, cell_size }

const side = 18

fn any_cell(edit rng: Rng) -> Cell { cell(rng.below(side), rng.below(side)) }

fn any_cells(edit rng: Rng, count: Int) -> List<Cell> {
  List.filled_by(count, _ => any_cell(edit rng))
}

fn any_town(edit rng: Rng) -> TownPlan {
  TownPlan {
    junctions: List.filled_by(6, number => Junction {
      cell: any_cell(edit rng),
      is_safe: number < 2,
    }),
    roads: List.filled_by(9, number => Road {
      from: rng.below(6),
      to: rng.below(6),
      bends: any_cells(edit rng, number % 2),
      speed: 1.0 + 199.0 * rng.float().powi(8),
      capacity: rng.between(1, 200),
    }),
    neighborhoods: List.filled_by(3, number => Neighborhood {
      exits: [number + 2, rng.between(1, 5)],
      vehicles: rng.below(30),
      time_to_get_ready: rng.below(10 * minute),
    }),
    triggers: List.filled_by(3, number => Trigger {
      outline: any_cells(edit rng, number + 1),
      neighborhoods: [rng.below(3), rng.below(3)],
    }),
    road_clearance: F64(rng.below(40)),
  }
}

type Command =
  | ignite(Cell)
  | set_weather(Weather)
  | send_crew(List<Cell>)
  | recall_crew(Int)
  | order(Int)
  | block(Int)
  | clear(Int)

fn any_command(edit rng: Rng) -> Command {
  match rng.below(8) {
    0..=2 => :ignite(any_cell(edit rng))
    3..=4 => :set_weather(any_weather(edit rng))
    5 => :send_crew(any_cells(edit rng, 3))
    6 => :order(rng.below(4))
    else => :recall_crew(rng.below(3))
  }
}

// There's no road 9.
fn any_block_or_clearing(edit rng: Rng) -> Command {
  if rng.below(2) == 0 { :block(rng.below(10)) } else { :clear(rng.below(10)) }
}

// Returns false if it's refused, as a start on bare ground is.
fn obey(edit exercise: Exercise, command: Command) -> Bool {
  {
    match command {
      :ignite(place) => exercise.ignite(place, 1)
      :set_weather(weather) => exercise.set_weather(weather)
      :send_crew(path) => _ = exercise.send_crew(Assignment { path, meters_per_hour: 600.0 })
      :recall_crew(crew) => exercise.recall_crew(crew)
      :order(neighborhood) => exercise.order_evacuation(neighborhood)
      :block(road) => exercise.block_road(road)
      :clear(road) => exercise.clear_road(road)
    }
  } catch _ {
    return false
  }

  true
}

// Returns the square of a cell's distance from a segment, as a numerator and a denominator.
fn squared_distance(point: Cell, a: Cell, b: Cell) -> (Int, Int) {
  (dx, dy) = (b.x - a.x, b.y - a.y)
  length = max(dx * dx + dy * dy, 1)
  along = ((point.x - a.x) * dx + (point.y - a.y) * dy).clamp(0, length)
  (
    ((point.x - a.x) * length - along * dx).pow(2) + ((point.y - a.y) * length - along * dy).pow(2),
    length * length,
  )
}

fn is_within(point: Cell, line: [Cell], meters: F64) -> Bool {
  any leg in 1..line.size {
    (top, bottom) = squared_distance(point, line[leg - 1], line[leg])
    F64(top) * cell_size * cell_size <= meters * meters * F64(bottom)
  }
}

// Returns 1 or -1 for the side of a line that a point is on, or 0 if it's in line.
fn side_of(point: Cell, a: Cell, b: Cell) -> Int {
  ((b.x - a.x) * (point.y - a.y) - (b.y - a.y) * (point.x - a.x)).sign()
}

// An outline here has at most three corners, so its inside is on the same side of every edge.
fn is_in_trigger(point: Cell, outline: [Cell]) -> Bool {
  ring = outline + [outline[0]]
  sides = List.filled_by(outline.size, i => side_of(point, ring[i], ring[i + 1]))
  sides.sum().abs() == 3 or is_within(point, ring, 0.71 * cell_size)
}

// An ember that lit a cell flew over a corner, or between two. If it began or ended on the outline,
// then a cell there has caught.
fn has_flown_over(lit: Ignition, outline: [Cell]) -> Bool {
  :ember(source) = lit.cause else return false
  any i, a in outline {
    b = outline[(i + 1) % outline.size]
    is_within(a, [source, lit.cell], 0.0)
      or (side_of(a, source, lit.cell) * side_of(b, source, lit.cell) == -1
        and side_of(source, a, b) * side_of(lit.cell, a, b) == -1)
  }
}

fn closing_time(plan: TownPlan, road: Road, history: [Ignition]) -> Millis? {
  line = [plan.junctions[road.from].cell] + road.bends + [plan.junctions[road.to].cell]
  meters = max(plan.road_clearance, 1.5 * cell_size)
  history.filter(lit => is_within(lit.cell, line, meters)).map(lit => lit.at).min()
}

fn crossing_time(trigger: Trigger, history: [Ignition]) -> Millis? {
  history
    .filter(lit => is_in_trigger(lit.cell, trigger.outline) or has_flown_over(lit, trigger.outline))
    .map(lit => lit.at)
    .min()
}

fn can_get_out(plan: TownPlan, exits: [Int], closings: [Millis?], time: Millis) -> Bool {
  var reached = Set.of(exits)
  for _ in plan.junctions {
    for number, road in plan.roads {
      if closings[number] is some(closed) and closed <= time { continue }
      if reached.has(road.from) or reached.has(road.to) { reached.extend([road.from, road.to]) }
    }
  }

  reached.any(junction => plan.junctions[junction].is_safe)
}

// `orders` has the neighborhood and the time of each order.
fn expect_true_town(exercise: Exercise, plan: TownPlan, orders: [(Int, Millis)]) {
  closings = plan.roads.map(road => closing_time(plan, road, exercise.ignitions()))
  crossings = plan.triggers.map(trigger => crossing_time(trigger, exercise.ignitions()))
  var warnings = List<Millis?>(), cuts = List<Millis?>()
  for number, neighborhood in plan.neighborhoods {
    own = plan.triggers.filter(trigger => trigger.neighborhoods.has(number))
    crossed = own.filter_map(trigger => crossing_time(trigger, exercise.ignitions()))
    ordered = orders.filter(order => order.0 == number).map(order => order.1)
    warnings.push((crossed + ordered).min())
    moments = [0] + closings.filter_map(time => time)
    cuts.push(
      moments.filter(time => not can_get_out(plan, neighborhood.exits, closings, time)).min()
    )
  }

  expect exercise.open_roads() == closings.map(time => time is none)
  expect exercise.neighborhoods().map(status => status.warned_at) == warnings
  expect exercise.neighborhoods().map(status => status.cut_off_at) == cuts
  expect exercise.events().map(event => event.at).is_sorted()
  expect_told_once(exercise, :road_closed, closings)
  expect_told_once(exercise, :trigger_crossed, crossings)
  expect_told_once(exercise, :warned, warnings)
  expect_told_once(exercise, :cut_off, cuts)
}

fn expect_told_once(exercise: Exercise, kind: EventKind, times: [Millis?]) {
  for subject, time in times {
    told = exercise.events().filter(event => event.kind == kind and event.subject == subject)
    expect told.size <= 1 and told.first()?.at == time
  }
}

fn expect_true_history(exercise: Exercise) {
  var lit_at = Map<Cell, Millis>()
  for Ignition { cell: place, at, cause } in exercise.ignitions() {
    if cause is :neighbor(source) | :ember(source) {
      expect lit_at.get(source) is some(earlier) and earlier < at
    }

    expect not lit_at.has(place) and at <= exercise.time()
    lit_at[place] = at
  }

  expect exercise.ignitions().map(ignition => ignition.at).is_sorted()
  expect exercise.states().count(state => state is :burning | :burned) == lit_at.size
}

test "an exercise's reports agree with its history, after every command" (seed: u64) {
  var rng = random.new(seed)
  (plot, town) = (any_plot(edit rng, side, side), any_town(edit rng))
  var exercise = plot.begin(any_weather(edit rng), town, seed)
  var orders = List<(Int, Millis)>()
  for _ in 0..9 {
    command = any_command(edit rng)
    if obey(edit exercise, command) and command is :order(number) {
      orders.push((number, exercise.time()))
    }

    expect_true_town(exercise, town, orders)
    exercise.advance_to(exercise.time() + rng.below(20 * minute))
    expect_true_town(exercise, town, orders)
    expect_true_history(exercise)
  }

  exercise.advance_to(end_of_time)
  expect_true_history(exercise)
  expect not exercise.states().has(:burning)
}

// The cells are large and the wind is strong, so that many embers fall on the map.
test "a trigger is crossed by the embers that fly over it and catch, and by no others" (seed: u64) {
  var rng = random.new(seed)
  triggers = List.filled_by(30, number => Trigger {
    outline: any_cells(edit rng, number % 3 + 1),
    neighborhoods: [],
  })

  (plot, town) = (any_plot(edit rng, side, side), TownPlan { triggers })
  gale = Weather { wind_speed: 150.0, wind_from: 360.0 * rng.float(), moisture: rng.below(15) }
  var exercise = plot.with_cell_size(100.0).begin(gale, town, seed)
  for place in any_cells(edit rng, 3) {
    exercise.ignite(place, 1) catch :nothing_to_burn(_) {}
  }

  exercise.advance_to(end_of_time)
  expect_true_town(exercise, town, [])
}

test "small steps, and repeating the weather, change nothing" (seed: u64) {
  var rng = random.new(seed)
  (plot, town) = (any_plot(edit rng, side, side), any_town(edit rng))
  var weather = any_weather(edit rng)
  var leaping = plot.begin(weather, town, seed), creeping = plot.begin(weather, town, seed)
  for _ in 0..14 {
    command = any_command(edit rng)
    if command is :set_weather(changed) { weather = changed }
    for given in [command, any_block_or_clearing(edit rng)] {
      expect obey(edit leaping, given) == obey(edit creeping, given)
    }

    end = leaping.time() + rng.below(20 * minute)
    leaping.advance_to(end)
    while creeping.time() < end {
      creeping.advance_to(min(creeping.time() + rng.below(minute), end))
      creeping.set_weather(weather)
    }

    expect leaping.ignitions() == creeping.ignitions() and leaping.states() == creeping.states()
    expect leaping.events() == creeping.events() and leaping.crews() == creeping.crews()
    expect leaping.neighborhood_traffic() == creeping.neighborhood_traffic()
    expect leaping.road_traffic() == creeping.road_traffic()
    expect leaping.trapped_at_junctions() == creeping.trapped_at_junctions()
  }
}

test "blocks and clearings change neither the fire nor what it does to the town" (seed: u64) {
  var rng = random.new(seed)
  (plot, town) = (any_plot(edit rng, side, side), any_town(edit rng))
  weather = any_weather(edit rng)
  var with_blocks = plot.begin(weather, town, seed), without = plot.begin(weather, town, seed)
  for _ in 0..14 {
    command = any_command(edit rng)
    expect obey(edit with_blocks, command) == obey(edit without, command)
    for _ in 0..3 {
      _ = obey(edit with_blocks, any_block_or_clearing(edit rng))
      with_blocks.advance_to(with_blocks.time() + rng.below(7 * minute))
    }

    without.advance_to(with_blocks.time())
    expect with_blocks.ignitions() == without.ignitions()
      and with_blocks.states() == without.states()
    expect with_blocks.crews() == without.crews()
      and with_blocks.open_roads() == without.open_roads()
    expect with_blocks.neighborhoods() == without.neighborhoods()
  }
}

test "in dry weather a fire leaves no fuel beside its scar" (seed: u64) {
  var rng = random.new(seed), plot = any_plot(edit rng, side, side)
  plot.fuels[0] = :brush
  var exercise =
    plot.lit_at(cell(0, 0), Weather { ..any_weather(edit rng), moisture: calm.moisture })
  exercise.advance_to(end_of_time)
  for Ignition { cell: Cell { x, y }, .. } in exercise.ignitions() {
    for next in [cell(x - 1, y), cell(x + 1, y), cell(x, y - 1), cell(x, y + 1)] {
      if 0 <= next.x < side and 0 <= next.y < side {
        expect exercise.states()[next.y * side + next.x] is :burned | :barren
      }
    }
  }
}
