import /src/evacuation { Event, NeighborhoodStatus }
import /src/timing { hour, minute }
import /src/town_plan { Junction, Neighborhood, Road, TownPlan, Trigger }
import /wildfire { Exercise }
import ./maps { calm, cell, drawn, meadow }

// A fire that starts at the west end runs along the top row, at a cell every ten minutes.
const hillside = [
  "..........", "##########", "##########", "##########", "##########", "##########",
]

// Junction 0 is in the neighborhood, and has a road to each of two safe points. Both bend up toward
// the grass, the first at column 3 and the second at column 7.
fn two_exits() -> TownPlan {
  TownPlan {
    junctions: [
      Junction { cell: cell(5, 5), is_safe: false },
      Junction { cell: cell(3, 5), is_safe: true },
      Junction { cell: cell(7, 5), is_safe: true },
    ],
    roads: [
      Road { from: 0, to: 1, bends: [cell(3, 5), cell(3, 1)] },
      Road { from: 2, to: 0, bends: [cell(7, 1), cell(7, 5)] },
    ],
    neighborhoods: [Neighborhood { exits: [0] }],
  }
}

test "a neighborhood is cut off when its last road closes, and stays so when the fire is out" {
  var exercise = drawn(hillside).begin(calm, two_exits())
  exercise.ignite(cell(0, 0), 1)
  exercise.advance_to(hour - 1)
  expect exercise.open_roads() == [false, true] and exercise.neighborhoods()[0].cut_off_at is none

  exercise.advance_to(9 * hour)
  expect exercise.open_roads() == [false, false] and exercise.neighborhoods()[0].cut_off_at == hour
  expect exercise.events() == [
    Event { at: 20 * minute, kind: :road_closed, subject: 0, fire: cell(2, 0) },
    Event { at: hour, kind: :road_closed, subject: 1, fire: cell(6, 0) },
    Event { at: hour, kind: :cut_off, subject: 0, fire: cell(6, 0) },
  ]
}

test "a wider clearance closes roads sooner" {
  var exercise = drawn(hillside).begin(calm, TownPlan { ..two_exits(), road_clearance: 30.0 })
  exercise.ignite(cell(0, 0), 1)
  exercise.advance_to(9 * hour)
  expect exercise.events().map(event => event.at / minute) == [10, 50, 50]
}

// Returns whether a straight road is closed by a fire that's this many cells from it.
fn is_closed_by_fire(cells_away: Int, cell_size: F64, road_clearance: F64) -> Bool {
  junctions = [0, 2].map(x => Junction { cell: cell(x, 0), is_safe: true })
  town = TownPlan { junctions: junctions[..], roads: [Road { from: 0, to: 1 }], road_clearance }
  var exercise = meadow(3, cells_away + 1).with_cell_size(cell_size).begin(calm, town)
  exercise.ignite(cell(1, cells_away), 1)
  exercise.open_roads() == [false]
}

test "a clearance of 30.9 meters takes in three cells of 10.3" {
  expect is_closed_by_fire(3, cell_size: 10.3, road_clearance: 30.9)
}

type Centimeters = Int where 100 <= it <= 25_000

test "a road closes for a fire at just its clearance, and not a centimeter beyond" (
  width: Centimeters,
) {
  for cells_away in 2..=20 {
    (cell_size, clearance) = (F64(width) / 100.0, cells_away * width)
    expect is_closed_by_fire(cells_away, cell_size, F64(clearance) / 100.0)
    expect not is_closed_by_fire(cells_away, cell_size, F64(clearance - 1) / 100.0)
  }
}

test "a scripted start beside a road closes it at once" {
  var exercise = drawn(hillside).begin(calm, two_exits())
  exercise.ignite(cell(7, 0), 1)
  expect exercise.open_roads() == [true, false]
}

test "one exit is enough, and a neighborhood with no way out is cut off from the start" {
  var plan = two_exits()
  plan.junctions.push(Junction { cell: cell(9, 5), is_safe: false })
  plan.neighborhoods = [Neighborhood { exits: [3, 0] }, Neighborhood { exits: each([3], []) }]
  exercise = drawn(hillside).begin(calm, plan)
  expect exercise.neighborhoods().map(status => status.cut_off_at) == [none, 0]
  expect exercise.events() == [Event { at: 0, kind: :cut_off, subject: 1, fire: none }]
}

test "a plan that names what isn't there is refused" {
  (map, plan, outside) = (drawn(hillside), two_exits(), cell(10, 0))
  expect map.begin(calm, TownPlan {
    ..plan,
    roads: [Road { from: 0, to: 3 }],
  }) fails :unknown_junction(3)

  expect map.begin(calm, TownPlan {
    ..plan,
    neighborhoods: [Neighborhood { exits: [-1] }],
  }) fails :unknown_junction(-1)

  expect map.begin(calm, TownPlan {
    ..plan,
    roads: [Road { from: 0, to: 1, bends: [outside] }],
  }) fails :off_map(outside)

  expect map.begin(calm, TownPlan {
    junctions: [Junction { cell: outside, is_safe: true }],
  }) fails :off_map(outside)

  expect map.begin(calm, TownPlan {
    road_clearance: each(-1.0, 0.0 / 0.0),
  }) fails :bad_road_clearance
}

// Returns a trigger for the neighborhood, over all the map from this column eastward.
fn east_of(column: Int) -> Trigger {
  Trigger {
    outline: [cell(column, 0), cell(9, 0), cell(9, 5), cell(column, 5)],
    neighborhoods: [0],
  }
}

test "a neighborhood's time runs from its first warning to the closing of its last road" {
  var exercise =
    drawn(hillside).begin(calm, TownPlan { ..two_exits(), triggers: [east_of(4), east_of(1)] })
  exercise.ignite(cell(0, 0), 1)
  exercise.advance_to(45 * minute)
  expect exercise.neighborhoods()
    == [NeighborhoodStatus { warned_at: 10 * minute, cut_off_at: none, time_to_leave: none }]
  expect exercise.events().map(event => (event.at / minute, event.kind, event.subject)) == [
    (10, :trigger_crossed, 1),
    (10, :warned, 0),
    (20, :road_closed, 0),
    (40, :trigger_crossed, 0),
  ]

  exercise.advance_to(9 * hour)
  expect exercise.neighborhoods()[0].time_to_leave == 50 * minute
}

test "a neighborhood that's warned as it's cut off, or later, or never, had no time" {
  var exercise = drawn(hillside)
    .begin(calm, TownPlan { ..two_exits(), triggers: each([east_of(6)], [east_of(8)], []) })
  exercise.ignite(cell(0, 0), 1)
  exercise.advance_to(9 * hour)
  expect exercise.neighborhoods()[0].time_to_leave == 0
}

test "an order warns a neighborhood once, and its trigger is still reported" {
  var exercise = drawn(hillside).begin(calm, TownPlan { ..two_exits(), triggers: [east_of(1)] })
  exercise.ignite(cell(0, 0), 1)
  exercise.advance_to(5 * minute)
  exercise.order_evacuation(0)
  exercise.advance_to(15 * minute)
  exercise.order_evacuation(0)
  expect exercise.events() == [
    Event { at: 5 * minute, kind: :warned, subject: 0, fire: none },
    Event { at: 10 * minute, kind: :trigger_crossed, subject: 0, fire: cell(1, 0) },
  ]

  exercise.advance_to(9 * hour)
  expect exercise.neighborhoods()[0].time_to_leave == 55 * minute
}

test "an order changes nothing after a trigger, even in the same millisecond" {
  var exercise = drawn(hillside).begin(calm, TownPlan { ..two_exits(), triggers: [east_of(1)] })
  exercise.ignite(cell(0, 0), 1)
  exercise.advance_to(each(10 * minute, 15 * minute))
  exercise.order_evacuation(0)
  expect exercise.events()[1..]
    == [Event { at: 10 * minute, kind: :warned, subject: 0, fire: cell(1, 0) }]
}

test "an order to an unknown neighborhood is refused" {
  var exercise = drawn(hillside).begin(calm, two_exits())
  number = each(-1, 1)
  expect exercise.order_evacuation(number) fails :unknown_neighborhood(number)
  expect exercise.events().is_empty()
}

test "a fire that begins well inside a trigger crosses it" {
  outline = [cell(0, 0), cell(4, 0), cell(4, 4), cell(0, 4)]
  plan = TownPlan { triggers: [Trigger { outline: copy outline[..], neighborhoods: [] }] }
  var exercise = meadow(5, 5).begin(calm, plan)
  exercise.ignite(cell(2, 2), 1)
  expect exercise.events()
    == [Event { at: 0, kind: :trigger_crossed, subject: 0, fire: cell(2, 2) }]
}

test "an impossible trigger is refused" {
  map = drawn(hillside)
  expect map.begin(calm, TownPlan { triggers: [east_of(1)] }) fails :unknown_neighborhood(0)
  expect map.begin(calm, TownPlan { triggers: [east_of(-1)] }) fails :off_map(cell(-1, 0))
  expect map.begin(calm, TownPlan {
    triggers: [Trigger { outline: [], neighborhoods: [] }],
  }) fails :empty_path
}

fn with_road(speed: F64, capacity: Int) -> Exercise {
  var plan = two_exits()
  plan.roads[1] = Road { ..plan.roads[1], speed, capacity }
  drawn(hillside).begin(calm, plan)
}

test "a road's speed and capacity must be in range, or 0" {
  _ = with_road(each(0.0, 1.0, 200.0), each(0, 1, 20_000))
  expect with_road(each(-1.0, 0.5, 200.1, 201.0, 0.0 / 0.0), 0) fails :bad_road_speed(1)
  expect with_road(0.0, each(-1, 20_001)) fails :bad_road_capacity(1)
}

fn with_vehicles(counts: [Int], time_to_get_ready: Int = 0) -> Exercise {
  neighborhoods = counts.map(vehicles => Neighborhood { exits: [0], vehicles, time_to_get_ready })
  drawn(hillside).begin(calm, TownPlan { ..two_exits(), neighborhoods })
}

test "a neighborhood's vehicles and its time to get ready must be in range" {
  _ = with_vehicles([0, 1], each(0, 24 * hour))
  expect with_vehicles([1, each(-1, 100_001, Int.max_value())]) fails :bad_vehicles(1)
  expect with_vehicles([0], each(-1, 24 * hour + 1, 25 * hour)) fails :bad_time_to_get_ready(0)
}

test "a town may have a million vehicles, and no more" {
  million = List.filled(10, 100_000)
  _ = with_vehicles(million)
  expect with_vehicles(million + [1]) fails :too_many_vehicles
}
