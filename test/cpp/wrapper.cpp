// Tests that each call and each kind of value crosses between C++ and the library. The model's
// rules have tests of their own, in Stet.
#include <vector>

#include "expect.hpp"
#include "wildfire.hpp"

using namespace std::chrono_literals;
using namespace wildfire;

namespace {

// A row of ten cells of grass, each of which takes ten minutes to cross in a calm.
const std::vector<wildfire_Fuel> grass(10, wildfire_Fuel_short_grass);
const std::vector<float> flat(10, 0.0f);
const Weather calm = {.wind_speed = 0, .wind_from = 0, .moisture = 6};

Scenario strip() {
  Scenario scenario = {};
  scenario.landscape = {.columns = 10, .rows = 1, .cell_size = 12, .fuels = {grass.data(), 10}, .elevations = {flat.data(), 10}};
  scenario.weather = calm;
  return scenario;
}

// Returns the message with which a command is refused.
std::string refusal(auto command) {
  try {
    command();
  } catch (const std::runtime_error &refused) {
    return refused.what();
  }
  return "";
}

void a_fire_spreads_and_names_its_causes() {
  Exercise exercise(strip());
  exercise.ignite({0, 0}, 42);
  exercise.advance_to(15min);

  auto ignitions = exercise.ignitions();
  EXPECT(ignitions.size() == 2);
  EXPECT(ignitions[0].cause.kind == wildfire_Cause_start && ignitions[0].cause.start == 42);
  EXPECT(ignitions[1].cause.kind == wildfire_Cause_neighbor && ignitions[1].cause.neighbor.x == 0);
  EXPECT(Time(exercise.ignition_of({1, 0})->at) == 10min && !exercise.ignition_of({2, 0}));
  EXPECT(exercise.states()[0] == wildfire_State_burned && exercise.states()[1] == wildfire_State_burning);

  auto rings = exercise.perimeter();
  EXPECT(rings.size() == 1 && !rings[0].is_island && rings[0].corners.size() == 4);
  EXPECT(rings[0].corners[1].x == 2 && rings[0].corners[1].y == 1);
}

void a_mistake_is_refused_and_the_exercise_goes_on() {
  Scenario too_wide = strip();
  too_wide.landscape.columns = 11;
  EXPECT(refusal([&] { Exercise{too_wide}; }) == "the map needs at least one cell, and a fuel and an elevation for each");

  Scenario unmapped = strip();
  std::vector<wildfire_Fuel> no_data(10, 255);
  unmapped.landscape.fuels = {no_data.data(), 10};
  EXPECT(refusal([&] { Exercise{unmapped}; }).starts_with("the scenario can't be read"));

  Exercise exercise(strip());
  exercise.ignite({0, 0}, 1);
  EXPECT(refusal([&] { exercise.ignite({0, 0}, 2); }) == "cell (0, 0) has no unburned fuel");
  EXPECT(refusal([&] { exercise.ignite({INT64_MIN, 0}, 2); }) == "cell (-9223372036854775808, 0) is off the map");
  EXPECT(refusal([&] { exercise.advance_to(-1ms); }) == "the clock only goes forward, and for at most a hundred years");
  exercise.advance_to(2h);
  EXPECT(exercise.time() == 2h && exercise.ignitions().size() == 10);
}

void rain_puts_a_fire_out() {
  Exercise exercise(strip());
  exercise.ignite({0, 0}, 1);
  exercise.advance_to(15min);
  exercise.set_weather({.wind_speed = 0, .wind_from = 0, .moisture = 40});
  exercise.advance_to(2h);
  EXPECT(exercise.ignitions().size() == 2 && exercise.states()[1] == wildfire_State_burned);
}

void a_crew_holds_the_fire() {
  Exercise exercise(strip());
  exercise.ignite({0, 0}, 1);
  EXPECT(exercise.send_crew({{5, 0}}, 120) == 0 && exercise.send_crew({{1, 0}}, 12) == 1);
  EXPECT(refusal([&] { exercise.send_crew({}, 120); }) == "a path or an outline needs at least one cell");
  exercise.recall_crew(1);
  exercise.advance_to(2h);

  auto crews = exercise.crews();
  EXPECT(crews[0].phase == wildfire_CrewPhase_finished && Time(crews[0].since) == 6min);
  EXPECT(crews[1].phase == wildfire_CrewPhase_recalled);
  EXPECT(exercise.ignitions().size() == 5 && exercise.states()[5] == wildfire_State_cleared);
}

void a_neighborhood_is_warned_and_then_cut_off() {
  std::vector<int64_t> first = {0};
  std::vector<Cell> outline = {{2, 0}, {9, 0}};
  std::vector<wildfire_Junction> junctions = {{{9, 0}, false}, {{7, 0}, true}};
  std::vector<wildfire_Road> roads = {{.from = 0, .to = 1, .bends = {}}};
  std::vector<wildfire_Neighborhood> neighborhoods = {{lend<wildfire_IntList>(first)}};
  std::vector<wildfire_Trigger> triggers = {{lend<wildfire_CellList>(outline), lend<wildfire_IntList>(first)}};

  Scenario scenario = strip();
  scenario.town.junctions = lend<wildfire_JunctionList>(junctions);
  scenario.town.roads = lend<wildfire_RoadList>(roads);
  scenario.town.neighborhoods = lend<wildfire_NeighborhoodList>(neighborhoods);
  scenario.town.triggers = lend<wildfire_TriggerList>(triggers);
  Exercise exercise(scenario);
  first[0] = 99;  // The library has its own copy.

  exercise.ignite({0, 0}, 1);
  exercise.advance_to(30min);
  EXPECT(exercise.open_roads()[0] && !exercise.neighborhoods()[0].time_to_leave.is_some);

  exercise.advance_to(2h);
  auto events = exercise.events();
  EXPECT(events.size() == 4 && events[1].kind == wildfire_EventKind_warned && Time(events[1].at) == 20min);
  EXPECT(events[3].kind == wildfire_EventKind_cut_off && events[3].fire.value.x == 6);
  EXPECT(!exercise.open_roads()[0] && Time(exercise.neighborhoods()[0].time_to_leave.value) == 40min);
}

// Each road takes a minute. The first admits a vehicle every 30 seconds, and the second every minute.
void an_order_gets_some_vehicles_out() {
  std::vector<int64_t> far = {0}, safe = {2};
  std::vector<wildfire_Junction> junctions = {{{9, 0}, false}, {{6, 0}, false}, {{3, 0}, true}};
  std::vector<wildfire_Road> roads = {{.from = 0, .to = 1, .speed = 2.16, .capacity = 120},
                                      {.from = 1, .to = 2, .speed = 2.16, .capacity = 60}};
  std::vector<wildfire_Neighborhood> neighborhoods = {
      {.exits = lend<wildfire_IntList>(far), .vehicles = 12, .time_to_get_ready = Time(1min).count()},
      {.exits = lend<wildfire_IntList>(safe), .vehicles = 1}};

  Scenario scenario = strip();
  scenario.town.junctions = lend<wildfire_JunctionList>(junctions);
  scenario.town.roads = lend<wildfire_RoadList>(roads);
  scenario.town.neighborhoods = lend<wildfire_NeighborhoodList>(neighborhoods);
  Exercise exercise(scenario);
  EXPECT(refusal([&] { exercise.order_evacuation(2); }) == "there's no neighborhood 2");
  exercise.order_evacuation(0);
  exercise.order_evacuation(1);
  auto events = exercise.events();
  EXPECT(events.size() == 3 && events[0].kind == wildfire_EventKind_warned && !events[0].fire.is_some);
  EXPECT(events[2].kind == wildfire_EventKind_all_safe && events[2].subject == 1);

  exercise.advance_to(5min);
  EXPECT(exercise.neighborhood_traffic()[0].at_home == 3);
  EXPECT(exercise.road_traffic()[0].driving == 2 && exercise.road_traffic()[0].waiting == 3);

  exercise.ignite({2, 0}, 1);
  auto counts = exercise.neighborhood_traffic()[0];
  EXPECT(counts.on_the_way == 2 && counts.safe == 3 && counts.caught == 1 && counts.trapped == 6);
  EXPECT(exercise.road_traffic()[1].caught == 1 && exercise.trapped_at_junctions()[1] == 3);

  roads[1].speed = 201;
  EXPECT(refusal([&] { Exercise{scenario}; }) == "road 1's speed must be from 1 to 200 km/h, or 0 for 50");
}

// The road takes a minute, and admits a vehicle every minute.
void a_block_holds_the_vehicles_until_it_is_cleared() {
  std::vector<int64_t> exits = {0};
  std::vector<wildfire_Junction> junctions = {{{9, 0}, false}, {{6, 0}, true}};
  std::vector<wildfire_Road> roads = {{.from = 0, .to = 1, .speed = 2.16, .capacity = 60}};
  std::vector<wildfire_Neighborhood> neighborhoods = {{.exits = lend<wildfire_IntList>(exits), .vehicles = 2}};

  Scenario scenario = strip();
  scenario.town.junctions = lend<wildfire_JunctionList>(junctions);
  scenario.town.roads = lend<wildfire_RoadList>(roads);
  scenario.town.neighborhoods = lend<wildfire_NeighborhoodList>(neighborhoods);
  Exercise exercise(scenario);
  EXPECT(refusal([&] { exercise.block_road(1); }) == "there's no road 1");
  EXPECT(refusal([&] { exercise.clear_road(-1); }) == "there's no road -1");
  exercise.block_road(0);
  exercise.order_evacuation(0);
  exercise.advance_to(10min);
  EXPECT(exercise.blocked_roads()[0] && exercise.open_roads()[0] && exercise.neighborhood_traffic()[0].at_home == 2);

  exercise.clear_road(0);
  exercise.advance_to(1h);
  auto events = exercise.events();
  EXPECT(events.size() == 4 && events[0].kind == wildfire_EventKind_road_blocked && !events[0].fire.is_some);
  EXPECT(events[2].kind == wildfire_EventKind_road_cleared && Time(events[2].at) == 10min);
  EXPECT(!exercise.blocked_roads()[0] && Time(events[3].at) == 12min);
}

}  // namespace

int main() {
  a_fire_spreads_and_names_its_causes();
  a_mistake_is_refused_and_the_exercise_goes_on();
  rain_puts_a_fire_out();
  a_crew_holds_the_fire();
  a_neighborhood_is_warned_and_then_cut_off();
  an_order_gets_some_vehicles_out();
  a_block_holds_the_vehicles_until_it_is_cleared();
}
