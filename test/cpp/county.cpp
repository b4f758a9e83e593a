// Burns a whole county, to show that a large exercise stays quick: 60 km square in four million
// cells, with a grid of streets all over it. An argument gives the vehicles in each neighborhood,
// and a second gives how many of the busiest roads are blocked each hour, for that hour.
#include <algorithm>
#include <cmath>
#include <vector>

#include "expect.hpp"
#include "wildfire.hpp"

using namespace std::chrono_literals;
using namespace wildfire;

namespace {

constexpr int side = 2000, block = 20, streets = side / block, neighborhood_count = 400, crew_count = 20;

Exercise begin_exercise(int64_t vehicles) {
  std::vector<wildfire_Fuel> fuels;
  std::vector<float> elevations;
  for (int y = 0; y < side; y++) {
    for (int x = 0; x < side; x++) {
      fuels.push_back(wildfire_Fuel_short_grass + (x / 37 + y / 53) % 4);
      elevations.push_back(float(150 * std::sin(x / 40.0) * std::cos(y / 55.0)));
    }
  }

  // The only safe point is in the southeast corner, so that each closure has the most to search.
  std::vector<wildfire_Junction> junctions;
  std::vector<wildfire_Road> roads;
  for (int i = 0; i < streets * streets; i++) {
    junctions.push_back({{i % streets * block, i / streets * block}, i == streets * streets - 1});
    if (i % streets > 0) roads.push_back({i - 1, i, {}});
    if (i >= streets) roads.push_back({i - streets, i, {}});
  }

  std::vector<std::vector<int64_t>> exits(neighborhood_count), warned(neighborhood_count);
  std::vector<std::vector<Cell>> outlines(neighborhood_count);
  std::vector<wildfire_Neighborhood> neighborhoods;
  std::vector<wildfire_Trigger> triggers;
  for (int i = 0; i < neighborhood_count; i++) {
    exits[i] = {(i / 20 * 5 + 2) * streets + i % 20 * 5 + 2};
    warned[i] = {i};
    auto [x, y] = junctions[exits[i][0]].cell;
    outlines[i] = {{x - 40, y - 40}, {x + 40, y - 40}, {x + 40, y + 40}, {x - 40, y + 40}};
    neighborhoods.push_back({lend<wildfire_IntList>(exits[i]), vehicles});
    triggers.push_back({lend<wildfire_CellList>(outlines[i]), lend<wildfire_IntList>(warned[i])});
  }

  return Exercise({
      .landscape = {.columns = side, .rows = side, .cell_size = 30,
                    .fuels = {fuels.data(), fuels.size()}, .elevations = {elevations.data(), elevations.size()}},
      .weather = {.wind_speed = 50, .wind_from = 315, .moisture = 4},
      .town = {.junctions = lend<wildfire_JunctionList>(junctions),
               .roads = lend<wildfire_RoadList>(roads),
               .neighborhoods = lend<wildfire_NeighborhoodList>(neighborhoods),
               .triggers = lend<wildfire_TriggerList>(triggers),
               .road_clearance = 60},
      .seed = 1,
  });
}

// Blocks the roads that the most are waiting for, one after another.
void block_busiest_roads(Exercise &exercise, int count) {
  for (int i = 0; i < count; i++) {
    auto roads = exercise.road_traffic();
    auto busiest = std::ranges::max_element(roads, {}, &RoadTraffic::waiting) - roads.begin();
    exercise.block_road(busiest);
    EXPECT(exercise.blocked_roads()[busiest] && exercise.road_traffic()[busiest].waiting == 0);
  }
}

void clear_all_roads(Exercise &exercise) {
  for (size_t road = 0; road < exercise.blocked_roads().size(); road++) exercise.clear_road(road);
}

}  // namespace

int main(int argc, char **argv) {
  int64_t vehicles = argc > 1 ? std::atoi(argv[1]) : 0;
  int crashes = argc > 2 ? std::atoi(argv[2]) : 0;
  Exercise exercise = begin_exercise(vehicles);
  exercise.ignite({10, 10}, 1);
  for (int i = 0; i < crew_count; i++) exercise.send_crew({{900 + 50 * i, 900}, {900 + 50 * i, 1100}}, 1000);

  for (int hour = 1; hour <= 24; hour++) {
    block_busiest_roads(exercise, crashes);
    exercise.advance_to(hour * 1h);
    clear_all_roads(exercise);
    exercise.set_weather({.wind_speed = 50, .wind_from = 315 + 40 * std::sin(hour), .moisture = 4});
    EXPECT(!exercise.perimeter().empty());
  }

  exercise.advance_to(100 * 365 * 24h);
  size_t cleared = 0;
  for (auto state : exercise.states()) {
    EXPECT(state == wildfire_State_burned || state == wildfire_State_cleared);
    cleared += state == wildfire_State_cleared;
  }

  EXPECT(exercise.ignitions().size() + cleared == side * side);
  for (bool is_open : exercise.open_roads()) EXPECT(!is_open);
  for (auto status : exercise.neighborhoods()) EXPECT(status.warned_at.is_some && status.time_to_leave.is_some);

  int64_t safe = 0, caught = 0;
  for (auto counts : exercise.neighborhood_traffic()) {
    EXPECT(counts.safe + counts.caught + counts.trapped == vehicles);
    safe += counts.safe;
    caught += counts.caught;
  }

  EXPECT(vehicles == 0 || (safe > 0 && caught > 0));
  for (auto counts : exercise.road_traffic()) {
    EXPECT(counts.driving == 0 && counts.waiting == 0);
    caught -= counts.caught;
  }

  EXPECT(caught == 0);
}
