// A small console. It plays an afternoon in an invented town, and prints the log and the debrief.
// Given a file's name, it also draws the map there, as SVG.
#include <cmath>
#include <cstdio>
#include <fstream>

#include "wildfire.hpp"

using namespace std::chrono_literals;
using namespace wildfire;

namespace {

// ---- The map, which the console keeps ----

// 9 by 6 km, with grassland in the west, a ridge of chaparral, a river, and then the town.
constexpr int columns = 300, rows = 200;

const std::vector<wildfire_Junction> junctions = {
    {{178, 62}, false}, {{186, 140}, false}, {{262, 104}, false}, {{214, 98}, false},
    {{170, 0}, true},   {{299, 110}, true},  {{196, 199}, true},
};

struct Road { const char *name; int64_t from, to; std::vector<Cell> bends; double speed; int64_t capacity; };
const Road roads[] = {
    {"Ridge Road", 0, 4, {{160, 44}, {164, 20}}, 40, 400},
    {"Quail Lane", 0, 3, {{196, 74}}, 40, 600},
    {"Mill Road", 1, 3, {{204, 124}}, 50, 600},
    {"South Grade", 1, 6, {{176, 168}}, 40, 600},
    {"the Main Street bridge", 3, 2, {}, 50, 900},
    {"the highway", 2, 5, {}, 90, 1800},
};

// Each neighborhood has one trigger here, which is an area around it that reaches out to the west.
struct Neighborhood {
  const char *name;
  std::vector<int64_t> exits;
  std::vector<Cell> trigger;
  int64_t vehicles;
  Time time_to_get_ready;
};

const Neighborhood neighborhoods[] = {
    {"Quail Heights", {0}, {{110, 30}, {200, 30}, {200, 95}, {110, 95}}, 220, 20min},
    {"Mill Flat", {1}, {{125, 112}, {210, 112}, {210, 175}, {125, 175}}, 140, 5min},
    {"Old Town", {2}, {{195, 60}, {290, 60}, {290, 150}, {195, 150}}, 900, 15min},
};

double elevation(int x, int y) {
  double from_crest = (x - 135 - 14 * std::sin(y / 27.0)) / 32;
  return 200 + 190 * std::exp(-from_crest * from_crest) + 22 * std::sin(x / 11.0) * std::cos(y / 14.0);
}

wildfire_Fuel vegetation(int x, int y) {
  bool is_river = std::abs(x - 232 - 9 * std::sin(y / 19.0)) < 2;
  bool is_lake = std::hypot(x - 84, 1.6 * (y - 104)) < 11;
  bool is_paved = std::hypot(x - 262, y - 104) < 17;
  if (is_river || is_lake || is_paved) return wildfire_Fuel_bare;
  if (elevation(x, y) > 320) return wildfire_Fuel_chaparral;
  if (elevation(x, y) > 255) return wildfire_Fuel_brush;
  return x > 160 ? wildfire_Fuel_tall_grass : wildfire_Fuel_short_grass;
}

Exercise begin_exercise() {
  std::vector<wildfire_Fuel> fuels;
  std::vector<float> elevations;
  for (int y = 0; y < rows; y++) {
    for (int x = 0; x < columns; x++) {
      fuels.push_back(vegetation(x, y));
      elevations.push_back(float(elevation(x, y)));
    }
  }

  std::vector<wildfire_Road> plan_roads;
  for (const Road &road : roads) {
    plan_roads.push_back({road.from, road.to, lend<wildfire_CellList>(road.bends), road.speed, road.capacity});
  }

  const std::vector<int64_t> warned[] = {{0}, {1}, {2}};
  std::vector<wildfire_Neighborhood> plan_neighborhoods;
  std::vector<wildfire_Trigger> triggers;
  for (size_t i = 0; i < std::size(neighborhoods); i++) {
    plan_neighborhoods.push_back({lend<wildfire_IntList>(neighborhoods[i].exits), neighborhoods[i].vehicles,
                                  neighborhoods[i].time_to_get_ready.count()});
    triggers.push_back({lend<wildfire_CellList>(neighborhoods[i].trigger), lend<wildfire_IntList>(warned[i])});
  }

  return Exercise({
      .landscape = {.columns = columns, .rows = rows, .cell_size = 30,
                    .fuels = {fuels.data(), fuels.size()}, .elevations = {elevations.data(), elevations.size()}},
      .weather = {.wind_speed = 24, .wind_from = 255, .moisture = 6},
      .town = {.junctions = lend<wildfire_JunctionList>(junctions),
               .roads = lend<wildfire_RoadList>(plan_roads),
               .neighborhoods = lend<wildfire_NeighborhoodList>(plan_neighborhoods),
               .triggers = lend<wildfire_TriggerList>(triggers),
               .road_clearance = 60},
      .seed = 2027,
  });
}

// ---- The facilitator's script ----

// The exercise begins at noon.
void log(Time time, const std::string &line) {
  long minutes = time / 1min;
  std::printf("%02ld:%02ld  %s\n", 12 + minutes / 60, minutes % 60, line.c_str());
}

void follow_script(Exercise &exercise) {
  Time now = exercise.time();
  if (now == 0min) {
    log(now, "A mower starts a fire in the grass. Wind WSW 24 km/h.");
    exercise.ignite({30, 112}, 1);
  } else if (now == 20min) {
    log(now, "A dozer starts a break west of Mill Flat.");
    exercise.send_crew({{166, 112}, {164, 140}, {168, 170}}, 900);
  } else if (now == 130min) {
    log(now, "The team orders Old Town to leave.");
    exercise.order_evacuation(2);
  } else if (now == 140min) {
    log(now, "Two cars collide on the way out of Quail Heights.");
    exercise.block_road(0);
  } else if (now == 150min) {
    log(now, "The wind turns NW, and rises to 42 km/h.");
    exercise.set_weather({.wind_speed = 42, .wind_from = 305, .moisture = 5});
  } else if (now == 160min) {
    log(now, "A tow truck hauls the wrecks away.");
    exercise.clear_road(0);
  } else if (now == 230min) {
    log(now, "The sea breeze comes in, light and damp.");
    exercise.set_weather({.wind_speed = 8, .wind_from = 200, .moisture = 14});
  }
}

// ---- Reports ----

std::string headline(const Event &event) {
  switch (event.kind) {
    case wildfire_EventKind_trigger_crossed: return "Trigger " + std::to_string(event.subject) + " is crossed.";
    case wildfire_EventKind_warned: return std::string("EVACUATE ") + neighborhoods[event.subject].name + ".";
    case wildfire_EventKind_road_closed: return std::string("Fire closes ") + roads[event.subject].name + ".";
    case wildfire_EventKind_road_blocked: return std::string("A crash blocks ") + roads[event.subject].name + ".";
    case wildfire_EventKind_road_cleared: return std::string("The crash is cleared from ") + roads[event.subject].name + ".";
    case wildfire_EventKind_all_safe: return std::string("Everyone from ") + neighborhoods[event.subject].name + " is safe.";
    default: return std::string(neighborhoods[event.subject].name) + " is CUT OFF.";
  }
}

void debrief(const Exercise &exercise) {
  int spot_fires = 0;
  for (const Ignition &ignition : exercise.ignitions()) spot_fires += ignition.cause.kind == wildfire_Cause_ember;
  std::printf("\n%.0f hectares burned, with %d spot fires.\n", exercise.ignitions().size() * 0.09, spot_fires);

  const char *phases[] = {"is still working", "finished its break", "was overrun", "was recalled"};
  std::printf("The dozer %s.\n", phases[exercise.crews()[0].phase]);

  auto statuses = exercise.neighborhoods();
  auto traffic = exercise.neighborhood_traffic();
  for (size_t i = 0; i < statuses.size(); i++) {
    auto time = statuses[i].time_to_leave;
    if (time.is_some) std::printf("%s had %ld minutes to leave.\n", neighborhoods[i].name, long(Time(time.value) / 1min));
    else std::printf("%s still has a way out.\n", neighborhoods[i].name);

    std::printf("  %ld of its %ld vehicles got out", long(traffic[i].safe), long(neighborhoods[i].vehicles));
    if (traffic[i].caught) std::printf(", %ld caught on the road", long(traffic[i].caught));
    if (traffic[i].trapped) std::printf(", %ld trapped", long(traffic[i].trapped));
    if (traffic[i].on_the_way) std::printf(", %ld on the way", long(traffic[i].on_the_way));
    if (traffic[i].at_home) std::printf(", %ld still at home", long(traffic[i].at_home));
    std::printf(".\n");
  }
}

// Returns SVG's attribute for a line through cells' centers.
std::string points(const std::vector<Cell> &cells) {
  std::string text = "points='";
  for (Cell cell : cells) text += std::to_string(cell.x) + ".5," + std::to_string(cell.y) + ".5 ";
  return text + "'";
}

// Draws the land, the fire's perimeter at each half hour, and the town, with closed roads in red.
void draw(std::ostream &svg, const Exercise &exercise, const std::vector<std::vector<Ring>> &perimeters) {
  const char *fuel_colors[] = {"#b9cfe0", "#efe6b8", "#dcd68f", "#a9bd82", "#7a9a68"};
  auto color = [&](int x, int y) {
    return exercise.states()[y * columns + x] == wildfire_State_cleared ? "#1846c8" : fuel_colors[vegetation(x, y)];
  };

  svg << "<svg xmlns='http://www.w3.org/2000/svg' width='1200' height='800' viewBox='0 0 300 200'>\n";
  for (int y = 0; y < rows; y++) {
    for (int x = 0, start = 0; x <= columns; x++) {
      if (x < columns && color(x, y) == color(start, y)) continue;
      svg << "<rect x='" << start << "' y='" << y << "' width='" << x - start << "' height='1' fill='" << color(start, y) << "'/>\n";
      start = x;
    }
  }

  for (const auto &rings : perimeters) {
    svg << "<path fill='#c8400f' fill-opacity='0.13' fill-rule='evenodd' stroke='#7a1f00' stroke-width='0.2' d='";
    for (const Ring &ring : rings) {
      svg << "M";
      for (auto corner : ring.corners) svg << " " << corner.x << "," << corner.y;
      svg << " Z ";
    }
    svg << "'/>\n";
  }

  for (size_t i = 0; i < std::size(roads); i++) {
    std::vector<Cell> line = roads[i].bends;
    line.insert(line.begin(), junctions[roads[i].from].cell);
    line.push_back(junctions[roads[i].to].cell);
    svg << "<polyline fill='none' stroke='" << (exercise.open_roads()[i] ? "#222" : "#e00") << "' " << points(line) << "/>\n";
  }

  for (const Neighborhood &neighborhood : neighborhoods) {
    Cell at = junctions[neighborhood.exits[0]].cell;
    svg << "<polygon fill='none' stroke='#63c' stroke-width='0.4' stroke-dasharray='2' " << points(neighborhood.trigger) << "/>\n"
        << "<text font-size='5' x='" << at.x + 3 << "' y='" << at.y - 2 << "'>" << neighborhood.name << "</text>\n";
  }
  svg << "</svg>\n";
}

}  // namespace

int main(int argc, char **argv) try {
  Exercise exercise = begin_exercise();
  std::vector<std::vector<Ring>> perimeters;
  size_t events_shown = 0;
  for (Time time = 0min; time <= 5h; time += 10min) {
    exercise.advance_to(time);
    for (const Event &event : exercise.events().subspan(events_shown)) log(Time(event.at), headline(event));
    events_shown = exercise.events().size();
    follow_script(exercise);
    if (time % 30min == 0min) perimeters.push_back(exercise.perimeter());
  }

  debrief(exercise);
  if (argc > 1) {
    std::ofstream file(argv[1]);
    draw(file, exercise, perimeters);
    if (!file.flush()) throw std::runtime_error(std::string("can't write ") + argv[1]);
  }
} catch (const std::exception &error) {
  std::fprintf(stderr, "%s\n", error.what());
  return 1;
}
