// Times a fire over 12 km with cells of several sizes, in any fuel that throws embers and in any
// wind, and compares each with a map of 50-meter cells. The argument is how many weathers to try.
#include <algorithm>
#include <cmath>
#include <numbers>
#include <random>
#include <vector>

#include "expect.hpp"
#include "wildfire.hpp"

using namespace std::chrono_literals;
using namespace wildfire;

namespace {

Time time_to_12_km(const Scenario &scenario) {
  double angle = scenario.weather.wind_from * std::numbers::pi / 180;
  double east = -std::sin(angle), south = std::cos(angle), cell_size = scenario.landscape.cell_size;

  // The map is 18 km square, and the fire's course runs through the middle of it.
  Cell origin = {std::lround((9000 - 6000 * east) / cell_size), std::lround((9000 - 6000 * south) / cell_size)};
  Exercise exercise(scenario);
  exercise.ignite(origin, 1);
  for (size_t seen = 0;; seen++) {
    while (seen == exercise.ignitions().size()) exercise.advance_to(exercise.time() + 10s);
    Ignition lit = exercise.ignitions()[seen];
    if (((lit.cell.x - origin.x) * east + (lit.cell.y - origin.y) * south) * cell_size >= 12'000) return Time(lit.at);
  }
}

double median_minutes(wildfire_Fuel fuel, Weather weather, double cell_size) {
  int64_t side = std::lround(18'000 / cell_size) + 1;
  std::vector<wildfire_Fuel> fuels(side * side, fuel);
  std::vector<float> flat(side * side, 0);
  std::vector<Time> times;
  for (uint64_t seed = 1; seed <= 21; seed++) {
    times.push_back(time_to_12_km({
        .landscape = {.columns = side, .rows = side, .cell_size = cell_size,
                      .fuels = {fuels.data(), fuels.size()}, .elevations = {flat.data(), flat.size()}},
        .weather = weather,
        .seed = seed,
    }));
  }

  std::ranges::sort(times);
  return times[10] / 1.0min;
}

void compare_sizes(int number) {
  std::mt19937 engine(number);
  auto share = [&] { return engine() / 4294967296.0; };

  const wildfire_Fuel fuels[] = {wildfire_Fuel_chaparral, wildfire_Fuel_brush, wildfire_Fuel_tall_grass};
  Weather weather = {.wind_speed = 20 * std::pow(10, share()), .wind_from = 360 * share(), .moisture = int(20 * share())};
  double fine = median_minutes(fuels[number % 3], weather, 50);
  std::printf("Fuel %d, %3.0f km/h from %3.0f, moisture %2d: %6.1f minutes.", fuels[number % 3],
              weather.wind_speed, weather.wind_from, int(weather.moisture), fine);

  for (double cell_size : {25 + 25 * share(), 50 + 100 * share(), 150 + 100 * share(), 250.0, 250 + 750 * share()}) {
    try {
      double taken = median_minutes(fuels[number % 3], weather, cell_size) / fine;
      std::printf(" At %3.0f m, %.2f.", cell_size, taken);
      std::fflush(stdout);
      EXPECT(0.75 < taken && taken < 1.25);
    } catch (const Refused &) {
      EXPECT(cell_size > 250);
    }
  }

  std::printf("\n");
}

}  // namespace

int main(int argc, char **argv) {
  EXPECT(argc == 2);
  for (int number = 0; number < std::atoi(argv[1]); number++) compare_sizes(number);
}
