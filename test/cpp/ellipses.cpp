// Compares every cell of large fires with the ellipse, out to 1,000 cells each way, in steady winds
// from any direction and with cells of any size. The arguments are how many fires to burn, and
// whether their moisture is "steady" or "changing".
#include <algorithm>
#include <cmath>
#include <numbers>
#include <random>
#include <string_view>
#include <vector>

#include "expect.hpp"
#include "wildfire.hpp"

using namespace std::chrono_literals;
using namespace wildfire;

namespace {

constexpr int side = 1001;

// The limits in README.md, as shares of the ellipse's time. The first allows for the clock's rounding.
constexpr double earliest = 0.999, latest_head = 1.05, latest = 1.10;

void burn_and_compare(int number, bool moisture_changes) {
  std::mt19937 engine(number);
  auto share = [&] { return engine() / 4294967296.0; };

  // The narrowest fire is the hardest to follow, so half of them have the strongest drive.
  double drive = number % 2 == 0 ? 40 : 40 * share(), from = 360 * share();
  double cell_size = std::pow(250, share());
  double east = -std::sin(from * std::numbers::pi / 180), south = std::cos(from * std::numbers::pi / 180);

  // A hillside takes the place of some of the wind, in every third. Every fifth burns into the wind.
  double slope = number % 3 == 2 ? share() * std::min({drive / 25, 1.0, 6 / cell_size}) : 0;
  bool is_backing = number % 5 == 4;
  Cell origin = {(east < 0) != is_backing ? side - 1 : 0, (south < 0) != is_backing ? side - 1 : 0};

  std::vector<wildfire_Fuel> fuels(side * side, wildfire_Fuel_short_grass);
  std::vector<float> elevations;
  for (int i = 0; i < side * side; i++) elevations.push_back(float(slope * cell_size * (i % side * east + i / side * south)));

  Exercise exercise({
      .landscape = {.columns = side, .rows = side, .cell_size = cell_size,
                    .fuels = {fuels.data(), fuels.size()}, .elevations = {elevations.data(), elevations.size()}},
      .weather = {.wind_speed = drive - 25 * slope, .wind_from = from, .moisture = 0},
  });
  exercise.ignite(origin, 1);
  double cells_a_minute = 2 * (1 + 0.2 * std::pow(drive, 1.5)) / cell_size;

  // When each cell caught, with each minute counted at its share of the bone-dry speed.
  std::vector<double> dry_minutes(side * side);
  double grown = 0;
  auto burn_for = [&](Time length, int moisture) {
    Time since = exercise.time();
    size_t seen = exercise.ignitions().size();
    double pace = (1 - moisture / 15.0) / 60'000;
    exercise.set_weather({.wind_speed = drive - 25 * slope, .wind_from = from, .moisture = moisture});
    exercise.advance_to(since + length);
    for (const Ignition &lit : exercise.ignitions().subspan(seen)) {
      dry_minutes[lit.cell.y * side + lit.cell.x] = grown + pace * (lit.at - since.count());
    }
    grown += pace * length.count();
  };

  // The spells grow with the fire, whose back takes some 60 times as long as its head.
  constexpr Time end = 100 * 365 * 24h;
  while (moisture_changes && exercise.ignitions().size() < side * side) {
    double minutes = share() * (8 / cells_a_minute + grown / 30);
    burn_for(Time(std::llround(minutes * 60'000)), engine() % 15);
  }
  burn_for(end - exercise.time(), 0);
  EXPECT(exercise.ignitions().size() == side * side);

  double eccentricity = std::sqrt(1 - std::pow(1 + 0.075 * drive, -2));
  double least = INFINITY, most = 1, most_at_the_head = 1;
  for (const Ignition &lit : exercise.ignitions()) {
    double x = lit.cell.x - origin.x, y = lit.cell.y - origin.y, ahead = x * east + y * south;
    if (std::hypot(x, y) < 40) continue;

    double ideal = (std::hypot(x, y) - eccentricity * ahead) / (cells_a_minute * (1 - eccentricity));
    double taken = dry_minutes[lit.cell.y * side + lit.cell.x] / ideal;
    least = std::min(least, taken);
    most = std::max(most, taken);
    if (ahead > 0 && std::abs(x * south - y * east) <= 0.5) most_at_the_head = std::max(most_at_the_head, taken);
  }

  std::printf("%4.1f km/h from %3.0f, cells of %3.0f m: %.4f to %.4f, and %.4f at the head\n",
              drive, from, cell_size, least, most, most_at_the_head);
  std::fflush(stdout);
  EXPECT(least > earliest && most < latest && most_at_the_head < latest_head);
}

}  // namespace

int main(int argc, char **argv) {
  EXPECT(argc == 3);
  bool moisture_changes = argv[2] == std::string_view("changing");
  for (int number = 0; number < std::atoi(argv[1]); number++) burn_and_compare(number, moisture_changes);
}
