// A console that keeps an exercise in a class of its own has to build with no warning. The class is
// outside any namespace, since the compiler is less strict with one that's private to a file.
#include "expect.hpp"
#include "wildfire.hpp"

using namespace std::chrono_literals;

struct Console {
  wildfire::Exercise exercise;
  wildfire::Cell cursor;
  std::unique_ptr<wildfire::Exercise> spare;
};

// This is README.md's example.
int main() {
  std::vector<wildfire_Fuel> fuels(100 * 100, wildfire_Fuel_short_grass);
  std::vector<float> elevations(100 * 100, 0);

  wildfire::Scenario scenario = {};
  scenario.landscape = {.columns = 100, .rows = 100, .cell_size = 30,
                        .fuels = {fuels.data(), fuels.size()},
                        .elevations = {elevations.data(), elevations.size()}};
  scenario.weather = {.wind_speed = 25, .wind_from = 270, .moisture = 6};

  Console console = {wildfire::Exercise(scenario), {10, 50}, std::make_unique<wildfire::Exercise>(scenario)};
  console.exercise.ignite(console.cursor, 1);
  console.exercise.advance_to(30min);
  EXPECT(console.exercise.ignitions().size() > 1 && console.spare->ignitions().empty());
}
