// A console that keeps an exercise in a class of its own has to build with no warning. The class is
// outside any namespace, since the compiler is less strict with one that's private to a file.
#include "expect.hpp"
#include "wildfire.hpp"

using namespace std::chrono_literals;

struct Console {
  wildfire::Exercise exercise;
  wildfire::Cell cursor;
  std::unique_ptr<wildfire::Exercise> spare;
};

int main() {
  wildfire_Fuel fuels[] = {wildfire_Fuel_short_grass, wildfire_Fuel_short_grass};
  float elevations[] = {0, 0};
  wildfire::Scenario scenario = {
      .landscape = {.columns = 2, .rows = 1, .cell_size = 30, .fuels = {fuels, 2}, .elevations = {elevations, 2}}};

  Console console = {wildfire::Exercise(scenario), {0, 0}, std::make_unique<wildfire::Exercise>(scenario)};
  console.exercise.ignite(console.cursor, 1);
  console.exercise.advance_to(30min);
  EXPECT(console.exercise.ignitions().size() == 2 && console.spare->ignitions().empty());
}
