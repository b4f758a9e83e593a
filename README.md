# Wildfire
A grass and brush fire for a tabletop exercise, as a library that a C++ console calls. The console supplies the land, the town, the weather and the crews, and moves the clock. The library spreads the front with wind and slope, lofts embers and burns out the fuel. It reports the perimeter, the road closures, the warnings, and how long each neighborhood had before its last exit closed.

The speeds are plausible but not calibrated. **It's for rehearsal, and not for forecasting a real fire.**

## Trying it
    stet release wildfire.stet --lib c -o out
    c++ -std=c++20 -O2 -Iout hosts/cpp/console.cpp out/libwildfire.a -pthread -o out/console
    out/console out/map.svg

That plays an afternoon in an invented town, prints its log and debrief, and draws the map.

    14:31  EVACUATE Mill Flat.
    14:43  Fire closes Mill Road.
    14:43  Fire closes South Grade.
    14:43  Mill Flat is CUT OFF.

## Calling it
Include hosts/cpp/wildfire.hpp, a thin wrapper for the generated out/wildfire.h, which documents each call and field. Build as above, with `-Ihosts/cpp`.
```cpp
#include <cstdio>
#include "wildfire.hpp"
using namespace std::chrono_literals;

int main() {
  std::vector<wildfire_Fuel> fuels(100 * 100, wildfire_Fuel_short_grass);
  std::vector<float> elevations(100 * 100, 0);

  wildfire::Scenario scenario = {};
  scenario.landscape = {.columns = 100, .rows = 100, .cell_size = 30,
                        .fuels = {fuels.data(), fuels.size()},
                        .elevations = {elevations.data(), elevations.size()}};
  scenario.weather = {.wind_speed = 25, .wind_from = 270, .moisture = 6};

  wildfire::Exercise exercise(scenario);
  exercise.ignite({10, 50}, 1);
  exercise.advance_to(30min);
  std::printf("%zu cells have caught fire.\n", exercise.ignitions().size());
}
```
A place is a cell, with x counting east and y south. Times are milliseconds since the exercise began. Roads, triggers, neighborhoods and crews are known by their positions in their lists, and console.cpp shows how to fill in `scenario.town`.

| Call | What it does |
|-|-|
| `advance_to` | Runs the exercise up to a time. The commands take effect at the present time |
| `ignite`, `set_weather` | Make a scripted start, or change the wind and the fuel's moisture |
| `send_crew`, `recall_crew`, `crews` | Cut a firebreak along a path, stop, and see how each crew is doing |
| `states`, `perimeter` | Give each cell's state, and the outlines of all that has caught fire |
| `ignitions`, `ignition_of` | Say when each cell caught fire, and what lit it |
| `events`, `open_roads` | List the triggers crossed, warnings, closures and cut-offs, and the roads that are left |
| `neighborhoods` | Says when each was warned and cut off, and the time that it had between |

A mistake, such as a start in a lake, throws `wildfire::Refused` with a message for the facilitator. Use an exercise from one thread at a time. Running out of memory during an exercise ends the process.

Burning the whole of a 2,000 by 2,000 map, with 19,800 roads, took 11 seconds and 280 MB (hosts/cpp/county.cpp).

## What's proved
- Every burning or burned cell has exactly one record of what lit it. A neighbor that's named is next to it, and a neighbor or an ember's source is earlier in the record. The record turns away any ignition that doesn't fit.
- A cell whose state is burned, cleared or barren never burns afterward, and no record is changed or lost.
- A neighborhood is called cut off exactly when no open roads lead from any of its exits to a safe point in the scenario's plan. No event says so of a neighborhood that isn't.
- A closed road never reopens, and a neighborhood's times never change once they're set. Its time to leave is the gap from its warning to its cut-off, or 0 if no warning came first.
- A command that's refused changes nothing.

## What's only tested
- Which roads and triggers a fire touches, and so the times of warnings and closures, and that each is announced once. Random exercises are compared with a plain version.
- The fire's speed and shape, embers, burning out, crews, and that a firebreak holds the front. On even ground in winds up to 40 km/h, 40 cells out, the head arrives within 15% of the model's ideal ellipse, and a narrow fire's shoulders take up to 60% longer.
- That the perimeter encloses just what has caught fire.
- That a run repeats exactly, however the time is divided up.
- Which inputs are refused, and the C++ wrapper.

Indexes and arithmetic that aren't proved safe are checked at run time.
