# Wildfire
This library runs a grass and brush fire for a tabletop exercise, in which an emergency team rehearses its decisions. Your C++ console supplies the land, the town and the weather, gives the commands, and moves the clock. The library spreads the fire with wind, slope and embers, and drives the town's vehicles out. It reports the perimeter, the warnings, the road closures, how long each neighborhood had to leave, and who got out.

The speeds are plausible but not calibrated. **It's for rehearsal, and not for forecasting a real fire.**

## Running an exercise
First build the library, from this folder.

    stet release wildfire.stet --lib c -o out

This program lights a fire in a field of grass, and lets it burn for half an hour.
```cpp
#include <cstdio>
#include "wildfire.hpp"
using namespace std::chrono_literals;

int main() {
  std::vector<wildfire_Fuel> fuels(100 * 100, wildfire_Fuel_short_grass);
  std::vector<float> elevations(100 * 100, 0);

  wildfire::Scenario scenario = {};
  scenario.landscape = {.columns = 100, .rows = 100, .cell_size = 30,
                        .fuels = {fuels.data(), fuels.size()},
                        .elevations = {elevations.data(), elevations.size()}};
  scenario.weather = {.wind_speed = 25, .wind_from = 270, .moisture = 6};

  wildfire::Exercise exercise(scenario);
  exercise.ignite({10, 50}, 1);
  exercise.advance_to(30min);
  std::printf("%zu cells have caught fire.\n", exercise.ignitions().size());
}
```
Save that as example.cpp, and then build it and run it.
```sh
c++ -std=c++20 -O2 -fvisibility=hidden -Iout -Ihosts/cpp example.cpp out/libwildfire.a -pthread -o out/example
out/example
```
It prints this.
```text
283 cells have caught fire.
```
**Keep `-fvisibility=hidden` in the build line.** Without it, a class of yours that holds an `Exercise` or a `Cell` gets the warning "declared with greater visibility than the type of its field".

For a whole exercise with a town, read the sample console, hosts/cpp/console.cpp. Build it in the same way, and it plays an afternoon and prints the log and the debrief. If you give it a file's name, it draws the map there as SVG.

## The calls
hosts/cpp/wildfire.hpp is a thin wrapper for the generated out/wildfire.h, which documents each call and gives each field's range. A place is a cell, with x counting east and y south. Times are milliseconds since the exercise began. Roads, triggers, neighborhoods and crews are known by their positions in their lists.

| Call | What it does |
|-|-|
| `advance_to` | It runs the exercise up to a time. The other commands take effect at the present time. |
| `ignite`, `set_weather` | They start a fire, or change the wind and the fuel's moisture. |
| `send_crew`, `recall_crew`, `crews` | They cut a firebreak along a path, stop the work, and say how each crew is doing. |
| `order_evacuation` | It warns a neighborhood, unless that has been warned already. |
| `block_road`, `clear_road`, `blocked_roads` | They block a road as a crash would, clear it, and say which are blocked. |
| `states`, `perimeter` | They give each cell's state, and the outlines of all that has caught fire. |
| `ignitions`, `ignition_of` | They say when each cell caught fire, and what lit it. |
| `events`, `open_roads` | They list all that has happened to the town, and the roads that the fire has left open. |
| `neighborhoods` | It says when each was warned and cut off, and how long it had to leave. |
| `neighborhood_traffic`, `road_traffic`, `trapped_at_junctions` | They count the vehicles of each neighborhood, on each road, and trapped at each junction. |

A mistake, such as a start in a lake, throws `wildfire::Refused` with a message for the facilitator. A byte that isn't a fuel throws a plain `std::runtime_error`. Use an exercise from one thread at a time. Running out of memory during an exercise ends the process.

## The town
NOTES.md has the finer rules, such as how ties are settled.

### Triggers
A trigger is an outline with all that's inside it, and two corners make a plain line. It warns its neighborhoods when a cell on or inside it catches fire, or when an ember flies over it and lights a cell. An ember's flight is the straight line between the middles of the two cells. So a line along a paved highway warns when the fire jumps it.

**An ember that lights nothing crosses nothing. Nor does a fire that goes round a line's end, or is started beyond it.** To be warned of those too, draw an area around the neighborhood.

### Evacuating
Once a neighborhood has been warned and has had its time to get ready, its vehicles leave by the quickest open route to any safe point.

| Field | Range | If it's 0 or left out |
|-|-|-|
| A neighborhood's `vehicles` | 0 to 100,000, and 1,000,000 in the whole town | None |
| A neighborhood's `time_to_get_ready` | 0 to 24 hours | They leave at once |
| A road's `speed` | 1 to 200 km/h | 50 |
| A road's `capacity` | 1 to 20,000 vehicles an hour, each way | 600 |

- **Drivers ignore queues.** They go by driving time alone, so all will wait for the quickest road while a slightly slower one stands empty.
- **Split a long road at junctions along it.** The whole of a road closes when the fire nears any part, and all who are on it are caught.
- **wildfire.hpp turns off `-Wmissing-field-initializers`** in the files that include it, so that you can leave these fields out under `-Wextra -Werror`. If you include only wildfire.h, turn it off yourself.

### Blocking a road
After `block_road`, no vehicle enters the road from either end until `clear_road`. Those who are already on it drive on.

- **A blocked road still counts as open,** so show `blocked_roads` beside `open_roads`. Only the fire closes a road. One can be both blocked and closed, and clearing it doesn't reopen it.
- **A block on the last way out cuts nobody off, and traps nobody.** They wait where they are until a clearing, or until the fire does cut them off. Meanwhile they're counted as at home or on the way, and aren't in any road's `waiting`.
- **A neighborhood's time to leave includes any time that it spent blocked in.**

## Limits
MEASUREMENTS.md says how each of these was measured.

### The map and its size
- **Cells may be from 1 to 250 meters wide.** Wider ones are refused, since few embers could fly clear of them. At any size, the median time of a fire with embers is within a quarter of what it is with cells of 50 meters.
- **Fill in missing elevations first.** Ground is accepted down to 9,000 meters below sea level. So "no data" that's marked as -9999 is refused, but -999 or 0 makes a cliff that speeds the fire beside it.
- **Don't send a new wind more than about once a second,** since each real change is kept and slows the work. Repeating the same weather costs nothing.
- **A town with much more than 20,000 roads, or outlines with thousands of corners, is slow,** though its answers are right. A map of 2,000 by 2,000 cells with 19,800 roads burns in under a minute, and needs 310 MB. Driving a million vehicles out across it can take another minute.

### How early and how late the fire can be
Embers apart, the ideal fire spreads from every point of its edge as an ellipse, and the grid blurs that. These limits are tested, in winds up to 50 km/h, and aren't proved. **Nothing is promised beyond the distances given.**

| Where | Cells from the start | At the earliest | At the latest |
|-|-|-|-|
| Even ground, in a steady wind up to 40 km/h | 40 to 1,000 | On time | 5% late at the head, and 10% elsewhere |
| Round a bent line of rock, firebreak or old scar | 10 to the edge of a map 161 across | 20% early | 100% late |
| From grass into brush | 10 to the edge of a map 161 across | 5% early | 50% late |
| Across belts of brush one cell wide, in changing winds up to 15 km/h | 15 | 50% early | No limit |
| Open ground, in a wind that shifts once or often | Up to 60 | On time | 10 cells behind |
| Round a bent barrier, with one shift of wind | 10 to the edge of a map 31 across | On time, even nearer the start | Like a fire at 45% speed |

A percentage is of the time since the fire began, and it can be larger within 10 cells of a start. The lag grows with the distance while the wind keeps shifting. A barrier with a dozen shifts, or with shifts on a hill, has no test.

- **The first row covers changing moisture,** however often it changes, in every fuel and at every size of cell. Its limits are then shares of the ellipse's growth, so 5% late means that the ellipse has grown 5% past the cell.
- **By the clock, a sharp rise in moisture stretches the lag,** since the fire makes up the same ground at its new speed. Short grass that goes from 5 to 14 is ten times slower, so a cell that would have been 2 minutes late is 20 minutes late.
- **That row doesn't cover a fire that has been through a spell too wet to burn,** which goes on only from the cells that stayed alight.
- **A belt of slow fuel that's one cell wide may hold the front for only half its time,** if the front meets it at a slant. One whose cells meet only at their corners doesn't hold it at all, even if it's too wet to burn. A line of bare or cleared cells stops the front at any angle.

## What's proved
These hold after any series of calls that return. They say what the fire and the traffic can't do, and would all hold of a fire that never spread, or of vehicles that stayed home or jumped straight to safety. So **how fast the fire comes, and who gets out, are only tested.**

**The fire**
- Every burning or burned cell has exactly one record of what lit it. The records are in order of time, and none is changed or lost.
- A neighbor that's named is next to the cell, is earlier in the record, and hadn't gone out before that millisecond. An ember's source is earlier in the record too. Only `ignite` makes a scripted start.
- A cell that's burned, cleared or barren never burns afterward.
- The front never steps out of a cell with no fuel, or between two that meet at a corner. Each cell that a crew has finished has no fuel for good.

**The town**
- A road is closed exactly when a cell within its clearance has caught fire, and it never reopens. A trigger is crossed exactly when a cell on or inside it has caught, or one has been lit by an ember that flew over it. Finding those cells and flights is only tested.
- A neighborhood is warned by the first of its triggers to be crossed, unless an order came first.
- Each closure, crossing and warning is announced once, with the time and the place of the first cell that caused it. An order names no fire.
- A neighborhood is called cut off exactly when no open roads, blocked or not, lead from any of its exits to a safe point. That's announced once, and dated by the cell that closed its last way out, or at 0 if it never had one.
- Its times never change once they're set. Its time to leave runs from its warning to its cut-off, and is 0 if no warning came first.
- The events are in order of time, and none is changed or lost.

**The vehicles**
- Each vehicle begins at home, and `neighborhood_traffic` always counts it once, as at home, on the way, safe, caught or trapped.
- It's trapped exactly when it's at home or at a junction, and no open roads lead from there to a safe point. It's caught exactly when it's on a closed road.
- `road_traffic` shows nobody driving on a closed road, or caught on an open one. `trapped_at_junctions` shows nobody where there's a way out. Their other numbers are only tested.
- A neighborhood is announced as all safe, once, exactly when it has vehicles and all of them are safe.

**The crews**
- A crew that's shown as working, finished or recalled met no flames in any cell while it worked there. A cell that caught in the millisecond of the recall isn't counted.
- An overrun crew met none in its earlier cells, and is dated by the first moment that its last cell was alight with the crew in it.
- Only `recall_crew` recalls a crew, and once a crew has stopped, its status never changes.

**The commands**
- A scenario or a command is refused exactly when a number is out of range, it names what isn't there, a path is empty, or a start has nothing to burn. A refused command changes nothing.
- An exercise begins at time 0, with no fire, crews or blocks, and with the scenario's moisture, bare cells, roads, safe points, neighborhoods and triggers.
- `advance_to` leaves nothing waiting that the fire, a crew or the traffic had due by then.
- `ignite` lights just that cell, `send_crew` adds one crew at the start of its path, and `recall_crew` stops just that crew.
- `order_evacuation` warns just that neighborhood, and `block_road` and `clear_road` change just that road. Each makes its event at the present time and names no fire, or changes nothing if it was so already. No other call gives an order, blocks a road or clears one.
- Blocking and clearing don't touch the fire, the ground or the crews, close or reopen a road, or cut off a neighborhood.
- `set_weather` makes its weather the present one, and no other call does.

A release's wildfire.h lists each `every method` claim under "Claims stated in the Stet source, and not proved". **They are proved,** for each method that they cover, as `stet prove --list-claims` shows. A function that isn't a method could go around such a claim, but none here edits an exercise.

## What's checked at run time
Three rules are checked on every move of a vehicle. One that's safe, caught or trapped stays so, none enters or leaves a closed road, and none enters a blocked one. Indexes and arithmetic that aren't proved safe are checked too. A failed check ends the process, and that this never happens is only tested.

## What's only tested
The tests compare random exercises with slow, plain versions of the fire, the town, the crews and the traffic. Only tests cover the following.
- **The fire** has the right speed and shape for its slope, fuel and weather, and burns out on time. A change of weather gains it no ground, a block makes no difference to it, and once the damp has put it out it stays out. The perimeter encloses just what has caught.
- **Embers** fly in the right numbers, at the right times and to the right places, and catch by the weather of the moment. No fire gets beyond a trigger that hasn't been crossed.
- **A crew** follows its path with no gap, at its pace. It carries on through a cell that went out in the millisecond that it arrived.
- **A vehicle** keeps to the roads, at their speeds and capacities, and follows the rules for routes, queues and ties. It's only called safe at a safe point, and "all safe" has the right time.
- **A run** repeats exactly, however the time is divided up. What's due is carried out, and not dropped or put off.
- **Each call** ends, and a refusal gives the right reason. The C++ wrapper, and the calls that only list cells, ignitions, events, roads or crews, hand back what's proved above.

To check all of this, run `stet prove --thorough` and then `stet test --thorough --scripts`. AGENTS.md says where the code and the tests are.
