# Wildfire
A grass and brush fire for a tabletop exercise, as a library that a C++ console calls. The console supplies the land, the town, the weather and the crews, orders evacuations, blocks and clears roads, and moves the clock. The library spreads the front with wind and slope, lofts embers, burns out the fuel and drives the town's vehicles out. It reports the perimeter, the road closures, the warnings, how long each neighborhood had before its last exit closed, and who got out.

The speeds are plausible but not calibrated. **It's for rehearsal, and not for forecasting a real fire.**

## Trying it
    stet release wildfire.stet --lib c -o out
    c++ -std=c++20 -O2 -fvisibility=hidden -Iout hosts/cpp/console.cpp out/libwildfire.a -pthread -o out/console
    out/console out/map.svg

That plays an afternoon in an invented town, prints its log and debrief, and draws the map.

    14:20  A crash blocks Ridge Road.
    ...
    14:30  EVACUATE Mill Flat.
    ...
    14:40  The crash is cleared from Ridge Road.
    14:42  Fire closes Mill Road.
    14:42  Fire closes South Grade.
    14:42  Mill Flat is CUT OFF.
    ...
    Mill Flat had 11 minutes to leave.
      34 of its 140 vehicles got out, 30 caught on the road, 76 trapped.

## Calling it
Include hosts/cpp/wildfire.hpp, a thin wrapper for the generated out/wildfire.h, which documents each call and field.

**Keep `-fvisibility=hidden` in the build line.** The generated header hides its types from other shared objects, and the flag hides the console's classes too. Without it, a class that holds an `Exercise` or a `Cell` gets the warning "declared with greater visibility than the type of its field".
```cpp
#include <cstdio>
#include "wildfire.hpp"
using namespace std::chrono_literals;

int main() {
  std::vector<wildfire_Fuel> fuels(100 * 100, wildfire_Fuel_short_grass);
  std::vector<float> elevations(100 * 100, 0);

  wildfire::Scenario scenario = {};
  scenario.landscape = {.columns = 100, .rows = 100, .cell_size = 30,
                        .fuels = {fuels.data(), fuels.size()},
                        .elevations = {elevations.data(), elevations.size()}};
  scenario.weather = {.wind_speed = 25, .wind_from = 270, .moisture = 6};

  wildfire::Exercise exercise(scenario);
  exercise.ignite({10, 50}, 1);
  exercise.advance_to(30min);
  std::printf("%zu cells have caught fire.\n", exercise.ignitions().size());
}
```
Save that as example.cpp, and then build it and run it.
```sh
c++ -std=c++20 -O2 -fvisibility=hidden -Iout -Ihosts/cpp example.cpp out/libwildfire.a -pthread -o out/example
out/example
```
It prints this.
```text
283 cells have caught fire.
```
A place is a cell, with x counting east and y south. Times are milliseconds since the exercise began. Roads, triggers, neighborhoods and crews are known by their positions in their lists, and console.cpp shows how to fill in `scenario.town`.

| Call | What it does |
|-|-|
| `advance_to` | Runs the exercise up to a time. The commands take effect at the present time |
| `ignite`, `set_weather` | Make a scripted start, or change the wind and the fuel's moisture |
| `send_crew`, `recall_crew`, `crews` | Cut a firebreak along a path, stop, and see how each crew is doing |
| `order_evacuation` | Warns a neighborhood now, unless it has been warned already |
| `block_road`, `clear_road`, `blocked_roads` | Block a road now, as a crash would, clear it, and say which are blocked |
| `states`, `perimeter` | Give each cell's state, and the outlines of all that has caught fire |
| `ignitions`, `ignition_of` | Say when each cell caught fire, and what lit it |
| `events`, `open_roads` | List the triggers crossed, warnings, closures, cut-offs, blocks, clearings and neighborhoods that are all safe, and the roads that the fire has left open |
| `neighborhoods` | Says when each was warned and cut off, and the time that it had between |
| `neighborhood_traffic` | Counts each one's vehicles that are at home, on the way, safe, caught and trapped |
| `road_traffic`, `trapped_at_junctions` | Count those driving, waiting for and caught on each road, and those trapped at each junction |

A mistake, such as a start in a lake, throws `wildfire::Refused` with a message for the facilitator. A byte that isn't a fuel throws a plain `std::runtime_error`. Use an exercise from one thread at a time. Running out of memory during an exercise ends the process.

Burning the whole of a 2,000 by 2,000 map, with 19,800 roads, takes 25 to 45 seconds and 310 MB (test/cpp/county.cpp). Repeating the same weather costs nothing, but each real change is kept and slows the fire's work for a while. Three hours of a 10,000-cell fire take 0.2 seconds with a new wind every minute, and 10 seconds with one every second. So **don't send a new wind more than about once a second.** At 60 a second, the first hour alone takes about two minutes, and later hours take longer.

**A town with much more than 20,000 roads, or outlines with thousands of corners, is slow,** though its answers are right. Each closure searches all the roads again, so closing every one of 80,000 takes over a minute. An outline of 5,000 corners adds about 40 seconds for each million cells that burn in its bounding box before it's crossed.

**Fill in missing elevations first.** Ground is accepted down to 9,000 meters below sea level, so that a map can include the sea floor. So "no data" that's marked as -9999 is refused, but -999 or 0 isn't, and makes a cliff that speeds the fire beside it.

## Triggers
A trigger is an outline with all that's inside it, and two corners make a plain line. It's crossed when a cell on or inside it catches fire, or when an ember flies over it and lights a cell. That is, the straight line from the middle of the cell that threw the ember to the middle of the cell that it lit meets the outline. The crossing and its warnings have the time of the cell that caught, and name it. So a line along a paved highway warns when the fire jumps it.

**An ember that lights nothing crosses nothing. Nor does a fire that goes round a line's end, or is started beyond it.** To be warned of those too, draw an area around the neighborhood.

## Evacuating
Give each neighborhood its `vehicles` and its `time_to_get_ready`, and each road its `speed` and `capacity`. Once a neighborhood has been warned, by an order or a trigger, and has had that time, its vehicles leave by the quickest open route to any safe point. NOTES.md has the rules in full.

| Field | Range | If it's 0 or left out |
|-|-|-|
| `vehicles` | 0 to 100,000, and 1,000,000 in the whole town | None |
| `time_to_get_ready` | 0 to 24 hours, in milliseconds | They leave at once |
| `speed` | 1 to 200 km/h | 50 |
| `capacity` | 1 to 20,000 vehicles an hour, each way | 600 |

- **Drivers ignore queues when choosing.** They go by driving time alone, so all will wait for the quickest road while a slightly slower one stands empty.
- **A long road is best split,** at junctions along it, since all on it are caught when any part of it closes.
- **A console with no vehicles or orders builds unchanged,** and gets the same answers. So that it can leave these fields out under `-Wextra -Werror`, wildfire.hpp turns off `-Wmissing-field-initializers` in the files that include it. One that includes only wildfire.h needs `-Wno-missing-field-initializers` with those flags.

The county takes about as long with 250 vehicles in each neighborhood as with none, and up to a quarter longer with a million in all. The traffic's work goes by the roads driven: a million vehicles that all get out across its 100 by 100 streets take 30 to 70 seconds. Each report of counts looks at every vehicle, which takes about 3 milliseconds for a million.

## Blocking a road
After `block_road`, no vehicle enters the road from either end until `clear_road`, and those already on it drive on. Each call adds an event, `road_blocked` or `road_cleared`, unless the road was so already. At each, all who are waiting choose their routes afresh.

- **A blocked road still counts as open.** Only the fire closes one, so show `blocked_roads` beside `open_roads`. A road can be both blocked and closed, and clearing it doesn't reopen it.
- **A block on the last way out cuts nobody off, and traps nobody.** They wait where they are until a clearing, or until the fire does cut them off. Meanwhile they're counted as at home or on the way, and aren't in any road's `waiting`.
- **A neighborhood's time to leave includes any time that it spent blocked in.** It runs from the warning to the cut-off, whether or not anyone could move.

In the county, a block or a clearing takes about a millisecond.

## How early and how late the fire can be
Embers apart, the ideal is a fire that spreads from every point of its edge by the ellipse that a fresh start there would have. The grid blurs that. These figures compare each cell with the ideal, over some 100,000 fires, in winds up to 50 km/h from any direction, and with cells of 1 to 250 meters (200 where there are hills). The limits are what the tests enforce (tests/against_the_ideal.tests, tests/spreading.tests, tests/changing_moisture.tests and test/ellipses.sh), and aren't proved. Nothing is promised beyond the distance that was measured.

| Where | How far out it was measured | Earliest seen | Latest seen | 99 cells in 100 | Limits |
|-|-|-|-|-|-|
| Even ground in a steady wind up to 40 km/h, with steady or changing moisture | From 40 cells to 1,000 | On time | The head 4% late, and the shoulders 5% | | Never early. 5% and 10% late |
| Round a bent line of rock, firebreak or old scar, in a wind or on a hill | From 10 cells to the edge of a map 31 across, or 161 in 200 fires | 17% early | 92% late | At most 1.4% early, and at most 8% late | 20% early, and 100% late |
| From grass into brush | From 10 cells to the edge of a map 31 across, or 161 in 500 fires | 2% early | 45% late | At most 9% late | 5% early, and 50% late |
| Across belts of brush one cell wide, in changing winds up to 15 km/h (23,000 fires) | At the first cell beyond them, 15 columns out | 36% early | 20% late | At most 18% early, and at most 7% late | 50% early |
| After one wind shift, on open ground | Up to 60 cells | On time | 6.5 cells behind | At most 1.2 cells behind | Never early. 10 cells behind |
| The same, in a wind that keeps shifting or swinging | Up to 60 cells | On time | 7.8 cells behind | At most 3.2 cells behind | Never early. 10 cells behind |
| Round a bent barrier, with one wind shift as the fire meets it (2,800 fires) | To the edge of a map 31 across | On time | Ahead of a fire at half speed | Ahead of a fire at 80% speed | Never early. From 10 cells out, not behind a fire at 45% speed |

A percentage is of the time since the fire began. Within 10 cells of a start it can be larger, since a cell is then much of the way. After a shift the error is given as a distance behind the ideal front, because the time that it stands for depends on the new wind. The tests of shifts stop 30 cells out, and the lag grows with the distance while the wind keeps shifting.

**The first row covers changing moisture,** however often it changes, in every fuel and at every size of cell, so long as the fuel stays dry enough to burn. The ideal is then the same ellipse, growing at each moment's speed, and each minute counts at that speed. So 5% late means that the ellipse has grown 5% past the cell. **The row doesn't cover a fire that has been through a spell too wet to burn,** which goes on only from the cells that stayed alight.

**By the clock, a sharp rise in moisture stretches the lag,** since the fire makes up the same ground at its new speed. With readings that flicker by a point, or a day's drying between 8 and 3, the latest seen by the clock was 4% at the head and 5% on the shoulders. But short grass that goes from 5 to 14 is ten times slower, so a cell that would have been 2 minutes late after an hour is 20 minutes late.

With both a barrier and a shift, early is judged against a fire that may cut the corners of the barrier's cells, and whose front is known to half a cell. Late is judged against a slower fire that may not. A barrier with a dozen shifts, or with shifts on a hill, has no test.

**Cells may be from 1 to 250 meters wide,** and wider ones are refused, since few embers could fly clear of them. With embers, the median time to go 12 km downwind, over 21 seeds, is within a quarter of what it is with cells of 50 meters. That's the limit at every size that's accepted (tests/spotting.tests and test/cell_sizes.sh). In 180 weathers, with winds of 20 to 200 km/h and cells of 25 to 250 meters, it was from 10% less to 18% more. Cells of 1 and 5 meters, in a few runs, took up to 10% longer.

**A belt of slow fuel that's one cell wide may hold the front for only half its time,** if the front meets it at a slant. One that runs diagonally, with its cells meeting only at their corners, doesn't hold it at all, even if it's too wet to burn. A line of bare or cleared cells stops the front at any angle.

## What's proved
These hold after any series of calls that return. An open road is one that the fire hasn't closed, blocked or not. The proofs say what a fire and the traffic can't do. They would all hold of a fire that never spread, of vehicles that never left home, or of ones that jumped straight to safety. So **how fast the fire comes, and who gets out, are only tested.**

**The fire**
- Every burning or burned cell has exactly one record of what lit it. The records are in order of time, and none is changed or lost.
- A neighbor that's named is next to the cell, had caught earlier in the record, and hadn't gone out before that millisecond. An ember's source is earlier in the record. Only `ignite` makes a scripted start.
- A cell whose state is burned, cleared or barren never burns afterward.
- The front never steps out of a cell with no fuel, or between two that meet at a corner, and each cell that a crew has finished has no fuel for good. That a crew's cells follow its path with no gap is only tested.

**The town**
- A road is closed exactly when a cell within its clearance has caught fire, and a trigger is crossed exactly when a cell on or inside its outline has, or one has been lit by an ember that flew over it. Finding which cells and flights those are is only tested.
- A neighborhood is warned by the first of its triggers to be crossed, unless an order came first.
- Each closure, crossing and warning is announced once, with the time and the place of the first cell that caused it. An order names no fire.
- A neighborhood is called cut off exactly when no open roads lead from any of its exits to a safe point in the plan. That's announced once, and dated by the cell that closed its last way out, or at 0 if it never had one.
- The events are in order of time, and none is changed or lost. A closed road never reopens, and a neighborhood's times never change once they're set. Its time to leave is the gap from its warning to its cut-off, or 0 if no warning came first.

**The vehicles**
- Each of the plan's vehicles begins at home, and is always in exactly one place. `neighborhood_traffic` counts each of them once, as at home, on the way, safe, caught or trapped. That a vehicle keeps to the roads, and is only called safe once it has reached a safe point, is only tested.
- A vehicle is counted as trapped exactly when it's at home or at a junction, and no open roads lead from there to a safe point. It's counted as caught exactly when it's on a closed road.
- `road_traffic` shows nobody driving on a closed road, or caught on an open one. `trapped_at_junctions` shows nobody where there's a way out. Otherwise, their numbers are only tested.
- A neighborhood is announced as all safe, once, exactly when it has vehicles and all of them are safe. That event's date is only tested.

Three more rules are **checked on every move,** and a move that broke one would end the process. That this never happens is only tested.
- A vehicle that's safe, caught or trapped stays so.
- No vehicle enters or leaves a closed road.
- No vehicle enters a road while it's blocked.

**The crews**
- A crew that's shown as working, finished or recalled met no flames in any cell while it worked there. A cell that caught in the millisecond of the recall isn't counted.
- An overrun crew met none in its earlier cells, and is dated by the first moment that its last cell was alight with the crew in it. Only a test shows that it carries on if the cell went out in the millisecond that it arrived.
- A crew is only recalled by `recall_crew`, and once it has stopped, its status never changes. How long it takes over a cell is only tested.

**The commands**
- A scenario or a command is refused exactly when a number is out of range, it names what isn't there, a path is empty, or a start has nothing to burn. A refused command changes nothing. Which reason is given is only tested.
- An exercise begins at time 0, with no crews, and each cell unburned unless it's bare. It has the scenario's moisture, roads, safe points, neighborhoods and triggers. That it uses the slopes, kinds of fuel, and roads' speeds and capacities that were given is only tested.
- `advance_to` moves the clock, and leaves nothing waiting that the fire, a crew or the traffic had due by then. That it was carried out, and not dropped or put off, is only tested.
- `ignite` lights just that cell, now, with that number. `send_crew` adds one crew at the start of its path, and `recall_crew` stops just that crew.
- `order_evacuation` warns just that neighborhood, now, or changes nothing if it has been warned. No other call makes a warning that names no fire.
- `block_road` and `clear_road` block or clear just that road, with one event that has the present time and no fire, or change nothing if it was so already. No road begins blocked, and no other call blocks or clears one, or makes such an event.
- Neither of those calls touches the fire, the ground or the crews, closes or reopens a road, or cuts off a neighborhood. That the fire then goes on as it would have is only tested.
- `set_weather` makes its weather the present one, and no other call does. Turning degrees into a wind, and what the fire then does, are only tested.

### Why the header says "not proved"
A release's wildfire.h lists each `every method` claim of `Exercise` under "Claims stated in the Stet source, and not proved". **They are proved.** The prover checks each one on every method that it covers, a release fails if one is false, and `stet prove --list-claims` gives the verdict for each method. The header puts any claim of that form under that heading, even in a tiny library whose claim is proved.

Such a claim does cover less than one about every value: a function in wildfire.stet that isn't a method could go around it. None edits an exercise, and C++ can only change one through the eight commands.

## What's only tested
- Which cells are within a road's clearance or a trigger's outline, and which embers fly over a trigger. Random exercises are compared with a plain version of the whole town, and random fires are never beyond a trigger that hasn't been crossed.
- The fire's speed and shape, that a change of weather gains it no ground, each fuel's figures, when a cell burns out, and that a fire that the damp has put out stays out.
- How many embers fly, when a large cell throws them, where they fall and which catch, and that they go by the weather of the moment.
- A crew's pace and path. Random crews are compared with a plain version, and random breaks are cut in mid-fire.
- When each vehicle moves and where it goes: driving times, routes, queues and ties, choosing afresh at a block or a clearing, and that the fire goes first within a millisecond. Random evacuations are compared with a plain version after every call.
- That the perimeter encloses just what has caught fire.
- That a run repeats exactly, traffic and all, however the time is divided up.
- That each call ends, that `states`, `ignitions`, `ignition_of`, `events`, `open_roads`, `blocked_roads` and `crews` hand back what's proved above, and the C++ wrapper.

## What's checked at run time
Besides the three rules of each vehicle's move, indexes and arithmetic that aren't proved safe are checked. A failure ends the process.
