# Notes

## Rules that must always hold
1. Every burning cell names the neighbor, ember or scripted start that lit it. Ignitions are in order of time, and a neighbor that's named was still burning.
2. Burned ground never burns again.
3. A neighborhood is called cut off only when no open road connects it to a safe point, and it's called so as soon as that's true.
4. No warning or road closure is missed or late, so no fire gets across a trigger before it's crossed. Each is dated by the first cell that caught fire there, or from an ember that flew over the trigger, unless an order gave the warning first.
5. Only an ember gets across a finished firebreak.
6. The same scenario and the same commands give the same fire and the same traffic, however the console divides up the time. Events stay in order of time.
7. A mistaken command is refused, and the exercise goes on unchanged. Any other is carried out.
8. No crew is shown as working, finished or recalled once a cell has been alight while the crew worked in it, and no other crew is shown as overrun.
9. The front's speed in any direction depends on the fuel, the slope and the weather there and then. It keeps within README.md's limits, whichever way the grid lies and at every size of cell that's accepted. Neither a detour nor a change of weather lets it go much faster than a fresh fire would, and it never hurries to make up a lag. While the fuel stays dry enough to burn, a change of moisture changes the fire's speed and not its shape, and the limits are shares of the ellipse's growth.
10. Every vehicle is counted exactly once, and one that's safe, caught or trapped stays so.
11. No vehicle drives on a closed road or enters a blocked one, and none is trapped while open roads lead from it to a safe point.
12. Blocking and clearing never change how the fire spreads.
13. A crew's time depends on its path's length, and not on its direction.
14. A fire that the damp has put out never comes back, and a later fire gains nothing from it. If only part of it was put out, it goes on only from the rest.

## Other rules
These are the ones that neither SPEC.md nor README.md gives.

### The fire and the crews
- The weather is the same all over the map. When it changes, the front keeps the ground that it has made, and an ember in the air keeps its course.
- A slope drives a fire as a wind uphill would, and no harder beyond 45 degrees.
- Short grass stops carrying a fire at 15% moisture, brush and chaparral at 20%, and tall grass at 25%. A scripted start lights even wet fuel.
- A cell burns for at least 1 to 10 minutes, by its fuel, and goes out within 10 minutes of having nowhere left to spread. So 10 minutes of rain put out any fire, and a shorter shower may put out some cells and not others.
- Nothing burns beyond the map.
- Embers fly in winds over 15 km/h, from any fuel but short grass, and are likelier to catch in drier fuel.
- A cell up to 50 meters wide throws its embers as it catches. A wider one holds them until the fire has had time to cross most of it, or until it goes out. They go by the weather then, and it throws none if it has become too wet to burn.
- A crew clears a line one cell wide, at the same pace over any ground. It takes one cell's time over its first cell, and then each leg's straight length over its pace, shared evenly among the leg's cells.
- The fire wins a tie with a crew for a cell, and a crew carries on through ground that has burned out.

### The town
- An ember whose flight only touches a trigger's outline, as at a line's very end, has flown over it.
- Roads are two-way. A road's clearance is measured between cells' centers, and is at least 1.5 cells.
- A road is only a firebreak where the console marks its cells as bare.
- A safe point is always safe, even once it has burned, so a neighborhood that has one as an exit is never cut off.

### The traffic
- A neighborhood's vehicles all begin waiting together, and are at home until they enter a road.
- A vehicle leaves by the exit with the quickest route. It chooses afresh at each junction and, while waiting, whenever a road is closed, blocked or cleared. Ties go to the exit listed first, and then the lowest-numbered road.
- A road's driving time is its length, through its bends, over its speed. Vehicles enter from each end at least an hour divided by its capacity apart, even across a block and its clearing. Both are rounded to the nearest millisecond, with a half going up, and to at least 1.
- Whoever has waited longest, at that junction or at home, enters first, and then the lowest-numbered neighborhood. Neither choosing another road or exit nor being blocked in restarts the wait. Any number can wait.
- A vehicle is safe on reaching a safe point, or once ready if an exit is one.
- A vehicle on an open road drives on to its end, even if there's no way out from there.
- A road that's both blocked and closed is shown as blocked until it's cleared.
- Within a millisecond, the fire goes before the traffic. A command comes after all that was due, and what it makes due happens at once.
- Neighborhoods that the traffic makes all safe together are announced in order of neighborhood.
