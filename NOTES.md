# Notes

## Open questions about the spec
- **Must a belt of slow or wet fuel that's one cell wide hold the front for its full time?** Today it may hold for half of that, and a diagonal one not at all (README.md). Timing each part of a path by the cell that it lies in would mend the first, but would move the times in every mixed fuel. Treating wet fuel as bare at a corner would mend the second.
- **Will the console send a new wind more than about once a second?** We assume not, and keep every change. The library could merge changes that come close together, and the fire would then follow the wind a little less exactly.
- **Will a town have much more than 20,000 roads, or outlines with thousands of corners?** We assume not. They give the right answers, but can take minutes, and would need a better search and index.
- **Should ground far below sea level be refused?** We accept down to -9,000 meters, so that a map can include the sea floor. So a file that marks "no data" as -999, or as 0, isn't caught, and makes a cliff that speeds the fire beside it.

## Rules that must always hold
1. Every burning cell names the neighbor, ember or scripted start that lit it. Ignitions are in order of time, and a neighbor that's named was still burning.
2. Burned ground never burns again.
3. A neighborhood is called cut off only when no open road connects it to a safe point, and it's called so as soon as that's true.
4. No warning or road closure is missed or late: each is dated by the first cell that caught fire there.
5. Only an ember gets across a finished firebreak.
6. The same scenario and the same commands give the same fire, however the console divides up the time.
7. A mistaken command is refused, and the exercise goes on unchanged. Any other is carried out.
8. No crew is shown as working, finished or recalled once a cell has been alight while the crew worked in it, and no other crew is shown as overrun.
9. The front's speed in any direction depends on the fuel, the slope and the weather there and then. Neither a detour nor a change of weather lets it go much faster than a fresh fire would.

## Other rules
- A neighborhood's time counts from its first warning to the closing of its last exit. If no warning came first, it had no time.
- A closed road stays closed, so a neighborhood that's cut off stays cut off.
- A trigger is an outline with all that's inside it, so an ember can't jump it. Two corners make a plain line.
- The speeds are invented. They're plausible, but aren't calibrated, and are no forecast.
- The weather is the same all over the map. When it changes, the front keeps the ground that it has made, and an ember in the air keeps its course.
- A slope drives a fire as a wind uphill would, and no harder beyond 45 degrees.
- Short grass stops carrying a fire at 15% moisture, brush and chaparral at 20%, and tall grass at 25%. A scripted start lights even wet fuel.
- A cell burns for at least 1 to 10 minutes, by its fuel, and goes out within 10 minutes of having nowhere left to spread. So 10 minutes of rain put out any fire, and a shorter shower may put out some cells and not others.
- The front doesn't slip between two cells with no fuel that meet at a corner, and nothing burns beyond the map.
- Embers fly in winds over 15 km/h, from any fuel but short grass, and are likelier to catch in drier fuel.
- A crew clears a line one cell wide, at the same pace over any ground. It stops for good, as overrun, at the first moment that its cell is burning: when the cell catches, or when the crew begins one that's alight. The fire wins a tie, and a crew carries on through ground that has burned out.
- Roads are two-way. A whole road closes when a cell within the clearance of any part of it catches fire. The clearance is measured between cells' centers, and is at least 1.5 cells.
- A road is only a firebreak where the console marks its cells as bare.
- A safe point is always safe, so a neighborhood that has one as an exit is never cut off. One with no way out to begin with is cut off at time 0.
- A trigger is crossed once, and a neighborhood is warned once, by the first of its triggers.
- A number that no real place could have is refused. The header gives the range beside each field.
