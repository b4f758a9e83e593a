# Notes

## Open questions about the spec
**When the moisture changes, are the limits of 5% and 10% shares of the ellipse's growth, or of the time on the clock?** They're taken as shares of its growth. The two nearly agree unless the fire has slowed sharply, and then the clock's limit would break rule 9.

For example, in short grass with cells of 30 meters, a wind of 40 km/h from 273 and a moisture of 5, a start at (0, 0) reaches (137, 7) at 61.9 minutes, and its ellipse at 59.8. If the moisture goes to 14 at minute 60, that cell catches at 79.5, which is 33% late by the clock. To be within 5%, the front would have to go seven times as fast as a fresh fire. The other way is a much truer fire in steady moisture, which would change those exercises' answers.

## Rules that must always hold
1. Every burning cell names the neighbor, ember or scripted start that lit it. Ignitions are in order of time, and a neighbor that's named was still burning.
2. Burned ground never burns again.
3. A neighborhood is called cut off only when no open road connects it to a safe point, and it's called so as soon as that's true.
4. No warning or road closure is missed or late: each is dated by the first cell that caught fire there, or from an ember that flew over the trigger, unless an order gave the warning first.
5. Only an ember gets across a finished firebreak.
6. The same scenario and the same commands give the same fire, however the console divides up the time.
7. A mistaken command is refused, and the exercise goes on unchanged. Any other is carried out.
8. No crew is shown as working, finished or recalled once a cell has been alight while the crew worked in it, and no other crew is shown as overrun.
9. The front's speed in any direction depends on the fuel, the slope and the weather there and then. Neither a detour nor a change of weather lets it go much faster than a fresh fire would.
10. Every vehicle is counted exactly once, and one that's safe, caught or trapped stays so.
11. No vehicle drives on a closed road, and none is trapped while open roads lead from it to a safe point.
12. The traffic is the same however the time is divided up, and events stay in order of time.
13. No vehicle enters a road while it's blocked.
14. Blocking and clearing never change how the fire spreads.
15. No fire gets across a trigger, on the ground or by an ember, without the trigger being crossed at that moment or earlier.
16. The fire's speed keeps within README.md's limits, whichever way the map's grid lies, and at every size of cell that's accepted.
17. A crew's time depends on its path's length, and not on its direction.
18. A fire that the damp has put out never comes back, and a later fire gains nothing from it. If only part of it was put out, it goes on only from the rest.
19. While the fuel stays dry enough to burn, a change of moisture changes the fire's speed and not its shape, within README.md's limits.

## Other rules
- A neighborhood's time counts from its first warning to the closing of its last exit. If no warning came first, it had no time.
- A closed road stays closed, so a neighborhood that's cut off stays cut off.
- An ember whose flight only touches a trigger's outline, as at a line's very end, has flown over it.
- The speeds are invented. They're plausible, but aren't calibrated, and are no forecast.
- The weather is the same all over the map. When it changes, the front keeps the ground that it has made, and an ember in the air keeps its course.
- A slope drives a fire as a wind uphill would, and no harder beyond 45 degrees.
- Short grass stops carrying a fire at 15% moisture, brush and chaparral at 20%, and tall grass at 25%. A scripted start lights even wet fuel.
- A cell burns for at least 1 to 10 minutes, by its fuel, and goes out within 10 minutes of having nowhere left to spread. So 10 minutes of rain put out any fire, and a shorter shower may put out some cells and not others.
- The front doesn't slip between two cells with no fuel that meet at a corner, and nothing burns beyond the map.
- Embers fly in winds over 15 km/h, from any fuel but short grass, and are likelier to catch in drier fuel.
- A cell up to 50 meters wide throws its embers as it catches. A wider one holds them until the fire has had time to cross most of it, or until it goes out. They go by the weather then, and it throws none if it has become too wet to burn.
- A crew clears a line one cell wide, at the same pace over any ground. It takes one cell's time over its first cell, and then each leg's straight length over its pace, shared evenly among the leg's cells. It stops for good, as overrun, at the first moment that its cell is burning: when the cell catches, or when the crew begins one that's alight. The fire wins a tie, and a crew carries on through ground that has burned out.
- Roads are two-way. A whole road closes when a cell within the clearance of any part of it catches fire. The clearance is measured between cells' centers, and is at least 1.5 cells.
- A road is only a firebreak where the console marks its cells as bare.
- A safe point is always safe, so a neighborhood that has one as an exit is never cut off. One with no way out to begin with is cut off at time 0.
- A trigger is crossed once. A neighborhood is warned once, by an order or the first of its triggers, whichever comes first. A later order is accepted and changes nothing, and a later trigger is still reported as crossed.
- A neighborhood's vehicles all begin waiting at its warning plus its time to get ready, and are at home until they enter a road.
- A vehicle takes the quickest route to any safe point that's open and not blocked, by driving time alone, from the best of its exits. It chooses afresh at each junction and, while waiting, whenever a road is closed, blocked or cleared. Ties go to the exit listed first, and then the lowest-numbered road.
- A road's driving time is its length, through its bends, over its speed. Vehicles enter from each end at least an hour divided by its capacity apart. Both are rounded to the nearest millisecond, with a half going up, and to at least 1.
- Whoever has waited longest, at that junction or at home, enters first, and then the lowest-numbered neighborhood. Choosing another road or exit doesn't restart the wait. Any number can wait.
- A vehicle is safe on reaching a safe point, or once ready if an exit is one.
- Every vehicle on a road when it closes is caught. One at a junction with no open route is trapped, and so are those at home when their neighborhood is cut off, warned or not. One on an open road drives on to its end, even if there's no way out from there.
- The console can block and clear a road any number of times, and each makes an event that names the road and no fire. Blocking one that's blocked, or clearing one that isn't, is accepted and changes nothing.
- A block stops vehicles entering from either end, and those already on the road drive on. A clearing admits the next no sooner than the road's capacity allows.
- Only the fire closes a road, so a block cuts nobody off and traps nobody. Those whom it leaves with no route wait where they are, and don't drive up to the block. They're still counted as at home or on the way, wait for no road, and keep their turn.
- A road can be both blocked and closed, in either order. The fire still catches those on a blocked road, which is shown as blocked until it's cleared. Clearing doesn't reopen a closed road.
- Within a millisecond, the fire goes before the traffic. A command comes after all that was due, and what it makes due happens at once.
- An event says when a neighborhood that has vehicles has all of them safe. Those that the traffic brings about together are in order of neighborhood.
- A number that no real place could have is refused. The header gives the range beside each field.
