# Reviews

## 2027-01-08, at 94fae8f
One bug, in the embers on coarse maps. None was found in blocking roads or in the traffic.

### Bug: on a map of large cells, embers carry the fire up to five times too fast
**Input.** Flat chaparral, 13 km by 6 km. With k cells to the kilometer, that's 13k + 1 columns and 6k + 1 rows. The wind is 50 km/h from 270, the moisture is 5, and the seed is 1. Junction 0 is at (13k, 3k), and junction 1, a safe point, is at (13k, 6k). One road joins them, with the default speed and capacity, and the clearance is 1,500 meters. One neighborhood has junction 0 as its exit, 300 vehicles, and 10 minutes to get ready. At time 0, ignite (0, 3k), and order it to leave. Change only the size of the cells.

**The right answer** is about 90 minutes to leave, and all 300 safe, at every size. The land and the weather are the same, cells of up to 1,000 meters are accepted, and the fine maps agree with each other. A coarse map could fairly be off by a cell or two, which is about 8 minutes for each kilometer. NOTES.md's rule 9 has the front's speed depend on the fuel, the slope and the weather. No page gives a tolerance for embers, but none warns that the cells' size changes the speed.

**What it did.** The last column is from runs with no town: when the fire first got 12 km east, over 21 seeds (5 at 10 meters).

| Cell, in meters | Minutes to leave | Safe | Caught | Trapped | Minutes to 12 km: median and range |
|-|-|-|-|-|-|
| 10 | 90 | 300 | 0 | 0 | 94 (90 to 103) |
| 50 | 95 | 300 | 0 | 0 | 91 (75 to 105) |
| 100 | 83 | 300 | 0 | 0 | 89 (78 to 99) |
| 250 | **52** | 300 | 0 | 0 | **56** (45 to 72) |
| 500 | **26** | 128 | 36 | 136 | **28** (26 to 35) |
| 1,000 | **21** | 70 | 36 | 194 | **20** (19 to 32) |

At 30 km/h, or in brush at 50, the coarse maps are about 1.3 to 1.7 times too fast. At 15 km/h, when no embers fly, all sizes agree to the minute. Cells of 100 meters or less weren't much affected.

### For the owner to decide
README.md or NOTES.md names each of these, so none is counted as a bug. The first three use the town in the cases of the ticket "Block a road with a crash, and clear it", with the order at 5:00.
1. **A neighborhood that's blocked in gets no alarm, and the debrief overstates its time.** Block road 0 at 10:00, and start a fire at (0, 150) at 12:00, which closes road 2. Nobody can leave from then on. At 119:00, it isn't cut off, and its 100 vehicles are at home and waiting for no road. Close road 0 with a start at (50, 0) at 120:00, and it "had 115 minutes to leave", though none of them ever could. This is NOTES.md's open question.
2. **A safe point is safe even after it has burned.** Make junction 2 the exit, and light its cell at 0:00. All 100 are counted as safe.
3. **A fire behind a driver still catches them.** A start at (102, 0) at 22:00 catches all 30 on road 1, including those nearly 3 km past it.
4. **A trigger that's a plain line can warn late.** In chaparral, with 30-meter cells and a wind of 50 km/h, embers lit the ground beyond a line before it was crossed in 37 of 100 seeds, by up to 7.6 minutes.
5. **Drivers ignore queues.** With two roads side by side, at 60 and 59 km/h, 1,000 vehicles take 103 minutes to get out. Using both would take about half that.
6. The owner has already accepted these, and they're still so. A diagonal belt of wet fuel doesn't stop the front, though a straight one does. A row of 0 or -999 for "no data" brought a fire in at 818 minutes, not 1,328. Ten new winds a second cost 24 seconds for two hours of a small fire, and 79,600 roads take five times as long as 19,800.

### What was tried
All of it went through a release build, from C++ callers that aren't committed.
- 60,000 random towns, half of them full of ties, against a traffic model written from NOTES.md. They had blocks, clearings, orders, fires, loops and parallel roads. Every count and each all-safe time agreed after every call, and the fire was the same without the blocks.
- 60,000 random fires, with cells of 1 to 1,000 meters, winds up to 200 km/h, cliffs, crews, rain, and clocks near the hundred-year limit. None panicked or burned forever. Dividing up the time changed nothing, and perimeters, closures and triggers agreed with plain geometry.
- Eight wind directions, a slope against the wind that it stands for, and 600 fires in changing moisture, which were at most 3% early.
- Numbers that are out of range or NaN, an unknown fuel, and four exercises on four threads.
- Size: 100,000 neighborhoods (15 seconds), a road with 3,000 bends (8 seconds more for a million cells), and four million cells with 19,800 roads and the largest clearance (29 seconds, but 1.6 GB).

## 2027-01-08, at 2cef759: a second look
One more bug, in the front's speed on large maps. The code hasn't changed since the review above, so its bug stands too.

### Bug: in a steady wind, the fire's shoulder is up to 51% late, where README.md's limit is 35%
**Input.** Flat short grass, 401 by 401 cells of 30 meters, which is 12 km square. The wind is a steady 40 km/h from 298, and the moisture is 5. Ignite (0, 0) at time 0, and ask when each cell below caught. Short grass throws no embers, so the seed doesn't matter.

**The right answer** is the time by the fire's own ellipse, and at most 35% more. README.md gives that limit for "even ground in a steady wind up to 40 km/h, 40 or more cells out", with no greatest distance, and says that the latest seen is 32%.

**What it did.** These cells are all about 10 degrees off the wind. The lag passes the limit between 75 and 105 cells out, and goes on growing.

| Cell | Km from the start | Minutes by the ellipse | Minutes taken | Late by |
|-|-|-|-|-|
| (40, 12) | 1.3 | 29.0 | 35.6 | 23% |
| (100, 31) | 3.1 | 70.2 | 97.8 | **39%** |
| (200, 64) | 6.3 | 136.2 | 198.3 | **46%** |
| (400, 130) | 12.6 | 268.3 | 399.3 | **49%** |
| (1000, 330), on a map of 1,001 by 1,001 | 31.6 | 660.9 | 996.4 | **51%** |

A wind of 35 km/h passes the limit too, at 40%. At 30 km/h, the worst within 400 cells was 30%. Finer cells don't help: at 10 meters, the place that's 6.3 km out is 50% late.

**So who gets out depends on which way the map's grid lies.** Put a neighborhood's exit at (200, 64), with one road to a safe point 10 cells east, and the default speed, capacity and clearance. It has 300 vehicles, needs 10 minutes to get ready, and is ordered to leave at 120 minutes. Then turn the wind and the exit 18 degrees about the start, so that the wind is from 280 and the exit is at (210, 0).

| Wind from | Cut off by the ellipse, in minutes | Cut off | Minutes to leave | Safe | Caught | Trapped |
|-|-|-|-|-|-|-|
| 280 | 131 | 132 | 12 | 11 | 4 | 285 |
| 298 | 133 | **193** | **73** | **300** | 0 | 0 |

### For the owner to decide
1. **A trigger that's a line along a paved road never gives its warning.** Take flat chaparral, 200 by 100 cells of 30 meters, with column 100 bare, a wind of 40 km/h from 270, and a moisture of 5. Draw the trigger from (100, 0) to (100, 99). Put a neighborhood of 100 vehicles at (190, 50), with a road to a safe point at (199, 0), and ignite (0, 50). In all of 20 seeds, the fire jumped the road, nobody was ever warned, and all 100 were trapped. With fuel in that column, all were warned and none was trapped. The header says that an ember can jump a line, so this isn't counted as a bug. But "when it crosses the highway" is a natural trigger, and nothing says that such a line can never be crossed.
2. **A console's own class can't hold the library's types without a warning.** With g++ 12, `struct Console { wildfire::Exercise exercise; };` gives "declared with greater visibility than the type of its field", with no warning flags, and fails under `-Werror`. So does a field that's a `Cell`, or a `unique_ptr` to an exercise. README.md doesn't mention it.
3. **A crew is up to 8% slower on a slant.** At 900 meters an hour, in cells of 30 meters, (0, 0) to (260, 0) takes 522 minutes. (0, 0) to (240, 100) is just as long, and takes 565.

### What was tried
All of it went through a release build, from C++ callers that aren't committed. Apart from the above, nothing was wrong.
- Steady winds of 20 to 60 km/h, at each degree from 270 to 315, up to 400 cells out. No cell was early. In six of those directions at 40 km/h, the head was under 3% late.
- Patchy land, against a separate search for the quickest path: up to 20% scattered rock, wet and mixed fuels, rough ground, hills, and a line of starts. The head was from 7% early to 12% late. In 500 fires on maps of 161 by 161, bent barriers and grass into brush kept within README.md's limits, the second only just.
- 20,000 random exercises with about 100,000 crews, whose paths, times and fates agreed with the record of ignitions. Ten minutes of rain put out every one of those fires.
- The C++ side: overwriting the scenario's memory once the exercise is made, passing an exercise between threads, a 64 KB stack, other rounding modes, floating-point traps, and a shared library. Memory stayed level over 2,500 exercises and 20,000 refused scenarios. README.md's example runs, and the sample console is clean under valgrind.
- Size: 5,000 crews at once (7 seconds), two million starts and a perimeter of two million rings (3 seconds), and three days with a new wind each minute (18 seconds). A new wind each second, the most that README.md advises, makes six hours of a 36,000-cell fire take 60 seconds, where a steady one takes 0.2.
