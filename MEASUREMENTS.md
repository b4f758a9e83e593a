# Measurements
README.md gives the limits. This page says how each was measured, and what was seen.

## How early and how late the fire is
Embers apart, the ideal is a fire that spreads from every point of its edge by the ellipse that a fresh start there would have. These figures compare each cell with the ideal, over some 100,000 fires, in winds up to 50 km/h from any direction, and with cells of 1 to 250 meters (200 where there are hills). The limits are enforced by tests/against_the_ideal.tests, tests/spreading.tests, tests/changing_moisture.tests and test/ellipses.sh.

| Where | How far out it was measured | Earliest seen | Latest seen | 99 cells in 100 | Limits |
|-|-|-|-|-|-|
| Even ground in a steady wind up to 40 km/h, with steady or changing moisture | From 40 cells to 1,000 | On time | The head 4% late, and the shoulders 5% | | Never early. 5% and 10% late |
| Round a bent line of rock, firebreak or old scar, in a wind or on a hill | From 10 cells to the edge of a map 31 across, or 161 in 200 fires | 17% early | 92% late | At most 1.4% early, and at most 8% late | 20% early, and 100% late |
| From grass into brush | From 10 cells to the edge of a map 31 across, or 161 in 500 fires | 2% early | 45% late | At most 9% late | 5% early, and 50% late |
| Across belts of brush one cell wide, in changing winds up to 15 km/h (23,000 fires) | At the first cell beyond them, 15 columns out | 36% early | 20% late | At most 18% early, and at most 7% late | 50% early |
| After one wind shift, on open ground | Up to 60 cells | On time | 6.5 cells behind | At most 1.2 cells behind | Never early. 10 cells behind |
| The same, in a wind that keeps shifting or swinging | Up to 60 cells | On time | 7.8 cells behind | At most 3.2 cells behind | Never early. 10 cells behind |
| Round a bent barrier, with one wind shift as the fire meets it (2,800 fires) | To the edge of a map 31 across | On time | Ahead of a fire at half speed | Ahead of a fire at 80% speed | Never early. From 10 cells out, not behind a fire at 45% speed |

After a shift, the error is given as a distance behind the ideal front, because the time that it stands for depends on the new wind. The tests of shifts stop 30 cells out.

With both a barrier and a shift, early is judged against a fire that may cut the corners of the barrier's cells, and whose front is known to half a cell. Late is judged against a slower fire that may not.

While the moisture changes, the ideal is the same ellipse, growing at each moment's speed, and each minute counts at that speed. With readings that flicker by a point, or a day's drying between 8 and 3, the latest seen by the clock was 4% at the head and 5% on the shoulders.

## Embers and the size of a cell
The measure is the median time to go 12 km downwind, over 21 seeds, as a share of what it is with cells of 50 meters (tests/spotting.tests and test/cell_sizes.sh). In 180 weathers, with winds of 20 to 200 km/h and cells of 25 to 250 meters, it was from 10% less to 18% more. Cells of 1 and 5 meters, in a few runs, took up to 10% longer.

## Time and memory
The county is a map of 2,000 by 2,000 cells, with 100 by 100 streets, which make 19,800 roads (test/cpp/county.cpp).

| Work | Cost |
|-|-|
| Burning the whole county | 25 to 45 seconds, and 310 MB |
| The same, with 250 vehicles in each neighborhood | About the same |
| The same, with a million vehicles in all | Up to a quarter longer |
| Driving a million vehicles all the way out across the county | 30 to 70 seconds |
| One report of counts, which looks at each of a million vehicles | About 3 milliseconds |
| A block or a clearing in the county | About a millisecond |
| Closing every one of 80,000 roads, since each closure searches them all again | Over a minute |
| An outline of 5,000 corners, for each million cells that burn in its bounding box before it's crossed | About 40 seconds |
| Three hours of a 10,000-cell fire, with a new wind every minute | 0.2 seconds |
| The same, with a new wind every second | 10 seconds |
| The same, with 60 new winds a second | About two minutes for the first hour, and longer for later ones |
