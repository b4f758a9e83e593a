# Notes

## Open questions about the spec
- **From when is a neighborhood's time counted?** We count from its first warning to the closing of its last exit, and give both moments too. If no warning came first, it had no time.
- **Does a road reopen after the fire has passed?** The spec says that roads are "lost", so we keep them closed, and a neighborhood that's cut off stays cut off.
- **Is a trigger a line or an area?** An ember can jump a line without touching it, so a trigger is an outline with all that's inside it. Two corners still make a plain line.
- **How true must the spread be?** The fire is invented, so we use a simple model with plausible speeds. It isn't calibrated, and is no forecast.

## Rules that must always hold
1. Every burning cell names the neighbor, ember or scripted start that lit it.
2. Burned ground never burns again.
3. A neighborhood is called cut off only when no open road connects it to a safe point, and it's called so as soon as that's true.
4. No warning or road closure is missed or late: each is dated by the first cell that caught fire there.
5. Only an ember gets across a finished firebreak.
6. The same scenario and the same commands give the same fire, however the console divides up the time.
7. A mistaken command is refused, and the exercise goes on unchanged.
