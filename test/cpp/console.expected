12:00  A mower starts a fire in the grass. Wind WSW 24 km/h.
12:20  A dozer starts a break west of Mill Flat.
13:56  Trigger 0 is crossed.
13:56  EVACUATE Quail Heights.
14:10  The team orders Old Town to leave.
14:10  EVACUATE Old Town.
14:20  Two cars collide on the way out of Quail Heights.
14:20  A crash blocks Ridge Road.
14:30  The wind turns NW, and rises to 42 km/h.
14:30  Trigger 1 is crossed.
14:30  EVACUATE Mill Flat.
14:40  A tow truck hauls the wrecks away.
14:40  The crash is cleared from Ridge Road.
14:42  Fire closes Mill Road.
14:42  Fire closes South Grade.
14:42  Mill Flat is CUT OFF.
14:45  Trigger 2 is crossed.
14:55  Everyone from Old Town is safe.
15:01  Everyone from Quail Heights is safe.
15:50  The sea breeze comes in, light and damp.
16:20  Fire closes Quail Lane.
16:20  Fire closes the Main Street bridge.

2037 hectares burned, with 70 spot fires.
The dozer finished its break.
Quail Heights still has a way out.
  220 of its 220 vehicles got out.
Mill Flat had 11 minutes to leave.
  34 of its 140 vehicles got out, 30 caught on the road, 76 trapped.
Old Town still has a way out.
  900 of its 900 vehicles got out.
