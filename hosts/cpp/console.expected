12:00  A mower starts a fire in the grass. Wind WSW 24 km/h.
12:20  A dozer starts a break west of Mill Flat.
14:02  Trigger 0 is crossed.
14:02  EVACUATE Quail Heights.
14:30  The wind turns NW, and rises to 42 km/h.
14:31  Trigger 1 is crossed.
14:31  EVACUATE Mill Flat.
14:42  Fire closes Mill Road.
14:42  Fire closes South Grade.
14:42  Mill Flat is CUT OFF.
14:45  Trigger 2 is crossed.
14:45  EVACUATE Old Town.
15:50  The sea breeze comes in, light and damp.

1994 hectares burned, with 64 spot fires.
The dozer finished its break.
Quail Heights still has a way out.
Mill Flat had 10 minutes to leave.
Old Town still has a way out.
