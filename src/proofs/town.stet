// What the town has announced, partway through noticing an ignition.

part of town

// A trigger is marked just when it has been announced, and its neighborhoods have been warned.
spec fn is_tally_of(is_crossed: [Bool], triggers: [Trigger], events: [Event]) -> Bool {
  is_crossed.size == triggers.size and every number, trigger in triggers {
    is_crossed[number] == is_told(events, :trigger_crossed, number)
      and (not is_crossed[number]
        or every warned in trigger.neighborhoods { is_told(events, :warned, warned) })
  }
}

// What's new is the crossings and warnings of those triggers in `done` that the fire crosses.
spec fn has_crossed(
  before: [Event],
  after: [Event],
  triggers: [Trigger],
  zones: ZoneIndex,
  done: [Int],
  lit: Ignition,
) -> Bool {
  every subject: Int {
    is_told(after, :road_closed, subject) == is_told(before, :road_closed, subject)
      and is_told(after, :all_safe, subject) == is_told(before, :all_safe, subject)
      and is_told(after, :trigger_crossed, subject)
        == (is_told(before, :trigger_crossed, subject)
          or (done.has(subject) and crosses(zones, subject, lit)))
      and is_told(after, :warned, subject)
        == (is_told(before, :warned, subject) or any number in done {
          triggers.get(number) is some(trigger)
            and trigger.neighborhoods.has(subject)
            and crosses(zones, number, lit)
        })
  }
}

// Apart from cut-offs, what's new is the closures of those roads in `done` that are near the cell.
spec fn has_closed(
  before: [Event],
  after: [Event],
  roadsides: ZoneIndex,
  done: [Int],
  cell: Cell,
) -> Bool {
  every subject: Int {
    is_told(after, :trigger_crossed, subject) == is_told(before, :trigger_crossed, subject)
      and is_told(after, :warned, subject) == is_told(before, :warned, subject)
      and is_told(after, :all_safe, subject) == is_told(before, :all_safe, subject)
      and is_told(after, :road_closed, subject)
        == (is_told(before, :road_closed, subject)
          or (done.has(subject) and is_in_zone(roadsides, subject, cell)))
  }
}
