// What the fire has done to the town's ways out.

import ./grid { Cell }
import ./ground { Ignition }
import ./network { Network, has_way_out }
import ./timing { Millis }

pub data Neighborhood {
  // The junctions at which its people can get onto the roads.
  exits: List<Int>,
}

pub data NeighborhoodStatus {
  // When its last way out closed.
  cut_off_at: Millis? = none,
}

pub type EventKind = road_closed | cut_off

pub data Event {
  at: Millis,
  kind: EventKind,
  // The position in the town's plan of the road or the neighborhood.
  subject: Int,
  // The cell whose catching fire caused it. There's none if a neighborhood never had a way out.
  fire: Cell?,
}

pub type Evacuation {
  pub readonly network: Network,
  pub readonly neighborhoods: List<Neighborhood>,
  pub readonly statuses: List<NeighborhoodStatus>,
  pub readonly events: List<Event>,
}
  claim @statuses.size == @neighborhoods.size
  // **Cut off means cut off.** A neighborhood is called so exactly when it has no way out.
  claim every number, status in @statuses {
    (status.cut_off_at is none) == can_leave(@network, @neighborhoods[number])
  }
  // **No false alarm.** An event that says so agrees with the neighborhood's status.
  claim tells_no_lie(@events, @statuses)

pub spec fn can_leave(network: Network, neighborhood: Neighborhood) -> Bool {
  any exit in neighborhood.exits { has_way_out(network, exit) }
}

pub fn Evacuation.new(take network: Network, take neighborhoods: List<Neighborhood>) -> Evacuation {
  var statuses = List.filled(neighborhoods.size, NeighborhoodStatus {}), events = List<Event>()
  mark_cut_off(network, neighborhoods, edit statuses, edit events, 0, none)
  Evacuation { network, neighborhoods, statuses, events }
}

// Closes a road that's open, for good, because of a fire beside it.
pub fn Evacuation.close_road(edit self, road: Int, cause: Ignition) {
  require @network.is_open[road]

  // A neighborhood's time is that of the closure that took its last way out.
  claim every number, was in old @statuses {
    @statuses[number].cut_off_at == was.cut_off_at
      or (was.cut_off_at is none and @statuses[number].cut_off_at == cause.at)
  }

  @network.close(road)
  @events.push(Event { at: cause.at, kind: :road_closed, subject: road, fire: cause.cell })
  mark_cut_off(@network, @neighborhoods, edit @statuses, edit @events, cause.at, cause.cell)
}

fn mark_cut_off(
  network: Network,
  neighborhoods: [Neighborhood],
  edit statuses: List<NeighborhoodStatus>,
  edit events: List<Event>,
  at: Millis,
  fire: Cell?,
) {
  proved require statuses.size == neighborhoods.size
  proved require tells_no_lie(events, statuses)
  claim statuses.size == old statuses.size and tells_no_lie(events, statuses)
  claim every number, was in old statuses {
    statuses[number] == marked(was, can_leave(network, neighborhoods[number]), at)
  }

  for number, neighborhood in neighborhoods {
    invariant statuses.size == old statuses.size and tells_no_lie(events, statuses)
    invariant every n, was in old statuses {
      statuses[n]
        == if n < number { marked(was, can_leave(network, neighborhoods[n]), at) } else { was }
    }

    if statuses[number].cut_off_at is not none { continue }
    if neighborhood.exits.any(exit => network.is_connected(exit)) { continue }
    statuses[number].cut_off_at = at
    events.push(Event { at, kind: :cut_off, subject: number, fire })
  }
}

spec fn marked(was: NeighborhoodStatus, has_exit: Bool, at: Millis) -> NeighborhoodStatus {
  if has_exit or was.cut_off_at is not none {
    was
  } else {
    NeighborhoodStatus { ..was, cut_off_at: at }
  }
}

spec fn tells_no_lie(events: [Event], statuses: [NeighborhoodStatus]) -> Bool {
  every event in events {
    if event.kind == :cut_off {
      0 <= event.subject < statuses.size and statuses[event.subject].cut_off_at == event.at
    }
  }
}
