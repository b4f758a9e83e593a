// Which neighborhoods have been warned, and what the fire and the console have done to their ways
// out.

import ./grid { Cell }
import ./ground { Ignition }
import ./network { Network, has_fewer_roads, has_way_out }
import ./timing { Millis }
import ./town_plan { Neighborhood }

pub data Milestones { warned_at: Millis? = none, cut_off_at: Millis? = none }

pub data NeighborhoodStatus {
  // When it was ordered to leave, or the fire crossed one of its triggers, whichever came first.
  warned_at: Millis?,
  // When its last way out closed.
  cut_off_at: Millis?,
  // Once it's cut off, how long it had from its warning. That's 0 if no warning came first.
  time_to_leave: Millis?,
}

pub fn Milestones.status(self) -> NeighborhoodStatus {
  claim result.warned_at == @warned_at and result.cut_off_at == @cut_off_at
  claim (result.time_to_leave is none) == (@cut_off_at is none)
  claim if result.time_to_leave is some(time) and @cut_off_at is some(cut_off) {
    if @warned_at is some(warned) and warned <= cut_off {
      warned + time == cut_off
    } else {
      time == 0
    }
  }

  time_to_leave = @cut_off_at.map(cut_off => max(cut_off - (@warned_at else cut_off), 0))
  NeighborhoodStatus { warned_at: @warned_at, cut_off_at: @cut_off_at, time_to_leave }
}

// A neighborhood is `warned` once, by an order or the first of its triggers to be crossed. One that
// has vehicles is `all_safe` when the last of them is safe. Only `road_blocked` and `road_cleared`
// can happen to the same subject again.
pub type EventKind =
  | trigger_crossed
  | warned
  | road_closed
  | cut_off
  | all_safe
  | road_blocked
  | road_cleared

pub data Event {
  at: Millis,
  kind: EventKind,
  // The position in the town's plan of the trigger, the road or the neighborhood.
  subject: Int,
  // The cell whose catching fire caused it. There's none for an order, a block, a clearing or
  // `all_safe`, or if a neighborhood never had a way out.
  fire: Cell?,
}

pub type Evacuation {
  pub readonly network: Network,
  pub readonly neighborhoods: List<Neighborhood>,
  pub readonly milestones: List<Milestones>,
  pub readonly events: List<Event>,
}
  claim @milestones.size == @neighborhoods.size
  // **Cut off means cut off.** A neighborhood is called so exactly when it has no way out.
  claim every number, reached in @milestones {
    (reached.cut_off_at is none) == can_leave(@network, @neighborhoods[number])
  }
  // **Each closure, warning and cut-off is announced,** and only blocks and clearings are repeated.
  claim is_told_once(@events)
  claim every road, is_open in @network.is_open {
    is_open == (told(@events, :road_closed, road) is none)
  }
  // **No false alarm.** A warning or a cut-off is announced just when the neighborhood's own record
  // has it, and with that time.
  claim every number, reached in @milestones {
    told(@events, :warned, number)?.at == reached.warned_at
      and told(@events, :cut_off, number)?.at == reached.cut_off_at
  }
  // That's only about real neighborhoods, so this rules out a cut-off of one that isn't there.
  claim every event in @events {
    if event.kind == :cut_off { 0 <= event.subject < @neighborhoods.size }
  }
  claim every method { continues(old self, self) }

// The event that says that something has happened to a road, a trigger or a neighborhood.
pub spec fn told(events: [Event], kind: EventKind, subject: Int) -> Event? {
  events.first_where(event => event.kind == kind and event.subject == subject)
}

spec fn is_told_once(events: [Event]) -> Bool {
  every later, event in events {
    event.kind is :road_blocked | :road_cleared or every earlier in 0..later {
      events[earlier].kind != event.kind or events[earlier].subject != event.subject
    }
  }
}

// Whether an event is dated by a cause and names its cell, or else there's neither.
pub spec fn reports(event: Event?, cause: Ignition?) -> Bool {
  event?.at == cause?.at and event?.fire == cause?.cell
}

// Whether events have only been added, and each new one reports this cause.
pub spec fn adds_reports(before: [Event], after: [Event], cause: Ignition) -> Bool {
  before.is_prefix_of(after)
    and every index in before.size..after.size { reports(after[index], cause) }
}

pub spec fn is_told(events: [Event], kind: EventKind, subject: Int) -> Bool {
  told(events, kind, subject) is not none
}

// Whether each new warning names a fire, and so none is an order.
pub spec fn adds_no_order(before: [Event], after: [Event]) -> Bool {
  every index in before.size..after.size {
    after[index].kind != :warned or after[index].fire is not none
  }
}

// Whether the same roads are blocked, and no new event says otherwise.
pub spec fn keeps_its_blocks(before: Evacuation, after: Evacuation) -> Bool {
  after.network.is_blocked == before.network.is_blocked
    and every index in before.events.size..after.events.size {
      after.events[index].kind is not :road_blocked | :road_cleared
    }
}

pub spec fn only_adds_all_safe(before: [Event], after: [Event]) -> Bool {
  before.is_prefix_of(after)
    and every index in before.size..after.size { after[index].kind == :all_safe }
}

pub spec fn can_leave(network: Network, neighborhood: Neighborhood) -> Bool {
  any exit in neighborhood.exits { has_way_out(network, exit) }
}

// The town's layout is the same, no road has reopened, and no event or time has been changed.
pub spec fn continues(before: Evacuation, after: Evacuation) -> Bool {
  has_fewer_roads(before.network, after.network)
    and after.neighborhoods == before.neighborhoods
    and before.events.is_prefix_of(after.events)
    and every number, was in before.milestones {
      (was.warned_at is none or after.milestones[number].warned_at == was.warned_at)
        and (was.cut_off_at is none or after.milestones[number].cut_off_at == was.cut_off_at)
    }
}

pub spec fn differs_only_in_events(before: Evacuation, after: Evacuation) -> Bool {
  identical(after.network, before.network)
    and identical(after.neighborhoods, before.neighborhoods)
    and identical(after.milestones, before.milestones)
}

pub fn Evacuation.new(take network: Network, take neighborhoods: List<Neighborhood>) -> Evacuation {
  proved require network.is_open.all(is_open => is_open)
  claim result.network == network and result.neighborhoods == neighborhoods
  claim every event in result.events { event.kind == :cut_off and event.at == 0 }

  var milestones = List.filled(neighborhoods.size, Milestones {}), events = List<Event>()
  mark_cut_off(network, neighborhoods, edit milestones, edit events, 0, none)
  Evacuation { network, neighborhoods, milestones, events }
}

// Closes a road that's open, for good, because of a fire beside it.
pub fn Evacuation.close_road(edit self, road: Int, cause: Ignition) {
  require @network.is_open[road]

  claim adds_reports(old @events, @events, cause) and keeps_its_blocks(old self, self)
  claim every kind: EventKind {
    every subject: Int {
      kind == :cut_off
        or is_told(@events, kind, subject)
          == (is_told(old @events, kind, subject) or (kind == :road_closed and subject == road))
    }
  }

  // A neighborhood's time is that of the closure that took its last way out.
  claim every number, was in old @milestones {
    @milestones[number].cut_off_at == was.cut_off_at
      or (was.cut_off_at is none and @milestones[number].cut_off_at == cause.at)
  }

  @network.close(road)
  @events.push(Event { at: cause.at, kind: :road_closed, subject: road, fire: cause.cell })
  mark_cut_off(@network, @neighborhoods, edit @milestones, edit @events, cause.at, cause.cell)
}

pub fn Evacuation.cross_trigger(edit self, trigger: Int, neighborhoods: [Int], cause: Ignition) {
  proved require not is_told(@events, :trigger_crossed, trigger)
  claim adds_reports(old @events, @events, cause) and identical(@network, old @network)
  claim keeps_its_blocks(old self, self)
  claim every kind: EventKind {
    every subject: Int {
      is_told(@events, kind, subject)
        == (is_told(old @events, kind, subject)
          or (kind == :trigger_crossed and subject == trigger)
          or (kind == :warned and neighborhoods.has(subject)))
    }
  }

  @events.push(Event { at: cause.at, kind: :trigger_crossed, subject: trigger, fire: cause.cell })
  for number in neighborhoods { @warn(number, cause.at, cause.cell) }
}

// Warns a neighborhood, unless it has been warned already. An order has no fire.
pub fn Evacuation.warn(edit self, number: Int, at: Millis, fire: Cell?) {
  claim identical(@network, old @network) and keeps_its_blocks(old self, self)
  claim if is_told(old @events, :warned, number) {
    identical(self, old self)
  } else {
    @events == old @events + [Event { at, kind: :warned, subject: number, fire }]
  }

  claim every kind: EventKind {
    every subject: Int {
      is_told(@events, kind, subject)
        == (is_told(old @events, kind, subject) or (kind == :warned and subject == number))
    }
  }

  if @milestones[number].warned_at is not none { return }
  @milestones[number].warned_at = at
  @events.push(Event { at, kind: :warned, subject: number, fire })
}

pub fn Evacuation.announce_all_safe(edit self, number: Int, at: Millis) {
  proved require not is_told(@events, :all_safe, number)
  claim differs_only_in_events(old self, self)
  claim @events == old @events + [Event { at, kind: :all_safe, subject: number, fire: none }]

  @events.push(Event { at, kind: :all_safe, subject: number, fire: none })
}

pub fn Evacuation.set_blocked(edit self, road: Int, is_blocked: Bool, at: Millis) {
  @network.set_blocked(road, is_blocked)
  kind = if is_blocked { EventKind.road_blocked } else { :road_cleared }
  @events.push(Event { at, kind, subject: road, fire: none })
}

fn mark_cut_off(
  network: Network,
  neighborhoods: [Neighborhood],
  edit milestones: List<Milestones>,
  edit events: List<Event>,
  at: Millis,
  fire: Cell?,
) {
  proved require milestones.size == neighborhoods.size
  proved require every number, reached in milestones {
    if reached.cut_off_at is none { not is_told(events, :cut_off, number) }
  }

  proved require is_told_once(events)
  claim milestones.size == old milestones.size
  claim is_told_once(events) and (old events).is_prefix_of(events)
  claim every index in old events.size..events.size {
    event = events[index]
    event == Event { ..event, kind: :cut_off, at, fire }
      and milestones.get(event.subject)?.cut_off_at == at
  }

  claim every number, was in old milestones {
    milestones[number] == was or is_told(events, :cut_off, number)
  }

  claim every number, was in old milestones {
    milestones[number] == marked(was, can_leave(network, neighborhoods[number]), at)
  }

  for number, neighborhood in neighborhoods {
    if milestones[number].cut_off_at is not none { continue }
    if neighborhood.exits.any(exit => network.is_connected(exit)) { continue }
    milestones[number].cut_off_at = at
    events.push(Event { at, kind: :cut_off, subject: number, fire })
  }
}

spec fn marked(was: Milestones, has_exit: Bool, at: Millis) -> Milestones {
  if has_exit or was.cut_off_at is not none { was } else { Milestones { ..was, cut_off_at: at } }
}
