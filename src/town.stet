// The town's watch on the fire. It's shown each cell that catches, and finds the triggers that this
// crosses and the roads that it closes.

part proofs/town

import ./evacuation {
  Evacuation, Event, EventKind, adds_no_order, adds_reports, can_leave, continues,
  differs_only_in_events, is_told, keeps_its_blocks, reports, told,
}
import ./grid { Cell, Grid }
import ./ground { Ignition }
import ./network { Link, Network, blocks_cut_nobody_off, differs_only_in_blocks, has_fewer_roads }
import ./problem { Problem }
import ./timing { Millis }
import ./town_plan { TownPlan, Trigger, check_plan, is_real_plan }
import ./zones { Zone, ZoneIndex, filed_at, is_in_zone }

pub type Town {
  pub readonly evacuation: Evacuation,
  roadsides: ZoneIndex,
  triggers: List<Trigger>,
  trigger_zones: ZoneIndex,
  is_crossed: List<Bool>,
  // The time of the latest thing that it was told.
  pub readonly now: Millis = 0,
  // Each ignition that it has noticed.
  pub readonly seen: ProofOnly<List<Ignition>> = proof_only([]),
  // The roads as they were at first, and after each of those.
  networks: ProofOnly<List<Network>>,
}
  claim is_tally_of(@is_crossed, @triggers, @evacuation.events)
  claim every neighborhood in @evacuation.neighborhoods { neighborhood.time_to_get_ready >= 0 }
  // **No closure, crossing or warning is missed, late or made up.** Each is announced just when a
  // cell has caught fire there, or from an ember that flew over the trigger. It has the time and
  // the place of the first, unless an order gave the warning before that.
  claim every kind: EventKind {
    every subject: Int {
      event = told(@evacuation.events, kind, subject)
      cause = @seen.first_where(
        lit => sets_off(@roadsides, @trigger_zones, @triggers, kind, subject, lit)
      )
      kind is :cut_off | :all_safe | :road_blocked | :road_cleared
        or reports(event, cause)
        or is_earlier_order(event, cause)
    }
  }
  claim @networks.size == @seen.size + 1
    and differs_only_in_blocks(@networks[@seen.size], @evacuation.network)
  claim every count, network in @networks {
    has_fewer_roads(network, @evacuation.network) and every road, is_open in network.is_open {
      is_open == not any entry in 0..count { is_in_zone(@roadsides, road, @seen[entry].cell) }
    }
  }
  // **A cut-off is dated by the cell that closed the last way out,** or 0 if there never was one.
  claim every number, neighborhood in @evacuation.neighborhoods {
    event = told(@evacuation.events, :cut_off, number)
    (can_leave(@networks[0], neighborhood) or event?.at == 0) and every entry, lit in @seen {
      if can_leave(@networks[entry], neighborhood)
          and not can_leave(@networks[entry + 1], neighborhood) {
        reports(event, lit)
      }
    }
  }
  // **The events are in order of time.**
  claim every later, event in @evacuation.events {
    event.at <= @now and every earlier in 0..later { @evacuation.events[earlier].at <= event.at }
  }

spec fn is_earlier_order(event: Event?, cause: Ignition?) -> Bool {
  event is some(Event { at, kind: :warned, fire: none, .. }) and at <= (cause?.at else at)
}

// Whether a fire in a cell closes a road, crosses a trigger or warns a neighborhood.
spec fn sets_off(
  roadsides: ZoneIndex,
  trigger_zones: ZoneIndex,
  triggers: [Trigger],
  kind: EventKind,
  subject: Int,
  lit: Ignition,
) -> Bool {
  match kind {
    :road_closed => is_in_zone(roadsides, subject, lit.cell)
    :trigger_crossed => crosses(trigger_zones, subject, lit)
    :warned => any number, trigger in triggers {
      trigger.neighborhoods.has(subject) and crosses(trigger_zones, number, lit)
    }
    :cut_off | :all_safe | :road_blocked | :road_cleared => false
  }
}

// Whether a cell is on or inside a trigger, or was lit by an ember that flew over it. That the
// index finds each such trigger, and that the geometry is right, are only tested.
spec fn crosses(zones: ZoneIndex, trigger: Int, lit: Ignition) -> Bool {
  triggers_near(zones, lit).has(trigger)
    and zones.zones.get(trigger) is some(zone)
    and (zone.contains(lit.cell) or (lit.cause is :ember(source) and zone.is_met(source, lit.cell)))
}

// Whether a town watches the same places as before.
pub spec fn keeps_its_zones(before: Town, after: Town) -> Bool {
  identical(after.roadsides, before.roadsides)
    and identical(after.trigger_zones, before.trigger_zones)
    and after.triggers == before.triggers
}

// Whether a town watches along each of the plan's roads, and inside each of its triggers.
pub spec fn watches_as_planned(town: Town, plan: TownPlan, cell_size: F64) -> Bool {
  town.triggers == plan.triggers
    and (every number, road in plan.roads {
      town.roadsides.zones.get(number) is some(zone)
        and plan.junctions.get(road.from) is some(from)
        and plan.junctions.get(road.to) is some(to)
        and zone.line == [from.cell] + road.bends + [to.cell]
        and identical(zone.reach, max(plan.road_clearance / cell_size, 1.5))
        and not zone.is_filled
    })
    and every number, trigger in plan.triggers {
      town.trigger_zones.zones.get(number) is some(zone)
        and trigger.outline.first() is some(first)
        and zone.line == trigger.outline + [first]
        and zone.is_filled
    }
}

// Whether a town has just the plan's roads, safe points and neighborhoods.
pub spec fn is_as_planned(town: Town, plan: TownPlan) -> Bool {
  network = town.evacuation.network
  town.evacuation.neighborhoods == plan.neighborhoods
    and network.is_safe == plan.junctions.map(junction => junction.is_safe)
    and network.links.size == plan.roads.size
    and every number, road in plan.roads {
      network.links[number].from == road.from and network.links[number].to == road.to
    }
}

// In cells. A paved road never burns itself, so this has to take in the cells on either side.
const min_road_reach = 1.5

pub fn Town.new(plan: TownPlan, grid: Grid, cell_size: F64) -> Town fails Problem {
  claim succeeds == is_real_plan(plan, grid.columns, grid.rows)
  claim if succeeds {
    is_as_planned(result, plan) and result.seen.is_empty() and result.now == 0
  }

  claim if succeeds { watches_as_planned(result, plan, cell_size) }
  claim if succeeds { not result.evacuation.network.is_blocked.has(true) }
  claim if succeeds {
    every event in result.evacuation.events { event.kind == :cut_off }
  }

  check_plan(plan, grid)
  links = plan.roads.map(road => Link { from: road.from, to: road.to })
  network = Network(links, plan.junctions.map(junction => junction.is_safe))
  reach = max(plan.road_clearance / cell_size, min_road_reach)
  roadsides = plan.roads.map(road => Zone.along(road.course(plan.junctions), reach))
  evacuation = Evacuation(network, plan.neighborhoods)
  Town {
    networks: proof_only([evacuation.network]),
    evacuation,
    roadsides: ZoneIndex(grid, roadsides),
    triggers: plan.triggers,
    trigger_zones: ZoneIndex(grid, plan.triggers.map(trigger => Zone.inside(trigger.outline))),
    is_crossed: List.filled(plan.triggers.size, false),
  }
}

// Call this with each ignition, in order.
pub fn Town.notice(edit self, ignition: Ignition) {
  proved require ignition.at >= @now
  claim continues(old @evacuation, @evacuation) and keeps_its_zones(old self, self)
  claim @seen == old @seen + [ignition] and @now == ignition.at
  claim adds_no_order(old @evacuation.events, @evacuation.events)
  claim keeps_its_blocks(old @evacuation, @evacuation)
  claim every subject: Int {
    is_told(@evacuation.events, :all_safe, subject)
      == is_told(old @evacuation.events, :all_safe, subject)
  }

  // A road may have been blocked or cleared since the last ignition.
  proof blocks_cut_nobody_off(@networks[@seen.size], @evacuation.network)
  cross_triggers(edit @evacuation, edit @is_crossed, @triggers, @trigger_zones, ignition)
  close_roads(edit @evacuation, @roadsides, ignition)
  @now = ignition.at
  @seen = proof_only(@seen + [ignition])
  @networks = proof_only(@networks + [@evacuation.network])
}

// Warns a neighborhood that hasn't been warned yet.
pub fn Town.order_evacuation(edit self, neighborhood: Int, at: Millis) {
  proved require at >= @now and not is_told(@evacuation.events, :warned, neighborhood)
  claim continues(old @evacuation, @evacuation) and keeps_its_zones(old self, self)
  claim @seen == old @seen and @now == at and keeps_its_blocks(old @evacuation, @evacuation)
  claim @evacuation.events
    == old @evacuation.events + [Event { at, kind: :warned, subject: neighborhood, fire: none }]

  @evacuation.warn(neighborhood, at, none)
  @now = at
}

// Blocks a road that's clear, or clears one that's blocked.
pub fn Town.set_blocked(edit self, road: Int, is_blocked: Bool, at: Millis) {
  proved require at >= @now

  @evacuation.set_blocked(road, is_blocked, at)
  @now = at
}

pub fn Town.announce_all_safe(edit self, neighborhood: Int, at: Millis) {
  proved require at >= @now and not is_told(@evacuation.events, :all_safe, neighborhood)
  claim identical(self, Town { ..old self, evacuation: @evacuation, now: at })
  claim differs_only_in_events(old @evacuation, @evacuation)
  claim @evacuation.events
    == old @evacuation.events + [Event { at, kind: :all_safe, subject: neighborhood, fire: none }]

  @evacuation.announce_all_safe(neighborhood, at)
  @now = at
}

fn cross_triggers(
  edit evacuation: Evacuation,
  edit is_crossed: List<Bool>,
  triggers: [Trigger],
  zones: ZoneIndex,
  ignition: Ignition,
) {
  proved require is_tally_of(is_crossed, triggers, evacuation.events)
  claim is_tally_of(is_crossed, triggers, evacuation.events)
  claim keeps_its_blocks(old evacuation, evacuation)
  claim continues(old evacuation, evacuation)
    and identical(evacuation.network, old evacuation.network)
  claim adds_reports(old evacuation.events, evacuation.events, ignition)
  claim has_crossed(
    old evacuation.events,
    evacuation.events,
    triggers,
    zones,
    triggers_near(zones, ignition),
    ignition,
  )

  for trigger in triggers_near(zones, ignition) {
    if is_crossed[trigger] { continue }
    zone = zones.zones[trigger]
    if zone.contains(ignition.cell)
        or (ignition.cause is :ember(source) and zone.is_met(source, ignition.cell)) {
      is_crossed[trigger] = true
      evacuation.cross_trigger(trigger, triggers[trigger].neighborhoods, ignition)
    }
  }
}

// Returns, in order, the triggers that an ignition may have crossed. It has crossed no other.
fn triggers_near(zones: ZoneIndex, ignition: Ignition) -> List<Int> {
  match ignition.cause {
    :ember(source) => zones.candidates_between(source, ignition.cell)
    else => zones.candidates(ignition.cell)
  }
}

fn close_roads(edit evacuation: Evacuation, roadsides: ZoneIndex, ignition: Ignition) {
  claim continues(old evacuation, evacuation) and keeps_its_blocks(old evacuation, evacuation)
  claim adds_reports(old evacuation.events, evacuation.events, ignition)
  claim has_closed(
    old evacuation.events,
    evacuation.events,
    roadsides,
    filed_at(roadsides, ignition.cell),
    ignition.cell,
  )

  nearby = roadsides.candidates(ignition.cell)
  for done, road in nearby {
    invariant has_closed(
      old evacuation.events,
      evacuation.events,
      roadsides,
      nearby[..done],
      ignition.cell,
    )

    if evacuation.network.is_open[road] and roadsides.zones[road].contains(ignition.cell) {
      evacuation.close_road(road, ignition)
    }
  }
}
