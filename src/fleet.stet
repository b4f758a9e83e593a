// The record of where each vehicle is. One that's caught or trapped just stays where it was, and
// its fate is read from the roads, so a closure can't miss anyone.

part proofs/fleet

import ./evacuation { Evacuation, can_leave, continues, is_told }
import ./network { Network, closing_opens_nothing, has_way_out }
import ./town_plan { Neighborhood }

// Each neighborhood numbers its own vehicles from 0.
pub data Vehicle { neighborhood: Int, number: Int }

pub type Place = home | junction(Int) | road(Int) | safe_point

pub type Fate = at_home | on_the_way | safe | caught | trapped

// A neighborhood's vehicles, each of which is in just one of these counts.
pub data NeighborhoodTraffic {
  // They haven't entered a road yet, and still have a way out.
  at_home: Int = 0,
  // They're driving, or waiting at a junction.
  on_the_way: Int = 0,
  safe: Int = 0,
  // They were on a road when it closed.
  caught: Int = 0,
  // They're at home or at a junction, with no way out.
  trapped: Int = 0,
}

pub type Fleet {
  // For each vehicle of each neighborhood.
  pub readonly places: List<List<Place>>,
  // For each neighborhood, how many have reached a safe point.
  arrivals: List<Int>,
}
  claim @arrivals.size == @places.size
  claim every number, own in @places {
    @arrivals[number] == own.count(place => place == :safe_point)
  }

// How a vehicle of this neighborhood stands, if it's in this place.
pub spec fn fate_at(evacuation: Evacuation, neighborhood: Int, place: Place) -> Fate {
  network = evacuation.network
  match place {
    :home if evacuation.neighborhoods.get(neighborhood) is some(own) and can_leave(network, own) =>
      :at_home
    :junction(junction) if has_way_out(network, junction) => :on_the_way
    :home | :junction(_) => :trapped
    :road(road) => if network.is_open.get(road) == true { :on_the_way } else { :caught }
    :safe_point => :safe
  }
}

fn fate(evacuation: Evacuation, neighborhood: Int, place: Place) -> Fate {
  claim result == fate_at(evacuation, neighborhood, place)

  network = evacuation.network
  match place {
    :home => if evacuation.milestones[neighborhood].cut_off_at is none {
      :at_home
    } else {
      :trapped
    }
    :junction(junction) => if network.is_connected(junction) { :on_the_way } else { :trapped }
    :road(road) => if network.is_open[road] { :on_the_way } else { :caught }
    :safe_point => :safe
  }
}

// Whether there's a place for each of the plan's vehicles, and no more.
pub spec fn is_complete(fleet: Fleet, neighborhoods: [Neighborhood]) -> Bool {
  fleet.places.size == neighborhoods.size
    and every number, places in fleet.places { places.size == neighborhoods[number].vehicles }
}

pub spec fn is_final(fate: Fate) -> Bool { fate is :safe | :caught | :trapped }

// Whether the vehicles are the same ones, and any that has moved was at home or on the way, and
// isn't on a road that's closed or blocked.
pub spec fn moves_lawfully(before: Fleet, after: Fleet, evacuation: Evacuation) -> Bool {
  after.places.size == before.places.size and every neighborhood, own in before.places {
    after.places[neighborhood].size == own.size and every number, was in own {
      place = after.places[neighborhood][number]
      place == was
        or (not is_final(fate_at(evacuation, neighborhood, was))
          and may_enter(evacuation.network, place))
    }
  }
}

spec fn may_enter(network: Network, place: Place) -> Bool {
  place is not :road(road)
    or (network.is_open.get(road) == true and network.is_blocked.get(road) == false)
}

// Whether just those neighborhoods that have vehicles, all of them safe, have been announced so.
pub spec fn is_announced(fleet: Fleet, evacuation: Evacuation) -> Bool {
  every neighborhood: Int {
    is_told(evacuation.events, :all_safe, neighborhood) == has_got_out(fleet, neighborhood)
  }
}

pub spec fn has_got_out(fleet: Fleet, neighborhood: Int) -> Bool {
  fleet.places.get(neighborhood) is some(own)
    and own.size > 0
    and every place in own { place == :safe_point }
}

// Whether each count is that of the vehicles with that fate.
pub spec fn is_count_of(
  counts: NeighborhoodTraffic,
  evacuation: Evacuation,
  neighborhood: Int,
  places: [Place],
) -> Bool {
  counts.at_home == places.count(place => fate_at(evacuation, neighborhood, place) == :at_home)
    and counts.on_the_way
      == places.count(place => fate_at(evacuation, neighborhood, place) == :on_the_way)
    and counts.safe == places.count(place => fate_at(evacuation, neighborhood, place) == :safe)
    and counts.caught == places.count(place => fate_at(evacuation, neighborhood, place) == :caught)
    and counts.trapped
      == places.count(place => fate_at(evacuation, neighborhood, place) == :trapped)
}

pub spec fn total(counts: NeighborhoodTraffic) -> Int {
  counts.at_home + counts.on_the_way + counts.safe + counts.caught + counts.trapped
}

pub fn Fleet.new(neighborhoods: [Neighborhood]) -> Fleet {
  claim is_complete(result, neighborhoods)
  claim every places in result.places {
    every place in places { place == :home }
  }

  places = neighborhoods.map(each => List.filled(each.vehicles, Place.home))
  Fleet { places, arrivals: List.filled(neighborhoods.size, 0) }
}

// Moves a vehicle that's at home or on the way, and never onto a closed or blocked road.
pub fn Fleet.move(edit self, evacuation: Evacuation, vehicle: Vehicle, to: Place) {
  claim moves_lawfully(old self, self, evacuation)
  claim not has_got_out(old self, vehicle.neighborhood)
  claim to == :safe_point or not has_got_out(self, vehicle.neighborhood)
  claim every other: Int {
    other == vehicle.neighborhood or has_got_out(self, other) == has_got_out(old self, other)
  }

  edit place = @places[vehicle.neighborhood][vehicle.number]
  if fate(evacuation, vehicle.neighborhood, place) is :safe | :caught | :trapped {
    panic("a vehicle that's safe, caught or trapped stays so")
  }

  if to is :road(road) and not evacuation.network.can_enter(road) {
    panic("nobody enters a closed or blocked road")
  }

  place = to
  if to == :safe_point { @arrivals[vehicle.neighborhood] += 1 }
}

// Returns whether a neighborhood has vehicles, and all of them are safe.
pub fn Fleet.is_all_safe(self, neighborhood: Int) -> Bool {
  claim result == has_got_out(self, neighborhood)

  @arrivals[neighborhood] > 0 and @arrivals[neighborhood] == @places[neighborhood].size
}

pub fn Fleet.count(self, evacuation: Evacuation, neighborhood: Int) -> NeighborhoodTraffic {
  require 0 <= neighborhood < @places.size
  claim is_count_of(result, evacuation, neighborhood, @places[neighborhood])
  claim total(result) == @places[neighborhood].size

  var counts = NeighborhoodTraffic {}
  for place in @places[neighborhood] {
    match fate(evacuation, neighborhood, place) {
      :at_home => counts.at_home += 1
      :on_the_way => counts.on_the_way += 1
      :safe => counts.safe += 1
      :caught => counts.caught += 1
      :trapped => counts.trapped += 1
    }
  }

  counts
}

pub fn Fleet.count_trapped_at_junctions(self, evacuation: Evacuation) -> List<Int> {
  var counts = List.filled(evacuation.network.is_safe.size, 0)
  for neighborhood, places in @places {
    for place in places {
      if place is :junction(junction) and fate(evacuation, neighborhood, place) == :trapped {
        counts[junction] += 1
      }
    }
  }

  counts
}
