// Why the search's distances say exactly which junctions have a way out.

part of network

// Every road joins real junctions and is listed at both, and nothing else is listed.
spec fn is_index_of(roads_at: [List<Int>], links: [Link]) -> Bool {
  (every road, link in links {
    0 <= link.from < roads_at.size
      and 0 <= link.to < roads_at.size
      and roads_at[link.from].has(road)
      and roads_at[link.to].has(road)
  })
    and every junction, roads in roads_at {
      every road in roads {
        0 <= road < links.size and (links[road].from == junction or links[road].to == junction)
      }
    }
}

spec fn is_reached(distances: [Int?], junction: Int) -> Bool {
  0 <= junction < distances.size and distances[junction] is not none
}

// Every safe point is reached, and no open road leads from a junction that is to one that isn't.
spec fn is_sealed(distances: [Int?], links: [Link], is_open: [Bool], is_safe: [Bool]) -> Bool {
  (every junction in 0..is_safe.size {
    if is_safe[junction] { is_reached(distances, junction) }
  })
    and every road, link in links {
      if is_open.get(road) == true {
        is_reached(distances, link.from) == is_reached(distances, link.to)
      }
    }
}

spec fn leads_nearer(distances: [Int?], from: Int, to: Int) -> Bool {
  0 <= from < distances.size
    and 0 <= to < distances.size
    and distances[from] is some(far)
    and distances[to] is some(near)
    and 0 <= near < far
}

// Every junction that's reached is safe, or has an open road to a nearer one.
spec fn is_justified(distances: [Int?], links: [Link], is_open: [Bool], is_safe: [Bool]) -> Bool {
  every junction, distance in distances {
    if distance is some(moves) {
      moves >= 0
        and (is_safe.get(junction) == true or any road, link in links {
          is_open.get(road) == true
            and ((link.from == junction and leads_nearer(distances, junction, link.to))
              or (link.to == junction and leads_nearer(distances, junction, link.from)))
        })
    }
  }
}

// Both ends of each of these roads are reached, if it's open.
spec fn is_explored(distances: [Int?], links: [Link], is_open: [Bool], roads: [Int]) -> Bool {
  every road in roads {
    if 0 <= road < links.size and is_open.get(road) == true {
      is_reached(distances, links[road].from) and is_reached(distances, links[road].to)
    }
  }
}

proof fn no_way_is_missed(network: Network, junction: Int) {
  claim if has_way_out(network, junction) { is_reached(network.distances, junction) }

  prove every trip: Trip {
    if can_reach_safety(network, junction, trip.moves) { is_reached(network.distances, junction) }
  } by {
    is_reached_within(network, junction, trip.moves)
  }
}

proof fn is_reached_within(network: Network, junction: Int, moves: Int) {
  claim if can_reach_safety(network, junction, moves) { is_reached(network.distances, junction) }
  decreases moves

  if moves > 0 {
    prove every link in network.links {
      (if can_reach_safety(network, link.to, moves - 1) { is_reached(network.distances, link.to) })
        and (if can_reach_safety(network, link.from, moves - 1) {
          is_reached(network.distances, link.from)
        })
    } by {
      is_reached_within(network, link.to, moves - 1)
      is_reached_within(network, link.from, moves - 1)
    }
  }
}

proof fn no_way_is_invented(network: Network, junction: Int) {
  require 0 <= junction < network.distances.size
  claim if is_reached(network.distances, junction) { has_way_out(network, junction) }

  if network.distances[junction] is some(moves) { can_follow_distances(network, junction, moves) }
}

proof fn can_follow_distances(network: Network, junction: Int, moves: Int) {
  require 0 <= junction < network.distances.size
  claim if network.distances[junction] is some(distance) and distance <= moves {
    can_reach_safety(network, junction, moves)
  }

  decreases moves

  if moves > 0 {
    prove every next in 0..network.distances.size {
      if network.distances[next] is some(distance) and distance <= moves - 1 {
        can_reach_safety(network, next, moves - 1)
      }
    } by {
      can_follow_distances(network, next, moves - 1)
    }
  }
}

pub proof fn closing_opens_nothing(before: Network, after: Network) {
  require has_fewer_roads(before, after)
  claim every junction: Int {
    if has_way_out(after, junction) { has_way_out(before, junction) }
  }

  prove every trip: Trip {
    every junction: Int {
      if can_reach_safety(after, junction, trip.moves) {
        can_reach_safety(before, junction, trip.moves)
      }
    }
  } by {
    was_open_before(before, after, trip.moves)
  }
}

pub proof fn blocks_cut_nobody_off(before: Network, after: Network) {
  require differs_only_in_blocks(before, after)
  claim every junction: Int {
    has_way_out(after, junction) == has_way_out(before, junction)
  }

  // Neither has an open road that the other lacks.
  closing_opens_nothing(before, after)
  closing_opens_nothing(after, before)
}

proof fn was_open_before(before: Network, after: Network, moves: Int) {
  require has_fewer_roads(before, after)
  claim every junction: Int {
    if can_reach_safety(after, junction, moves) { can_reach_safety(before, junction, moves) }
  }

  decreases moves

  if moves > 0 { was_open_before(before, after, moves - 1) }
}
