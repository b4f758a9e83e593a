// Which roads can be entered, and which junctions can still reach safety. This knows how the roads
// join up, but not where they lie.

part proofs/network

// A two-way road between two junctions.
pub data Link { from: Int, to: Int }

pub fn Link.other_end(self, junction: Int) -> Int {
  if @from == junction { @to } else { @from }
}

pub type Network {
  pub readonly links: List<Link>,
  // For each junction, whether it's a safe point.
  pub readonly is_safe: List<Bool>,
  // For each road, whether the fire has left it open. Only this decides who has a way out.
  pub readonly is_open: List<Bool>,
  // For each road. A block can be cleared, so it leaves the road open and cuts nobody off.
  pub readonly is_blocked: List<Bool>,
  // For each junction, the roads that end there.
  pub readonly roads_at: List<List<Int>>,
  // For each junction, how many roads it takes to reach a safe point, or none if it's cut off.
  distances: List<Int?>,
}
  claim @is_open.size == @is_blocked.size == @links.size
  claim @roads_at.size == @distances.size == @is_safe.size
  claim is_index_of(@roads_at, @links)
  claim is_sealed(@distances, @links, @is_open, @is_safe)
  claim is_justified(@distances, @links, @is_open, @is_safe)

// Whether someone at this junction can get to a safe point by at most `moves` open roads.
pub spec fn can_reach_safety(network: Network, junction: Int, moves: Int) -> Bool {
  decreases moves

  if not 0 <= junction < network.is_safe.size { return false }
  if network.is_safe[junction] { return true }
  moves > 0 and any road, link in network.links {
    network.is_open.get(road) == true
      and ((link.from == junction and can_reach_safety(network, link.to, moves - 1))
        or (link.to == junction and can_reach_safety(network, link.from, moves - 1)))
  }
}

pub spec data Trip { moves: Int }

// Whether open roads connect this junction to a safe point, by a trip of any length.
pub spec fn has_way_out(network: Network, junction: Int) -> Bool {
  any trip: Trip { can_reach_safety(network, junction, trip.moves) }
}

// Whether two networks have the same layout, and no road has reopened. Their blocks may differ.
pub spec fn has_fewer_roads(before: Network, after: Network) -> Bool {
  after.links == before.links
    and after.is_safe == before.is_safe
    and every road in 0..after.links.size {
      if after.is_open[road] { before.is_open[road] }
    }
}

pub spec fn differs_only_in_blocks(before: Network, after: Network) -> Bool {
  after.links == before.links
    and after.is_safe == before.is_safe
    and after.is_open == before.is_open
}

pub fn Network.new(take links: List<Link>, take is_safe: List<Bool>) -> Network {
  require links.all(link => 0 <= link.from < is_safe.size and 0 <= link.to < is_safe.size)
  claim result.links == links
    and result.is_safe == is_safe
    and result.is_open.all(is_open => is_open)
  claim not result.is_blocked.has(true)

  is_open = List.filled(links.size, true)
  is_blocked = List.filled(links.size, false)
  roads_at = index_roads(links, is_safe.size)
  distances = search(links, roads_at, is_open, is_safe)
  Network { links, is_safe, is_open, is_blocked, roads_at, distances }
}

pub fn Network.is_connected(self, junction: Int) -> Bool {
  require 0 <= junction < @is_safe.size
  claim result == has_way_out(self, junction)

  proof no_way_is_missed(self, junction)
  proof no_way_is_invented(self, junction)
  @distances[junction] is not none
}

pub fn Network.can_enter(self, road: Int) -> Bool { @is_open[road] and not @is_blocked[road] }

pub fn Network.set_blocked(edit self, road: Int, is_blocked: Bool) {
  claim identical(self, Network { ..old self, is_blocked: @is_blocked })
  claim @is_blocked == (old @is_blocked).with_item_at(road, is_blocked)
  claim every junction: Int {
    has_way_out(self, junction) == has_way_out(old self, junction)
  }

  @is_blocked[road] = is_blocked
}

pub fn Network.close(edit self, road: Int) {
  require 0 <= road < @links.size
  claim @links == old @links and @is_safe == old @is_safe and @is_blocked == old @is_blocked
  claim @is_open == (old @is_open).with_item_at(road, false)
  claim every junction: Int {
    if has_way_out(self, junction) { has_way_out(old self, junction) }
  } by {
    closing_opens_nothing(old self, self)
  }

  @is_open[road] = false
  @distances = search(@links, @roads_at, @is_open, @is_safe)
}

fn index_roads(links: [Link], junctions: Size) -> List<List<Int>> {
  proved require every link in links { 0 <= link.from < junctions and 0 <= link.to < junctions }
  claim result.size == junctions and is_index_of(result, links)

  var roads_at = List.filled(junctions, List<Int>())
  for road, link in links {
    roads_at[link.from].push(road)
    roads_at[link.to].push(road)
  }

  roads_at
}

// Searches outward from the safe points, breadth first.
fn search(links: [Link], roads_at: [List<Int>], is_open: [Bool], is_safe: [Bool]) -> List<Int?> {
  proved require is_open.size == links.size and roads_at.size == is_safe.size
  proved require is_index_of(roads_at, links)
  claim result.size == is_safe.size
  claim is_sealed(result, links, is_open, is_safe)
  claim is_justified(result, links, is_open, is_safe)

  var distances = List<Int?>(), queue = List<Int>()
  for junction in 0..is_safe.size {
    distances.push(if is_safe[junction] { 0 } else { none })
    if is_safe[junction] { queue.push(junction) }
  }

  var done = 0
  while done < queue.size {
    junction = queue[done]
    distance = distances[junction] else panic("a junction is reached before it's queued")
    for at, road in roads_at[junction] {
      invariant distances[junction] == distance
      invariant every j in 0..is_safe.size {
        if is_safe[j] { is_reached(distances, j) }
      }

      invariant is_explored(distances, links, is_open, roads_at[junction][..at])

      // A junction that's reached is still queued, or has had all of its roads followed. So once
      // the queue is done, no open road leads anywhere new.
      invariant every j in 0..distances.size {
        if is_reached(distances, j) {
          queue[done..].has(j) or is_explored(distances, links, is_open, roads_at[j])
        }
      }

      other = links[road].other_end(junction)
      if is_open[road] and distances[other] is none {
        distances[other] = distance + 1
        queue.push(other)
      }
    }

    done += 1
  }

  distances
}
