// The quickest route from each junction to a safe point, by driving time alone, along roads that
// are open and not blocked.

import ./network { Network }
import ./timing { Millis }

// How long a route takes, and its first road. A safe point needs none.
data Route { time: Millis, road: Int? }

pub type Routes {
  // For each road. None is 0, so a route never goes round in a circle.
  pub readonly driving_times: List<Millis>,
  // For each junction, or none if it's cut off or blocked in.
  best: List<Route?>,
}
  claim every time in @driving_times { time > 0 }

pub fn Routes.new(network: Network, take driving_times: List<Millis>) -> Routes {
  proved require every time in driving_times { time > 0 }

  best: List<Route?> =
    network.is_safe.map(is_safe => if is_safe { Route { time: 0, road: none } } else { none })
  var routes = Routes { driving_times, best }
  routes.search(network, List.filled_by(network.is_safe.size, junction => junction))
  routes
}

// Returns the road to take from a junction, or none if it's safe or has no route.
pub fn Routes.road_from(self, junction: Int) -> Int? { @best[junction]?.road }

// Returns the exit with the quickest route, and the first of them if there's a tie.
pub fn Routes.best_exit(self, exits: [Int]) -> Int? {
  var soonest: (Millis, Int)? = none
  for exit in exits {
    route = @best[exit] else continue
    if soonest is not some((time, _)) or route.time < time { soonest = (route.time, exit) }
  }

  soonest?.1
}

// Call this with the roads that have just been closed or blocked. It returns the junctions whose
// routes used them. No other route can have changed, and in a large town that saves most of the
// search.
pub fn Routes.avoid(edit self, network: Network, roads: [Int]) -> List<Int> {
  var lost = List<Int>()
  for road in roads {
    link = network.links[road]
    for end in [link.from, link.to] { @forget_if_by(road, end, edit lost) }
  }

  var done = 0
  while done < lost.size {
    junction = lost[done]
    for road in network.roads_at[junction] {
      @forget_if_by(road, network.links[road].other_end(junction), edit lost)
    }

    done += 1
  }

  @search(network, lost)
  lost
}

fn Routes.forget_if_by(edit self, road: Int, junction: Int, edit lost: List<Int>) {
  if @road_from(junction) != road { return }
  @best[junction] = none
  lost.push(junction)
}

// A route that a junction could take.
data Offer { time: Millis, road: Int, junction: Int }

fn is_better(a: Offer, b: Offer) -> Bool { (a.time, a.road) < (b.time, b.road) }

// Finds routes for those of these junctions that have none, by Dijkstra's algorithm.
fn Routes.search(edit self, network: Network, junctions: [Int]) {
  var offers = Heap<Offer>()
  for junction in junctions {
    for road in network.roads_at[junction] { @offer(network, road, junction, edit offers) }
  }

  while offers.pop(is_better) is some(Offer { time, road, junction }) {
    if @best[junction] is not none { continue }
    @best[junction] = Route { time, road }
    for next in network.roads_at[junction] {
      @offer(network, next, network.links[next].other_end(junction), edit offers)
    }
  }
}

// Offers a road to a junction that has no route, if it can be entered and leads to one that has.
fn Routes.offer(self, network: Network, road: Int, junction: Int, edit offers: Heap<Offer>) {
  if @best[junction] is not none or not network.can_enter(road) { return }
  onward = @best[network.links[road].other_end(junction)] else return
  offers.push(Offer { time: @driving_times[road] + onward.time, road, junction }, is_better)
}
