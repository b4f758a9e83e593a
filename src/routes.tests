import random
import ./network { Link }

fn joined(ends: [(Int, Int)], take is_safe: List<Bool>) -> Network {
  Network(ends.map(((from, to)) => Link { from, to }), is_safe)
}

test "the quickest route wins, though it has more roads, until one of them closes" {
  var network = joined([(0, 2), (0, 1), (2, 1)], [false, false, true])
  var routes = Routes(network, [9, 4, 4])
  expect [0, 1, 2].map(junction => routes.road_from(junction)) == [1, 2, none]

  network.close(2)
  expect routes.avoid(network, [2]) == [1, 0]
  expect [0, 1, 2].map(junction => routes.road_from(junction)) == [0, 1, none]
}

test "a tie goes to the exit listed first, and then the lowest-numbered road" {
  network = joined([(0, 1), (0, 3), (1, 3), (2, 3)], [false, false, false, true, false])
  routes = Routes(network, [1, 2, 1, 2])
  expect routes.road_from(0) == 0
  expect routes.best_exit([4, 2, 0]) == 2 and routes.best_exit([0, 2]) == 0
  expect routes.best_exit([0, 1]) == 1 and routes.best_exit([4]) is none
}

test "mended routes are the same as fresh ones, and are there just where there's a way out" (
  seed: u64,
) {
  var rng = random.new(seed)
  ends = List.filled_by(30, _ => (rng.below(12), rng.below(12)))
  times = List.filled_by(30, _ => rng.between(1, 3))
  var network = joined(ends, List.filled_by(12, junction => junction < 2))
  var routes = Routes(network, times), roads = List.filled_by(30, road => road)
  rng.shuffle(edit roads)
  for closed in roads.chunks(rng.between(1, 4)) {
    for road in closed { network.close(road) }
    _ = routes.avoid(network, closed)
    expect routes.best == Routes(network, times).best
    for junction, route in routes.best {
      expect (route is not none) == network.is_connected(junction)
    }
  }
}
