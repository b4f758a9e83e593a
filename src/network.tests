test "a junction is connected until its last road closes, whichever way the roads point" {
  links = [Link { from: 0, to: 1 }, Link { from: 2, to: 1 }, Link { from: 3, to: 0 }]
  var network = Network(copy links[..], [false, false, true, true])
  network.close(2)
  expect network.is_connected(0)
  network.close(1)
  expect not network.is_connected(0) and not network.is_connected(1) and network.is_connected(2)
}

test "a loop, or a road that's doubled, is no way out" {
  links = [Link { from: 0, to: 0 }, Link { from: 0, to: 1 }, Link { from: 1, to: 0 }]
  network = Network(copy links[..], [false, false, true])
  expect not network.is_connected(each(0, 1))
}

test "one of two roads between the same junctions is enough" {
  var network = Network([Link { from: 0, to: 1 }, Link { from: 0, to: 1 }], [false, true])
  network.close(each(0, 1))
  expect network.is_connected(0)
}

test "a block stops a road being entered until it's cleared, and cuts nobody off" {
  var network = Network([Link { from: 0, to: 1 }], [false, true])
  network.set_blocked(0, true)
  expect not network.can_enter(0) and network.is_connected(0)
  network.set_blocked(0, false)
  expect network.can_enter(0)
  network.close(0)
  expect not network.can_enter(0)
}
