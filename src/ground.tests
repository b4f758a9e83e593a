const west = Cell { x: 0, y: 0 }
const middle = Cell { x: 1, y: 0 }
const east = Cell { x: 2, y: 0 }
const rock = Cell { x: 3, y: 0 }

// Returns a row of three cells of fuel and a rock, with a fire at its west end.
fn burning_strip() -> Ground {
  var ground = Ground.new(Grid { columns: 4, rows: 1 }, [true, true, true, false])
  _ = ground.light(west, :start(7))
  ground
}

test "a cell remembers what lit it" {
  var ground = burning_strip()
  spread = Ignition { cell: middle, at: 5, cause: :neighbor(west) }
  ground.wait_until(5)
  expect ground.light(middle, :neighbor(west))
  expect ground.ignition_of(middle) == spread and ground.ignition_of(east) is none
  expect ground.states == [:burning, :burning, :unburned, :barren]
}

test "a cause that isn't there lights nothing" {
  var ground = burning_strip()
  cause = each(Cause.neighbor(west), :neighbor(middle), :ember(middle))
  expect not ground.light(east, cause)
}

test "a fire that's out lights no neighbor, but its ember still can" {
  var ground = burning_strip()
  ground.burn_out(west)
  expect not ground.light(middle, :neighbor(west))
  expect ground.light(middle, :ember(west))
}

test "only unburned fuel on the map can be lit" {
  var ground = burning_strip()
  if each(false, true) { ground.burn_out(west) }
  cell = each(west, rock, Cell { x: -1, y: 0 }, Cell { x: 0, y: 1 })
  expect not ground.light(cell, :start(8))
}
