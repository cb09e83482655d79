// Runs from a fixed seed, whose numbers were recorded from an earlier build. Only a change that's
// meant to alter such a run should alter them.
import shading { vec2 }
import ./fixtures { build_along, full_table, run_for, stir_hard }
import ./world { World }

// A number that changes if any bead or ant is somewhere else.
fn fingerprint(world: World) -> Int {
  var sum = 0
  for at in world.bodies.map(body => body.at) + world.ants.map(ant => ant.at) {
    for part in [at.x, at.y] {
      sum = (sum * 31 + (part * 1000.0).to_int_clamped(0, 200_000)) % 1_000_000_007
    }
  }

  sum
}

// A number that changes if any cell or any ant holds another bead.
fn ledger_fingerprint(world: World) -> Int {
  var sum = 0
  for held in world.book.cells + world.book.jaws {
    sum = (sum * 31 + (held else -1) + 1) % 1_000_000_007
  }

  sum
}

fn fingerprints(world: World) -> (Int, Int) { (fingerprint(world), ledger_fingerprint(world)) }

test "with no pins and no walls, a seed always gives the same run, at either end of the slider" {
  set_time_limit(120s)
  (keenness, expected) = each((0, 199_556_140), (10, 623_739_590))
  var world = World.new(full_table, 1)
  world.set_keenness(keenness)
  run_for(edit world, 20, pace: 6.0)
  expect fingerprint(world) == expected
}

const slanting = [vec2(50.0, -2.0), vec2(80.0, 90.0)]
const across = [vec2(-2.0, 30.0), vec2(160.0, 55.0)]

test "a table that's pinned, walled, stirred and shaken, and loses a wall, always ends the same" {
  set_time_limit(120s)
  var world = World.new(full_table, 1)
  run_for(edit world, 10, pace: 6.0)
  for spot in [vec2(30.0, 20.0), vec2(100.0, 25.0), vec2(120.0, 70.0)] {
    world.toggle_pin(world.bead_near(spot, 8.0) else panic("no bead is near"))
  }

  build_along(edit world, slanting)
  build_along(edit world, across)
  expect world.pinned().size == 3 and world.pens.count == 4

  stir_hard(edit world, vec2(20.0, 15.0), vec2(130.0, 70.0))
  world.shake()
  run_for(edit world, 1)
  world.take_down(0)
  run_for(edit world, 20, pace: 6.0)
  expect fingerprints(world) == (17_766_684, 813_147_577)
}

test "a spill among walls that's stirred, shaken and walled as it pours always ends the same" {
  set_time_limit(120s)
  var walled = World.new(full_table, 0)
  build_along(edit walled, slanting)
  var world = World.within(walled.walls, 2)
  run_for(edit world, 1)
  stir_hard(edit world, vec2(10.0, 20.0), vec2(90.0, 60.0))
  world.shake()
  run_for(edit world, 1)
  build_along(edit world, across)
  expect world.jar.poured < world.bodies.size and world.count_tossed() > 0

  run_for(edit world, 20, pace: 6.0)
  expect fingerprints(world) == (711_040_309, 72_541_246)
}

test "a spill that gets its first wall and then a shake as it pours always ends the same" {
  set_time_limit(120s)
  var world = World.new(full_table, 3)
  run_for(edit world, 2)
  build_along(edit world, slanting)
  run_for(edit world, 2)
  world.shake()
  expect world.jar.poured < world.bodies.size

  run_for(edit world, 20, pace: 6.0)
  expect fingerprints(world) == (436_464_576, 197_647_745)
}
