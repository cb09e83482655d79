import shading { vec2 }
import ./beads { Senses }
import ./fixtures { census, run_for, settled_world, small_table, sorted_by }
import ./world { World }

test "a quick stroke of the spoon scatters all that's in its path, and nothing else" {
  var world = settled_world(6)
  before = copy world
  world.dip_spoon(vec2(5.0, 15.0), 3.0)
  world.dip_spoon(vec2(40.0, 15.0), 3.0)
  world.step(0.02, 0.0)
  for bead, body in before.bodies {
    off_path = (body.at.y - 15.0).abs()
    if off_path < 2.9 and 5.0 < body.at.x < 40.0 { expect world.book.places[bead] is :loose }
    if off_path > 3.1 { expect world.book.places[bead] == before.book.places[bead] }
  }

  world.let_go()
  run_for(edit world, 15, pace: 0.0)
  expect world.book.places.all(place => place is :lying(_))
}

test "stirring undoes the sorting, and loses no bead" {
  var world = World.new(small_table, 7)
  spilled = census(world.book)
  run_for(edit world, 20, pace: 4.0)
  expect sorted_by(world, Senses { hue: true }) > 60

  // The spoon spirals inward from the rim, so that it misses no heap.
  for k in 0..80 {
    outward = shading.direction(F32(k) * 0.3) * (1.0 - F32(k) / 80.0)
    world.dip_spoon(small_table.size() * (outward + 1.0) / 2.0, 6.0)
    world.step(0.05)
  }

  world.let_go()
  run_for(edit world, 4, pace: 0.0)
  expect sorted_by(world, Senses { hue: true }) < 30
  expect census(world.book) == spilled
}

test "a pinned bead isn't seen to budge, under the ants or the spoon" {
  var world = settled_world(14)
  for k in 0..20 { world.toggle_pin(k * 35) }
  seen = world.pinned().map(bead => (bead, world.bodies[bead].at))
  expect seen.size == 20

  for (_, pin) in seen {
    world.dip_spoon(pin + 0.5, 4.0)
    for _ in 0..10 {
      world.step(0.05, 6.0)
      expect seen.all(((bead, at)) => (world.bodies[bead].at - at).length() < 0.001)
    }
  }
}
