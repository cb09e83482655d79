import shading { vec2 }
import ./fixtures { run_for, settled_world, small_table }
import ./jars { Jar }
import ./looks { Look }

const eyes = Eyes { glass: Jar.rainbow.colors() }

// Compares what's sent to the GPU with the ledger, bead by bead.
fn expect_each_drawn_once(world: World, poured: Size) {
  (resting, raised) = beads_by_layer(world, eyes)
  drawn = resting.items() + raised.items()
  expect drawn.size == poured
  for id, kind in world.book.kinds[..poured] {
    found =
      drawn.filter(bead => bead.at == world.bodies[id].at and bead.quirk == shading.random(id))
    expect found.map(bead => Look { radius: bead.radius, color: bead.color, shine: bead.shine })
      == [eyes.see(kind)]
  }
}

test "each bead that has left the jar is drawn once, whether lying, pinned, carried or rolling" {
  var world = World.new(small_table, 13)
  run_for(edit world, 3)
  expect_each_drawn_once(world, world.jar.poured)

  run_for(edit world, 12)
  pinned = world.bead_near(vec2(10.0, 10.0), 5.0) else panic("no bead is near")
  world.toggle_pin(pinned)
  world.dip_spoon(vec2(30.0, 15.0), 5.0)
  run_for(edit world, 1)
  expect world.book.places.any(place => place is :loose)
  expect world.book.places.any(place => place is :carried(_))
  expect_each_drawn_once(world, 718)
  expect pins_of(world, eyes).items().map(pin => pin.at) == [world.bodies[pinned].at]
}

test "tossed beads are drawn once each, high in the air, and never over a pinned one" {
  var world = settled_world(13)
  world.toggle_pin(100)
  world.shake()
  world.step(0.5, 0.0)
  (resting, raised) = beads_by_layer(world, eyes)
  drawn = raised.items()
  expect resting.size == 0 and drawn.size == 718
  expect drawn[717].at == world.bodies[100].at and drawn[717].height == 0.0
  for k, bead in drawn[..717] {
    id = if k < 100 { k } else { k + 1 }
    look = eyes.see(world.book.kinds[id])
    expect bead.at == world.bodies[id].at and (bead.color, bead.shine) == (look.color, look.shine)
    expect bead.height > 1.0 and bead.radius > look.radius
  }

  run_for(edit world, 2, pace: 0.0)
  expect beads_by_layer(world, eyes).0.size == 718
  expect_each_drawn_once(world, 718)
}
