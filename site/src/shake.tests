import shading { Vec2, vec2 }
import ./ledger { census }
import ./tidiness
import ./world { World, full_table, run_for, small_table }

fn percent_sorted(world: World) -> Int { tidiness.percent_sorted(world.book, world.feelers) }

fn count_lying(world: World) -> Int { world.book.places.count(place => place is :lying(_)) }

// The ants have sorted it by hue for two minutes of their time.
fn sorted_table() -> World {
  var world = World.new(full_table, 1)
  run_for(edit world, 20, pace: 6.0)
  expect percent_sorted(world) >= 80
  world
}

fn settled_table(seed: Int) -> World {
  var world = World.new(small_table, seed)
  run_for(edit world, 15, pace: 0.0)
  world
}

// Cuts the table into blocks, four across and three down.
fn expect_evenly_spread(world: World) {
  var cells = [0; 12], held = [0; 12]
  for cell, bead in world.book.cells {
    share = world.shape.center(cell) / world.shape.size()
    block = (share.y * 3.0).to_int_clamped(0, 2) * 4 + (share.x * 4.0).to_int_clamped(0, 3)
    cells[block] += 1
    if bead is not none { held[block] += 1 }
  }

  for block, count in cells { expect count * 40 <= held[block] * 100 <= count * 56 }
}

// About half of the beads that lay on one side should now lie on the other.
fn expect_half_crossed(before: World, after: World, is_on_side: fn(Vec2) -> Bool) {
  var lay = 0, crossed = 0
  for bead, place in before.book.places {
    if place is not :lying(_) or not is_on_side(before.bodies[bead].at) { continue }
    lay += 1
    if after.book.places[bead] is :lying(_) and not is_on_side(after.bodies[bead].at) {
      crossed += 1
    }
  }

  expect lay > 1000 and lay * 45 <= crossed * 100 <= lay * 55
}

test "a shake makes an even jumble of a sorted table, and the ants sort it again" {
  set_time_limit(120s)
  before = sorted_table()
  var world = copy before
  world.shake()
  run_for(edit world, 5, pace: 0.0)
  expect percent_sorted(world) <= 2
  expect world.book.jaws.all(held => held is none)
  expect world.ants.map(ant => ant.at) == before.ants.map(ant => ant.at)
  expect count_lying(world) >= 7070 and world.bodies.size == 7142
  expect census(world.book) == census(before.book)

  expect_evenly_spread(world)
  middle = full_table.size() / 2.0
  expect_half_crossed(before, world, at => at.x < middle.x)
  expect_half_crossed(before, world, at => at.y < middle.y)

  run_for(edit world, 20, pace: 6.0)
  expect percent_sorted(world) >= 75
}

test "pins stay where they are through two shakes, even in a corner" {
  set_time_limit(120s)
  var world = sorted_table()
  for bead in world.book.cells.filter_map(held => held)[1000..1003] { world.toggle_pin(bead) }
  world.move_pin(world.pinned()[0], Vec2.zero())
  run_for(edit world, 2)
  pins = world.pinned().map(bead => (bead, world.book.places[bead]))
  expect pins.size == 3 and world.book.has_pin_at(0)

  for frame in 0..110 {
    if frame is 0 | 10 { world.shake() }
    world.step(0.05)
    expect world.pinned().map(bead => (bead, world.book.places[bead])) == pins
    for (bead, place) in pins {
      :pinned(cell) = place else panic("it's pinned")
      expect (world.bodies[bead].at - full_table.center(cell)).length() < 0.001
    }
  }
}

test "the jar pours on through a shake, and all its beads reach the table" {
  set_time_limit(120s)
  var world = World.new(full_table, 2)
  spilled = census(world.book)
  run_for(edit world, 3, pace: 0.0)
  expect 3500 < world.jar.poured < 3650

  var unshaken = copy world
  world.shake()
  expect world.bodies.count(body => body.flight is not none) == world.jar.poured
  for _ in 0..61 {
    world.step(0.05, 0.0)
    unshaken.step(0.05, 0.0)
    expect world.jar == unshaken.jar
  }

  expect world.jar.poured == 7142
  run_for(edit world, 20, pace: 0.0)
  expect count_lying(world) == 7142 and census(world.book) == spilled
}

test "lying, rolling and carried beads are all seen to fly, and land at any pace" {
  var world = World.new(small_table, 3)
  run_for(edit world, 15)
  world.dip_spoon(vec2(20.0, 15.0), 5.0)
  world.let_go()
  world.step(0.05)
  expect world.book.places.any(place => place is :loose)
  expect world.book.places.any(place => place is :carried(_))

  (pace, seconds) = (each(F32(0.0), 1.0, 6.0), each(F32(0.016), 0.1))
  world.shake()
  for _ in 0..(0.8 / seconds).to_int_clamped(0, 100) {
    before = world.bodies.map(body => body.at)
    world.step(seconds, pace)
    expect world.book.places.all(place => place is :loose)
    for bead, body in world.bodies {
      expect body.flight is not none and (body.at - before[bead]).length() < 60.0 * seconds
    }
  }

  run_for(edit world, 4, pace)
  expect world.book.places.count(place => place is :loose) <= 7
}

test "over many shakes, every cell gets its share of beads, corners and all" {
  var world = settled_table(4), times_held = List.filled(small_table.cell_count(), 0)
  for _ in 0..100 {
    world.shake()
    for _ in 0..17 { world.step(0.1, 0.0) }
    expect count_lying(world) == 718
    for cell, held in world.book.cells {
      if held is not none { times_held[cell] += 1 }
    }
  }

  expect times_held.all(times => 25 < times < 71)
}

test "a second shake gives a new jumble, even before the first has settled" {
  var once = settled_table(5)
  once.shake()
  for _ in 0..each(0, 10) { once.step(0.05, 0.0) }
  var twice = copy once
  twice.shake()
  run_for(edit once, 5, pace: 0.0)
  run_for(edit twice, 5, pace: 0.0)
  expect count_lying(twice) == 718
  expect List
      .filled_by(718, bead => once.book.places[bead] == twice.book.places[bead])
      .count(is_same => is_same)
    < 5
}
