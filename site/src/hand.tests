import shading { vec2 }
import ./feelers
import ./lattice { Lattice }
import ./ledger { census }
import ./world { run_for, small_table }

fn spilled_world() -> World {
  var world = World.new(small_table, 8)
  run_for(edit world, 15, pace: 0.0)
  world
}

// A whole drag with the Pin tool, from the first of these places to the last.
fn drag_along(edit hand: Hand, edit world: World, path: [Vec2]) {
  hand.use(:pin, :grab(path[0]), edit world, 3.0)
  for to in path[1..] { hand.use(:pin, :drag(to), edit world, 3.0) }
  hand.use(:pin, :release, edit world, 3.0)
}

test "a tap pins a bead, and another tap nearby frees that same one" {
  var world = spilled_world(), hand = Hand()
  at = world.bodies[100].at
  hand.use(:pin, :tap(at), edit world, 3.0)
  expect world.pinned() == [100]

  hand.use(:pin, :tap(at + vec2(0.7, 0.0)), edit world, 3.0)
  expect world.pinned().is_empty()
}

test "a tap pins or frees just the bead under it, and leaves the other pins alone" {
  var world = spilled_world(), hand = Hand()
  for bead in [100, 300, 600] { hand.use(:pin, :tap(world.bodies[bead].at), edit world, 3.0) }
  expect world.pinned() == [100, 300, 600]

  hand.use(:pin, :tap(world.bodies[300].at), edit world, 3.0)
  expect world.pinned() == [100, 600]

  // This is off the table, and out of reach of any bead.
  hand.use(:pin, :tap(vec2(-2.0, 10.0)), edit world, 3.0)
  expect world.pinned() == [100, 600]
}

test "a fine tap on any bead finds that one, in spite of the head start of a pin beside it" {
  var world = spilled_world()
  for bead, body in world.bodies { expect world.bead_near(body.at, 1.5) == bead }

  for k in 0..70 { world.toggle_pin(k * 10) }
  for bead, body in world.bodies { expect world.bead_near(body.at, 1.5) == bead }
}

test "a dragged bead is pinned where it's left, and never takes another pin's cell" {
  var world = spilled_world(), hand = Hand()
  (first, second, taken) = (world.bodies[100].at, world.bodies[600].at, world.bodies[300].at)
  for from in [first, second] { drag_along(edit hand, edit world, [from, taken]) }

  expect world.book.places[100] == :pinned(small_table.cell_at(taken))
  expect world.book.places[600] == :pinned(small_table.cell_at(second))
  expect world.book.places[300] is :loose
}

test "a drag from bare table passes over a pin and through a heap, and takes nothing" {
  var world = spilled_world(), hand = Hand()
  hand.use(:pin, :tap(world.bodies[100].at), edit world, 3.0)
  run_for(edit world, 20, pace: 4.0)
  (pin, before) = (world.bodies[100].at, copy world.book)
  bare = List
      .filled_by(small_table.cell_count(), cell => small_table.center(cell))
      .first_where(at => world.bead_near(at, 1.5) is none)
    else panic("the heaps leave room")

  drag_along(edit hand, edit world, [bare, pin, pin + 1.0, pin + 2.0])
  expect world.book.places == before.places

  drag_along(edit hand, edit world, [pin, pin + 1.0, bare])
  expect world.pinned() == [100] and world.book.places[100] == :pinned(small_table.cell_at(bare))
}

// A key can change the tool while the pointer is down.
test "the spoon is lifted when a drag goes on with another tool" {
  var world = spilled_world(), hand = Hand()
  (from, to) = (vec2(10.0, 10.0), vec2(30.0, 20.0))
  hand.use(:stir, :drag(from), edit world, 3.0)
  hand.use(each(Tool.pin, Tool.follow), :drag(to), edit world, 3.0)
  run_for(edit world, 10, pace: 0.0)
  expect world.spoon.depth == 0.0 and not world.book.places.any(place => place is :loose)
}

test "a bead that was left behind for another tool doesn't leap back to the pointer" {
  var world = spilled_world(), hand = Hand()
  (left, far) = (world.bodies[100].at, world.bodies[600].at)
  hand.use(:pin, :grab(left), edit world, 3.0)
  hand.use(:pin, :drag(left), edit world, 3.0)
  hand.use(each(Tool.stir, Tool.follow), :drag(far), edit world, 3.0)
  hand.use(:pin, :drag(far), edit world, 3.0)
  expect world.book.places[100] == :pinned(small_table.cell_at(left))
}

test "a pinned bead stays put, and its kind gathers round it" {
  var world = spilled_world(), hand = Hand()
  (bead, corner) = (each(100, 200, 300), vec2(36.0, 22.0))
  drag_along(edit hand, edit world, [world.bodies[bead].at, corner])
  hand.use(:stir, :tap(corner), edit world, 6.0)
  run_for(edit world, 20, pace: 4.0)  // The heap takes about a minute to fill in.

  expect world.book.places[bead] == :pinned(small_table.cell_at(corner))
  unscented = feelers.Feelers { shape: small_table }
  expect unscented.fit(world.book, world.book.kinds[bead], small_table.cell_at(corner)) > 600
}

test "a tap gives a bead its scent at once, a drag takes that along, and another tap ends it" {
  var world = spilled_world(), hand = Hand()
  (kind, at, corner) = (world.book.kinds[100], world.bodies[100].at, vec2(42.0, 28.0))
  (here, there) = (small_table.cell_at(at), small_table.cell_at(corner))
  expect world.feelers.lure_at(kind, here, here) == 0

  hand.use(:pin, :tap(at), edit world, 3.0)
  expect (world.feelers.lure_at(kind, here, here), world.feelers.lure_at(kind, there, there))
    == (550, 0)

  drag_along(edit hand, edit world, [at, corner])
  expect (world.feelers.lure_at(kind, here, here), world.feelers.lure_at(kind, there, there))
    == (0, 550)

  run_for(edit world, 2, pace: 0.0)
  hand.use(:pin, :tap(corner), edit world, 3.0)
  expect world.feelers.scents.all(layer => layer.all(scent => scent is none))
}

// Bead 400 lies against the rim.
test "a bead that's pinned by a tap starts a heap too" {
  var world = spilled_world(), hand = Hand()
  bead = each(100, 200, 300, 400)
  at = world.bodies[bead].at
  hand.use(:pin, :tap(at), edit world, 3.0)
  run_for(edit world, 20, pace: 4.0)

  heap = world.book.cells
    .filter_map(held => held)
    .filter(other => (world.bodies[other].at - at).length() < 5.0)
  kinds = world.book.kinds
  alike = heap.count(other => world.feelers.senses.likeness(kinds[bead], kinds[other]) > 50)
  expect alike >= 20 and alike * 10 >= heap.size * 9
}

// Drags a bead to a place, and gives the ants 80 seconds. This is then the percentage of the cells
// within two of the pin that hold a bead like it.
fn percent_gathered(bead: BeadId, to: Vec2) -> Int {
  var world = spilled_world(), hand = Hand()
  drag_along(edit hand, edit world, [world.bodies[bead].at, to])
  run_for(edit world, 20, pace: 4.0)

  (pin, kinds) = (small_table.cell_at(to), world.book.kinds)
  around = lattice.offsets_within(2.1).filter_map(offset => small_table.neighbor(pin, offset))
  alike = around
    .filter_map(cell => world.book.cells[cell])
    .count(other => world.feelers.senses.likeness(kinds[bead], kinds[other]) > 50)
  alike * 100 / around.size
}

test "a bead that's pinned against the rim isn't left standing alone" {
  expect percent_gathered(100, vec2(22.0, 0.0)) >= 75
}

test "wherever a bead is pinned, by a side, in a corner or in the open, its like fill in round it" {
  share: Vec2 = vec2(each(0.0, 0.5, 1.0), each(0.0, 0.5, 1.0))
  expect percent_gathered(each(200, 300), small_table.size() * share) >= 75
}

// These reach past the table's rim on every side.
type Spot = Int where -3 <= it <= 14

type Act =
  | tap(Tool, Spot, Spot)
  | grab(Tool, Spot, Spot)
  | drag(Tool, Spot, Spot)
  | release(Tool)
  | wait

fn place(x: Spot, y: Spot) -> Vec2 { vec2(F32(x), F32(y)) }

test "wherever a drag goes, it pins and moves no bead but the one in reach at its start" (
  pins: List<(Spot, Spot)>,
  start: (Spot, Spot),
  onward: List<(Spot, Spot)>,
) {
  var world = World.new(Lattice { columns: 10, rows: 10 }, 9), hand = Hand()
  run_for(edit world, 15, pace: 0.0)
  for (x, y) in pins { hand.use(:pin, :tap(place(x, y)), edit world, 3.0) }
  path = ([start, start] + onward).map(((x, y)) => place(x, y))
  (chosen, before) = (world.bead_near(path[0], 1.5), copy world.book)

  drag_along(edit hand, edit world, path)
  for bead, now in world.book.places {
    if bead == chosen {
      expect now is :pinned(_)
    } else if chosen is none or now is :pinned(_) or before.places[bead] is :pinned(_) {
      expect now == before.places[bead]
    }
  }
}

test "whatever the viewer does, the beads stay the same, and only the viewer moves a pin" (
  acts: List<Act>,
) {
  var world = World.new(Lattice { columns: 10, rows: 10 }, 9), hand = Hand()
  spilled = census(world.book)
  for _ in 0..12 { world.step(0.3) }
  for act in acts {
    poured_before = world.jar.poured
    match act {
      :tap(tool, x, y) => hand.use(tool, :tap(place(x, y)), edit world, 3.0)
      :grab(tool, x, y) => hand.use(tool, :grab(place(x, y)), edit world, 3.0)
      :drag(tool, x, y) => hand.use(tool, :drag(place(x, y)), edit world, 3.0)
      :release(tool) => hand.use(tool, :release, edit world, 3.0)
      :wait => world.step(0.1, 6.0)
    }

    pinned_before = world.pinned().map(bead => (bead, world.book.places[bead]))
    world.step(0.1)
    expect world.pinned().map(bead => (bead, world.book.places[bead])) == pinned_before
    expect census(world.book) == spilled
    expect world.jar.poured >= poured_before
    expect world.bodies.all(body => body.at.is_finite())
  }
}
