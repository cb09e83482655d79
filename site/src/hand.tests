import shading { vec2 }
import ./feelers
import ./fixtures {
  build_along, census, count_by_pen, full_table, row_of, run_for, settled_world, small_table,
  stir_hard,
}
import ./lattice { Lattice }

// A whole drag with the Pin tool, from the first of these places to the last.
fn drag_along(edit hand: Hand, edit world: World, path: [Vec2]) {
  hand.use(:pin, :grab(path[0]), edit world, 3.0)
  for to in path[1..] { hand.use(:pin, :drag(to), edit world, 3.0) }
  hand.use(:pin, :release, edit world, 3.0)
}

test "a tap pins a bead, and another tap nearby frees that same one" {
  var world = settled_world(8), hand = Hand()
  at = world.bodies[100].at
  hand.use(:pin, :tap(at), edit world, 3.0)
  expect world.pinned() == [100]

  hand.use(:pin, :tap(at + vec2(0.7, 0.0)), edit world, 3.0)
  expect world.pinned().is_empty()
}

test "a tap pins or frees just the bead under it, and leaves the other pins alone" {
  var world = settled_world(8), hand = Hand()
  for bead in [100, 300, 600] { hand.use(:pin, :tap(world.bodies[bead].at), edit world, 3.0) }
  expect world.pinned() == [100, 300, 600]

  hand.use(:pin, :tap(world.bodies[300].at), edit world, 3.0)
  expect world.pinned() == [100, 600]

  // This is off the table, and out of reach of any bead.
  hand.use(:pin, :tap(vec2(-2.0, 10.0)), edit world, 3.0)
  expect world.pinned() == [100, 600]
}

test "a fine tap on any bead finds that one, in spite of the head start of a pin beside it" {
  var world = settled_world(8)
  for bead, body in world.bodies { expect world.bead_near(body.at, 1.5) == bead }

  for k in 0..70 { world.toggle_pin(k * 10) }
  for bead, body in world.bodies { expect world.bead_near(body.at, 1.5) == bead }
}

test "a dragged bead is pinned where it's left, and never takes another pin's cell" {
  var world = settled_world(8), hand = Hand()
  (first, second, taken) = (world.bodies[100].at, world.bodies[600].at, world.bodies[300].at)
  for from in [first, second] { drag_along(edit hand, edit world, [from, taken]) }

  expect world.book.places[100] == :pinned(small_table.cell_at(taken))
  expect world.book.places[600] == :pinned(small_table.cell_at(second))
  expect world.book.places[300] is :loose
}

test "a drag from bare table passes over a pin and through a heap, and takes nothing" {
  var world = settled_world(8), hand = Hand()
  hand.use(:pin, :tap(world.bodies[100].at), edit world, 3.0)
  run_for(edit world, 20, pace: 4.0)
  (pin, before) = (world.bodies[100].at, copy world.book)
  bare = List
      .filled_by(small_table.cell_count(), cell => small_table.center(cell))
      .first_where(at => world.bead_near(at, 1.5) is none)
    else panic("the heaps leave room")

  drag_along(edit hand, edit world, [bare, pin, pin + 1.0, pin + 2.0])
  expect world.book.places == before.places

  drag_along(edit hand, edit world, [pin, pin + 1.0, bare])
  expect world.pinned() == [100] and world.book.places[100] == :pinned(small_table.cell_at(bare))
}

// A key can change the tool while the pointer is down.
test "the spoon is lifted when a drag goes on with another tool" {
  var world = settled_world(8), hand = Hand()
  (from, to) = (vec2(10.0, 10.0), vec2(30.0, 20.0))
  hand.use(:stir, :drag(from), edit world, 3.0)
  hand.use(each(Tool.pin, Tool.wall, Tool.follow), :drag(to), edit world, 3.0)
  run_for(edit world, 10, pace: 0.0)
  expect world.spoon.depth == 0.0 and not world.book.places.any(place => place is :loose)
}

test "a bead that was left behind for another tool doesn't leap back to the pointer" {
  var world = settled_world(8), hand = Hand()
  (left, far) = (world.bodies[100].at, world.bodies[600].at)
  hand.use(:pin, :grab(left), edit world, 3.0)
  hand.use(:pin, :drag(left), edit world, 3.0)
  hand.use(each(Tool.stir, Tool.wall, Tool.follow), :drag(far), edit world, 3.0)
  hand.use(:pin, :drag(far), edit world, 3.0)
  expect world.book.places[100] == :pinned(small_table.cell_at(left))
}

test "a pinned bead stays put, and its kind gathers round it" {
  var world = settled_world(8), hand = Hand()
  (bead, corner) = (each(100, 200, 300), vec2(36.0, 22.0))
  drag_along(edit hand, edit world, [world.bodies[bead].at, corner])
  hand.use(:stir, :tap(corner), edit world, 6.0)
  run_for(edit world, 20, pace: 4.0)  // The heap takes about a minute to fill in.

  expect world.book.places[bead] == :pinned(small_table.cell_at(corner))
  unscented = feelers.Feelers { shape: small_table }
  expect unscented.fit(world.book, world.book.kinds[bead], small_table.cell_at(corner)) > 600
}

test "a tap gives a bead its scent at once, a drag takes that along, and another tap ends it" {
  var world = settled_world(8), hand = Hand()
  (kind, at, corner) = (world.book.kinds[100], world.bodies[100].at, vec2(42.0, 28.0))
  (here, there) = (small_table.cell_at(at), small_table.cell_at(corner))
  expect world.feelers.lure_at(kind, here, here) == 0

  hand.use(:pin, :tap(at), edit world, 3.0)
  expect (world.feelers.lure_at(kind, here, here), world.feelers.lure_at(kind, there, there))
    == (550, 0)

  drag_along(edit hand, edit world, [at, corner])
  expect (world.feelers.lure_at(kind, here, here), world.feelers.lure_at(kind, there, there))
    == (0, 550)

  run_for(edit world, 2, pace: 0.0)
  hand.use(:pin, :tap(corner), edit world, 3.0)
  expect world.feelers.steering_scents.all(layer => layer.all(scent => scent is none))
}

// Bead 400 lies against the rim.
test "a bead that's pinned by a tap starts a heap too" {
  var world = settled_world(8), hand = Hand()
  bead = each(100, 200, 300, 400)
  at = world.bodies[bead].at
  hand.use(:pin, :tap(at), edit world, 3.0)
  run_for(edit world, 20, pace: 4.0)

  heap = world.book.cells
    .filter_map(held => held)
    .filter(other => (world.bodies[other].at - at).length() < 5.0)
  kinds = world.book.kinds
  alike = heap.count(other => world.feelers.senses.likeness(kinds[bead], kinds[other]) > 50)
  expect alike >= 20 and alike * 10 >= heap.size * 9
}

// Drags a bead to a place, and gives the ants 80 seconds. This is then the percentage of the cells
// within two of the pin that hold a bead like it.
fn percent_gathered(bead: BeadId, to: Vec2) -> Int {
  var world = settled_world(8), hand = Hand()
  drag_along(edit hand, edit world, [world.bodies[bead].at, to])
  run_for(edit world, 20, pace: 4.0)

  (pin, kinds) = (small_table.cell_at(to), world.book.kinds)
  around = lattice.offsets_within(2.1).filter_map(offset => small_table.neighbor(pin, offset))
  alike = around
    .filter_map(cell => world.book.cells[cell])
    .count(other => world.feelers.senses.likeness(kinds[bead], kinds[other]) > 50)
  alike * 100 / around.size
}

test "a bead that's pinned against the rim isn't left standing alone" {
  expect percent_gathered(100, vec2(22.0, 0.0)) >= 75
}

test "wherever a bead is pinned, by a side, in a corner or in the open, its like fill in round it" {
  share: Vec2 = vec2(each(0.0, 0.5, 1.0), each(0.0, 0.5, 1.0))
  expect percent_gathered(each(200, 300), small_table.size() * share) >= 75
}

// These reach past the table's rim on every side.
type Spot = Int where -3 <= it <= 14

type Act =
  | tap(Tool, Spot, Spot)
  | grab(Tool, Spot, Spot)
  | drag(Tool, Spot, Spot)
  | release(Tool)
  | take_down_all(Tool)
  | shake
  | wait

fn place(x: Spot, y: Spot) -> Vec2 { vec2(F32(x), F32(y)) }

test "wherever a drag goes, it pins and moves no bead but the one in reach at its start" (
  pins: List<(Spot, Spot)>,
  start: (Spot, Spot),
  onward: List<(Spot, Spot)>,
) {
  var world = World.new(Lattice { columns: 10, rows: 10 }, 9), hand = Hand()
  run_for(edit world, 15, pace: 0.0)
  for (x, y) in pins { hand.use(:pin, :tap(place(x, y)), edit world, 3.0) }
  path = ([start, start] + onward).map(((x, y)) => place(x, y))
  (chosen, before) = (world.bead_near(path[0], 1.5), copy world.book)

  drag_along(edit hand, edit world, path)
  for bead, now in world.book.places {
    if bead == chosen {
      expect now is :pinned(_)
    } else if chosen is none or now is :pinned(_) or before.places[bead] is :pinned(_) {
      expect now == before.places[bead]
    }
  }
}

test "whatever the viewer does, the beads stay the same, and only the viewer moves a pin" (
  acts: List<Act>,
) {
  var world = World.new(Lattice { columns: 10, rows: 10 }, 9), hand = Hand()
  spilled = census(world.book)
  for _ in 0..12 { world.step(0.3) }
  for act in acts {
    poured_before = world.jar.poured
    match act {
      :tap(tool, x, y) => hand.use(tool, :tap(place(x, y)), edit world, 3.0)
      :grab(tool, x, y) => hand.use(tool, :grab(place(x, y)), edit world, 3.0)
      :drag(tool, x, y) => hand.use(tool, :drag(place(x, y)), edit world, 3.0)
      :release(tool) => hand.use(tool, :release, edit world, 3.0)
      :take_down_all(tool) => hand.use(tool, :take_down_all, edit world, 3.0)
      :shake => world.shake()
      :wait => world.step(0.1, 6.0)
    }

    pinned_before = world.pinned().map(bead => (bead, world.book.places[bead]))
    world.step(0.1)
    expect world.pinned().map(bead => (bead, world.book.places[bead])) == pinned_before
    expect census(world.book) == spilled
    expect world.jar.poured >= poured_before
    expect world.bodies.all(body => body.at.is_finite())
    expect_walls_clear(world)
  }
}

// ## Walls

fn tap_wall(edit world: World, at: Vec2) {
  var hand = Hand()
  hand.use(:wall, :tap(at), edit world, 3.0)
}

fn expect_walls_clear(world: World) {
  is_walled = world.walls.is_walled
  expect not world.ants.any(ant => is_walled[world.shape.cell_at(ant.at)])
  for cell, held in world.book.cells { expect held is none or not is_walled[cell] }
}

test "one slanting stroke makes two pens, which keep their ants and beads" {
  var world = World.new(small_table, each(1, 2, 3))
  run_for(edit world, 15)
  build_along(edit world, [vec2(12.0, -3.0), vec2(31.0, 33.0)])
  finished = count_by_pen(world)
  expect finished.size == 2

  run_for(edit world, 20, pace: 6.0)
  stir_hard(edit world, vec2(12.0, -3.0), vec2(31.0, 33.0))
  stir_hard(edit world, vec2(2.0, 20.0), vec2(42.0, 10.0))
  expect count_by_pen(world) == finished

  run_for(edit world, 5, pace: 6.0)
  expect count_by_pen(world) == finished
}

test "a wall through a heap and a carrying ant moves them aside, and leaves a gate at a pin" {
  var world = settled_world(8), hand = Hand()
  run_for(edit world, 20, pace: 4.0)
  ant = world.book.jaws.find_where(held => held is not none) else panic("some ant has a bead")
  row = row_of(small_table, world.ants[ant].cell / 44)
  heap = row.filter(cell => world.book.cells[cell] is not none and cell != world.ants[ant].cell)
  expect heap.size >= 5

  gate = heap[2]
  pin = small_table.center(gate)
  hand.use(:pin, :tap(pin), edit world, 3.0)
  before = copy world.book
  build_along(edit world, [vec2(-2.0, pin.y), vec2(46.0, pin.y)])
  expect world.walls.standing == [row.filter(cell => cell != gate)]
  expect world.book.has_pin_at(gate) and world.book.cells[gate] == before.cells[gate]
  expect world.pens.count == 1
  expect world.book.jaws == before.jaws and census(world.book) == census(before)
  expect_walls_clear(world)
  expect not world.bodies.any(body => world.walls.is_walled[small_table.cell_at(body.at)])

  hand.use(:pin, :tap(pin), edit world, 3.0)
  expect world.pinned().is_empty() and world.pens.count == 1

  build_along(edit world, [pin - vec2(2.0, 0.0), pin + vec2(2.0, 0.0)])
  expect world.pens.count == 2
}

test "a dragged pin waits at a wall, is lifted over it, and can't be smelled from behind it" {
  var world = settled_world(8), hand = Hand()
  build_along(edit world, [vec2(22.5, -2.0), vec2(22.5, 32.0)])
  (left, wall, right) = (16 * 44 + 21, 16 * 44 + 22, 16 * 44 + 24)
  expect world.walls.is_walled[wall] and world.pens.count == 2

  hand.use(:pin, :grab(vec2(15.0, 14.0)), edit world, 6.0)
  bead = hand.dragged else panic("no bead is near")
  for (over, pinned) in [(left, left), (wall, left), (right, right)] {
    hand.use(:pin, :drag(small_table.center(over)), edit world, 3.0)
    run_for(edit world, 1, pace: 0.0)
    expect world.book.places[bead] == :pinned(pinned)
  }

  kind = world.book.kinds[bead]
  expect world.feelers.lure_at(kind, left, left) == 0 == world.feelers.lure_at(kind, right, left)
  expect world.feelers.match_scents[left].is_empty()

  tap_wall(edit world, small_table.center(wall))
  expect world.feelers.lure_at(kind, left, left) == 445
  expect world.feelers.match_scents[left].size == 1
}

test "a tap where two walls cross takes down the later, and leaves no gap in the other" {
  var world = settled_world(8), hand = Hand()
  build_along(edit world, [vec2(-2.0, 12.0), vec2(46.0, 17.0)])
  first = copy world.walls
  build_along(edit world, [vec2(20.0, -2.0), vec2(24.0, 32.0)])
  expect world.pens.count == 4

  shared =
    world.walls.standing[1].first_where(cell => first.is_walled[cell]) else panic("they cross")
  tap_wall(edit world, small_table.center(shared))
  expect world.walls == first and world.pens.count == 2

  tap_wall(edit world, vec2(10.0, 25.0))
  expect world.walls == first

  hand.use(:wall, :take_down_all, edit world, 3.0)
  expect world.walls.standing.is_empty() and world.pens.count == 1
}

test "a long scribble stops at a fifth of the table, and loses nothing" {
  set_time_limit(120s)
  var world = World.new(full_table, 1)
  run_for(edit world, 10)
  before = census(world.book)
  scribble = List.filled_by(40, k => vec2(if k % 2 == 0 { 5.0 } else { 150.0 }, F32(k) * 2.0))
  build_along(edit world, scribble)
  expect world.walls.is_walled.count(is_walled => is_walled) == 2976 and world.walls.has_run_out
  expect census(world.book) == before and before.size == 7142 and world.ants.size == 2083
  expect_walls_clear(world)

  tap_wall(edit world, scribble[0])
  build_along(edit world, scribble[..2])
  expect world.walls.standing.size == 1 and not world.walls.has_run_out
}

test "a drag is one wall even if it leaves the table, and none if it lays nothing" {
  var world = settled_world(8)
  build_along(edit world, [vec2(-2.0, -2.0), vec2(50.0, -2.0)])
  expect world.walls.standing.is_empty()

  build_along(edit world, [vec2(5.0, 5.0), vec2(5.0, -2.0), vec2(30.0, -2.0), vec2(30.0, 5.0)])
  expect world.walls.standing.size == 1
}

test "a wall that was left for another tool doesn't leap back to the pointer" {
  var world = settled_world(8), hand = Hand()
  hand.use(:wall, :grab(vec2(5.0, 5.0)), edit world, 3.0)
  hand.use(:wall, :drag(vec2(9.0, 5.0)), edit world, 3.0)
  built = copy world.walls
  hand.use(each(Tool.stir, Tool.pin, Tool.follow), :drag(vec2(30.0, 20.0)), edit world, 3.0)
  hand.use(:wall, :drag(vec2(31.0, 20.0)), edit world, 3.0)
  expect built.covered == 5 and world.walls == built
}
