// Everything that's on the table, and how it moves on from one moment to the next.
import random { Rng }
import shading { Vec2, exp }
import ./ants { Ant }
import ./beads { Senses }
import ./bodies { Body }
import ./feelers { Feelers, Keenness }
import ./lattice { Lattice }
import ./ledger { AntId, BeadId, Cell, Ledger }
import ./pens { Pen, Pens, pens_cover_the_rest }
import ./pins
import ./refuges { Upheaval }
import ./shake
import ./spill { Spill }
import ./spoon { Spoon }
import ./walls { Walls }

part world_walls

// Beads fill a little under half of the table, which leaves room between the islands.
const beads_per_hundred_cells = 48
const ants_per_hundred_cells = 14

pub type World {
  pub readonly shape: Lattice,
  pub readonly walls: Walls,
  pub readonly pens: Pens,
  pub readonly book: Ledger,
  pub readonly bodies: List<Body>,
  pub readonly ants: List<Ant>,
  pub readonly feelers: Feelers,
  pub readonly jar: Spill,
  pub readonly spoon: Spoon = Spoon.raised(),
  pub readonly time: F64 = 0.0,
  rng: Rng,
}
  // Each bead has one body and each ant one pair of jaws, and all of them are on the same table.
  claim @bodies.size == @book.kinds.size and @ants.size == @book.jaws.size
  claim @book.cells.size == @shape.cell_count() and @feelers.shape == @shape
  claim @jar.poured <= @bodies.size
  // The scents are never out of date.
  claim @feelers.smells_pins_of(@book)
  // Nor are the pens, or what the ants know of them.
  claim @walls.shape == @shape and @pens == Pens.of(@shape, @walls.is_walled)
  claim @feelers.pens == @pens
  claim every cell, is_walled in @walls.is_walled { @pens.is_open(cell) != is_walled }
  // No bead rests on a wall, no ant stands on one, and a bead's body is in the pen of its place.
  claim every cell, held in @book.cells { held is none or not @walls.is_walled[cell] }
  claim every ant in @ants { ant.is_in_the_open(@shape, @pens) }
  claim every bead, body in @bodies { body.is_penned(@book.places[bead], @ants, @shape, @pens) }
  // These hold for a method that's added later, too.
  claim every method { @book.has_same_beads(old @book) and @shape == old @shape }
  claim every method except [toggle_pin, move_pin] { @book.keeps_beads_and_pins(old @book) }
  claim every method except [dip_spoon, let_go] { @spoon.is_held == old @spoon.is_held }
  claim every method except [notice] { @feelers.senses == old @feelers.senses }
  // While the walls stay as they are, nothing leaves its pen but a dragged pin.
  claim every method except [build, take_down, take_down_all] {
    @walls == old @walls and @pens == old @pens and @keeps_ants_penned(old self)
  }
  claim every method except [build, take_down, take_down_all, move_pin] {
    every bead, body in @bodies { body.keeps_pen(old @bodies[bead], @pens) }
  }

spec fn World.keeps_ants_penned(self, before: World) -> Bool {
  every id, ant in @ants { @pens.at(ant.cell) == @pens.at(before.ants[id].cell) }
}

pub fn World.new(shape: Lattice, seed: Int) -> World { World.within(Walls.new(shape), seed) }

// Says that a pen has from half to one and a half times its share of the beads, unless it's small.
spec fn World.has_share_in(self, pen: Pen) -> Bool {
  (area, open) = (@pens.area(pen, @shape.cell_count()), @pens.open_area(@shape.cell_count()))
  held = @bodies.count(body => body.is_in(pen, @pens))
  area < 150 or @bodies.size * area <= 2 * held * open <= 3 * @bodies.size * area
}

// A spill on a table where these walls stand.
pub fn World.within(take walls: Walls, seed: Int) -> World {
  claim result.walls == old walls

  // The claims on every method then keep each bead in its pen.
  claim if result.pens.has_walls() {
    every pen in 0..result.pens.count { result.has_share_in(pen) }
  }

  var rng = random.new(seed)
  shape = walls.shape
  pens = Pens.of(shape, walls.is_walled)
  bead_count = shape.cell_count() * beads_per_hundred_cells / 100
  ant_count = shape.cell_count() * ants_per_hundred_cells / 100
  kinds = spill.mixed_beads(bead_count, edit rng)
  jar = Spill.new(shape.size())
  proof pens_cover_the_rest(pens, walls.is_walled)

  // Among walls, each pen has its ants and beads from the start. Without any, the ants come from
  // the rim and the beads roll where they will.
  (colony, in_jar) = if pens.has_walls() {
    (ants.in_pens(ant_count, shape, pens, edit rng), jar.deal(bead_count, shape, pens, edit rng))
  } else {
    (ants.along_rim(ant_count, shape, edit rng), List.filled(bead_count, Body {}))
  }

  World {
    shape,
    walls,
    book: Ledger.new(kinds, shape.cell_count(), colony.size),
    bodies: in_jar,
    ants: colony,
    feelers: Feelers { shape, pens },
    pens,
    jar,
    rng,
  }
}

pub fn World.pinned(self) -> List<BeadId> {
  var found = List<BeadId>()
  for bead, place in @book.places {
    if place is :pinned(_) { found.push(bead) }
  }

  found
}

// The number of beads that are in the air after a shake.
pub fn World.count_tossed(self) -> Size { @bodies.count(body => body.flight is not none) }

// The nearest bead that's resting on the table. Beads are small, so a pinned one has a head start,
// or its pin would be hard to take out.
pub fn World.bead_near(self, at: Vec2, reach: F32) -> BeadId? {
  claim never panics

  var nearest: BeadId? = none, shortest = reach
  for bead, place in @book.places {
    if place is not :lying(_) | :pinned(_) { continue }
    head_start: F32 = if place is :pinned(_) { reach * 0.6 } else { 0.0 }
    distance = (@bodies[bead].at - at).length() - head_start
    if distance < shortest { (nearest, shortest) = (bead, distance) }
  }

  nearest
}

pub fn World.ant_near(self, at: Vec2) -> AntId? {
  List<AntId>.filled_by(@ants.size, id => id).min_by(id => (@ants[id].middle() - at).length())
}

// ## What the viewer does

pub fn World.toggle_pin(edit self, bead: BeadId) {
  require bead < @book.places.size
  claim @book.has_toggled(old @book, bead)

  @book.set_pinned(bead, @book.places[bead] is :lying(_))
  @feelers.renew_scents(@book)
}

// While `to` is on a wall, the bead is pinned where it is.
pub fn World.move_pin(edit self, bead: BeadId, to: Vec2) {
  require bead < @book.places.size
  claim @has_dragged(old self, bead, to)
  claim every other, body in @bodies { other == bead or body.course == old @bodies[other].course }

  (:lying(from) | :pinned(from)) = @book.places[bead] else return
  cell = if @walls.is_walled[@shape.cell_at(to)] { from } else { @shape.cell_at(to) }
  if @book.places[bead] == :pinned(cell) { return }
  @book.set_pinned(bead, true)
  @book.move_pin(bead, cell)
  if @book.places[bead] == :pinned(cell) { @bodies[bead].course = :over(cell) }
  @feelers.renew_scents(@book)
}

// Says that a bead has been dragged to the cell under `to`, or to its own if that one is walled.
pub spec fn World.has_dragged(self, before: World, bead: BeadId, to: Vec2) -> Bool {
  under = before.shape.cell_at(to)
  if before.walls.is_walled[under] and before.book.places[bead] is :lying(own) | :pinned(own) {
    @book.has_dragged(before.book, bead, own)
  } else {
    @book.has_dragged(before.book, bead, under)
  }
}

// The claims on every method cover the beads' kinds, the pins and the pens.
pub fn World.shake(edit self) {
  claim every place in @book.places { place is :loose | :pinned(_) }
  claim every held in @book.jaws { held is none }
  claim identical(self, World { ..old self, book: @book, bodies: @bodies, rng: @rng })

  // A bead that's pinned or still in the jar isn't even seen to move, and all the rest take off.
  claim every bead, body in @bodies {
    if bead >= @jar.poured or @book.places[bead] is :pinned(_) {
      identical(body, old @bodies[bead])
    } else {
      body.is_taking_off()
    }
  }

  shake.toss_all(edit @book, edit @bodies[..@jar.poured], @shape, @pens, edit @rng)
}

pub fn World.notice(edit self, senses: Senses) {
  claim identical(@book, old @book)
  claim @feelers.senses == senses

  @feelers.senses = senses
}

pub fn World.set_keenness(edit self, keenness: Keenness) {
  claim identical(@book, old @book)
  claim @feelers.keenness == keenness

  @feelers.keenness = keenness
}

pub fn World.dip_spoon(edit self, at: Vec2, radius: F32) {
  claim identical(@book, old @book)

  @spoon.dip(at, radius)
}

pub fn World.let_go(edit self) {
  claim identical(@book, old @book)

  @spoon.let_go()
}

// ## Time passing

// The ants live `pace` times as fast as everything else.
pub fn World.step(edit self, seconds: F32, pace: F32 = 1.0) {
  claim World.move_ants(seconds: seconds * pace) called
  claim never panics

  @time += F64(seconds)
  @jar.step(edit @bodies, edit @rng, seconds)
  @move_spoon(seconds)
  @move_ants(seconds * pace)
  @move_beads(seconds)
}

fn World.move_spoon(edit self, seconds: F32) {
  claim if old @spoon.depth == 0.0 { identical(self, old self) }

  if @spoon.depth == 0.0 { return }
  @spoon.step(seconds)
  @spoon.stir(edit @book, edit @bodies[..@jar.poured], seconds)
  @spoon.scare(edit @ants)
}

fn steps_in(seconds: F32) -> Size { (seconds / ants.longest_step).ceil().to_int_clamped(0, 1000) }

fn World.move_ants(edit self, seconds: F32) {
  // Each ant has one turn in each step, and all have the same feelers and the same time.
  claim Ant.step.calls.size == steps_in(seconds) * @ants.size
  claim every ant in 0..@ants.size { Ant.step(id: ant).calls.size == steps_in(seconds) }
  claim before Ant.step(_, _, _, felt, _, time) {
    felt == old @feelers and identical(time, seconds / F32(steps_in(seconds)))
  }

  steps = steps_in(seconds)
  for done in 0..steps {
    invariant Ant.step.calls.size == done * @ants.size
    invariant every other in 0..@ants.size { Ant.step(id: other).calls.size == done }

    for id, edit ant in @ants {
      ant.step(id, edit @book, @feelers, edit @rng, seconds / F32(steps))
    }
  }

  // No ant has moved a pin, so the scents needn't be renewed.
  proof pins.scents_last_while_pins_do(
    @feelers.steering_scents,
    @feelers.match_scents,
    old @book,
    @book,
    @shape,
    @pens,
  )
}

fn World.move_beads(edit self, seconds: F32) {
  easing = 1.0 - exp(-14.0 * seconds)
  for bead in 0..@jar.poured {
    edit body = @bodies[bead]
    match @book.places[bead] {
      :loose => body.move_loose(bead, edit @book, @shape, @pens, edit @rng, seconds)
      :lying(cell) | :pinned(cell) => {
        if @book.places[bead] is :lying(_) { body.catch_up(cell, @shape, @pens) }
        body.ease_toward(@shape.center(cell), easing)
        body.set_over(cell)
      }
      :carried(ant) => {
        body.at = @ants[ant].at
        body.set_over(@ants[ant].cell)
      }
    }
  }
}
