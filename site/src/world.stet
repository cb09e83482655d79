// Everything that's on the table, and how it moves on from one moment to the next.
import random { Rng }
import shading { Vec2, exp }
import ./ants { Ant }
import ./beads { Senses }
import ./bodies { Body }
import ./feelers { Feelers }
import ./lattice { Lattice }
import ./ledger { Ledger }
import ./spill { Spill }
import ./spoon { Spoon }

// Beads fill a little under half of the table, which leaves room between the islands.
const beads_per_hundred_cells = 48
const ants_per_hundred_cells = 14

pub type World {
  pub readonly shape: Lattice,
  pub readonly book: Ledger,
  pub readonly bodies: List<Body>,
  pub readonly ants: List<Ant>,
  pub readonly feelers: Feelers,
  pub readonly jar: Spill,
  pub readonly spoon: Spoon = Spoon.raised(),
  pub readonly time: F64 = 0.0,
  rng: Rng,
}

pub fn World.new(shape: Lattice, seed: Int) -> World {
  var rng = random.new(seed)
  bead_count = shape.cell_count() * beads_per_hundred_cells / 100
  ant_count = shape.cell_count() * ants_per_hundred_cells / 100
  World {
    shape,
    book: Ledger.new(spill.mixed_beads(bead_count, edit rng), shape.cell_count(), ant_count),
    bodies: List.filled(bead_count, Body {}),
    ants: List.filled_by(ant_count, _ => Ant.at_rim(shape, edit rng)),
    feelers: Feelers { shape },
    jar: Spill.new(shape.size()),
    rng,
  }
}

pub fn World.notice(edit self, senses: Senses) {
  claim identical(@book, old @book)

  @feelers.senses = senses
}

pub fn World.dip_spoon(edit self, at: Vec2, radius: F32) {
  claim identical(@book, old @book)

  @spoon.dip(at, radius)
}

pub fn World.let_go(edit self) {
  claim identical(@book, old @book)

  @spoon.let_go()
}

// The ants live `pace` times as fast as everything else.
pub fn World.step(edit self, seconds: F32, pace: F32 = 1.0) {
  claim @book.keeps_beads_and_pins(old @book)

  @time += F64(seconds)
  @jar.step(edit @bodies, edit @rng, seconds)
  @move_spoon(seconds)
  @move_ants(seconds * pace)
  @move_beads(seconds)
}

fn World.move_spoon(edit self, seconds: F32) {
  claim @book.keeps_beads_and_pins(old @book)

  if @spoon.depth == 0.0 { return }
  @spoon.step(seconds)
  @spoon.stir(edit @book, edit @bodies[..@jar.poured], seconds)
  @spoon.scare(edit @ants)
}

fn World.move_ants(edit self, seconds: F32) {
  claim @book.keeps_beads_and_pins(old @book)

  steps = (seconds / ants.longest_step).ceil().to_int_clamped(0, 1000)
  for _ in 0..steps {
    for id, edit ant in @ants {
      ant.step(id, edit @book, @feelers, edit @rng, seconds / F32(steps))
    }
  }
}

fn World.move_beads(edit self, seconds: F32) {
  claim @book.keeps_beads_and_pins(old @book)

  easing = 1.0 - exp(-14.0 * seconds)
  for bead in 0..@jar.poured {
    edit body = @bodies[bead]
    match @book.places[bead] {
      :loose => body.roll(bead, edit @book, @shape, edit @rng, seconds)
      :lying(cell) | :pinned(cell) => body.ease_toward(@shape.center(cell), easing)
      :carried(ant) => body.at = @ants[ant].at
    }
  }
}
