// A pinned bead gives off a scent, which draws beads like it and drives the rest away. That makes
// it the start of a heap.
import ./beads { Kind, Senses }
import ./lattice { Lattice, Offset }
import ./ledger { Cell, Ledger }

pub const scent_radius: F32 = 16.0

const within_scent: List<Offset> =
  [Offset { down: 0, halves: 0 }] + lattice.offsets_within(scent_radius)

// A scent is 100 strong at its pin, and fades to nothing.
pub type Strength = Int where 0 <= it <= 100
pub data Scent { kind: Kind, strength: Strength }

// How much an ant that carries this kind wants to head here. Only a close match is drawn.
pub fn Scent.lure_for(self, kind: Kind, senses: Senses) -> Int {
  max(senses.likeness(kind, @kind) - 45, -15) * @strength / 10
}

// What the scent adds to a bead's fit. That counts only close to the pin, or ants would strew their
// beads about as soon as they caught the scent.
pub fn Scent.pull_on(self, kind: Kind, senses: Senses) -> Int {
  @lure_for(kind, senses) * max(@strength - 65, 0) / 25
}

// The more like the pinned bead one is, the more it's drawn. At the extremes, the pin's own kind is
// always drawn in, and a bead that clashes with it never is.
pub proof fn a_scent_favors_its_like(senses: Senses, scent: Scent, kind: Kind, other: Kind) {
  spec likeness = senses.likeness(kind, scent.kind)
  claim if likeness >= senses.likeness(other, scent.kind) {
    scent.lure_for(kind, senses) >= scent.lure_for(other, senses)
      and scent.pull_on(kind, senses) >= scent.pull_on(other, senses)
  }

  claim if likeness == beads.same {
    scent.pull_on(kind, senses) >= 0
      and (scent.strength == 0 or scent.lure_for(kind, senses) > 0)
      and (scent.strength < 70 or scent.pull_on(kind, senses) > 0)
  }

  claim if likeness <= 0 {
    scent.lure_for(kind, senses) <= 0 and scent.pull_on(kind, senses) <= 0
  }
}

// The scent in each cell, which is that of the nearest pin.
pub fn scents(book: Ledger, shape: Lattice) -> List<Scent?> {
  var found = List<Scent?>.filled(shape.cell_count(), none)
  for bead, place in book.places {
    if place is :pinned(cell) { spread(edit found, book.kinds[bead], cell, shape) }
  }

  found
}

fn spread(edit found: [Scent?], kind: Kind, from: Cell, shape: Lattice) {
  for offset in within_scent {
    cell = shape.neighbor(from, offset) else continue
    strength = ((1.0 - offset.length() / scent_radius) * 100.0).to_int_clamped(0, 100)
    if strength > (found[cell]?.strength else 0) { found[cell] = Scent { kind, strength } }
  }
}
