// A pinned bead gives off a scent, which draws beads like it and drives the rest away. That makes
// it the start of a heap.
import ./beads { Kind, Senses }
import ./lattice { Lattice, Offset }
import ./ledger { Cell, Ledger }

pub const scent_radius: F32 = 16.0
const within_scent: List<Offset> = lattice.offsets_within(scent_radius)

// A scent is 100 strong at its pin, and fades to nothing.
pub type Strength = Int where 0 <= it <= 100
pub data Scent { kind: Kind, strength: Strength }

// How much an ant that carries this kind wants to head here. Only a close match is drawn.
pub fn Scent.lure_for(self, kind: Kind, senses: Senses) -> Int {
  max(senses.likeness(kind, @kind) - 45, -15) * @strength / 10
}

// What the scent adds to a bead's fit. That counts only close to the pin, or ants would strew their
// beads about as soon as they caught the scent.
pub fn Scent.pull_on(self, kind: Kind, senses: Senses) -> Int {
  @lure_for(kind, senses) * max(@strength - 65, 0) / 25
}

// The more like the pinned bead one is, the more it's drawn. At the extremes, the pin's own kind is
// always drawn in, and a bead that clashes with it never is.
pub proof fn a_scent_favors_its_like(senses: Senses, scent: Scent, kind: Kind, other: Kind) {
  spec likeness = senses.likeness(kind, scent.kind)
  claim if likeness >= senses.likeness(other, scent.kind) {
    scent.lure_for(kind, senses) >= scent.lure_for(other, senses)
      and scent.pull_on(kind, senses) >= scent.pull_on(other, senses)
  }

  claim if likeness == beads.same {
    scent.pull_on(kind, senses) >= 0
      and (scent.strength == 0 or scent.lure_for(kind, senses) > 0)
      and (scent.strength < 70 or scent.pull_on(kind, senses) > 0)
  }

  claim if likeness <= 0 {
    scent.lure_for(kind, senses) <= 0 and scent.pull_on(kind, senses) <= 0
  }
}

// The scent in each cell, which is that of the nearest pin.
pub fn scents(book: Ledger, shape: Lattice) -> List<Scent?> {
  var found = List<Scent?>.filled(shape.cell_count(), none)
  for bead, place in book.places {
    if place is :pinned(cell) { spread(edit found, book.kinds[bead], cell, shape) }
  }

  found
}

fn spread(edit found: [Scent?], kind: Kind, from: Cell, shape: Lattice) {
  for offset in within_scent {
    cell = shape.neighbor(from, offset) else continue
    strength = ((1.0 - offset.length() / scent_radius) * 100.0).to_int_clamped(0, 100)
    if strength > (found[cell]?.strength else 0) { found[cell] = Scent { kind, strength } }
  }
}

test "each cell has the scent of the nearest pin, which fades with distance" {
  (red, teal) =
    (Kind { hue: 0, size: :small, shine: :glossy }, Kind { hue: 18, size: :small, shine: :glossy })
  var book = Ledger.new([red, teal], 40, 0)
  for bead in 0..2 {
    book.settle(bead, bead * 10)
    book.set_pinned(bead, true)
  }

  found = scents(book, Lattice { columns: 40, rows: 1 })
  expect found[1] == Scent { kind: red, strength: 93 }
  expect found[4] == Scent { kind: red, strength: 75 }
  expect found[6] == Scent { kind: teal, strength: 75 }
  expect found[26] is none
}
