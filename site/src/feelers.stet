// What an ant can tell about its surroundings. It has no map and no memory.
import ./beads { Kind, Senses }
import ./lattice { Lattice, Offset }
import ./ledger { Cell, Ledger }
import ./pins { Scent }

// An ant can feel the 30 cells that are nearest to it.
const within_reach: List<Offset> = lattice.offsets_within(2.7)

// How sharply an ant with a bead turns toward beads like it. Dull ants wander and build round
// islands. Keen ones run along the bands of their own color, and draw the heaps out into rivers.
pub type Keenness = Int where 0 <= it <= 10
pub const usual_keenness: Keenness = 3

// `scents` has an item for each cell, or is empty until the first pin.
pub data Feelers {
  shape: Lattice,
  senses: Senses = Senses { hue: true },
  keenness: Keenness = usual_keenness,
  scents: List<Scent?> = [],
}

// How like `kind` the bead in a cell is. A bare cell, or one beyond the rim, counts for nothing.
pub fn Feelers.likeness_at(self, book: Ledger, kind: Kind, place: Cell?) -> Int {
  cell = place else return 0
  bead = book.cells[cell] else return 0
  @senses.likeness(kind, book.kinds[bead])
}

pub fn Feelers.lure_at(self, kind: Kind, cell: Cell) -> Int {
  if @scents.get(cell) is some(some(scent)) { scent.lure_for(kind, @senses) } else { 0 }
}

// What the scent of a pin adds to a bead's fit in a cell, or takes from it.
fn Feelers.pull_at(self, kind: Kind, cell: Cell) -> Int {
  if @scents.get(cell) is some(some(scent)) { scent.pull_on(kind, @senses) } else { 0 }
}

// How well a bead would match what's around a cell, on the scale that urges.stet uses.
pub fn Feelers.fit(self, book: Ledger, kind: Kind, cell: Cell) -> Int {
  require book.cells.size == @shape.cell_count()
  claim never panics

  company = within_reach.sum(offset => @likeness_at(book, kind, @shape.neighbor(cell, offset)))
  company / 3 + @pull_at(kind, cell)
}

// If every cell holds something at least as like the bead as it did, the bead fits at least as
// well.
pub proof fn better_company_fits_better(
  feelers: Feelers,
  worse: Ledger,
  better: Ledger,
  kind: Kind,
  cell: Cell,
) {
  require worse.cells.size == better.cells.size == feelers.shape.cell_count()
  require every other in 0..worse.cells.size {
    feelers.likeness_at(worse, kind, other) <= feelers.likeness_at(better, kind, other)
  }

  claim feelers.fit(worse, kind, cell) <= feelers.fit(better, kind, cell)

  sum_le(
    within_reach,
    offset => feelers.likeness_at(worse, kind, feelers.shape.neighbor(cell, offset)),
    offset => feelers.likeness_at(better, kind, feelers.shape.neighbor(cell, offset)),
  )
}
