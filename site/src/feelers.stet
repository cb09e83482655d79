// What an ant can tell about its surroundings. It has no map and no memory.
//
// The card and README.md speak of a bead's "match". That word is taken in Stet, so the code calls
// it the bead's "fit". A fit is in thousandths, and the card shows it as a percentage.
import ./beads { Kind, Senses }
import ./lattice { Lattice, Offset }
import ./ledger { Cell, Ledger }
import ./pens { Pens }
import ./pins { Scent }
import ./urges

part feelers_proofs

// An ant can feel the 30 cells that are nearest to it.
const within_reach: List<Offset> = lattice.offsets_within(2.7)

// How sharply an ant with a bead turns toward beads like it. Dull ants wander and build round
// islands. Keen ones run along the bands of their own color, and draw the heaps out into rivers.
pub type Keenness = Int where 0 <= it <= 10
pub const usual_keenness: Keenness = 3

// `steering_scents` has a list for each pen. Those lists and `match_scents` have an item for each
// cell, or are empty until the first pin.
pub data Feelers {
  shape: Lattice,
  pens: Pens = Pens.open(),
  senses: Senses = Senses { hue: true },
  keenness: Keenness = usual_keenness,
  steering_scents: List<List<Scent?>> = [],
  match_scents: List<List<Scent>> = [],
}

// Says that the scents are those of the pins on this table.
pub spec fn Feelers.smells_pins_of(self, book: Ledger) -> Bool {
  pins.are_steering_scents_of(@steering_scents, book, @shape, @pens)
    and pins.are_match_scents_of(@match_scents, book, @shape, @pens)
}

pub fn Feelers.renew_scents(edit self, book: Ledger) {
  @steering_scents = pins.steering_scents(book, @shape, @pens)
  @match_scents = pins.match_scents(book, @shape, @pens)
}

// How like `kind` the bead in a cell is, to an ant in `from`. A bare cell counts for nothing, and
// so does one that's beyond the rim or outside the ant's pen.
pub fn Feelers.likeness_at(self, book: Ledger, kind: Kind, place: Cell?, from: Cell) -> Int {
  cell = place else return 0
  bead = book.cells[cell] else return 0
  if @pens.are_together(from, cell) { @senses.likeness(kind, book.kinds[bead]) } else { 0 }
}

// How much a cell's scent draws an ant in `from`.
pub fn Feelers.lure_at(self, kind: Kind, cell: Cell, from: Cell) -> Int {
  pen = @pens.at(from) else return 0
  layer = @steering_scents.get(pen) else return 0
  if layer.get(cell) is some(some(scent)) { scent.lure_for(kind, @senses) } else { 0 }
}

// Says that an ant in this cell can feel a free one in its pen.
pub fn Feelers.has_room_near(self, book: Ledger, cell: Cell) -> Bool {
  require cell < book.cells.size == @shape.cell_count()

  book.cells[cell] is none
    or within_reach.any(
      offset => @shape.neighbor(cell, offset) is some(near)
        and book.cells[near] is none
        and @pens.are_together(cell, near)
    )
}

// What pins add to a bead's fit in a cell, or take from it. Only the strongest pull each way
// counts, so that no crowd of pins can outweigh a heap.
fn Feelers.pull_at(self, kind: Kind, cell: Cell) -> Int {
  close = @match_scents.get(cell) else return 0
  (toward, away) = pins.strongest_pulls(close, kind, @senses)
  toward + away
}

// How well a bead would match what's around a cell. A bed of its own kind gives 1000.
pub fn Feelers.fit(self, book: Ledger, kind: Kind, cell: Cell) -> Int {
  require book.cells.size == @shape.cell_count()
  claim never panics

  company =
    within_reach.sum(offset => @likeness_at(book, kind, @shape.neighbor(cell, offset), cell))
  company / 3 + @pull_at(kind, cell)
}
