// A measure of how far the sorting has come. It's for the viewer, and the ants know nothing of it.
import ./feelers { Feelers }
import ./ledger { Ledger }

// A bead at the edge of a well sorted heap fits about this well, and one in a jumble seldom does.
const good_fit = 300

// The percentage of the beads on the table, leaving out those on the move, that are well placed.
// Those that a shake has `tossed` count as ill placed, or the pins alone would make the figure.
pub fn percent_sorted(book: Ledger, feelers: Feelers, tossed: Size = 0) -> Int {
  var lying = 0, sorted = 0
  for cell, held in book.cells {
    bead = held else continue
    lying += 1
    if feelers.fit(book, book.kinds[bead], cell) >= good_fit { sorted += 1 }
  }

  if lying == 0 { 0 } else { sorted * 100 / (lying + tossed) }
}
