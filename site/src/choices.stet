// The one choice that an ant makes at each cell: whether to pick a bead up, or put its own down.
import ./feelers { Feelers }
import ./ledger { AntId, Cell, Ledger }
import ./urges { Roll, drop_chance, lift_chance }

pub fn choose(edit book: Ledger, ant: AntId, cell: Cell, feelers: Feelers, roll: Roll) {
  claim book.keeps_beads_and_pins(old book)

  // Nothing but the fit and the roll decides, so the chances in urges.stet are the real ones.
  claim if old book.jaws[ant] is some(bead) and old book.cells[cell] is none {
    (book.places[bead] == :lying(cell))
      == (roll < drop_chance(feelers.fit(old book, book.kinds[bead], cell)))
  }

  claim if old book.jaws[ant] is none and old book.movable_at(cell) is some(bead) {
    (book.places[bead] == :carried(ant))
      == (roll < lift_chance(feelers.fit(old book, book.kinds[bead], cell)))
  }

  if book.jaws[ant] is some(bead) {
    if book.cells[cell] is not none { return }
    if roll < drop_chance(feelers.fit(book, book.kinds[bead], cell)) { book.put_down(ant, cell) }
  } else if book.movable_at(cell) is some(bead) {
    if roll < lift_chance(feelers.fit(book, book.kinds[bead], cell)) { book.lift(ant, cell) }
  }
}
