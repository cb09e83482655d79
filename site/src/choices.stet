// The one choice that an ant makes at each cell: whether to pick a bead up, or put its own down.
import ./feelers { Feelers }
import ./ledger { AntId, Cell, Ledger }
import ./urges { Roll, drop_chance, lift_chance }

// Says that an ant has chosen as it should, and that no other bead has moved. Nothing but the fit
// and the roll decides, so the chances in urges.stet are the real ones.
pub spec fn is_choice(
  before: Ledger,
  after: Ledger,
  ant: AntId,
  cell: Cell,
  feelers: Feelers,
  roll: Roll,
) -> Bool {
  if before.jaws[ant] is some(bead)
      and before.cells[cell] is none
      and roll < drop_chance(feelers.fit(before, before.kinds[bead], cell)) {
    after.places == before.places.with_item_at(bead, :lying(cell))
  } else if before.jaws[ant] is none
      and before.cells[cell] is some(bead)
      and before.places[bead] is :lying(_)
      and roll < lift_chance(feelers.fit(before, before.kinds[bead], cell)) {
    after.places == before.places.with_item_at(bead, :carried(ant))
  } else {
    identical(after, before)
  }
}

pub fn choose(edit book: Ledger, ant: AntId, cell: Cell, feelers: Feelers, roll: Roll) {
  require ant < book.jaws.size and cell < book.cells.size == feelers.shape.cell_count()
  claim book.keeps_beads_and_pins(old book)
  claim is_choice(old book, book, ant, cell, feelers, roll)

  if book.jaws[ant] is some(bead) {
    if book.cells[cell] is not none { return }
    if roll < drop_chance(feelers.fit(book, book.kinds[bead], cell)) { book.put_down(ant, cell) }
  } else if book.movable_at(cell) is some(bead) {
    if roll < lift_chance(feelers.fit(book, book.kinds[bead], cell)) { book.lift(ant, cell) }
  }
}
