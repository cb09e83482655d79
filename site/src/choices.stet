// The one choice that an ant makes at each cell: whether to pick a bead up, or put its own down.
import ./beads { Kind }
import ./feelers { Feelers }
import ./ledger { AntId, Cell, Ledger }
import ./urges { Chance, Roll, drop_chance, lift_chance }

// These say whether the ant had the bead in its jaws before it chose, and after.
pub table Outcome | was_held: Bool | is_held: Bool {
  picked_up       | false          | true
  left            | false          | false
  put_down        | true           | false
  kept            | true           | true
}

// A choice that has been made, with the fit and the chance as they were then. Only `choose` can
// make one.
pub type Choice {
  pub readonly kind: Kind,
  pub readonly fit: Int,
  pub readonly chance: Chance,
  pub readonly outcome: Outcome,
}
  claim @chance < urges.certain or @outcome is :picked_up | :put_down

// Says that an ant has chosen as it should, and that no other bead has moved. Nothing but the fit
// and the roll decides, so the chances in urges.stet are the real ones.
pub spec fn is_choice(
  before: Ledger,
  after: Ledger,
  ant: AntId,
  cell: Cell,
  feelers: Feelers,
  roll: Roll,
) -> Bool {
  if before.jaws[ant] is some(bead)
      and before.cells[cell] is none
      and roll < drop_chance(feelers.fit(before, before.kinds[bead], cell)) {
    after.places == before.places.with_item_at(bead, :lying(cell))
  } else if before.jaws[ant] is none
      and before.cells[cell] is some(bead)
      and before.places[bead] is :lying(_)
      and roll < lift_chance(feelers.fit(before, before.kinds[bead], cell)) {
    after.places == before.places.with_item_at(bead, :carried(ant))
  } else {
    identical(after, before)
  }
}

// Says that this is a true record of an ant's choice, or none if it had nothing to choose.
pub spec fn is_record(
  made: Choice?,
  before: Ledger,
  after: Ledger,
  ant: AntId,
  cell: Cell,
  feelers: Feelers,
) -> Bool {
  was_held = before.jaws[ant] is not none
  at_stake = if not was_held {
    before.movable_at(cell)
  } else if before.cells[cell] is none {
    before.jaws[ant]
  } else {
    none
  }

  choice = made else return at_stake is none
  at_stake is some(bead)
    and choice.kind == before.kinds[bead]
    and choice.fit == feelers.fit(before, choice.kind, cell)
    and choice.chance == (if was_held { drop_chance(choice.fit) } else { lift_chance(choice.fit) })
    and choice.outcome.was_held == was_held
    and choice.outcome.is_held == (after.jaws[ant] is not none)
}

pub fn choose(edit book: Ledger, ant: AntId, cell: Cell, feelers: Feelers, roll: Roll) -> Choice? {
  require ant < book.jaws.size and cell < book.cells.size == feelers.shape.cell_count()
  claim book.keeps_beads_and_pins(old book)
  claim is_choice(old book, book, ant, cell, feelers, roll)
  claim is_record(result, old book, book, ant, cell, feelers)

  if book.jaws[ant] is some(bead) {
    if book.cells[cell] is not none { return none }
    kind = book.kinds[bead]
    fit = feelers.fit(book, kind, cell)
    chance = drop_chance(fit)
    if roll < chance { book.put_down(ant, cell) }
    Choice { kind, fit, chance, outcome: if roll < chance { :put_down } else { :kept } }
  } else {
    kind = book.kinds[try book.movable_at(cell)]
    fit = feelers.fit(book, kind, cell)
    chance = lift_chance(fit)
    if roll < chance { book.lift(ant, cell) }
    Choice { kind, fit, chance, outcome: if roll < chance { :picked_up } else { :left } }
  }
}
