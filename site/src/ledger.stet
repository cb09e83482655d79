// The record of where every bead is. Other modules can only change a Ledger through these methods,
// so its rules hold whatever the ants and the viewer do.
import ./beads { Kind }

// Beads, ants and the table's cells are each numbered from zero.
pub type BeadId = Size
pub type AntId = Size
pub type Cell = Size

// A loose bead is in the jar, rolling or in the air. Its body, in bodies.stet, says how it moves.
pub type Place = loose | lying(Cell) | pinned(Cell) | carried(AntId)

// `kinds` and `places` have an item for each bead, `cells` for each cell and `jaws` for each ant.
pub type Ledger {
  pub readonly kinds: List<Kind>,
  pub readonly places: List<Place>,
  pub readonly cells: List<BeadId?>,
  pub readonly jaws: List<BeadId?>,
}
  claim @places.size == @kinds.size
  // No bead is lost: each is really found where it's said to be. A cell or an ant has room for just
  // one, so no two beads share either.
  claim every bead, place in @places {
    match place {
      :loose => true
      :lying(cell) | :pinned(cell) => cell < @cells.size and @cells[cell] == bead
      :carried(ant) => ant < @jaws.size and @jaws[ant] == bead
    }
  }
  // No bead is made up or doubled: a cell or an ant only holds a bead whose one place it is.
  claim every cell, held in @cells {
    if held is some(bead) {
      bead < @places.size and (@places[bead] == :lying(cell) or @places[bead] == :pinned(cell))
    }
  }
  claim every ant, held in @jaws {
    if held is some(bead) { bead < @places.size and @places[bead] == :carried(ant) }
  }
  // These hold for a method that's added later, too.
  claim every method { @has_same_beads(old self) }
  claim every method except [set_pinned, move_pin] { @keeps_beads_and_pins(old self) }

// Starts with a full jar and a bare table.
pub fn Ledger.new(take kinds: List<Kind>, cell_count: Size, ant_count: Size) -> Ledger {
  claim result.kinds == kinds and result.cells.size == cell_count and result.jaws.size == ant_count
  claim every place in result.places { place is :loose }

  Ledger {
    places: List.filled(kinds.size, Place.loose),
    cells: List<BeadId?>.filled(cell_count, none),
    jaws: List<BeadId?>.filled(ant_count, none),
    kinds,
  }
}

// Says that these are the same beads as before, on a table of the same size and with as many ants.
pub spec fn Ledger.has_same_beads(self, before: Ledger) -> Bool {
  @kinds == before.kinds and @cells.size == before.cells.size and @jaws.size == before.jaws.size
}

// Says that these are the same beads as before, with the same ones pinned in the same cells.
pub spec fn Ledger.keeps_beads_and_pins(self, before: Ledger) -> Bool {
  @has_same_beads(before) and every bead, place in before.places {
    if place is :pinned(_) or @places[bead] is :pinned(_) { @places[bead] == place }
  }
}

// The bead that's lying in a cell, unless it's pinned there.
pub fn Ledger.movable_at(self, cell: Cell) -> BeadId? {
  require cell < @cells.size
  claim never panics

  bead = try @cells[cell]
  if @places[bead] is :lying(_) { bead } else { none }
}

pub fn Ledger.has_pin_at(self, cell: Cell) -> Bool {
  require cell < @cells.size

  @cells[cell] is some(bead) and @places[bead] is :pinned(_)
}

// ## What ants do

// An ant picks up the bead in a cell, unless that's pinned or its jaws are full.
pub fn Ledger.lift(edit self, ant: AntId, cell: Cell) {
  require ant < @jaws.size and cell < @cells.size
  claim if old @jaws[ant] is none and old @movable_at(cell) is some(bead) {
    @places == (old @places).with_item_at(bead, :carried(ant))
  } else {
    identical(self, old self)
  }

  if @jaws[ant] is not none { return }
  bead = @movable_at(cell) else return
  @cells[cell] = none
  @jaws[ant] = bead
  @places[bead] = :carried(ant)
}

// An ant puts its bead down in a cell, unless that's taken.
pub fn Ledger.put_down(edit self, ant: AntId, cell: Cell) {
  require ant < @jaws.size and cell < @cells.size
  claim if old @cells[cell] is none and old @jaws[ant] is some(bead) {
    @places == (old @places).with_item_at(bead, :lying(cell))
  } else {
    identical(self, old self)
  }

  if @cells[cell] is not none { return }
  bead = @jaws[ant] else return
  @jaws[ant] = none
  @cells[cell] = bead
  @places[bead] = :lying(cell)
}

// ## Rolling

// Sets a bead rolling, from a cell or from an ant's jaws. A pinned one stays where it is.
pub fn Ledger.knock_loose(edit self, bead: BeadId) {
  require bead < @places.size
  claim old @places[bead] is :pinned(_) or @places == (old @places).with_item_at(bead, :loose)

  match @places[bead] {
    :lying(cell) => @cells[cell] = none
    :carried(ant) => @jaws[ant] = none
    :loose | :pinned(_) => return
  }

  @places[bead] = :loose
}

// A loose bead comes to rest in a cell, unless that's taken.
pub fn Ledger.settle(edit self, bead: BeadId, cell: Cell) {
  require bead < @places.size and cell < @cells.size
  claim if old @places[bead] is :loose and old @cells[cell] is none {
    @places == (old @places).with_item_at(bead, :lying(cell))
  } else {
    identical(self, old self)
  }

  if @places[bead] is not :loose or @cells[cell] is not none { return }
  @cells[cell] = bead
  @places[bead] = :lying(cell)
}

// ## Pins

// Says that a resting bead has gained or lost its pin, and that nothing else has changed.
pub spec fn Ledger.has_toggled(self, before: Ledger, bead: BeadId) -> Bool {
  @places == match before.places[bead] {
    :lying(cell) => before.places.with_item_at(bead, :pinned(cell))
    :pinned(cell) => before.places.with_item_at(bead, :lying(cell))
    :loose | :carried(_) => before.places
  }
}

// Says that a resting bead is now pinned in `to`, and that all else is as it was, but for a bead
// that lay there and is now loose. If that one has a pin of its own, the first is pinned where it
// was.
pub spec fn Ledger.has_dragged(self, before: Ledger, bead: BeadId, to: Cell) -> Bool {
  @places == match before.places[bead] {
    :lying(from) | :pinned(from) => match before.cells[to] {
      none => before.places.with_item_at(bead, :pinned(to))
      some(other) if before.places[other] is :pinned(_) =>
        before.places.with_item_at(bead, :pinned(from))
      some(other) => before.places.with_item_at(other, :loose).with_item_at(bead, :pinned(to))
    }
    :loose | :carried(_) => before.places
  }
}

// Pins a bead that's lying in a cell, or takes its pin out.
pub fn Ledger.set_pinned(edit self, bead: BeadId, is_pinned: Bool) {
  require bead < @places.size
  claim @cells == old @cells and @jaws == old @jaws
  claim every other, place in old @places { other == bead or @places[other] == place }
  claim if old @places[bead] is :lying(_) | :pinned(_) {
    (@places[bead] is :pinned(_)) == is_pinned
  }

  match @places[bead] {
    :lying(cell) | :pinned(cell) => @places[bead] = if is_pinned {
      :pinned(cell)
    } else {
      :lying(cell)
    }
    :loose | :carried(_) => return
  }
}

// Pins a resting bead in another cell, and knocks loose whatever lay there. If that has a pin of
// its own, nothing changes.
pub fn Ledger.move_pin(edit self, bead: BeadId, to: Cell) {
  require bead < @places.size and to < @cells.size
  claim every other, place in old @places {
    if other != bead and place is :pinned(_) { @places[other] == place }
  }

  if @places[bead] is not :lying(_) | :pinned(_) { return }
  if @cells[to] is some(other) {
    if @places[other] is :pinned(_) { return }
    @knock_loose(other)
  }

  @set_pinned(bead, false)
  @knock_loose(bead)
  @settle(bead, to)
  @set_pinned(bead, true)
}
