// What's proved of the match and the steering in feelers.stet. Nothing here is ever run.
part of feelers

// ## What a better match is

// A bead that an ant brings to a cell, and all that's around it.
pub spec data Visit { feelers: Feelers, book: Ledger, kind: Kind, cell: Cell }

// How like the visiting bead its neighbor is. It's said without `likeness_at`, so that a slip there
// can't change the meaning too.
spec fn Visit.company(self, offset: Offset) -> Int {
  if @feelers.shape.neighbor(@cell, offset) is some(near)
      and @feelers.pens.at(near) == @feelers.pens.at(@cell)
      and @book.cells.get(near) is some(some(bead)) {
    @feelers.senses.likeness(@kind, @book.kinds[bead])
  } else {
    0
  }
}

spec fn Visit.match_scents(self) -> [Scent] {
  if @cell < @feelers.match_scents.size { @feelers.match_scents[@cell] } else { [] }
}

spec fn Visit.likeness_to(self, scent: Scent) -> Int { @feelers.senses.likeness(@kind, scent.kind) }

// Says that a scent here is at least as strong and as alike as `there` is in the other visit.
spec fn Visit.has_as_fair(self, there: Scent, other: Visit) -> Bool {
  any here in @match_scents() {
    here.strength >= there.strength and @likeness_to(here) >= other.likeness_to(there)
  }
}

// Says that a scent here is at least as strong and as unlike as `there` is in the other visit.
spec fn Visit.has_as_foul(self, there: Scent, other: Visit) -> Bool {
  any here in @match_scents() {
    here.strength >= there.strength and @likeness_to(here) <= other.likeness_to(there)
  }
}

// Says that no welcome scent of the other visit is lost, and that no unwelcome one is gained. A
// bead is welcome if its likeness is above zero.
spec fn Visit.has_pins_as_good_as(self, other: Visit) -> Bool {
  (every there in other.match_scents() {
    if other.likeness_to(there) > 0 { @has_as_fair(there, other) }
  })
    and every here in @match_scents() {
      if @likeness_to(here) <= 0 { other.has_as_foul(here, self) }
    }
}

// Says that each neighbor is at least as like the bead as in the other visit, and that the pins are
// no worse. Nothing that's out of reach comes into it.
spec fn Visit.matches_as_well_as(self, other: Visit) -> Bool {
  @has_pins_as_good_as(other)
    and every offset in within_reach { @company(offset) >= other.company(offset) }
}

proof fn better_pins_pull_no_less(worse: Visit, better: Visit) {
  require better.has_pins_as_good_as(worse)
  claim worse.feelers.pull_at(worse.kind, worse.cell)
    <= better.feelers.pull_at(better.kind, better.cell)

  prove every here in better.match_scents() {
    every there in worse.match_scents() {
      (if better.likeness_to(here) >= worse.likeness_to(there) > 0
          and here.strength >= there.strength {
        here.pull_on(better.kind, better.feelers.senses)
          >= there.pull_on(worse.kind, worse.feelers.senses)
      })
        and (if 0 >= better.likeness_to(here) >= worse.likeness_to(there)
            and here.strength <= there.strength {
              here.pull_on(better.kind, better.feelers.senses)
                >= there.pull_on(worse.kind, worse.feelers.senses)
            })
    }
  } by {
    pins.a_scent_pulls_one_way(
      here, better.kind, better.feelers.senses, there, worse.kind, worse.feelers.senses,
    )
  }
}

// The two visits may differ in everything: the bead, the cell, the table and what the ants notice.
pub proof fn a_better_match_never_hurts(worse: Visit, better: Visit) {
  require worse.book.cells.size == worse.feelers.shape.cell_count()
  require better.book.cells.size == better.feelers.shape.cell_count()
  require better.matches_as_well_as(worse)

  spec worse_fit = worse.feelers.fit(worse.book, worse.kind, worse.cell)
  spec better_fit = better.feelers.fit(better.book, better.kind, better.cell)
  claim worse_fit <= better_fit
  claim urges.drop_chance(worse_fit) <= urges.drop_chance(better_fit)
  claim urges.lift_chance(worse_fit) >= urges.lift_chance(better_fit)

  sum_le(
    within_reach,
    offset => worse.feelers.likeness_at(
      worse.book,
      worse.kind,
      worse.feelers.shape.neighbor(worse.cell, offset),
      worse.cell,
    ),
    offset => better.feelers.likeness_at(
      better.book,
      better.kind,
      better.feelers.shape.neighbor(better.cell, offset),
      better.cell,
    ),
  )
  better_pins_pull_no_less(worse, better)
  urges.a_better_fit_never_hurts(worse_fit, better_fit)
}

// No scent is so foul that an ant walks past a gap in the middle of a heap of its bead's own kind.
pub proof fn a_perfect_match_is_certain(visit: Visit) {
  require visit.book.cells.size == visit.feelers.shape.cell_count()
  require every offset in within_reach { visit.company(offset) == beads.same }
  claim urges.drop_chance(visit.feelers.fit(visit.book, visit.kind, visit.cell)) == urges.certain

  sum_le(
    within_reach,
    _ => beads.same,
    offset => visit.feelers.likeness_at(
      visit.book,
      visit.kind,
      visit.feelers.shape.neighbor(visit.cell, offset),
      visit.cell,
    ),
  )
}

// ## What a pin may do to the match

// A bead in the ant's pen, as it seems to the ant.
spec data Met { likeness: Int, is_pinned: Bool }

spec fn Visit.met_in(self, cell: Cell) -> Met? {
  if @feelers.pens.at(cell) != @feelers.pens.at(@cell) { return none }
  bead = try @book.cells[cell]
  Met {
    likeness: @feelers.senses.likeness(@kind, @book.kinds[bead]),
    is_pinned: @book.places[bead] is :pinned(_),
  }
}

// Says that a cell is no worse for the visitor than it was. A welcome bead may have come or been
// pinned, an unwelcome one may have gone or been freed, and any may have given way to a more alike.
spec fn is_no_worse(before: Met?, after: Met?) -> Bool {
  match (before, after) {
    (none, none) => true
    (none, some(new)) => new.likeness > 0
    (some(former), none) => former.likeness <= 0
    (some(former), some(new)) => new.likeness >= former.likeness
      and (if new.is_pinned and not former.is_pinned { new.likeness > 0 })
      and (if former.is_pinned and not new.is_pinned { former.likeness <= 0 })
  }
}

// Says that a pin in `from` gives the visited cell this scent.
spec fn Visit.smells(self, scent: Scent, from: Cell) -> Bool {
  @book.cells[from] is some(bead)
    and @book.places[bead] is :pinned(_)
    and pins.is_match_scent_of(scent, @cell, @book.kinds[bead], from, @feelers.shape, @feelers.pens)
}

proof fn a_close_pin_counts(visit: Visit, scent: Scent, from: Cell) {
  require visit.feelers.smells_pins_of(visit.book)
  require from < visit.book.cells.size and visit.smells(scent, from)
  claim visit.match_scents().has(scent)
}

// This is about the beads and pins themselves, however many there are and wherever they lie.
pub proof fn a_better_table_never_hurts(worse: Visit, better: Visit) {
  require worse.kind == better.kind and worse.cell == better.cell
  require worse.feelers.senses == better.feelers.senses
  require worse.feelers.shape == better.feelers.shape
  require worse.book.cells.size == better.book.cells.size == worse.feelers.shape.cell_count()
  require worse.feelers.smells_pins_of(worse.book) and better.feelers.smells_pins_of(better.book)
  require every cell in 0..worse.book.cells.size {
    is_no_worse(worse.met_in(cell), better.met_in(cell))
  }

  spec worse_fit = worse.feelers.fit(worse.book, worse.kind, worse.cell)
  spec better_fit = better.feelers.fit(better.book, better.kind, better.cell)
  claim worse_fit <= better_fit
  claim urges.drop_chance(worse_fit) <= urges.drop_chance(better_fit)
  claim urges.lift_chance(worse_fit) >= urges.lift_chance(better_fit)

  // A welcome pin of the worse table has one in the same cell of the better.
  prove every there in worse.match_scents() {
    if worse.likeness_to(there) > 0 { better.has_as_fair(there, worse) }
  } by {
    prove every from in 0..worse.book.cells.size {
      if worse.smells(there, from) { better.has_as_fair(there, worse) }
    } by {
      if better.book.cells[from] is some(bead) {
        a_close_pin_counts(better, Scent { ..there, kind: better.book.kinds[bead] }, from)
      }
    }
  }

  // An unwelcome pin of the better table has one in the same cell of the worse.
  prove every here in better.match_scents() {
    if better.likeness_to(here) <= 0 { worse.has_as_foul(here, better) }
  } by {
    prove every from in 0..worse.book.cells.size {
      if better.smells(here, from) { worse.has_as_foul(here, better) }
    } by {
      if worse.book.cells[from] is some(bead) {
        a_close_pin_counts(worse, Scent { ..here, kind: worse.book.kinds[bead] }, from)
      }
    }
  }

  a_better_match_never_hurts(worse, better)
}

// The two tables may differ in every bead and pin outside the visited pen, and in the walls there.
pub proof fn other_pens_change_no_match(one: Visit, other: Visit) {
  require one.kind == other.kind and one.cell == other.cell
  require one.feelers.senses == other.feelers.senses and one.feelers.shape == other.feelers.shape
  require one.book.cells.size == other.book.cells.size == one.feelers.shape.cell_count()
  require one.feelers.smells_pins_of(one.book) and other.feelers.smells_pins_of(other.book)
  require every cell in 0..one.book.cells.size { one.met_in(cell) == other.met_in(cell) }
  claim one.feelers.fit(one.book, one.kind, one.cell)
    == other.feelers.fit(other.book, other.kind, other.cell)

  a_better_table_never_hurts(one, other)
  a_better_table_never_hurts(other, one)
}

// ## How a scent steers

// The scent in the visited cell, to an ant that's feeling it from `from`.
spec fn Visit.scent(self, from: Cell) -> Scent? {
  layer = try @feelers.steering_scents.get(try @feelers.pens.at(from))
  layer.get(@cell) else none
}

// That of the bead's own kind is better than none, and better for being stronger. That of an unlike
// bead is worse than none.
spec fn Visit.has_as_good_a_scent_as(self, from: Cell, other: Visit, other_from: Cell) -> Bool {
  match (@scent(from), other.scent(other_from)) {
    (none, none) => true
    (some(here), none) => @likeness_to(here) == beads.same
    (none, some(there)) => other.likeness_to(there) <= 0
    (some(here), some(there)) if @likeness_to(here) == beads.same => here.strength >= there.strength
    (some(here), some(there)) =>
      here.strength == there.strength and @likeness_to(here) >= other.likeness_to(there)
  }
}

pub proof fn a_better_scent_draws_no_less(
  worse: Visit,
  worse_from: Cell,
  better: Visit,
  better_from: Cell,
) {
  require better.has_as_good_a_scent_as(better_from, worse, worse_from)
  claim worse.feelers.lure_at(worse.kind, worse.cell, worse_from)
    <= better.feelers.lure_at(better.kind, better.cell, better_from)
}
