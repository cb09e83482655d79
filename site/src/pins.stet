// A pinned bead gives off a scent, which draws beads like it and drives the rest away. That makes
// it the start of a heap. A scent works in two ways, and each has its own record:
//
// - The steering scents lure an ant that has a bead, from far off. Only the nearest pin's counts.
// - The match scents pull on a bead's fit, and so on the ant's choice. Every close pin's is kept.
import ./beads { Kind, Likeness, Senses }
import ./lattice { Lattice, Offset }
import ./ledger { Cell, Ledger }
import ./pens { Pen, Pens }

pub const scent_radius: F32 = 16.0

// A scent is 100 strong at its pin, and fades to nothing.
pub type Strength = Int where 0 <= it <= 100
pub data Scent { kind: Kind, strength: Strength }

// How strong a scent is at some way from its pin.
data Whiff { offset: Offset, strength: Strength }

const whiffs: List<Whiff> = (
  [Offset { down: 0, halves: 0 }] + lattice.offsets_within(scent_radius)
).map(offset => Whiff {
  offset,
  strength: ((1.0 - offset.length() / scent_radius) * 100.0).to_int_clamped(0, 100),
})

// A scent counts in the match only where it's stronger than this, or ants would strew their beads
// about as soon as they caught it.
const faint = 65
const match_whiffs: List<Whiff> = whiffs.filter(whiff => whiff.strength > faint)

// How much an ant that carries this kind wants to head here. Only a close match is drawn.
pub fn Scent.lure_for(self, kind: Kind, senses: Senses) -> Int {
  @lure(senses.likeness(kind, @kind))
}

fn Scent.lure(self, likeness: Likeness) -> Int { max(likeness - 45, -15) * @strength / 10 }

// What the scent adds to a bead's fit. It may steer a loose match away, but it never counts against
// a bead that the pinned one would welcome as a neighbor.
pub fn Scent.pull_on(self, kind: Kind, senses: Senses) -> Int {
  claim if senses.likeness(kind, @kind) > 0 { result >= 0 } else { result <= 0 }

  likeness = senses.likeness(kind, @kind)
  pull = @lure(likeness) * max(@strength - faint, 0) / 25
  if likeness > 0 { max(pull, 0) } else { pull }
}

// The most that any of these scents adds to a bead's fit, and the most that any takes from it.
pub fn strongest_pulls(close: [Scent], kind: Kind, senses: Senses) -> (Int, Int) {
  claim result.1 <= 0 <= result.0
  claim every scent in close { result.1 <= scent.pull_on(kind, senses) <= result.0 }
  claim result.0 == 0 or any scent in close { scent.pull_on(kind, senses) == result.0 }
  claim result.1 == 0 or any scent in close { scent.pull_on(kind, senses) == result.1 }

  var toward = 0, away = 0
  for scent in close {
    pull = scent.pull_on(kind, senses)
    toward = max(toward, pull)
    away = min(away, pull)
  }

  (toward, away)
}

// The more like the pinned bead one is, the more it's drawn. At the extremes, the pin's own kind is
// always drawn in, and a bead that clashes with it never is.
pub proof fn a_scent_favors_its_like(senses: Senses, scent: Scent, kind: Kind, other: Kind) {
  spec likeness = senses.likeness(kind, scent.kind)
  claim if likeness >= senses.likeness(other, scent.kind) {
    scent.lure_for(kind, senses) >= scent.lure_for(other, senses)
      and scent.pull_on(kind, senses) >= scent.pull_on(other, senses)
  }

  claim if likeness == beads.same {
    scent.pull_on(kind, senses) >= 0
      and (scent.strength == 0 or scent.lure_for(kind, senses) > 0)
      and (scent.strength < 70 or scent.pull_on(kind, senses) > 0)
  }

  claim if likeness <= 0 {
    scent.lure_for(kind, senses) <= 0 and scent.pull_on(kind, senses) <= 0
  }
}

// A welcome scent only ever adds to a fit, and an unwelcome one only ever takes from it. Each does
// so more for being stronger.
pub proof fn a_scent_pulls_one_way(
  scent: Scent,
  kind: Kind,
  senses: Senses,
  other: Scent,
  other_kind: Kind,
  other_senses: Senses,
) {
  spec likeness = senses.likeness(kind, scent.kind)
  spec other_likeness = other_senses.likeness(other_kind, other.kind)
  spec pull = scent.pull_on(kind, senses)
  spec other_pull = other.pull_on(other_kind, other_senses)
  claim if likeness >= other_likeness > 0 and scent.strength >= other.strength {
    pull >= other_pull
  }

  claim if 0 >= likeness >= other_likeness and scent.strength <= other.strength {
    pull >= other_pull
  }
}

// ## The scents that steer

// Says that every cell within range of `from` has a scent as strong as a pin there would give it.
spec fn steers_from(found: [Scent?], from: Cell, shape: Lattice) -> Bool {
  every whiff in whiffs { steers_at(found, from, whiff, shape) }
}

spec fn steers_at(found: [Scent?], from: Cell, whiff: Whiff, shape: Lattice) -> Bool {
  if shape.neighbor(from, whiff.offset) is some(cell) {
    cell < found.size and (found[cell]?.strength else 0) >= whiff.strength
  }
}

spec fn carries_to(cell: Cell, strength: Strength, from: Cell, shape: Lattice) -> Bool {
  any whiff in whiffs {
    shape.neighbor(from, whiff.offset) == cell and whiff.strength == strength
  }
}

spec fn has_source(
  scent: Scent,
  cell: Cell,
  pen: Pen?,
  book: Ledger,
  shape: Lattice,
  pens: Pens,
) -> Bool {
  any bead, place in book.places {
    place is :pinned(from)
      and pens.at(from) == pen
      and book.kinds[bead] == scent.kind
      and carries_to(cell, scent.strength, from, shape)
  }
}

spec fn steers_in_its_pen(found: [List<Scent?>], from: Cell, shape: Lattice, pens: Pens) -> Bool {
  if pens.at(from) is some(pen) { pen < found.size and steers_from(found[pen], from, shape) }
}

// Says that every pin can be smelled from its own pen, and that every scent that a pen's ants
// follow comes from a bead that's pinned in that pen now.
pub spec fn are_steering_scents_of(
  found: [List<Scent?>],
  book: Ledger,
  shape: Lattice,
  pens: Pens,
) -> Bool {
  (every place in book.places {
    if place is :pinned(from) { steers_in_its_pen(found, from, shape, pens) }
  })
    and every pen, layer in found {
      every cell, held in layer {
        if held is some(scent) { has_source(scent, cell, pen, book, shape, pens) }
      }
    }
}

// For each pen, the scent that steers its ants toward each cell, which is that of the pen's nearest
// pin. It lies over the whole table, as if the rest were bare, or ants would always veer away from
// a pin that's beside a wall. A pen without pins has an empty list.
pub fn steering_scents(book: Ledger, shape: Lattice, pens: Pens) -> List<List<Scent?>> {
  claim are_steering_scents_of(result, book, shape, pens)
  claim never panics

  var found = List.filled(pens.count, List<Scent?>())
  for bead, place in book.places {
    // The pins so far can still be smelled, since a scent only gives way to a stronger one.
    invariant every done in 0..bead {
      if book.places[done] is :pinned(from) { steers_in_its_pen(found, from, shape, pens) }
    }

    :pinned(cell) = place else continue
    pen = pens.at(cell) else continue
    if found[pen].is_empty() { found[pen] = List<Scent?>.filled(shape.cell_count(), none) }
    add_steering_scent(edit found[pen], book.kinds[bead], cell, shape)
  }

  found
}

// Says that a cell's scent is as it was, unless a stronger one has come from a pin in `from`.
spec fn is_steering_kept_or_beaten(
  before: Scent?,
  after: Scent?,
  cell: Cell,
  kind: Kind,
  from: Cell,
  shape: Lattice,
) -> Bool {
  after == before
    or (after is some(scent)
      and scent.kind == kind
      and scent.strength > (before?.strength else 0)
      and carries_to(cell, scent.strength, from, shape))
}

fn add_steering_scent(edit found: [Scent?], kind: Kind, from: Cell, shape: Lattice) {
  require found.size == shape.cell_count()
  claim steers_from(found, from, shape)
  claim every cell, held in found {
    is_steering_kept_or_beaten((old found)[cell], held, cell, kind, from, shape)
  }

  for done, whiff in whiffs {
    invariant every earlier in whiffs[..done] { steers_at(found, from, earlier, shape) }

    cell = shape.neighbor(from, whiff.offset) else continue
    if whiff.strength > (found[cell]?.strength else 0) {
      found[cell] = Scent { kind, strength: whiff.strength }
    }
  }
}

// ## The scents that count in the match

spec fn counts_in_match_at(
  found: [List<Scent>],
  kind: Kind,
  from: Cell,
  whiff: Whiff,
  shape: Lattice,
  pens: Pens,
) -> Bool {
  if shape.neighbor(from, whiff.offset) is some(cell) and pens.are_together(from, cell) {
    cell < found.size and found[cell].has(Scent { kind, strength: whiff.strength })
  }
}

// Says that each cell of its pen that's close to `from` has the scent of a pin of this kind there.
spec fn counts_in_matches(
  found: [List<Scent>],
  kind: Kind,
  from: Cell,
  shape: Lattice,
  pens: Pens,
) -> Bool {
  every whiff in whiffs {
    if whiff.strength > faint { counts_in_match_at(found, kind, from, whiff, shape, pens) }
  }
}

// Says that each cell lists every pin of its pen that's close to it, and only beads that are pinned
// in that pen now.
pub spec fn are_match_scents_of(
  found: [List<Scent>],
  book: Ledger,
  shape: Lattice,
  pens: Pens,
) -> Bool {
  (every bead, place in book.places {
    if place is :pinned(from) {
      counts_in_matches(found, book.kinds[bead], from, shape, pens)
    }
  })
    and every cell, close in found {
      every scent in close {
        scent.strength > faint and has_source(scent, cell, pens.at(cell), book, shape, pens)
      }
    }
}

// The scents that count in each cell's match. All are kept, so that no pin can mask another.
pub fn match_scents(book: Ledger, shape: Lattice, pens: Pens) -> List<List<Scent>> {
  claim are_match_scents_of(result, book, shape, pens)

  var found = List.filled(shape.cell_count(), List<Scent>())
  for bead, place in book.places {
    invariant every done in 0..bead {
      if book.places[done] is :pinned(from) {
        counts_in_matches(found, book.kinds[done], from, shape, pens)
      }
    }

    if place is :pinned(cell) {
      add_match_scent(edit found, book.kinds[bead], cell, shape, pens)
    }
  }

  found
}

pub spec fn is_match_scent_of(
  scent: Scent,
  cell: Cell,
  kind: Kind,
  from: Cell,
  shape: Lattice,
  pens: Pens,
) -> Bool {
  scent.kind == kind
    and scent.strength > faint
    and pens.are_together(from, cell)
    and carries_to(cell, scent.strength, from, shape)
}

fn add_match_scent(edit found: [List<Scent>], kind: Kind, from: Cell, shape: Lattice, pens: Pens) {
  require found.size == shape.cell_count()
  claim counts_in_matches(found, kind, from, shape, pens)
  claim every cell, close in old found {
    every scent in close { found[cell].has(scent) }
  }

  claim every cell, close in found {
    every scent in close {
      (old found)[cell].has(scent) or is_match_scent_of(scent, cell, kind, from, shape, pens)
    }
  }

  for done, whiff in match_whiffs {
    invariant every earlier in match_whiffs[..done] {
      counts_in_match_at(found, kind, from, earlier, shape, pens)
    }

    prove whiffs.has(whiff)
    cell = shape.neighbor(from, whiff.offset) else continue
    if pens.are_together(from, cell) { found[cell].push(Scent { kind, strength: whiff.strength }) }
  }

  prove every whiff in whiffs {
    if whiff.strength > faint { match_whiffs.has(whiff) }
  }
}

// ## Both

pub proof fn scents_last_while_pins_do(
  steering: [List<Scent?>],
  matching: [List<Scent>],
  before: Ledger,
  after: Ledger,
  shape: Lattice,
  pens: Pens,
) {
  require are_steering_scents_of(steering, before, shape, pens)
    and after.keeps_beads_and_pins(before)
  require are_match_scents_of(matching, before, shape, pens)
  claim are_steering_scents_of(steering, after, shape, pens)
    and are_match_scents_of(matching, after, shape, pens)
}
