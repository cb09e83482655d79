import ./urges
import ./world { Laid, laid_out, red }

test "each cell has the scent of the nearest pin, which fades with distance" {
  teal = Kind { ..red, hue: 18 }
  var book = Ledger.new([red, teal], 40, 0)
  for bead in 0..2 {
    book.settle(bead, bead * 10)
    book.set_pinned(bead, true)
  }

  found = steering_scents(book, Lattice { columns: 40, rows: 1 }, Pens.open())[0]
  expect found[0] == Scent { kind: red, strength: 100 }
  expect found[1] == Scent { kind: red, strength: 93 }
  expect found[4] == Scent { kind: red, strength: 75 }
  expect found[6] == Scent { kind: teal, strength: 75 }
  expect found[26] is none
}

const shape = Lattice { columns: 30, rows: 24 }
type Spot = Int where 0 <= it < 720
type Spots = List<Spot> where it.size <= 6

// Each bead has its number for a hue, so a scent says which pin it's from.
test "the scents agree with a ruler, wherever the pins are" (spots: Spots) {
  kinds = List.filled_by(spots.size, hue => Kind { hue, size: :small, shine: :glossy })
  var book = Ledger.new(kinds, shape.cell_count(), 0)
  for bead, cell in spots {
    book.settle(bead, cell)
    book.set_pinned(bead, true)
  }

  layer = steering_scents(book, shape, Pens.open())[0]
  for cell in 0..shape.cell_count() {
    found = layer.get(cell) else none
    distances = spots.map(pin => (shape.center(pin) - shape.center(cell)).length())
    nearest = min(distances.min_by(distance => distance) else 16.0, 16.0)

    // A strength is rounded down to a whole number, which is worth 0.16 of a cell.
    expect -0.01 < 100.0 * (1.0 - nearest / 16.0) - F32(found?.strength else 0) < 1.01
    if found is some(scent) { expect distances[scent.kind.hue] < nearest + 0.17 }
  }

  for cell, close in match_scents(book, shape, Pens.open()) {
    in_range = List<Int>
      .filled_by(spots.size, bead => bead)
      .filter(
        bead => book.places[bead] is :pinned(pin)
          and (shape.center(pin) - shape.center(cell)).length() < 5.44
      )
    expect close.map(scent => Int(scent.kind.hue)) == in_range
  }
}

// ## Pins and the match

const patch_middle = 112

// The chance that a red bead is put down in the middle.
fn chance_among(senses: Senses, laid: [Laid]) -> Int {
  world = laid_out(senses, laid)
  urges.drop_chance(world.feelers.fit(world.book, red, patch_middle))
}

// They're in the rows above and below the middle, and two cells to its left.
const nine_reds: List<Laid> =
  [96, 97, 98, 99, 110, 126, 127, 128, 129].map(cell => Laid { kind: red, cell })

test "a neighbor that's one size off is no less welcome for being pinned" {
  by_size = Senses { size: true }
  medium = Laid { kind: Kind { ..red, size: :medium }, cell: patch_middle + 1 }
  expect chance_among(by_size, nine_reds) == 642
  expect chance_among(by_size, nine_reds + [medium]) == 667
  expect chance_among(by_size, nine_reds + [Laid { ..medium, is_pinned: true }]) >= 667
}

test "a nearer pin of a close shade doesn't mask one of the bead's own hue" {
  by_hue = Senses { hue: true }
  own = Laid { kind: red, cell: patch_middle + 2, is_pinned: true }
  close = Laid { kind: Kind { ..red, hue: 3 }, cell: patch_middle - 1, is_pinned: true }
  expect chance_among(by_hue, [own]) == 1000
  expect chance_among(by_hue, [own, close]) == 1000
}

test "a neighbor of the opposite hue is no more welcome for being pinned" {
  by_hue = Senses { hue: true }
  opposite = Laid { kind: Kind { ..red, hue: 18 }, cell: patch_middle + 1 }
  expect chance_among(by_hue, nine_reds + [opposite]) == 616
  expect chance_among(by_hue, nine_reds + [Laid { ..opposite, is_pinned: true }]) <= 616
}

// The cells are in the five rows through the middle, so that most pins are close enough to count.
data Drawn { hue: beads.Hue, size: beads.BeadSize, cell: Nearby, is_pinned: Bool }
type Nearby = Int where 75 <= it < 150

fn Drawn.laid(self) -> Laid {
  Laid { kind: Kind { ..red, hue: @hue, size: @size }, cell: @cell, is_pinned: @is_pinned }
}

test "whatever else is on the table, a pin counts the same way as its bead" (
  senses: Senses,
  others: List<Drawn>,
  one: Drawn,
  swapped: Drawn,
) {
  rest = others.filter(other => other.cell != one.cell).map(other => other.laid())
  lying = Laid { ..one.laid(), is_pinned: false }
  pinned = Laid { ..lying, is_pinned: true }
  rival = Laid { ..pinned, kind: swapped.laid().kind }
  fits = [rest, rest + [lying], rest + [pinned], rest + [rival]].map(laid => {
    world = laid_out(senses, laid)
    world.feelers.fit(world.book, red, patch_middle)
  })

  likeness = senses.likeness(red, pinned.kind)
  expect if likeness > 0 { fits[0] <= fits[1] <= fits[2] } else { fits[0] >= fits[1] >= fits[2] }
  expect if senses.likeness(red, rival.kind) >= likeness {
    fits[3] >= fits[2]
  } else {
    fits[3] <= fits[2]
  }
}
