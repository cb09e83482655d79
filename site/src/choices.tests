import ./beads { Kind }
import ./lattice { Lattice }

const by_hue = Feelers { shape: Lattice { columns: 7, rows: 7 } }

// An ant brings a red bead to the middle of a table that has a row of other beads on either side.
// This counts the rolls, of the thousand there are, at which it puts the bead down.
fn drops_among(hues: [beads.Hue]) -> Int {
  kinds = ([beads.Hue(0)] + hues).map(hue => Kind { hue, size: :small, shine: :glossy })
  var book = Ledger.new(kinds, 49, 1)
  book.settle(0, 24)
  book.lift(0, 24)
  for k in 0..hues.size { book.settle(k + 1, 15 + k % 5 + k / 5 * 14) }

  var drops = 0
  for roll in 0..urges.certain {
    var tried = copy book
    _ = choose(edit tried, 0, 24, by_hue, roll)
    if tried.jaws[0] is none { drops += 1 }
  }

  drops
}

test "an ant puts a bead down more readily among more beads like it" {
  (foreign, near, alike) = (drops_among([18; 10]), drops_among([4; 10]), drops_among([0; 10]))
  expect 0 < foreign < near < alike
  expect foreign < drops_among([0; 5]) < alike
}
