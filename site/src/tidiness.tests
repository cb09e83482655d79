import ./beads { Hue, Kind }
import ./lattice { Lattice }

// Fills the cells of a small table in order, with beads of these hues.
fn percent_for(hues: [Hue]) -> Int {
  var book = Ledger.new(hues.map(hue => Kind { hue, size: :small, shine: :glossy }), 100, 0)
  for bead in 0..hues.size { book.settle(bead, bead) }
  percent_sorted(book, Feelers { shape: Lattice { columns: 10, rows: 10 } })
}

expect percent_for([]) == 0
expect percent_for([7; 100]) == 100
expect percent_for(List<Hue>.filled_by(100, k => k * 13 % 36)) == 0

// One stray in the middle of a full table is the only bead that's out of place.
expect percent_for(List<Hue>.filled_by(100, k => if k == 55 { 25 } else { 7 })) == 99
