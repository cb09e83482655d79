// Turns a drag into an unbroken line of cells.
import shading { Vec2 }
import ./lattice { Lattice }
import ./ledger { Cell }

// The line's tip moves on only once the pointer is this far from it. If it took every cell that the
// pointer grazed, the line would be two wide in places. It's under a cell, so the tip reaches the
// rim before the pointer does.
const leash: F32 = 0.95

// The pointer's way is looked at this often in each cell, so that its speed makes no difference.
const looks_per_cell: F32 = 8.0

// The slate shows for this far past the cells, and the keyboard's sight stops at their very edge.
const slate_edge: F32 = 0.15

// `older` is the number of walls that stood when the drag began. `tip` is the line's last cell, and
// is none while the pointer is off the table.
pub type Trowel { pub readonly older: Size, at: Vec2, tip: Cell? = none }

pub fn Trowel.new(at: Vec2, older: Size) -> Trowel { Trowel { older, at } }

// Returns the cells that the line gains on the way.
pub fn Trowel.move(edit self, to: Vec2, shape: Lattice) -> List<Cell> {
  claim every cell in result { cell < shape.cell_count() }

  looks = ((to - @at).length() * looks_per_cell).ceil().to_int_clamped(1, 1_000_000)
  var line = List<Cell>()
  for look in 0..=looks {
    @tip = follow(@tip, @at.mix(to, F32(look) / F32(looks)), shape, edit line)
  }

  @at = to
  line
}

// Returns the new tip.
fn follow(tip: Cell?, at: Vec2, shape: Lattice, edit line: List<Cell>) -> Cell? {
  if shape.keep_inside(at, -slate_edge) != at { return none }
  under = shape.cell_at(at)
  if tip is some(cell) and (cell == under or (shape.center(cell) - at).length() < leash) {
    return tip
  }

  line.push(under)
  under
}
