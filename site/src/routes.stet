// Ways from one cell of a pen to another that cross no wall.
import shading { Vec2, saturate, vec2 }
import ./bodies { spot_in }
import ./lattice { Lattice, row_height }
import ./ledger { Cell }
import ./pens { Pens }

// A line keeps this far from a wall, so that rounding can't make a bead touch it.
const clearance: F32 = 0.05

// Each pen has a hub. From any other cell, `next` is the first of its `steps` toward that.
data Signpost { next: Cell, steps: Int }

pub type Routes { shape: Lattice, pens: Pens, signposts: List<Signpost?> }

pub fn Routes.new(shape: Lattice, pens: Pens, hubs: [Cell]) -> Routes {
  var signposts = List<Signpost?>.filled(shape.cell_count(), none), edge = Deque<Cell>()
  for hub in hubs {
    signposts[hub] = Signpost { next: hub, steps: 0 }
    edge.push_back(hub)
  }

  while edge.pop_front() is some(cell) {
    steps = (signposts[cell]?.steps else 0) + 1
    for other in shape.beside(cell) {
      if signposts[other] is not none or not pens.is_open(other) { continue }
      signposts[other] = Signpost { next: cell, steps }
      edge.push_back(other)
    }
  }

  Routes { shape, pens, signposts }
}

// The places to turn at, up to the one in `to`. It's a straight line if no wall is in the way.
pub fn Routes.between(self, from: Cell, to: Cell) -> List<Vec2> {
  if @is_clear(from, to) { return [spot_in(to, @shape)] }

  trail = @trail(from, to)
  var turns = List<Vec2>(), done = 0
  while done < trail.size - 1 {
    var ahead = trail.size - 1 - done
    while ahead > 1 and not @is_clear(trail[done], trail[done + ahead]) { ahead = ahead * 2 / 3 }
    done += ahead
    turns.push(spot_in(trail[done], @shape))
  }

  turns
}

// Goes a cell at a time from both ends toward the hub, until the two ways meet.
fn Routes.trail(self, from: Cell, to: Cell) -> List<Cell> {
  var out = List<Cell>(), back = List<Cell>(), a = from, b = to
  while a != b {
    (some(at_a), some(at_b)) = (@signposts[a], @signposts[b]) else panic("each pen has a hub")
    if at_a.steps >= at_b.steps {
      out.push(a)
      a = at_a.next
    } else {
      back.push(b)
      b = at_b.next
    }
  }

  out + [a] + back.reversed()
}

// Says that every cell on the straight line between these two is open. It goes a row at a time.
fn Routes.is_clear(self, a: Cell, b: Cell) -> Bool {
  if not @pens.has_walls() { return true }

  (top, bottom) = (spot_in(min(a, b), @shape), spot_in(max(a, b), @shape))
  drop = max(bottom.y - top.y, 0.001)
  for row in min(a, b) / @shape.columns..=max(a, b) / @shape.columns {
    y = (F32(row) + 0.5) * row_height
    reach = row_height / 2.0 + clearance
    enters = top.mix(bottom, saturate((y - reach - top.y) / drop)).x
    leaves = top.mix(bottom, saturate((y + reach - top.y) / drop)).x
    first = @shape.cell_at(vec2(min(enters, leaves) - clearance, y))
    last = @shape.cell_at(vec2(max(enters, leaves) + clearance, y))
    for cell in first..=last {
      if not @pens.is_open(cell) { return false }
    }
  }

  true
}
