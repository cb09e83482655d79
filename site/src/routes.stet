// Ways from one cell of a pen to another that cross no wall.
import shading { Vec2, saturate, vec2 }
import ./bodies { spot_in }
import ./lattice { Lattice, row_height }
import ./ledger { Cell }
import ./pens { Pens }

// A line keeps this far from a wall, so that rounding can't make a bead touch it.
const clearance: F32 = 0.05

// Each pen has a hub. The way there from a cell takes some straight `legs`, and the first of them
// ends in `next`.
data Signpost { next: Cell, legs: Int }

pub type Routes { shape: Lattice, pens: Pens, signposts: List<Signpost?> }

pub fn Routes.new(shape: Lattice, pens: Pens, hubs: [Cell]) -> Routes {
  var signposts = List<Signpost?>.filled(shape.cell_count(), none), edge = Deque<Cell>()
  for hub in hubs {
    signposts[hub] = Signpost { next: hub, legs: 0 }
    edge.push_back(hub)
  }

  while edge.pop_front() is some(cell) {
    here = signposts[cell] else panic("it had a signpost when it joined the edge")
    for other in shape.beside(cell) {
      if signposts[other] is not none or not pens.is_open(other) { continue }
      signposts[other] = if here.legs > 0 and is_clear(other, here.next, shape, pens) {
        here
      } else {
        Signpost { next: cell, legs: here.legs + 1 }
      }

      edge.push_back(other)
    }
  }

  Routes { shape, pens, signposts }
}

// The places to turn at, up to the one in `to`. It's a straight line if no wall is in the way.
pub fn Routes.between(self, from: Cell, to: Cell) -> List<Vec2> {
  if is_clear(from, to, @shape, @pens) { return [spot_in(to, @shape)] }

  // A turn is left out if the one after it is already in sight.
  trail = @trail(from, to)
  var turns = List<Vec2>(), at = from
  for k in 1..trail.size {
    if trail.get(k + 1) is some(beyond) and is_clear(at, beyond, @shape, @pens) { continue }
    at = trail[k]
    turns.push(spot_in(at, @shape))
  }

  turns
}

// Follows the signposts from both ends, until the two ways meet.
fn Routes.trail(self, from: Cell, to: Cell) -> List<Cell> {
  var out = List<Cell>(), back = List<Cell>(), a = from, b = to
  while a != b {
    (some(at_a), some(at_b)) = (@signposts[a], @signposts[b]) else panic("each pen has a hub")
    if at_a.legs >= at_b.legs {
      out.push(a)
      a = at_a.next
    } else {
      back.push(b)
      b = at_b.next
    }
  }

  out + [a] + back.reversed()
}

// Says that every cell on the straight line between these two is open. It goes a row at a time.
fn is_clear(a: Cell, b: Cell, shape: Lattice, pens: Pens) -> Bool {
  if not pens.has_walls() { return true }

  (top, bottom) = (spot_in(min(a, b), shape), spot_in(max(a, b), shape))
  drop = max(bottom.y - top.y, 0.001)
  for row in min(a, b) / shape.columns..=max(a, b) / shape.columns {
    y = (F32(row) + 0.5) * row_height
    reach = row_height / 2.0 + clearance
    enters = top.mix(bottom, saturate((y - reach - top.y) / drop)).x
    leaves = top.mix(bottom, saturate((y + reach - top.y) / drop)).x
    first = shape.cell_at(vec2(min(enters, leaves) - clearance, y))
    last = shape.cell_at(vec2(max(enters, leaves) + clearance, y))
    for cell in first..=last {
      if not pens.is_open(cell) { return false }
    }
  }

  true
}
