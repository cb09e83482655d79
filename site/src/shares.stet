// Shares a spill's ants or beads between the pens, by their numbers of cells.
import ./ledger { Cell }

// Which way the running total is rounded. Either gives every pen its share to within one, and only
// decides which pens get the odd ones. The ants' total is rounded up and the beads' down, and that
// stays only because a change would alter every run among walls from a given seed.
pub type Rounding = down | up

// `by_pen` has the cells of each pen.
pub fn share_out(count: Size, by_pen: [List<Cell>], rounding: Rounding) -> List<Size> {
  spec all_cells = by_pen.sum(cells => cells.size)
  proved require all_cells > 0
  claim result.size == by_pen.size and result.sum() == count
  claim every pen, share in result {
    (share * all_cells - count * by_pen[pen].size).abs() < all_cells
  }

  open = by_pen.sum(cells => cells.size)
  slack = if rounding == :up { open - 1 } else { 0 }
  var shares = List<Size>(), served = 0, given = 0
  for done, cells in by_pen {
    invariant shares.size == done and served == by_pen[..done].sum(some_cells => some_cells.size)
    invariant given == shares.sum() == (count * served + slack) / open

    served += cells.size
    due = (count * served + slack) / open
    shares.push(due - given)
    given = due
  }

  shares
}
