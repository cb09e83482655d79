import shading { vec2 }
import ./fixtures { column_of, row_of, walls_of }

const shape = Lattice { columns: 12, rows: 11 }

test "walls cover a fifth of the cells, rounded down, and a shared cell counts once" {
  var walls = walls_of(shape, [row_of(shape, 2), column_of(shape, 5), [0, 1, 2, 3]])
  expect walls.covered == 26 and not walls.has_run_out

  expect not walls.lay(4, 3)
  expect walls.has_run_out and walls.standing.size == 3 and not walls.is_walled[4]

  walls.take_down(2)
  expect not walls.has_run_out and walls.lay(4, 2)
}

test "a wall that comes down leaves the cells that another shares" {
  (row, column) = (row_of(shape, 2), column_of(shape, 5))
  var walls = walls_of(shape, [row, column])
  walls.take_down(0)
  expect walls == walls_of(shape, [column])
}

test "a tap finds the nearest wall in reach, and the newest anywhere in a cell that two share" {
  walls = walls_of(shape, [row_of(shape, 2), column_of(shape, 5)])
  corner = vec2(each(-0.49, 0.0, 0.49), each(-0.42, 0.0, 0.42))
  expect walls.near(shape.center(29) + corner, 0.75) == 1
  expect walls.near(shape.center(28) + corner, 0.75) == 0

  below_row = shape.center(25) + vec2(0.0, 2.0)
  expect walls.near(below_row, 9.0) == 0 and walls.near(below_row, 2.1) == 0
  expect walls.near(below_row, 1.9) is none
}
