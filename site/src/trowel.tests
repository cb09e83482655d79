import shading { vec2 }
import ./fixtures { pens_with, row_of }
import ./geometry

const shape = Lattice { columns: 24, rows: 24 }

// These are tenths of a cell, and reach past the rim on every side.
type Tenths = Int where -40 <= it <= 290
type Moves = Int where 1 <= it <= 300

fn place(spot: (Tenths, Tenths)) -> Vec2 { vec2(F32(spot.0), F32(spot.1)) / 10.0 }

fn line_along(path: [Vec2]) -> List<Cell> {
  var trowel = Trowel.new(path[0], 0), line = List<Cell>()
  for to in path[1..] { line.extend(trowel.move(to, shape)) }
  line
}

fn straight(from: Vec2, to: Vec2, moves: Moves) -> List<Cell> {
  line_along(List.filled_by(moves + 1, k => from.mix(to, F32(k) / F32(moves))))
}

test "a drag that stays on the table leaves no gap, however it winds" (
  start: (Tenths, Tenths),
  onward: List<(Tenths, Tenths)>,
) {
  path = ([start, start] + onward).map(spot => shape.keep_inside(place(spot), 0.0))
  line = line_along(path)
  expect line[0] == shape.cell_at(path[0])
  expect shape.touches(line[line.size - 1], shape.cell_at(path[path.size - 1]))
  for k in 1..line.size { expect shape.beside(line[k - 1]).has(line[k]) }
}

test "a straight drag is one cell wide and keeps to its line, at any speed" (
  from: (Tenths, Tenths),
  to: (Tenths, Tenths),
  moves: Moves,
) {
  line = straight(place(from), place(to), moves)
  for k, cell in line {
    expect geometry.distance_to_line(shape.center(cell), place(from), place(to)) < 1.3
    if k >= 1 { expect shape.beside(line[k - 1]).has(cell) }

    // It may turn sharply as it sets off from a cell's corner, or in a notch of a side rim.
    if k >= 3 and line[k - 2..k + 1].all(laid => 0 < laid % 24 < 23) {
      expect not shape.touches(line[k - 2], cell)
    }
  }
}

test "a drag from one side to the other parts the table, at any slant and speed" {
  (start, end, moves) = (F32(each(0..6)) * 2.9 + 3.0, F32(each(0..6)) * 2.9 + 3.0, each(1, 7, 300))
  beyond: F32 = each(-0.3, 0.0, 1.0)
  size = shape.size()
  down = straight(vec2(start, -beyond), vec2(end, size.y + beyond), moves)
  across = straight(vec2(-beyond, start), vec2(size.x + beyond, end), moves)
  expect pens_with(shape, down).count == 2 and pens_with(shape, across).count == 2
}

test "a drag along a row lays just that row" {
  y = shape.center(5 * 24).y + each(-0.3, 0.0, 0.3)
  expect straight(vec2(-9.0, y), vec2(40.0, y), each(1, 200)) == row_of(shape, 5)
}

test "a drag lays nothing while it's off the table" {
  expect line_along([vec2(-1.0, -1.0), vec2(30.0, -1.0), vec2(30.0, 30.0)]) == []

  // It leaves by the top, and comes back farther along.
  line = line_along([vec2(3.5, 3.0), vec2(3.5, -2.0), vec2(15.5, -2.0), vec2(15.5, 3.0)])
  expect line.filter(cell => cell < 24) == [3, 15]
}

test "a drag that comes back to its start closes a ring" {
  (radius, moves) = (F32(each(3..9)), each(7, 40, 500))
  start = F32(each(0..12)) * 0.53
  ring = List.filled_by(
    moves + 1,
    k => shape.size() / 2.0 + shading.direction(start + F32(k) * 6.2832 / F32(moves)) * radius,
  )
  expect pens_with(shape, line_along(ring)).count == 2
}
