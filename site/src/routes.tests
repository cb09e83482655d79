import ./bodies { Body }
import ./fixtures { column_of, pens_with, row_of }
import ./flights { Flight }

const shape = Lattice { columns: 12, rows: 11 }
type Spot = Int where 0 <= it < 132

test "a bead flies from a cell to any other of its pen without meeting a wall" (
  spots: List<Spot>,
  gaps: List<Spot>,
  from: Spot,
  hub: Spot,
) {
  crossed = (row_of(shape, 5) + column_of(shape, 6)).filter(cell => not gaps.has(cell))
  walled = (crossed + spots.map(spot => Cell(spot))).filter(cell => cell != from)
  pens = pens_with(shape, walled)
  own = List<Cell>.filled_by(132, cell => cell).filter(cell => pens.are_together(from, cell))
  routes = Routes.new(shape, pens, [own[hub % own.size]])
  start = spot_in(from, shape)
  for to in own {
    var body = Body {
      at: start,
      course: :over(from),
      flight: Flight.new(start, routes.between(from, to), 1.0),
    }

    for _ in 0..52 {
      body.fly(shape, pens, 0.02)
      expect not walled.has(shape.cell_at(body.at))
    }

    expect body.course == :over(to) and body.flight is none and body.velocity == Vec2.zero()
  }
}

test "a route is straight unless a wall is in the way" {
  routes = Routes.new(shape, pens_with(shape, row_of(shape, 5)[1..]), [0])
  expect routes.between(13, 58) == [shape.center(58)]

  round_the_end = routes.between(58, 82)
  expect round_the_end.any(turn => turn.x < 2.0) and round_the_end.last() == shape.center(82)
}
