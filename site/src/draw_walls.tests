import ./fixtures { column_of, row_of, walls_of }

const shape = Lattice { columns: 30, rows: 30 }

fn is_covered(strips: [Strip], at: Vec2) -> Bool { strips.any(strip => strip.outside(at) < 0.0) }

fn posts_in(strips: [Strip]) -> List<Vec2> {
  strips.filter(strip => strip.radius == post_radius).map(strip => strip.from)
}

test "a wall down a zigzag of cells is drawn straight, and from rim to rim" {
  strips = strips_of(walls_of(shape, [column_of(shape, 10)]))
  for strip in strips[2..26] { expect strip.to.x.is_near(10.75, 0.03) }
  for k in 0..=100 {
    expect is_covered(strips, vec2(10.75, shape.size().y * F32(k) / 100.0))
  }

  expect posts_in(strips).is_empty()
}

test "a gate is a gap between two posts" {
  strips = strips_of(walls_of(shape, [row_of(shape, 10).filter(cell => cell != 315)]))
  expect posts_in(strips) == [shape.center(314), shape.center(316)]
  expect not is_covered(strips, shape.center(315) + vec2(each(-0.45, 0.0, 0.45), 0.0))
}

test "a wall that ends beside another is seen to meet it" {
  strips = strips_of(walls_of(shape, [row_of(shape, 10), column_of(shape, 10)[..10]]))
  expect is_covered(strips, shape.center(280).mix(shape.center(310), 0.5))
  expect posts_in(strips).is_empty()
}

test "a wall that grazes the rim is seen to meet it" {
  strips = strips_of(walls_of(shape, [[98, 69, 39, 10, 40, 71, 101]]))
  expect is_covered(strips, vec2(10.5, 0.0))
}
