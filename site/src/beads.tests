const ruby = Kind { hue: 0, size: :tiny, shine: :glossy }

test "the hues wrap round, and likeness falls as they part" {
  by_hue = Senses { hue: true }
  likenesses = [0, 1, 35, 5, 18].map(hue => by_hue.likeness(ruby, Kind { ..ruby, hue }))
  expect likenesses == [100, 89, 89, 45, -30]
}

test "each step round the wheel costs the same, from any hue and either way" {
  by_hue = Senses { hue: true }
  (hue, way) = (each(0..36), each(1, -1))
  likenesses = List.filled_by(
    19,
    steps => by_hue.likeness(
      Kind { ..ruby, hue },
      Kind { ..ruby, hue: (hue + way * steps).floor_mod(36) },
    ),
  )

  expect likenesses[..12] == [100, 89, 78, 67, 56, 45, 34, 23, 12, 1, -10, -21]
  expect likenesses[12..] == [-30; 7]
}

test "beads a grade apart in size or shine still attract, and the rest clash" {
  by_size = BeadSize.all.map(size => Senses { size: true }.likeness(ruby, Kind { ..ruby, size }))
  by_shine = Shine.all.map(shine => Senses { shine: true }.likeness(ruby, Kind { ..ruby, shine }))
  expect by_size == [100, 30, -30, -30]
  expect by_shine == [-30, 30, 100, 30]
}

test "every trait that's noticed has an equal say" {
  other = Kind { hue: 1, size: :small, shine: :frosted }
  expect Senses {}.likeness(ruby, other) == 100
  expect Senses { hue: true }.likeness(ruby, other) == 89
  expect Senses { hue: true, size: true }.likeness(ruby, other) == 60
  expect Senses { hue: true, size: true, shine: true }.likeness(ruby, other) == 27
}

test "likeness is the same both ways" (senses: Senses, a: Kind, b: Kind) {
  expect senses.likeness(a, b) == senses.likeness(b, a)
}
