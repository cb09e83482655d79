const ruby = Kind { hue: 0, size: :tiny, shine: :glossy }

test "the hues wrap round, and likeness falls as they part" {
  by_hue = Senses { hue: true }
  likenesses = [0, 1, 35, 5, 18].map(hue => by_hue.likeness(ruby, Kind { ..ruby, hue }))
  expect likenesses == [100, 89, 89, 45, -30]
}

test "every trait that's noticed has an equal say" {
  other = Kind { hue: 1, size: :small, shine: :frosted }
  expect Senses {}.likeness(ruby, other) == 100
  expect Senses { hue: true }.likeness(ruby, other) == 89
  expect Senses { hue: true, size: true }.likeness(ruby, other) == 60
  expect Senses { hue: true, size: true, shine: true }.likeness(ruby, other) == 27
}

test "likeness is the same both ways" (senses: Senses, a: Kind, b: Kind) {
  expect senses.likeness(a, b) == senses.likeness(b, a)
}
