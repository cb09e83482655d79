import ./jars { Jar }

const glass: List<Rgb> = Jar.rainbow.colors()

fn seem_alike(a: Look, b: Look) -> Bool {
  gap = (a.color - b.color).map(F32.abs)
  a.shine == b.shine and a.radius.is_near(b.radius, 0.001) and gap.r + gap.g + gap.b < 0.001
}

test "through the ants' eyes, two beads look alike just when the ants can't tell them apart" (
  senses: Senses,
  a: Kind,
  b: Kind,
) {
  eyes = Eyes { glass, senses, ants_share: 1.0 }
  expect seem_alike(eyes.see(a), eyes.see(b)) == (senses.likeness(a, b) == beads.same)
}

test "the viewer's own eyes see every trait" (senses: Senses, a: Kind, b: Kind) {
  eyes = Eyes { glass, senses }
  expect seem_alike(eyes.see(a), eyes.see(b)) == (a == b)
}
