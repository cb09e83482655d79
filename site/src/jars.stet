// The jars on the shelf. Each has its own wheel of colors.
import shading { Rgb, srgb }
import ./beads { hue_count }

pub table Jar | label: Str {
  rainbow     | "Rainbow"
  sea_glass   | "Sea glass"
  embers      | "Embers"
  peacock     | "Peacock"
}

// Colors that are evenly spaced round the wheel, as CSS writes them.
fn Jar.stops(self) -> List<u32> {
  match self {
    :rainbow => [
      0xe8203a, 0xf8561c, 0xff9514, 0xffd21e, 0xa8d820, 0x24b84c,
      0x10c0a8, 0x1aa0e8, 0x2c62f0, 0x6a44e8, 0xb038dc, 0xf0389c,
    ]
    :sea_glass => [0x2450d8, 0x1a94e8, 0x18ccc8, 0x8cecc0, 0xf8f0c8, 0xffa070, 0xf05878, 0x8850c8]
    :embers => [0x7028a8, 0xb81c78, 0xe01c30, 0xf85c14, 0xffa018, 0xffe070, 0xf8d8d0, 0xc878c0]
    :peacock => [0x2030d0, 0x1078f0, 0x08c0d0, 0x08a860, 0x88c828, 0xffcc30, 0xc86828, 0x8030b0]
  }
}

// A color for each hue.
pub fn Jar.colors(self) -> List<Rgb> {
  stops = @stops()
  List.filled_by(hue_count, hue => {
    (stop, past) = (hue * stops.size / hue_count, hue * stops.size % hue_count)
    (from, to) = (srgb(stops[stop]), srgb(stops[(stop + 1) % stops.size]))

    // Square roots of light are close to what the eye sees, so the steps look even.
    blend = from.map(F32.sqrt).mix(to.map(F32.sqrt), F32(past) / F32(hue_count))
    blend * blend
  })
}

test "each hue has its own color, which is close to the next one's" (jar: Jar) {
  colors = jar.colors()
  for hue, color in colors {
    gap = (color.to_srgb() - colors[(hue + 1) % hue_count].to_srgb()).map(F32.abs)
    expect 0.03 < gap.r + gap.g + gap.b < 0.35
  }
}
