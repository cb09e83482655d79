// The colors of the glass.
import shading { Rgb, srgb }
import ./beads { hue_count }

const rainbow: [u32; 12] = [
  0xe8203a, 0xf8561c, 0xff9514, 0xffd21e, 0xa8d820, 0x24b84c,
  0x10c0a8, 0x1aa0e8, 0x2c62f0, 0x6a44e8, 0xb038dc, 0xf0389c,
]

// A color for each hue, blended from a few that are evenly spaced round the wheel.
fn wheel(stops: [u32]) -> List<Rgb> {
  List.filled_by(hue_count, hue => {
    (stop, past) = (hue * stops.size / hue_count, hue * stops.size % hue_count)
    (from, to) = (srgb(stops[stop]), srgb(stops[(stop + 1) % stops.size]))

    // Square roots of light are close to what the eye sees, so the steps look even.
    blend = from.map(F32.sqrt).mix(to.map(F32.sqrt), F32(past) / F32(hue_count))
    blend * blend
  })
}

pub fn glass() -> List<Rgb> { wheel(rainbow) }
