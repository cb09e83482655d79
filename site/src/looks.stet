// How each kind of bead is shown, either as it is or as the ants take it to be.
import shading { Rgb, gray, mix, rgb }
import ./beads { BeadSize, Kind, Senses, Shine }

table radius_of(size: BeadSize) -> F32 {
  :tiny   => 0.33
  :small  => 0.41
  :medium => 0.48
  :large  => 0.55
}

const plain_radius: F32 = 0.48

// Size and shine are hard to see from afar, so ants that don't notice hue see them as these colors.
const grade_colors: [Rgb; 4] = [
  rgb(0.04, 0.14, 0.9), rgb(0.03, 0.62, 0.6), rgb(1.0, 0.72, 0.16), rgb(0.95, 0.13, 0.09),
]

pub data Look { radius: F32, color: Rgb, shine: Shine }

// `glass` has a color for each hue. `ants_share` goes from 0.0, for the viewer's own eyes, to 1.0.
pub data Eyes { glass: List<Rgb>, senses: Senses = Senses {}, ants_share: F32 = 0.0 }

pub fn Eyes.see(self, kind: Kind) -> Look {
  (radius, color) = (radius_of(kind.size), @glass[kind.hue])
  if @ants_share == 0.0 { return Look { radius, color, shine: kind.shine } }
  Look {
    radius: if @senses.size { radius } else { mix(radius, plain_radius, @ants_share) },
    color: color.mix(@color_to_ants(kind), @ants_share),
    shine: if @senses.shine or @ants_share < 0.5 { kind.shine } else { :glossy },
  }
}

fn Eyes.color_to_ants(self, kind: Kind) -> Rgb {
  if @senses.hue { return @glass[kind.hue] }
  match (@senses.size, @senses.shine) {
    (true, true) => grade_colors[Int(kind.size)] * (0.2 + F32(Int(kind.shine)) * 0.33)
    (true, false) => grade_colors[Int(kind.size)]
    (false, true) => grade_colors[Int(kind.shine)]
    (false, false) => gray(0.6)
  }
}

// Fades from one view to the other in half a second.
pub fn Eyes.adjust(edit self, senses: Senses, as_ants: Bool, seconds: F32) {
  @senses = senses
  @ants_share = shading.saturate(@ants_share + (if as_ants { seconds } else { -seconds }) * 2.0)
}
