// The glass jar, on its side above the table. It's worked out in widths of its neck, with its mouth
// at the origin and x running back toward its base.
import gpu
import shading {
  Quad, Rgb, Rgba, Vec2, black, direction, exp, floor, gray, mix, modulo, random, rgb, smoothstep,
  transparent, vec2,
}
import ./beads { hue_count }
import ./draw_beads { Bead }
import ./light { coverage, paint, shadow_way }
import ./spill { Spill }

const length: F32 = 2.7
const glass: Rgb = rgb(0.45, 0.7, 0.72)

pub data Figure { mouth: Vec2, backward: Vec2, neck: F32, progress: F32 }

// There's one jar to draw while it pours and is lifted away, and after that there's none.
pub fn figures(jar: Spill) -> List<Figure> {
  if jar.progress() > 1.2 { return [] }
  [
    Figure {
      mouth: jar.mouth(),
      backward: direction(jar.aim()) * -1.0,
      neck: jar.neck(),
      progress: jar.progress(),
    },
  ]
}

pub fn Figure.quad(self) -> Quad {
  Quad.square(@mouth + @backward * (@neck * length / 2.0), @neck * 2.3)
}

fn Figure.own_units(self, place: Vec2) -> Vec2 {
  vec2((place - @mouth).dot(@backward), @backward.cross(place - @mouth)) / @neck
}

fn half_width(x: F32) -> F32 { mix(0.5, 0.8, smoothstep(0.3, 0.8, x)) }

fn distance_outside(at: Vec2) -> F32 {
  past = vec2(at.x - length, at.y.abs() - half_width(at.x)) + 0.25
  max(past.max(Vec2.zero()).length() + min(max(past.x, past.y), 0.0) - 0.25, -at.x)
}

// The color is premultiplied.
pub fn Figure.color_at(self, place: Vec2, colors: gpu.Buffer<Rgb>, pixel_size: F32) -> Rgba {
  (at, blur) = (@own_units(place), pixel_size / @neck)
  outside = distance_outside(at)
  shadow = smoothstep(0.3, -0.2, distance_outside(@own_units(place - shadow_way * (@neck * 0.4))))
  behind = paint(black.with_alpha(shadow * 0.6), glass * 0.1, coverage(outside, blur) * 0.45)
  held = @contents(at, colors, pixel_size)
  (held + behind * (1.0 - held.a) + reflections(at, outside, blur).with_alpha(0.0))
    * smoothstep(1.2, 1.0, @progress)
}

// Rows of beads slide toward the mouth, and the jar empties from its base.
fn Figure.contents(self, at: Vec2, colors: gpu.Buffer<Rgb>, pixel_size: F32) -> Rgba {
  row = floor(at.y * @neck / 0.87)
  slide = @progress * (60.0 - row * row * 0.5) + row * 0.5
  column = floor(at.x * @neck + slide)
  center = vec2(column + 0.5 - slide, (row + 0.5) * 0.87)
  luck = random((column + row * 211.0).to_int_clamped(-99_999, 99_999))
  is_inside = distance_outside(center / @neck) * @neck < -0.45
  remains = center.x / @neck + luck * 0.4 < (1.0 - @progress) * (length + 0.6)
  if not (is_inside and remains) { return transparent }

  color = colors.items()[modulo(luck * 3600.0, F32(hue_count)).to_int_clamped(0, hue_count - 1)]
  Bead { at: center, radius: 0.46, color, shine: :glossy, height: 0.0, quirk: luck }.color_at(
    at * @neck,
    pixel_size,
    0.0,
  )
}

// The light on the jar's walls, on the threads round its neck and in two streaks along its side.
fn reflections(at: Vec2, outside: F32, blur: F32) -> Rgb {
  across = at.y / half_width(at.x)
  wall = exp(outside.abs() * -22.0) * 0.8
  thread = modulo(at.x + across * across * 0.04, 0.11) / 0.11
  threads = smoothstep(0.3, 0.0, (thread - 0.5).abs()) * smoothstep(0.36, 0.3, at.x) * 0.4
  streaks = (
    smoothstep(0.1, 0.04, (across - 0.58).abs()) * 0.5
      + smoothstep(0.14, 0.0, (across + 0.7).abs()) * 0.14
  ) * smoothstep(0.45, 0.9, at.x) * smoothstep(length - 0.1, length - 0.5, at.x)
  (glass * (wall + threads) + gray(streaks)) * coverage(outside, blur)
}
