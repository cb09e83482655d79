// The table: a top of dark slate inside a walnut rim.
import shading { Rgb, Vec2, exp, noise, rgb, saturate, smoothstep, vec2 }
import ./light { coverage }

pub const rim_width: F32 = 1.8
pub const floor_color: Rgb = rgb(0.004, 0.0045, 0.006)

// `glow` is the colored light that the beads nearby throw on this place.
pub fn color_at(at: Vec2, size: Vec2, glow: Rgb, pixel_size: F32) -> Rgb {
  outside = distance_outside(at, size)
  top = slate(at, size, glow, pixel_size) * (1.0 - 0.7 * rim_shadow(at, size))
  if outside < -pixel_size { return top }

  floor_color
    .mix(walnut(at, size, outside), coverage(outside - rim_width, pixel_size))
    .mix(top, coverage(outside, pixel_size))
}

// The distance to the edge of the slate, whose corners are a little rounded.
fn distance_outside(at: Vec2, size: Vec2) -> F32 {
  past = (at - size / 2.0).abs() - size / 2.0 + 0.35
  past.max(Vec2.zero()).length() + min(max(past.x, past.y), 0.0) - 0.5
}

fn rim_shadow(at: Vec2, size: Vec2) -> F32 {
  smoothstep(-1.2, 0.4, distance_outside(at - light.shadow_way * 0.7, size))
}

fn slate(at: Vec2, size: Vec2, glow: Rgb, pixel_size: F32) -> Rgb {
  veins =
    noise(at.rotate(vec2(0.07, 0.03)) * vec2(0.6, 2.4)) + noise(at.rotate(vec2(0.4, 0.5))) * 0.3

  // The grain is too fine to show until the viewer comes close.
  grain = (noise(at.rotate(vec2(7.0, 5.0))) - 0.5) * smoothstep(0.12, 0.03, pixel_size)
  lamplight = 0.45 + 0.75 * exp(-(at / size - vec2(0.42, 0.4)).length_squared() * 3.5)
  (rgb(0.014, 0.017, 0.024) * lamplight + glow) * (0.8 + veins * 0.32 + grain * 0.3)
}

fn walnut(at: Vec2, size: Vec2, outside: F32) -> Rgb {
  grain = noise(vec2((at.x + at.y) * 0.12, outside * 6.0))
  slope = (distance_outside(at + light.shadow_way * 0.1, size) - outside) * 10.0
  lit = saturate(0.55 - slope * (outside / rim_width - 0.5) * 1.1)
  rgb(0.045, 0.02, 0.009).mix(rgb(0.13, 0.06, 0.024), grain) * (0.25 + lit * 1.2)
}
