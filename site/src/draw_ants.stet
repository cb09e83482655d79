// Ants, seen from above. Each is worked out in its own units, in which its head is at the origin,
// x runs forward and y to its right.
import math { tau }
import shading { Quad, Rgb, Rgba, Vec2, black, exp, mix, rgb, sign, sin, smoothstep, vec2 }
import ./ants { Ant }
import ./geometry { distance_to_line }
import ./light { coverage, paint, shadow_way }

const chitin: Rgb = rgb(0.23, 0.075, 0.022)

// `head` is the tip of its head, which is behind any bead that it holds.
pub data Figure { head: Vec2, heading: Vec2, stride: F32 }

pub fn figure(ant: Ant) -> Figure {
  Figure { head: ant.at - ant.heading * 0.42, heading: ant.heading, stride: ant.stride }
}

pub fn Figure.quad(self) -> Quad {
  Quad {
    center: @head - @heading * 0.5,
    across: @heading * 1.15,
    down: @heading.perpendicular() * 0.8,
  }
}

fn Figure.own_units(self, way: Vec2) -> Vec2 { vec2(way.dot(@heading), @heading.cross(way)) }

// The color is premultiplied.
pub fn Figure.color_at(self, place: Vec2, pixel_size: F32) -> Rgba {
  at = @own_units(place - @head)
  shadow = @own_units(shadow_way)
  outside = distance_to_body(at)
  shade = smoothstep(0.12, -0.08, distance_to_body(at - shadow * 0.16)) * 0.55

  // A leg that's thinner than a pixel is drawn a pixel wide, and fainter.
  width = max(0.036, pixel_size)
  legs = coverage(@distance_to_limbs(at) - width / 2.0, pixel_size) * (0.036 / width)
  under = paint(black.with_alpha(shade), chitin * 1.1, legs)

  facing_lamp = (distance_to_body(at - shadow * 0.05) - outside) / 0.05
  glint = smoothstep(0.8, 1.0, facing_lamp) * exp(-((outside + 0.075) / 0.035).powi(2))
  tint = mix(0.55, 1.15, smoothstep(-1.0, -0.6, at.x)) * (0.8 + facing_lamp * 0.45)
  body = chitin * tint + rgb(0.5, 0.4, 0.3) * (glint * smoothstep(0.14, 0.02, pixel_size))
  paint(under, body, coverage(outside, pixel_size))
}

// The head, the thorax, the waist and the gaster.
fn distance_to_body(at: Vec2) -> F32 {
  min(
    min(distance_to_oval(at, -0.15, 0.16, 0.135), distance_to_oval(at, -0.49, 0.21, 0.09)),
    min(distance_to_oval(at, -0.72, 0.08, 0.045), distance_to_oval(at, -1.02, 0.27, 0.175)),
  )
}

fn distance_to_oval(at: Vec2, center_x: F32, half_length: F32, half_width: F32) -> F32 {
  (vec2((at.x - center_x) / half_length, at.y / half_width).length() - 1.0) * half_width
}

// The two sides are mirror images, half a stride apart. An ant stands on three legs while it swings
// the other three, so each middle leg keeps time with the far side's front and hind ones.
fn Figure.distance_to_limbs(self, at: Vec2) -> F32 {
  mirrored = vec2(at.x, at.y.abs())
  swing = vec2(sin(@stride * tau) * sign(at.y) * 0.13, 0.0)
  front = distance_to_limb(
    mirrored,
    vec2(-0.4, 0.05),
    vec2(-0.27, 0.27) + swing * 0.4,
    vec2(-0.06, 0.43) + swing,
  )
  middle = distance_to_limb(
    mirrored,
    vec2(-0.49, 0.05),
    vec2(-0.47, 0.33) - swing * 0.4,
    vec2(-0.6, 0.6) - swing,
  )
  hind = distance_to_limb(
    mirrored,
    vec2(-0.57, 0.05),
    vec2(-0.76, 0.32) + swing * 0.4,
    vec2(-1.16, 0.52) + swing,
  )
  antenna = distance_to_limb(
    mirrored,
    vec2(-0.08, 0.06),
    vec2(0.06, 0.26),
    vec2(0.38, 0.27) + swing.perpendicular() * 0.4,
  )
  jaw = distance_to_limb(mirrored, vec2(-0.05, 0.07), vec2(0.06, 0.11), vec2(0.15, 0.06))
  min(min(front, middle), min(hind, min(antenna, jaw)))
}

fn distance_to_limb(at: Vec2, root: Vec2, joint: Vec2, tip: Vec2) -> F32 {
  min(distance_to_line(at, root, joint), distance_to_line(at, joint, tip))
}
