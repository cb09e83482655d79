// Glass beads, with their shadows and the light that they throw on the table.
import shading {
  Quad, Rgb, Rgba, Vec2, cos, direction, exp, gray, mix, noise, rgb, saturate, sin, smoothstep,
  vec2, white,
}
import ./beads { Shine }
import ./light { ball_normal, coverage, glint_at, shadow_way, to_lamp }

// `height` is how far it's raised off the table. `quirk` is from 0.0 to 1.0, and makes each bead a
// little different from the rest of its kind.
pub data Bead { at: Vec2, radius: F32, color: Rgb, shine: Shine, height: F32, quirk: F32 }

// ## On the table

const glow_radius: F32 = 4.0

pub fn Bead.glow_quad(self) -> Quad { Quad.square(@at + shadow_way * 0.5, glow_radius) }

pub fn Bead.glow_at(self, at: Vec2) -> Rgba {
  nearness = smoothstep(glow_radius, 0.0, (at - @at - shadow_way * 0.5).length())
  @color.with_alpha(nearness * nearness * @radius * 0.028)
}

fn Bead.shadow_center(self) -> Vec2 { @at + shadow_way * (@radius * 0.8 + @height) }

pub fn Bead.shadow_quad(self) -> Quad { Quad.square(@shadow_center(), @radius * 1.4) }

// Clear glass is a lens, which focuses a spot of its own color in the middle of its shadow.
pub fn Bead.shadow_at(self, at: Vec2) -> Rgba {
  offset = (at - @shadow_center()) / @radius
  clarity: F32 = if @shine is :glossy | :glittering { 0.6 } else { 0.12 }
  spot = exp(-(offset - shadow_way * 0.4).length_squared() * 9.0) * clarity
  (@color * spot).with_alpha(smoothstep(1.4, 0.6, offset.length()) * 0.65)
}

// ## The bead itself

pub fn Bead.quad(self, pixel_size: F32) -> Quad { Quad.square(@at, @radius * 1.5 + pixel_size) }

// The color is premultiplied, so that a sparkle can reach past the bead's edge.
pub fn Bead.color_at(self, at: Vec2, pixel_size: F32, time: F32) -> Rgba {
  (offset, blur) = ((at - @at) / @radius, pixel_size / @radius)
  surface = match @shine {
    :frosted => @frosted(offset, blur)
    :pearly => @pearly(offset)
    :glossy => @glossy(offset, blur)
    :glittering => @glossy(offset, blur) * 0.8 + @flecks(offset, blur, time)
  }

  sparkle = if @shine is :glittering { @sparkle(offset, blur, time) } else { 0.0 }
  @drilled(surface, offset, blur).opaque() * coverage(offset.length() - 1.0, blur)
    + gray(sparkle).with_alpha(0.0)
}

// The hole for the thread points a different way in each bead, and only shows from close up.
fn Bead.drilled(self, surface: Rgb, offset: Vec2, blur: F32) -> Rgb {
  axis = ball_normal(direction(@quirk * 900.0) * (0.3 + @quirk * 0.65))
  from_axis = (ball_normal(offset) - axis).length()
  hole = smoothstep(0.19, 0.14, from_axis)
  lip = smoothstep(0.07, 0.0, (from_axis - 0.22).abs())
  surface * (1.0 + (lip * 0.35 - hole * 0.72) * smoothstep(0.3, 0.1, blur))
}

fn Bead.frosted(self, offset: Vec2, blur: F32) -> Rgb {
  frost = (noise(offset * 11.0 + @quirk * 90.0) - 0.5) * smoothstep(0.25, 0.05, blur)
  lit = 0.34 + 0.56 * ball_normal(offset).dot(to_lamp) + frost * 0.14
  @color.mix(white, 0.04) * max(lit, 0.16)
}

fn Bead.pearly(self, offset: Vec2) -> Rgb {
  normal = ball_normal(offset)
  band = normal.z * 7.0 + @quirk * 6.0
  nacre = rgb(cos(band), cos(band + 2.1), cos(band + 4.2)) * 0.25 + 0.75
  sheen = exp(-(offset - glint_at).length_squared() * 5.0)
  @color.mix(nacre, 0.1 + sheen * 0.45) * (0.55 + 0.5 * normal.dot(to_lamp))
}

// Light goes in on the lamp's side and gathers on the other, so glass is lit the wrong way round.
fn Bead.glossy(self, offset: Vec2, blur: F32) -> Rgb {
  gathered = exp(-(offset - shadow_way * 0.45).length_squared() * 3.0)
  edge = smoothstep(0.72, 1.0, offset.length())
  glint = coverage((offset - glint_at).length() - 0.17, blur + 0.08) / (1.0 + blur * 3.0)
  (@color * (0.26 + gathered * 1.15) + gray(gathered.powi(4) * 0.12)) * (1.0 - edge * 0.55)
    + gray(glint * 1.2)
}

fn Bead.flecks(self, offset: Vec2, blur: F32, time: F32) -> Rgb {
  flakes =
    noise(offset.rotate(vec2(5.0, 3.0)) / (0.6 + ball_normal(offset).z * 0.4) + @quirk * 90.0)
  flicker = 0.6 + 0.4 * sin(time * 3.0 + offset.x * 7.0 + offset.y * 5.0 + @quirk * 40.0)

  // From afar the flecks are smaller than a pixel, and only their average shows.
  amount = mix(smoothstep(0.64, 0.8, flakes), 0.2, smoothstep(0.05, 0.25, blur) * 0.8)
  @color.mix(white, 0.2) * (amount * flicker * 1.8)
}

// A four-pointed star, which flashes for a moment every few seconds.
fn Bead.sparkle(self, offset: Vec2, blur: F32, time: F32) -> F32 {
  flash = smoothstep(0.97, 1.0, sin(time * (0.7 + @quirk) + @quirk * 500.0))
  away = (offset - glint_at * 0.6).abs()
  rays = saturate(1.0 - min(away.x, away.y) / (0.1 + blur * 0.6))
  flash * rays * saturate(1.0 - away.length() / 1.25).powi(2) * 3.0
}
