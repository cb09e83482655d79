// A brass pin through a bead, and the ring of its scent on the table.
import shading { Quad, Rgb, Rgba, Vec2, black, exp, fract, gray, rgb, smoothstep, vec2 }
import ./geometry { distance_to_line }
import ./light { ball_normal, coverage, glint_at, paint, shadow_way, to_lamp }
import ./pins { scent_radius }

const brass: Rgb = rgb(0.95, 0.62, 0.2)

pub data Pin { at: Vec2, color: Rgb, pen: u32 }

pub fn Pin.scent_quad(self) -> Quad { Quad.square(@at, scent_radius) }

// A ripple of the bead's color spreads out again and again.
pub fn Pin.scent_at(self, place: Vec2, table_size: Vec2, time: F32) -> Rgba? {
  if not (0.0 < place.x < table_size.x and 0.0 < place.y < table_size.y) { return none }
  distance = (place - @at).length() / scent_radius
  ripple = exp(-((distance - fract(time * 0.3 + @at.x * 0.07)) * 24.0).powi(2))
  @color.with_alpha(smoothstep(1.0, 0.0, distance) * (0.03 + ripple * 0.16))
}

// A pin is never drawn smaller than this many pixels, or it would be lost among the beads.
fn scale_for(pixel_size: F32) -> F32 { max(0.8, pixel_size * 9.0) }

pub fn Pin.quad(self, pixel_size: F32) -> Quad { Quad.square(@at, scale_for(pixel_size) * 3.4) }

// The pin leans up and to the right, so that it doesn't hide its bead. The color is premultiplied.
pub fn Pin.color_at(self, place: Vec2, pixel_size: F32) -> Rgba {
  (at, blur) = ((place - @at) / scale_for(pixel_size), pixel_size / scale_for(pixel_size))
  (head, head_shadow) = (vec2(0.9, -2.0), vec2(0.9, -2.0) * 0.4 + shadow_way * 2.2)
  shadow =
    min(distance_to_line(at, Vec2.zero(), head_shadow) - 0.05, (at - head_shadow).length() - 0.5)
  ring = (at.length() - 0.95).abs()
  var color =
    black.with_alpha(max(smoothstep(0.25, -0.1, shadow) * 0.5, smoothstep(0.4, 0.1, ring) * 0.8))
  color = paint(color, brass, coverage(ring - 0.08, blur))
  color = paint(color, gray(0.8), coverage(distance_to_line(at, Vec2.zero(), head) - 0.07, blur))
  color = paint(color, black, smoothstep(0.85, 0.55, (at - head).length()) * 0.6)
  paint(color, ball((at - head) / 0.58), coverage((at - head).length() - 0.58, blur))
}

fn ball(offset: Vec2) -> Rgb {
  brass * (0.15 + max(ball_normal(offset).dot(to_lamp), 0.0).powi(2) * 0.9)
    + gray(exp(-(offset - glint_at).length_squared() * 14.0))
}
