// The lamp that everything is lit by, and a few helpers that the shaders share.
import shading { Rgb, Rgba, Vec2, Vec3, saturate, sqrt, vec2, vec3 }

// The lamp is above the top left of the table, so shadows fall down and to the right.
pub const to_lamp: Vec3 = vec3(-0.42, -0.54, 0.73)
pub const shadow_way: Vec2 = vec2(0.61, 0.79)

// Where a ball has to face for the viewer to see the lamp in it.
pub const glint_at: Vec2 = vec2(-0.3, -0.38)

// Which way a ball of radius 1.0 faces, at a point that's this far from its center.
pub fn ball_normal(offset: Vec2) -> Vec3 {
  Vec3.of(offset, sqrt(saturate(1.0 - offset.length_squared())))
}

// How much of a pixel a shape covers, given the distance to its edge, which is negative inside.
pub fn coverage(distance: F32, pixel_size: F32) -> F32 { saturate(0.5 - distance / pixel_size) }

// Lays a color over a premultiplied one.
pub fn paint(under: Rgba, color: Rgb, amount: F32) -> Rgba { under.mix(color.opaque(), amount) }
