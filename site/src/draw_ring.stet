// The ring round an ant that's being followed.
import shading { Quad, Rgba, Vec2, black, rgb, smoothstep }
import ./light { coverage, paint }

const radius: F32 = 1.5
const dimmed_width: F32 = 6.5

pub fn quad(center: Vec2) -> Quad { Quad.square(center, radius + dimmed_width) }

// The ant's neighbors are dimmed, so that it stands out. The color is premultiplied.
pub fn color_at(center: Vec2, place: Vec2, pixel_size: F32) -> Rgba {
  outside = (place - center).length() - radius
  dimming = coverage(-outside, pixel_size) * smoothstep(dimmed_width, 0.0, outside) * 0.6
  line = coverage(outside.abs() - max(0.04, pixel_size), pixel_size)
  paint(black.with_alpha(dimming), rgb(1.0, 0.95, 0.85), line)
}
