// A silver spoon. It's worked out in radii of its swirl, with x running up its handle.
import shading { Quad, Rgb, Rgba, Vec2, black, exp, mix, rgb, sin, smoothstep, vec2 }
import ./geometry { distance_to_line }
import ./light { coverage, paint, shadow_way }
import ./spoon { Spoon }

const handle_way: Vec2 = vec2(0.8, 0.6)
const silver: Rgb = rgb(0.62, 0.66, 0.72)

pub data Figure { at: Vec2, radius: F32, depth: F32 }

pub fn figures(held: Spoon) -> List<Figure> {
  if held.depth == 0.0 {
    []
  } else {
    [Figure { at: held.at, radius: held.radius, depth: held.depth }]
  }
}

pub fn Figure.quad(self) -> Quad {
  Quad.square(@at + handle_way * (@radius * 1.6), @radius * 2.6)
}

fn Figure.own_units(self, place: Vec2) -> Vec2 {
  vec2((place - @at).dot(handle_way), handle_way.cross(place - @at)) / @radius
}

// This is inside the bowl where its length is under 1.0. The bowl narrows toward its tip.
fn in_bowl(at: Vec2) -> Vec2 { at / vec2(0.72, 0.48 + at.x.clamp(-1.0, 1.0) * 0.1) }

fn handle_width(x: F32) -> F32 {
  mix(0.06, 0.2, smoothstep(1.0, 3.4, x)) + 0.1 * smoothstep(1.0, 0.5, x)
}

fn distance_outside(at: Vec2) -> F32 {
  handle = distance_to_line(at, vec2(0.6, 0.0), vec2(3.3, 0.0)) - handle_width(at.x)
  min((in_bowl(at).length() - 1.0) * 0.5, handle)
}

// The color is premultiplied.
pub fn Figure.color_at(self, place: Vec2, pixel_size: F32) -> Rgba {
  at = @own_units(place)
  height = 0.12 + max(at.x, 0.0) * 0.12
  shadow =
    smoothstep(0.15, -0.1, distance_outside(@own_units(place - shadow_way * (@radius * height))))
  paint(
    black.with_alpha(shadow * 0.6),
    metal(at),
    coverage(distance_outside(at), pixel_size / @radius),
  ) * @depth
}

// The bowl is hollow, so it's bright on the side away from the lamp, and along its lip.
fn metal(at: Vec2) -> Rgb {
  bowl = in_bowl(at)
  hollow = 0.1
    + exp(-(bowl - vec2(0.35, 0.3)).length_squared() * 3.5) * 1.3
    + smoothstep(0.84, 0.95, bowl.length()) * 0.7
  ridge = 0.55 - 0.45 * sin(at.y / handle_width(at.x) * 2.4) + 0.12 * sin(at.x * 3.0)
  silver * mix(hollow, ridge, smoothstep(0.96, 1.04, bowl.length()))
}
