// A wall is a low strip of brass. It has a post at each loose end, so that a gate is plain to see.
import shading { Quad, Rgb, Rgba, Vec2, black, exp, gray, rgb, smoothstep, vec2 }
import ./geometry { distance_to_line }
import ./lattice { Lattice }
import ./ledger { Cell }
import ./light { coverage, shadow_way }
import ./walls { Walls }

const brass: Rgb = rgb(0.62, 0.38, 0.1)
const half_width: F32 = 0.34
const post_radius: F32 = 0.5

// A piece of a wall, with round ends. A post is one that has no length.
pub data Strip { from: Vec2, to: Vec2, radius: F32 = half_width }

pub fn strips_of(walls: Walls) -> List<Strip> {
  var strips = List<Strip>()
  for wall in walls.standing {
    var start = 0
    for end in 1..=wall.size {
      if end < wall.size and walls.shape.touches(wall[end - 1], wall[end]) { continue }
      add_run(edit strips, wall[start..end], walls)
      start = end
    }
  }

  strips
}

// A run is a part of a wall that has no gap in it.
fn add_run(edit strips: List<Strip>, run: [Cell], walls: Walls) {
  // The first pass takes out the cells' steps, and the second rounds the corners that it leaves.
  centers = run.map(cell => walls.shape.center(cell))
  line = evened(evened(centers, 5, 0.35), 2, 0.15)
  for k in 1..run.size { strips.push(Strip { from: line[k - 1], to: line[k] }) }

  // Where it only grazes the rim, it seals there too.
  last = run.size - 1
  for k in 1..last {
    to = rim_beside(run[k], walls.shape) else continue
    if [run[k - 1], run[k + 1]].any(cell => rim_beside(cell, walls.shape) is none) {
      strips.push(Strip { from: line[k], to })
    }
  }

  strips.push(ending(run[0], run[..min(3, run.size)], walls))
  strips.push(ending(run[last], run[max(last - 2, 0)..], walls))
}

// Averages each point with `span` others each way. None strays farther than `most_stray`, so a wall
// keeps its shape and lies on its own cells.
fn evened(points: [Vec2], span: Size, most_stray: F32) -> List<Vec2> {
  List.filled_by(points.size, k => {
    reach = min(span, min(k, points.size - 1 - k))
    var sum = Vec2.zero()
    for step in -reach..=reach { sum += points[k + step] * F32(reach + 1 - step.abs()) }
    stray = sum / F32((reach + 1) * (reach + 1)) - points[k]
    points[k] + stray * (most_stray / max(stray.length(), most_stray))
  })
}

// An end that seals against the rim or a wall is seen to. `own` is the run's cells at that end.
fn ending(cell: Cell, own: [Cell], walls: Walls) -> Strip {
  from = walls.shape.center(cell)
  if rim_beside(cell, walls.shape) is some(to) { return Strip { from, to } }
  joined =
    walls.shape.beside(cell).first_where(other => walls.is_walled[other] and not own.has(other))
  if joined is some(other) {
    Strip { from, to: walls.shape.center(other) }
  } else {
    Strip { from, to: from, radius: post_radius }
  }
}

fn rim_beside(cell: Cell, shape: Lattice) -> Vec2? {
  (at, size) = (shape.center(cell), shape.size())
  if cell < shape.columns { return vec2(at.x, 0.0) }
  if cell / shape.columns == shape.rows - 1 { return vec2(at.x, size.y) }
  if cell % shape.columns == 0 { return vec2(0.0, at.y) }
  if cell % shape.columns == shape.columns - 1 { vec2(size.x, at.y) } else { none }
}

pub fn Strip.quad(self, pixel_size: F32) -> Quad {
  Quad.square(@from.mix(@to, 0.5), (@to - @from).length() / 2.0 + @radius + 0.25 + pixel_size)
}

fn Strip.outside(self, at: Vec2) -> F32 { distance_to_line(at, @from, @to) - @radius }

// Its dark edge and its shadow. The color is premultiplied.
pub fn Strip.base_at(self, at: Vec2, pixel_size: F32) -> Rgba {
  black.with_alpha(coverage(@outside(at - shadow_way * 0.06) - 0.07, pixel_size))
}

// Where pieces overlap the brighter shows, so no joint is seen.
pub fn Strip.color_at(self, at: Vec2, pixel_size: F32) -> Rgba {
  from_ridge = distance_to_line(at + shadow_way * (@radius * 0.3), @from, @to) / @radius
  lit = brass * (0.3 + 0.7 * smoothstep(1.3, 0.2, from_ridge))
    + (brass + gray(0.3)) * (exp(-from_ridge * from_ridge * 14.0) * 0.4)
  (lit * coverage(@outside(at), pixel_size)).opaque()
}
