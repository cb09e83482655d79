// Which part of the table the window shows.
import shading { Camera2d, Vec2, vec2 }
import extra/gestures { Motion }
import extra/zoomable/zoom { Extent, Zoom }
import ./draw_table { rim_width }

pub const most_zoom = 10.0

// A close view is this many cells across, the shorter way.
const close_view: F32 = 18.0
const margin: F32 = rim_width + 0.6

// An arrow key moves the sight by this many pixels, which is under a third of a cell at the most
// zoom.
const sight_step: F32 = 16.0

// `window` is in the page's pixels. At a scale of 1, the whole table just fits inside it. `sight`
// is where the keyboard points, as a share of the window.
pub data Camera {
  window: Vec2,
  table_size: Vec2,
  lens: Zoom = Zoom.new(),
  sight: Vec2 = vec2(0.5, 0.5),
}

fn Camera.picture_size(self) -> Vec2 { @table_size + margin * 2.0 }

fn Camera.extents(self) -> (Extent, Extent) {
  fits = @window / @picture_size()
  picture = (@picture_size() * min(fits.x, fits.y)).to_f64()
  (Extent.new(F64(@window.x), picture.x), Extent.new(F64(@window.y), picture.y))
}

// The place on the table that's drawn at a pixel.
pub fn Camera.place_at(self, x: F64, y: F64) -> Vec2 {
  (across, down) = @extents()
  share = vec2(
    F32(zoom.point_at(x, @lens.x, @lens.scale, across)),
    F32(zoom.point_at(y, @lens.y, @lens.scale, down)),
  )
  share * @picture_size() - margin
}

pub fn Camera.seen(self) -> Camera2d {
  top_left = @place_at(0.0, 0.0)
  Camera2d { top_left, size: @place_at(F64(@window.x), F64(@window.y)) - top_left }
}

pub fn Camera.move(edit self, motion: Motion) {
  (across, down) = @extents()
  @lens.follow(motion, across, down, most_zoom)
}

pub fn Camera.zoom_by(edit self, scale: F64) {
  @move(Motion { x: F64(@window.x) / 2.0, y: F64(@window.y) / 2.0, scale })
}

pub fn Camera.resize(edit self, window: Vec2) {
  if window == @window { return }
  @window = window
  @keep_on_table()
}

// The spoon's reach. It looks about the same size however far the viewer has zoomed in.
pub fn Camera.reach(self) -> F32 { max(min(@seen().size.x, @seen().size.y) * 0.075, 1.5) }

// Goes a share of the way toward having this place in the middle, and perhaps toward a close view.
pub fn Camera.glide_to(edit self, place: Vec2, share: F32, closes_in: Bool) {
  goal = ((place + margin) / @picture_size()).to_f64()
  too_wide = if closes_in { F64(min(@seen().size.x, @seen().size.y) / close_view) } else { 1.0 }
  @lens = Zoom.new(
    @lens.scale * too_wide.pow(F64(share)),
    @lens.x + (goal.x - @lens.x) * F64(share),
    @lens.y + (goal.y - @lens.y) * F64(share),
  )
  @keep_on_table()
}

// The place on the table that's under the sight.
pub fn Camera.sighted(self) -> Vec2 { @seen().top_left + @seen().size * @sight }

// Moves the sight by an arrow key, or zooms on it. The view keeps it as near the middle as it can.
pub fn Camera.steer(edit self, key: Motion) {
  way = vec2(F32(-key.dx), F32(-key.dy)).normalize_or_zero()
  step = way * sight_step / @window * @seen().size
  place = (@sighted() + step).max(Vec2.zero()).min(@table_size)
  @zoom_by(key.scale)
  @glide_to(place, 1.0, closes_in: false)
  @sight = (place - @seen().top_left) / @seen().size
}

// The lens keeps to its limits whenever it follows a motion, even one that goes nowhere.
fn Camera.keep_on_table(edit self) { @zoom_by(1.0) }
