// The part of the table that the page shows now.
import browser
import shading { Vec2, vec2 }
import extra/gestures { Motion }
import ./camera { Camera }

pub var current = Camera { window: vec2(1.0, 1.0), table_size: vec2(1.0, 1.0) }

pub fn size_of(canvas: HTMLCanvasElement) -> Vec2 {
  vec2(F32(max(canvas.client_width, 1)), F32(max(canvas.client_height, 1)))
}

// Shows the whole of a new table.
pub fn show_table(table_size: Vec2) { @current = Camera { window: @current.window, table_size } }

pub fn fit_to(canvas: HTMLCanvasElement) { @current.resize(size_of(canvas)) }

pub fn pan_and_zoom(motion: Motion) { @current.move(motion) }

pub fn zoom_by(scale: F64) { @current.zoom_by(scale) }

pub fn glide_to(place: Vec2, share: F32, closes_in: Bool = false) {
  @current.glide_to(place, share, closes_in)
}

// Moves the sight by an arrow key, or zooms on it.
pub fn steer(key: Motion) { @current.steer(key) }
