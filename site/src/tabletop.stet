// The canvas, and what the pointer does on it.
import browser
import shading { Vec2, vec2 }
import extra/gestures { Motion }
import extra/zoomable/buttons
import ./camera { Camera }

pub var screen: HTMLCanvasElement? = none
pub var viewpoint = Camera { window: vec2(1.0, 1.0), table_size: vec2(1.0, 1.0) }

var pointers = gestures.Pointers.new()

pub fn size_of(canvas: HTMLCanvasElement) -> Vec2 {
  vec2(F32(max(canvas.client_width, 1)), F32(max(canvas.client_height, 1)))
}

// Shows the whole of a new table.
pub fn show_table(table_size: Vec2) {
  @viewpoint = Camera { window: @viewpoint.window, table_size }
}

pub fn fit_to(canvas: HTMLCanvasElement) { @viewpoint.resize(size_of(canvas)) }

pub fn pan_and_zoom(motion: Motion) { @viewpoint.move(motion) }

fn move(event: PointerEvent) {
  motion = @pointers.move(event) else return
  pan_and_zoom(motion)
}

pub view Tabletop(children: view()) {
  <div class="tabletop">
    <canvas
      role="img"
      aria-label="Ants sorting glass beads on a table"
      on.mount={@screen = element}
      on.pointerdown={@pointers.press(event)}
      on.pointermove={move(event)}
      on.pointerup={@pointers.lift(event)}
      on.pointercancel={@pointers.cancel(event)}
      on.wheel.prevent={pan_and_zoom(gestures.wheel(event, always_zooms: true))}
    ></canvas>
    <buttons.Buttons
      can_zoom_in={@viewpoint.lens.scale < camera.most_zoom}
      can_zoom_out={@viewpoint.lens.scale > 1.0}
      on.zoom={@viewpoint.zoom_by(value)}
    />
    children()
  </div>
}
