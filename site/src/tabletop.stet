// The canvas, and what the pointer and the keyboard do on it.
import browser
import shading { Vec2, vec2 }
import extra/gestures { Motion }
import extra/zoomable/buttons
import ./camera { Camera }
import ./hand { Gesture, Tool }
import ./settings

pub var screen: HTMLCanvasElement? = none
pub var viewpoint = Camera { window: vec2(1.0, 1.0), table_size: vec2(1.0, 1.0) }

var pointers = gestures.Pointers.new()

// One finger or the main button uses the tool, and anything else moves the view. That includes the
// finger that's left after a pinch. There's one hand, so while Space or a pointer is down, the
// other can't use the tool.
var uses_tool = true

// Space is the keyboard's button. A press is a tap, unless an arrow makes a drag of it.
type Button = up | pressed | dragging
var space = Button.up

// A drag chooses its bead or begins its wall once, and only again if its tool is changed and
// changed back.
var has_grabbed = false

task forget_grab {
  restart on settings.tool

  @has_grabbed = false
}

// These wait for the next frame, so that none is lost however quick it was.
var waiting: List<Gesture> = []

// A tool's hint shows until it has been tried.
var tried = Set<Tool>()
pub live hint: Str? = if @tried.has(settings.tool) { none } else { settings.tool.hint }

pub fn take_gestures() -> List<Gesture> {
  if @waiting.any(gesture => gesture is not :release) { @tried.add(settings.tool) }
  replace(edit @waiting, [])
}

pub fn take_down_walls() { @waiting.push(:take_down_all) }

pub fn size_of(canvas: HTMLCanvasElement) -> Vec2 {
  vec2(F32(max(canvas.client_width, 1)), F32(max(canvas.client_height, 1)))
}

// Shows the whole of a new table.
pub fn show_table(table_size: Vec2) {
  @viewpoint = Camera { window: @viewpoint.window, table_size }
}

pub fn fit_to(canvas: HTMLCanvasElement) { @viewpoint.resize(size_of(canvas)) }

fn pan_and_zoom(motion: Motion) { @viewpoint.move(motion) }

pub fn zoom_by(scale: F64) { @viewpoint.zoom_by(scale) }

pub fn glide_to(place: Vec2, share: F32, closes_in: Bool = false) {
  @viewpoint.glide_to(place, share, closes_in)
}

fn drag(from: Vec2, to: Vec2) {
  if settings.tool is :pin | :wall and not @has_grabbed {
    @waiting.push(:grab(from))
    @has_grabbed = true
  }

  @waiting.push(:drag(to))
}

fn press(event: PointerEvent) {
  @pointers.press(event)
  @uses_tool = event.button == 0 and @pointers.count() == 1 and @space == :up
  if not @uses_tool { return @waiting.push(:release) }
  @has_grabbed = false

  // A finger may be the first of a pinch, but a mouse can start stirring at once.
  if settings.tool == :stir and not event.touch {
    @waiting.push(:drag(@viewpoint.place_at(event.x, event.y)))
  }
}

fn move(event: PointerEvent) {
  motion = @pointers.move(event) else return
  if not @uses_tool { return pan_and_zoom(motion) }
  from = @viewpoint.place_at(motion.x - motion.dx, motion.y - motion.dy)
  drag(from, @viewpoint.place_at(motion.x, motion.y))
  if settings.tool == :follow { pan_and_zoom(motion) }
}

fn lift(event: PointerEvent) {
  is_tap = @pointers.lift(event) and @uses_tool
  @waiting.push(if is_tap { :tap(@viewpoint.place_at(event.x, event.y)) } else { :release })
}

fn cancel(event: PointerEvent) {
  @pointers.cancel(event)
  @waiting.push(:release)
}

// The arrows move the sight only while the table has the focus, since the slider uses them too.
fn press_key(event: KeyEvent) {
  if event.key == " " { return press_space() }
  window = @viewpoint.window.to_f64()
  motion = gestures.key(event, window.x, window.y) else return
  event.stop_propagation()
  from = @viewpoint.sighted()
  @viewpoint.steer(motion)
  if @space != :up and motion.scale == 1.0 {
    @space = :dragging
    drag(from, @viewpoint.sighted())
  }
}

fn press_space() {
  if @space != :up or @pointers.count() > 0 { return }
  @space = :pressed
  @has_grabbed = false
  if settings.tool == :stir { @waiting.push(:drag(@viewpoint.sighted())) }
}

fn lift_space() {
  if @space == :pressed { @waiting.push(:tap(@viewpoint.sighted())) }
  cancel_space()
}

// The table doesn't hear of a key that's let go after the focus has left.
fn cancel_space() {
  if @space != :up { @waiting.push(:release) }
  @space = :up
}

pub view Tabletop(children: view()) {
  <div class="tabletop">
    <canvas
      role="img"
      aria-label="Ants sorting glass beads on a table"
      tabindex="0"
      on.keydown={press_key(event)}
      on.keyup={if event.key == " " { lift_space() }}
      on.blur={cancel_space()}
      on.mount={@screen = element}
      on.pointerdown={press(event)}
      on.pointermove={move(event)}
      on.pointerup={lift(event)}
      on.pointercancel={cancel(event)}
      on.contextmenu={event.prevent_default()}
      on.wheel.prevent={pan_and_zoom(gestures.wheel(event, always_zooms: true))}
    ></canvas>
    <div
      class="sight"
      style.left="{F64(@viewpoint.sight.x) * 100.0}%"
      style.top="{F64(@viewpoint.sight.y) * 100.0}%"
    ></div>
    children()
  </div>
}

pub view ZoomButtons() {
  <buttons.Buttons
    can_zoom_in={@viewpoint.lens.scale < camera.most_zoom}
    can_zoom_out={@viewpoint.lens.scale > 1.0}
    on.zoom={zoom_by(value)}
  />
}
