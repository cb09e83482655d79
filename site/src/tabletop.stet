// The canvas, and what the pointer and the keyboard do on it.
import browser
import shading { Vec2, vec2 }
import extra/gestures { Motion }
import extra/zoomable/buttons
import ./camera { Camera }
import ./hand { Gesture, Tool }
import ./settings

pub var screen: HTMLCanvasElement? = none
pub var viewpoint = Camera { window: vec2(1.0, 1.0), table_size: vec2(1.0, 1.0) }

var pointers = gestures.Pointers.new()

// One finger or the main button uses the tool, and anything else moves the view. That includes the
// finger that's left after a pinch. There's one hand, so while Space or a pointer is down, the
// other can't use the tool. A press whose drag has been ended is `spent`, and does nothing more.
type Role = uses_tool | moves_view | spent
var role = Role.spent

// Space is the keyboard's button. A press is a tap, unless an arrow makes a drag of it.
type Button = up | pressed | dragging | spent
var space = Button.up

// The pixel of the pointer that's using the tool, and the place that its press or Space's has
// reached.
var pixel = (0.0, 0.0)
var reached = Vec2.zero()

// A wall can't be seen to jump by less than this many cells.
const longest_slip: F32 = 0.5

// A wall runs on from the place that its drag has reached. So whatever changes the view, that drag
// ends if the place is no longer under the pointer or the sight.
task end_slipped_wall {
  run while @role == :uses_tool or @space is :pressed | :dragging
  restart on @viewpoint

  under = if @role == :uses_tool {
    @viewpoint.place_at(@pixel.0, @pixel.1)
  } else {
    @viewpoint.sighted()
  }

  if settings.tool != :wall {
    @reached = under
  } else if (under - @reached).length() > longest_slip {
    end_drag()
  }
}

// What was done stays, and the tool does nothing more until the next press.
pub fn end_drag() {
  if @role == :uses_tool { @role = :spent }
  if @space != :up { @space = :spent }
  @waiting.push(:release)
}

// A drag chooses its bead or begins its wall once, and only again if its tool is changed and
// changed back.
var has_grabbed = false

task forget_grab {
  restart on settings.tool

  @has_grabbed = false
}

// These wait for the next frame, so that none is lost however quick it was.
var waiting: List<Gesture> = []

// A tool's hint shows until it has been tried.
var tried = Set<Tool>()
pub live hint: Str? = if @tried.has(settings.tool) { none } else { settings.tool.hint }

pub fn take_gestures() -> List<Gesture> {
  if @waiting.any(gesture => gesture is not :release) { @tried.add(settings.tool) }
  replace(edit @waiting, [])
}

pub fn take_down_walls() { @waiting.push(:take_down_all) }

pub fn size_of(canvas: HTMLCanvasElement) -> Vec2 {
  vec2(F32(max(canvas.client_width, 1)), F32(max(canvas.client_height, 1)))
}

// Shows the whole of a new table.
pub fn show_table(table_size: Vec2) {
  @viewpoint = Camera { window: @viewpoint.window, table_size }
}

pub fn fit_to(canvas: HTMLCanvasElement) { @viewpoint.resize(size_of(canvas)) }

fn pan_and_zoom(motion: Motion) { @viewpoint.move(motion) }

pub fn zoom_by(scale: F64) { @viewpoint.zoom_by(scale) }

pub fn glide_to(place: Vec2, share: F32, closes_in: Bool = false) {
  @viewpoint.glide_to(place, share, closes_in)
}

fn drag(from: Vec2, to: Vec2) {
  if settings.tool is :pin | :wall and not @has_grabbed {
    @waiting.push(:grab(from))
    @has_grabbed = true
  }

  @waiting.push(:drag(to))
  @reached = to
}

fn press(event: PointerEvent) {
  @pointers.press(event)
  is_alone = event.button == 0 and @pointers.count() == 1 and @space == :up
  @role = if is_alone { :uses_tool } else { :moves_view }
  if not is_alone { return @waiting.push(:release) }
  @has_grabbed = false
  (@pixel, @reached) = ((event.x, event.y), @viewpoint.place_at(event.x, event.y))

  // A finger may be the first of a pinch, but a mouse can start stirring at once.
  if settings.tool == :stir and not event.touch { @waiting.push(:drag(@reached)) }
}

fn move(event: PointerEvent) {
  motion = @pointers.move(event) else return
  if @role == :spent { return }
  if @role == :moves_view { return pan_and_zoom(motion) }
  @pixel = (motion.x, motion.y)
  from = @viewpoint.place_at(motion.x - motion.dx, motion.y - motion.dy)
  drag(from, @viewpoint.place_at(motion.x, motion.y))
  if settings.tool == :follow { pan_and_zoom(motion) }
}

fn lift(event: PointerEvent) {
  is_tap = @pointers.lift(event) and @role == :uses_tool
  @waiting.push(if is_tap { :tap(@viewpoint.place_at(event.x, event.y)) } else { :release })
  if @pointers.count() == 0 { @role = :spent }
}

fn cancel(event: PointerEvent) {
  @pointers.cancel(event)
  @waiting.push(:release)
  if @pointers.count() == 0 { @role = :spent }
}

// The arrows move the sight only while the table has the focus, since the slider uses them too.
fn press_key(event: KeyEvent) {
  if event.key == " " { return press_space() }
  window = @viewpoint.window.to_f64()
  motion = gestures.key(event, window.x, window.y) else return
  event.stop_propagation()
  from = @viewpoint.sighted()
  @viewpoint.steer(motion)
  if @space is :pressed | :dragging and motion.scale == 1.0 {
    @space = :dragging
    drag(from, @viewpoint.sighted())
  }
}

fn press_space() {
  if @space != :up or @pointers.count() > 0 { return }
  @space = :pressed
  @has_grabbed = false
  @reached = @viewpoint.sighted()
  if settings.tool == :stir { @waiting.push(:drag(@reached)) }
}

fn lift_space() {
  if @space == :pressed { @waiting.push(:tap(@viewpoint.sighted())) }
  cancel_space()
}

// The table doesn't hear of a key that's let go after the focus has left.
fn cancel_space() {
  if @space != :up { @waiting.push(:release) }
  @space = :up
}

pub view Tabletop(children: view()) {
  <div class="tabletop">
    <canvas
      role="img"
      aria-label="Ants sorting glass beads on a table"
      tabindex="0"
      on.keydown={press_key(event)}
      on.keyup={if event.key == " " { lift_space() }}
      on.blur={cancel_space()}
      on.mount={@screen = element}
      on.pointerdown={press(event)}
      on.pointermove={move(event)}
      on.pointerup={lift(event)}
      on.pointercancel={cancel(event)}
      on.contextmenu={event.prevent_default()}
      on.wheel.prevent={pan_and_zoom(gestures.wheel(event, always_zooms: true))}
    ></canvas>
    <div
      class="sight"
      style.left="{F64(@viewpoint.sight.x) * 100.0}%"
      style.top="{F64(@viewpoint.sight.y) * 100.0}%"
    ></div>
    children()
  </div>
}

pub view ZoomButtons() {
  <buttons.Buttons
    can_zoom_in={@viewpoint.lens.scale < camera.most_zoom}
    can_zoom_out={@viewpoint.lens.scale > 1.0}
    on.zoom={zoom_by(value)}
  />
}
