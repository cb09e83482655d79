// The canvas, and what the pointer and the keyboard do on it.
import browser
import shading { Vec2 }
import extra/gestures
import ./gesture_queue
import ./settings
import ./viewpoint

pub var screen: HTMLCanvasElement? = none

var pointers = gestures.Pointers.new()

// One finger or the main button uses the tool, and anything else moves the view. That includes the
// finger that's left after a pinch. There's one hand, so while Space or a pointer is down, the
// other can't use the tool. A press whose drag has been ended is `spent`, and does nothing more.
type Role = uses_tool | moves_view | spent
var role = Role.spent

// Space is the keyboard's button. A press is a tap, unless an arrow makes a drag of it.
type Button = up | pressed | dragging | spent
var space = Button.up

// The pixel of the pointer that's using the tool, and the place that its press or Space's has
// reached.
var pixel = (0.0, 0.0)
var reached = Vec2.zero()

// A wall can't be seen to jump by less than this many cells.
const longest_slip: F32 = 0.5

// A wall runs on from the place that its drag has reached. So whatever changes the view, that drag
// ends if the place is no longer under the pointer or the sight.
task end_slipped_wall {
  run while @role == :uses_tool or @space is :pressed | :dragging
  restart on viewpoint.current

  under = if @role == :uses_tool {
    viewpoint.current.place_at(@pixel.0, @pixel.1)
  } else {
    viewpoint.current.sighted()
  }

  if settings.tool != :wall {
    @reached = under
  } else if (under - @reached).length() > longest_slip {
    end_drag()
  }
}

// What was done stays, and the tool does nothing more until the next press.
pub fn end_drag() {
  if @role == :uses_tool { @role = :spent }
  if @space != :up { @space = :spent }
  gesture_queue.push(:release)
}

// A drag chooses its bead or begins its wall once, and only again if its tool is changed and
// changed back.
var has_grabbed = false

task forget_grab {
  restart on settings.tool

  @has_grabbed = false
}

fn drag(from: Vec2, to: Vec2) {
  if settings.tool is :pin | :wall and not @has_grabbed {
    gesture_queue.push(:grab(from))
    @has_grabbed = true
  }

  gesture_queue.push(:drag(to))
  @reached = to
}

fn press(event: PointerEvent) {
  @pointers.press(event)
  is_alone = event.button == 0 and @pointers.count() == 1 and @space == :up
  @role = if is_alone { :uses_tool } else { :moves_view }
  if not is_alone { return gesture_queue.push(:release) }
  @has_grabbed = false
  (@pixel, @reached) = ((event.x, event.y), viewpoint.current.place_at(event.x, event.y))

  // A finger may be the first of a pinch, but a mouse can start stirring at once.
  if settings.tool == :stir and not event.touch { gesture_queue.push(:drag(@reached)) }
}

fn move(event: PointerEvent) {
  motion = @pointers.move(event) else return
  if @role == :spent { return }
  if @role == :moves_view { return viewpoint.pan_and_zoom(motion) }
  @pixel = (motion.x, motion.y)
  from = viewpoint.current.place_at(motion.x - motion.dx, motion.y - motion.dy)
  drag(from, viewpoint.current.place_at(motion.x, motion.y))
  if settings.tool == :follow { viewpoint.pan_and_zoom(motion) }
}

fn lift(event: PointerEvent) {
  is_tap = @pointers.lift(event) and @role == :uses_tool
  gesture_queue.push(
    if is_tap { :tap(viewpoint.current.place_at(event.x, event.y)) } else { :release }
  )
  if @pointers.count() == 0 { @role = :spent }
}

fn cancel(event: PointerEvent) {
  @pointers.cancel(event)
  gesture_queue.push(:release)
  if @pointers.count() == 0 { @role = :spent }
}

// The arrows move the sight only while the table has the focus, since the slider uses them too.
fn press_key(event: KeyEvent) {
  if event.key == " " { return press_space() }
  window = viewpoint.current.window.to_f64()
  motion = gestures.key(event, window.x, window.y) else return
  event.stop_propagation()
  from = viewpoint.current.sighted()
  viewpoint.steer(motion)
  if @space is :pressed | :dragging and motion.scale == 1.0 {
    @space = :dragging
    drag(from, viewpoint.current.sighted())
  }
}

fn press_space() {
  if @space != :up or @pointers.count() > 0 { return }
  @space = :pressed
  @has_grabbed = false
  @reached = viewpoint.current.sighted()
  if settings.tool == :stir { gesture_queue.push(:drag(@reached)) }
}

fn lift_space() {
  if @space == :pressed { gesture_queue.push(:tap(viewpoint.current.sighted())) }
  cancel_space()
}

// The table doesn't hear of a key that's let go after the focus has left.
fn cancel_space() {
  if @space != :up { gesture_queue.push(:release) }
  @space = :up
}

pub view Tabletop(children: view()) {
  <div class="tabletop">
    <canvas
      role="img"
      aria-label="Ants sorting glass beads on a table"
      tabindex="0"
      on.keydown={press_key(event)}
      on.keyup={if event.key == " " { lift_space() }}
      on.blur={cancel_space()}
      on.mount={@screen = element}
      on.pointerdown={press(event)}
      on.pointermove={move(event)}
      on.pointerup={lift(event)}
      on.pointercancel={cancel(event)}
      on.contextmenu={event.prevent_default()}
      on.wheel.prevent={viewpoint.pan_and_zoom(gestures.wheel(event, always_zooms: true))}
    ></canvas>
    <div
      class="sight"
      style.left="{F64(viewpoint.current.sight.x) * 100.0}%"
      style.top="{F64(viewpoint.current.sight.y) * 100.0}%"
    ></div>
    children()
  </div>
}
