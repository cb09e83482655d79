// One press with the tool, from when its button goes down until it comes up.
import shading { Vec2 }
import ./camera { Camera }
import ./hand { Gesture, Tool }

// A pointer is at a pixel. Space is the keyboard's button, and acts under the sight.
pub type Button = pointer(x: F64, y: F64) | space

type Stage =
  // It hasn't moved, so letting go is a tap.
  | still
  | dragging
  // It's dragging, and has had its one chance to choose a bead or begin a wall.
  | grabbed
  // Its drag was ended early, and it does nothing more.
  | spent

// `reached` is the place on the table that it has got to.
pub type Press { pub readonly button: Button, pub readonly reached: Vec2, stage: Stage = :still }

// A wall can't be seen to jump by less than this many cells.
const longest_slip: F32 = 0.5

pub fn Press.new(button: Button, seen_by: Camera) -> Press {
  Press { button, reached: place_under(button, seen_by) }
}

fn place_under(button: Button, seen_by: Camera) -> Vec2 {
  match button {
    :pointer(x, y) => seen_by.place_at(x, y)
    :space => seen_by.sighted()
  }
}

pub fn Press.is_still(self) -> Bool { @stage == :still }

pub fn Press.is_spent(self) -> Bool { @stage == :spent }

pub fn Press.spend(edit self) { @stage = :spent }

// Goes from a place to wherever the button is `now`, and returns the gestures that this makes.
pub fn Press.drag(
  edit self,
  tool: Tool,
  from: Vec2,
  now: Button,
  seen_by: Camera,
) -> List<Gesture> {
  if @is_spent() { return [] }
  (@button, @reached) = (now, place_under(now, seen_by))
  if tool is :pin | :wall and @stage != :grabbed {
    @stage = :grabbed
    return [:grab(from), :drag(@reached)]
  }

  if @is_still() { @stage = :dragging }
  [:drag(@reached)]
}

// A drag grabs again once its tool has changed, even if that's changed back.
pub fn Press.change_tool(edit self) {
  if @stage == :grabbed { @stage = :dragging }
}

// Takes in a change of view. A wall runs on from the place that it has reached, so this returns
// false if that's no longer under the button. Any other tool just goes on from what is.
pub fn Press.follow_view(edit self, tool: Tool, seen_by: Camera) -> Bool {
  under = place_under(@button, seen_by)
  if tool != :wall { @reached = under }
  (under - @reached).length() <= longest_slip
}
