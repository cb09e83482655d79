// The viewer's gestures wait here for the next frame, so that none is lost however quick it was.
import ./hand { Gesture }
import ./hints

var waiting: List<Gesture> = []

pub fn push(gesture: Gesture) { @waiting.push(gesture) }

pub fn take_all() -> List<Gesture> {
  hints.note(@waiting)
  replace(edit @waiting, [])
}
