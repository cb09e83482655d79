// A tool's hint shows until it has been tried.
import ./hand { Gesture, Tool }
import ./settings

var tried = Set<Tool>()
pub live hint: Str? = if @tried.has(settings.tool) { none } else { settings.tool.hint }

pub fn note(gestures: [Gesture]) {
  if gestures.any(gesture => gesture is not :release) { @tried.add(settings.tool) }
}
