// Steps that the page's tests share, and the colors that they look for.
import test_tabs { BrowserTab, TestColor, css, open_blank_tab, wait }
import ../hand { Tool }

pub const canvas = css("canvas")
pub const take_down = "Take down all walls"

// The GPU is drawn in software, so the window is small, and it only draws when a test looks. The
// usual size leaves 420 by 300 pixels for the canvas.
pub fn open_table(width: Int = 420, height: Int = 484, has_touch: Bool = false) -> BrowserTab {
  tab = open_blank_tab()
  if has_touch { tab.add_touch_screen() }
  tab.add_gpu()
  tab.resize(width, height)
  tab.visit("/")
  tab.set_frame_rate(10)
  tab.set_gpu_drawing(false)
  tab
}

// The ants are paused and notice nothing, and the viewer sees as they do. So every bead is gray,
// only a wall or a pin is brass, and only a scent changes from frame to frame.
pub fn open_gray_table(tool: Tool, after: Duration = 15s) -> BrowserTab {
  tab = open_table()
  for key in ["k", "1", "e", key_for(tool)] { tab.press(key) }
  wait(after)
  tab
}

// Through the ants' eyes nothing glitters, so this looks just the same from frame to frame.
pub fn open_still_table(width: Int = 420, height: Int = 484) -> BrowserTab {
  tab = open_table(width: width, height: height)
  tab.press("k")
  tab.press("e")
  wait(20s)
  tab
}

pub fn key_for(tool: Tool) -> Str { tool.name.first_bytes(1) }

// Has the GPU draw a frame. The canvas keeps that picture until the next look.
pub fn look(tab: BrowserTab) {
  tab.set_gpu_drawing(true)
  wait(100ms)
  tab.set_gpu_drawing(false)
}

// The colors of evenly spaced pixels along a line.
pub fn colors_along(
  tab: BrowserTab,
  from: (F64, F64),
  step: (F64, F64),
  count: Size,
) -> List<TestColor> {
  List.filled_by(
    count,
    k => tab.color_at(canvas, from.0 + step.0 * F64(k), from.1 + step.1 * F64(k)),
  )
}

// The colors of every pixel in a square.
pub fn colors_in(tab: BrowserTab, top_left: (F64, F64), side: Size) -> List<TestColor> {
  List.filled_by(
    side * side,
    k => tab.color_at(canvas, top_left.0 + F64(k % side), top_left.1 + F64(k / side)),
  )
}

// A line of pixels across the beads.
pub fn look_across(tab: BrowserTab) -> List<TestColor> {
  look(tab)
  colors_along(tab, (150.0, 150.0), (2.0, 0.0), 60)
}

pub fn differ(a: [TestColor], b: [TestColor]) -> Bool {
  List.filled_by(a.size, k => a[k] != b[k]).count(differs => differs) > a.size / 3
}

// Says that a wall is seen to cross each of several columns of pixels, at about this height.
pub fn shows_wall(tab: BrowserTab, y: F64, columns: [F64]) -> Bool {
  look(tab)
  columns.all(x => colors_along(tab, (x, y - 6.0), (0.0, 1.0), 13).any(is_wall))
}

pub fn percent_sorted(tab: BrowserTab) -> Int {
  text = tab.texts(css(".sorted span"))[0]
  text.strip_suffix("% sorted")?.to_int() else panic("the readout says {text}")
}

pub fn drag(tab: BrowserTab, from: (F64, F64), to: (F64, F64)) {
  tab.point_at(canvas, from.0, from.1)
  tab.pointer_down()
  tab.point_at(canvas, to.0, to.1)
  tab.pointer_up()
}

pub fn tap(tab: BrowserTab, x: F64, y: F64) { drag(tab, (x, y), (x, y)) }

pub fn press_times(tab: BrowserTab, key: Str, times: Int) {
  for _ in 0..times { tab.press(key) }
}

pub fn is_on(tab: BrowserTab, label: Str) -> Bool { tab.attribute(label, "aria-pressed") == "true" }

pub fn shows_whole_table(tab: BrowserTab) -> Bool { tab.is_disabled("Zoom out") }

pub fn has_one_pin(tab: BrowserTab) -> Bool {
  tab.texts(css(".counts"))[0].ends_with(" · 1 pinned")
}

pub fn has_no_pin(tab: BrowserTab) -> Bool { tab.texts(css(".counts"))[0].ends_with(" carried") }

// The two ways to hold a tool's button down.
pub type Device = mouse | keyboard

pub fn hold_down(tab: BrowserTab, device: Device) {
  if device == :mouse { tab.pointer_down() } else { tab.key_down("space") }
}

pub fn let_go(tab: BrowserTab, device: Device) {
  if device == :mouse { tab.pointer_up() } else { tab.key_up("space") }
}

// Does all that shouldn't move a bead, with frames in between, and puts each setting back.
pub fn work_the_controls(tab: BrowserTab) {
  for keenness in ["10", "0", "3"] {
    tab.type("From islands to rivers", keenness)
    wait(200ms)
  }

  switches = ["Hue", "Size", "Shine", "See as the ants do"]
  others = [
    "Pin", "Follow", "Stir", "Zoom in", "Zoom out", "Help", "Back to the table", "Spill a jar",
  ]
  for label in switches[..] + switches + others {
    tab.click(label)
    wait(200ms)
  }

  // The first Escape closes the menu of jars.
  for key in ["escape", "1", "2", "3", "e", "1", "2", "3", "e", "p", "f", "s", "+", "-", "escape"] {
    tab.press(key)
    wait(200ms)
  }

  tab.hide()
  wait(1s)
  tab.show()
  tab.lose_gpu(missing_for: 1s)
  wait(4s)
}

// ## Colors

pub fn is_slate(c: TestColor) -> Bool { 15 < c.b < 70 and c.r < 60 and c.g < 60 }
pub fn is_walnut(c: TestColor) -> Bool { 45 < c.r < 130 and c.r > c.g + 12 and c.g > c.b + 8 }
pub fn is_ant(c: TestColor) -> Bool { 60 < c.r < 160 and c.r > c.g + 15 and c.g > c.b }
pub fn is_red(c: TestColor) -> Bool { c.r > 130 and c.r > c.g * 2 and c.r > c.b * 3 / 2 }
pub fn is_green(c: TestColor) -> Bool { c.g > 110 and c.g > c.r * 3 / 2 and c.g > c.b * 5 / 4 }
pub fn is_blue(c: TestColor) -> Bool { c.b > 130 and c.b > c.r * 3 / 2 and c.b > c.g * 5 / 4 }

// The jar's glass is a pale blue-green gray.
pub fn is_jar(c: TestColor) -> Bool {
  c.r > 90 and c.b > c.r + 10 and (c.g - c.b).abs() < 12 and c.r > c.g * 2 / 3
}

pub fn is_silver(c: TestColor) -> Bool { c.r > 100 and 0 < c.b - c.r < 25 and c.r <= c.g <= c.b }

pub fn is_brass(c: TestColor) -> Bool {
  c.r > 170 and c.r > c.g + 10 and c.g > c.b + 40 and c.b > 70
}

pub fn is_wall(c: TestColor) -> Bool {
  c.r > 170 and c.r > c.g + 15 and c.g > c.b + 30 and c.b > 60
}

pub fn is_ring(c: TestColor) -> Bool { c.r > 235 and c.g > 230 and 210 < c.b < 245 }

pub fn brightness(colors: [TestColor]) -> Int { colors.sum(c => c.r + c.g + c.b) / colors.size }
