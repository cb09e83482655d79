// Where the controls are, in windows of each size.
import test_tabs { open_tab, wait }
import ./viewer { canvas, drag, open_table, take_down }

with test_tabs

test "every control fits in the window, from a small phone upward" {
  set_time_limit(120s)
  tab = open_tab("/")
  for (width, height) in [(360, 640), (560, 640), (800, 360), (1160, 700)] {
    tab.resize(width, height)
    for label in ["Stir", "Hurry", "Hue", "From islands to rivers", "Spill a jar", "Help"] {
      box = tab.bounding_box(label)
      expect box.x >= 8.0
        and box.x + box.width <= F64(width - 8)
        and box.y + box.height <= F64(height)
    }
  }
}

test "no zoom button covers any of the picture" {
  set_time_limit(120s)
  tab = open_tab("/")
  for (width, height) in [(360, 640), (560, 640), (800, 360), (1160, 700), (1280, 800)] {
    tab.resize(width, height)
    for label in ["Zoom in", "Zoom out", "Show all"] {
      expect not tab.bounding_box(label).overlaps(tab.bounding_box(canvas))
    }
  }
}

const controls = [
  "Stir", "Pin", "Wall", "Follow", "Zoom in", "Zoom out", "Show all", "Hue", "Size", "Shine",
  "See as the ants do", "From islands to rivers", "Pause", "Slow", "Play", "Hurry", "Spill a jar",
  "Help", take_down,
]

test "with walls standing, no control covers the picture or another, or is off the screen" {
  set_time_limit(120s)
  tab = open_table(width: 360, height: 640, has_touch: each(true, false))
  tab.press("w")
  picture = tab.bounding_box(canvas)
  drag(tab, (100.0, 100.0), (200.0, 200.0))
  wait(200ms)
  expect tab.bounding_box(canvas) == picture

  for (width, height) in [
    (360, 640), (560, 640), (680, 640), (840, 360), (1160, 700), (1280, 800),
  ] {
    tab.resize(width, height)
    boxes = controls.map(label => tab.bounding_box(label)) + [tab.bounding_box(canvas)]
    for k, box in boxes {
      expect box.x >= 0.0 and box.x + box.width <= F64(width)
      expect box.y >= 0.0 and box.y + box.height <= F64(height)
      expect not boxes[..k].any(other => other.overlaps(box))
    }
  }
}
