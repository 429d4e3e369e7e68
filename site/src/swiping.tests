// A finger that begins on a slider may be sliding it, or only scrolling the page.
import test_tabs { BrowserTab, css }
import ./testing { open_sample, rows, sample_rows, sample_rows_with }

with test_tabs

fn open_phone() -> BrowserTab { open_sample(width: 390, height: 844, has_touch: true) }

// Moves a finger in a straight line, from this many pixels into the target.
fn swipe(tab: BrowserTab, target: Str, from: F64, right: F64, down: F64) {
  tab.finger_down(target, from, 13.0)
  tab.finger_move(target, from + right, 13.0 + down)
  tab.finger_up()
}

test "a swipe up from a slider's track only scrolls the page" {
  tab = open_phone()
  tab.tap("Pin clip")
  track = tab.bounding_box("Repeat")
  swipe(tab, "Repeat", track.width / 2.0 - 50.0, 0.0, -200.0)
  expect tab.bounding_box("Repeat").y < track.y - 100.0
  expect rows(tab) == sample_rows and tab.value("Repeat") == "78"
  tab.tap("Undo")
  expect tab.attribute("Pin clip", "aria-pressed") == "false" and tab.is_disabled("Undo")
}

test "a finger still slides a slider sideways, as one step, and a tap still sets it" {
  tab = open_phone()
  width = tab.bounding_box("Repeat").width
  (thumb, left) = (width * 0.64, width / 2.0 - 50.0)
  if each(true, false) {
    tab.finger_down("Repeat", thumb, 13.0)
    tab.finger_move("Repeat", left, 18.0)
    expect tab.value("Repeat in figures") == "30"
  } else {
    tab.finger_down("Repeat", left, 13.0)
  }

  tab.finger_up()
  expect rows(tab) == sample_rows_with(2, "09:25 Outer 400 30") and tab.value("Repeat") == "30"
  tab.tap("Undo")
  expect rows(tab) == sample_rows and tab.is_disabled("Undo")
}

const sliders: List<Text> = [
  "Rate",
  "Pulse",
  "Pause",
  "Repeat",
  "Time of day",
  "Seconds into the clip",
]

// The screen's text has every field's value, the playhead's time, and whether there's an Undo.
test "a swipe up or down changes nothing, wherever it begins and however it slants" {
  set_time_limit(120s)
  tab = open_phone()
  expect tab.count(css("[type=range]")) == sliders.size
  (right, down) = each((0.0, -120.0), (0.0, 120.0), (-30.0, -50.0))
  tab.tap("24 h")
  before = tab.screen()
  others: List<Text> = [
    "Pen to feed",
    "Rate in figures",
    "Delete clip",
    "Middle at 08:10",
    "Add a clip for Inner",
  ]
  for target in sliders + others {
    // These find the thumbs of Pulse and Pause, Rate, and Repeat.
    for share in [0.15, 0.4, 0.64] {
      tab.hover(target)
      box = tab.bounding_box(target)
      tab.scroll_by(target, 0.0, box.y - 400.0)
      swipe(tab, target, box.width * share, right, down)
      expect tab.screen() == before
    }
  }
}

// The tests' browser doesn't glide on after a swipe, so here the first finger stays down.
test "a finger that lands on a slider while the page is scrolling doesn't set it" {
  tab = open_phone()
  tab.finger_down(css(".note"), 20.0, 13.0)
  tab.finger_move(css(".note"), 20.0, -47.0)
  tab.finger_down("Repeat", 50.0, 13.0, finger: 2)
  tab.finger_up(finger: 2)
  tab.finger_up()
  expect rows(tab) == sample_rows

  tab.finger_down("Repeat", 50.0, 13.0)
  tab.finger_up()
  expect rows(tab) != sample_rows
}

test "a swipe doesn't enter a setting that's half typed" {
  tab = open_phone()
  tab.type("Rate in figures", "35")
  swipe(tab, each("Repeat", "Middle at 08:10"), 10.0, 0.0, -60.0)
  expect rows(tab) == sample_rows and tab.value("Rate in figures") == "35"
}

test "a swipe that only scrolls the timeline doesn't hold up a slider later" {
  tab = open_phone()
  swipe(tab, "Outer at 09:25", 5.0, -60.0, 0.0)
  tab.finger_down("Repeat", 50.0, 13.0)
  tab.finger_up()
  expect rows(tab) == sample_rows_with(2, "09:25 Outer 400 27")
}
