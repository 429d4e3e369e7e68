import test_tabs { BrowserTab, css, open_tab, role, wait }
import ../rules/clip { Clip }
import ../rules/fixtures { small_clip }
import ../testing {
  drag_by, open_farm, open_sample, rows, sample_rows, sample_rows_with, set_start,
}

with test_tabs

// It holds the blower from 10:00 to 10:29:20.
const long_clip = Clip { ..small_clip, pulses: 30 }

// Makes each minute one pixel wide.
fn open_wide(clips: [Clip]) -> BrowserTab {
  tab = open_farm(clips: clips)
  margins = 1280.0 - tab.bounding_box(css("#lanes")).width
  tab.resize((1440.0 + margins).to_int_clamped(0, 2000), 1100)
  tab
}

fn point(tab: BrowserTab, lane: Int, minute: Int) {
  tab.point_at(css("#lanes"), F64(minute), F64(lane * 40 + 20))
}

fn pick_up_and_move(tab: BrowserTab, lane: Int, start: Int) {
  point(tab, 0, 610)
  tab.pointer_down()
  point(tab, lane, start + 10)
  wait(100ms)
}

test "a clip is dragged to another time and pen, as one step, and shows its loss on the way" {
  tab = open_wide([long_clip])
  pick_up_and_move(tab, 0, 715)
  expect tab.texts(css(".clip")) == ["?"]
  point(tab, 1, 490)
  wait(100ms)
  tab.pointer_up()
  expect tab.texts("Far at 08:00") == ["58%"]
  expect tab.bounding_box(css(".clip"))
    .overlaps(tab.bounding_box(role(:img, "What would drift out of Far")))
  tab.click("Undo")
  expect tab.is_visible("Small at 10:00") and tab.is_disabled("Undo")
}

test "a clip that's dragged past the top or the bottom lane goes to that lane" {
  tab = open_sample()
  drag_by(tab, "Middle at 08:10", 0.0, down: -200.0)
  expect rows(tab) == sample_rows_with(1, "08:10 Inner 400 66")

  // The tests' mouse can't leave the window.
  tab.scroll_by("Inner at 08:10", 0.0, 100.0)
  drag_by(tab, "Inner at 08:10", 0.0, down: 150.0)
  expect rows(tab) == sample_rows_with(1, "08:10 Outer 400 66")
  tab.click("Undo")
  tab.click("Undo")
  expect rows(tab) == sample_rows
}

test "a clip that's put back where it was leaves nothing to undo" {
  tab = open_wide([long_clip, Clip { ..long_clip, id: 2, pen: 1, minute: 840 }])
  pick_up_and_move(tab, 0, 500)
  expect tab.is_visible("Small at 08:20")
  point(tab, 0, 610)
  wait(100ms)
  tab.pointer_up()
  expect tab.is_visible("Small at 10:00")
  expect tab.is_disabled("Undo")
}

test "a clip that's dropped on another lands where the blower is free" {
  tab = open_wide([long_clip, Clip { ..long_clip, id: 2, pen: 1, minute: 840 }])
  pick_up_and_move(tab, 0, 850)
  tab.pointer_up()
  tab.reload()
  expect tab.is_visible("Small at 14:31") and tab.is_visible("Far at 14:00")
}

test "the lanes stay put while a clip is picked up and dragged" {
  tab = open_farm(clips: [long_clip, Clip { ..long_clip, id: 2, minute: 900, rate: 500 }])
  tab.resize(each(390, 1024), 1300)
  tab.click("Delete clip")
  lanes = tab.bounding_box(css("#lanes"))
  tab.hover("Small at 10:00")
  tab.pointer_down()
  tab.point_at(css("#lanes"), lanes.width / 2.0, 20.0)
  wait(100ms)
  expect tab.texts(css(".clip")) == ["?"] and tab.bounding_box(css("#lanes")).y == lanes.y
}

test "a longer total doesn't rewrap the buttons beside it, and move the lanes" {
  set_time_limit(120s)
  tab = open_farm(clips: [Clip { ..long_clip, minute: 360, rate: 1000, pulse_seconds: 60 }])
  for width in 700..=820 by 20 {
    tab.resize(width, 1300)
    set_start(tab, "06:00")
    height = tab.bounding_box(css(".timeline")).height
    set_start(tab, "02:00")
    expect tab.bounding_box(css(".timeline")).height == height
  }
}

test "Escape calls off a drag" {
  tab = open_wide([long_clip])
  pick_up_and_move(tab, 0, 480)
  expect tab.is_visible("Small at 08:00")
  tab.press("escape")
  tab.pointer_up()
  expect tab.is_visible("Small at 10:00") and tab.is_disabled("Undo")
}

test "an arrow key doesn't put down a clip that's being dragged" {
  tab = open_wide([long_clip])
  pick_up_and_move(tab, 0, 480)
  tab.press("right")
  tab.press("escape")
  tab.pointer_up()
  expect tab.value("Start time") == "10:00"
}

test "whichever keys are pressed during a drag, dropping moves just the clip in hand" {
  set_time_limit(120s)
  tab = open_wide([long_clip, Clip { ..long_clip, id: 2, pen: 1, minute: 840 }])
  saved = tab.stored(:local, "feed-plan")
  pick_up_and_move(tab, 0, 480)
  for key in ["tab", "enter", "space", "left", "shift+right", "d", ".", "delete", "ctrl+z"] {
    tab.press(key)
    expect tab.stored(:local, "feed-plan") == saved and tab.value("Start time") == "08:00"
  }

  point(tab, 0, 500)
  wait(100ms)
  tab.pointer_up()
  expect tab.is_visible("Small at 08:10") and tab.is_visible("Far at 14:00")
}

test "a clip that another tab deletes during a drag stays deleted" {
  tab = open_wide([long_clip])
  pick_up_and_move(tab, 0, 480)
  open_tab("/").click("Delete clip")
  tab.pointer_up()
  expect tab.count(css(".clip")) == 0
}

test "a touch that's interrupted leaves the clip where it was" {
  tab = open_wide([long_clip])
  tab.finger_down(css("#lanes"), 610.0, 20.0)
  wait(1s)
  tab.finger_move(css("#lanes"), 490.0, 20.0)
  wait(100ms)
  expect tab.is_visible("Small at 08:00")
  tab.cancel_touch()
  expect tab.is_visible("Small at 10:00") and tab.is_disabled("Undo")
}

test "a double click on a lane adds a clip there" {
  tab = open_wide([])
  tab.double_click(role(:img, "What would drift out of Far"))
  expect tab.is_visible("Far at 12:00") and tab.value("Start time") == "12:00"
}

test "a pen's + adds a clip at the free time nearest the playhead" {
  tab = open_farm()
  tab.click("Add a clip for Far")
  expect tab.is_visible("Far at 10:02")
}

test "a day with no room for another clip says so" {
  longest = Clip { ..small_clip, pulses: 120, pulse_seconds: 60, pause_seconds: 180 }
  tab = open_farm(clips: List.filled_by(3, i => Clip { ..longest, id: i, minute: i * 480 }))
  tab.click("Add a clip for Far")
  expect tab.is_visible("The blower isn't free for that long anywhere in the day.")
}

test "the arrow keys move a clip, and it keeps the focus as it passes another" {
  tab = open_farm(clips: [small_clip, Clip { ..small_clip, id: 2, minute: 605 }])
  tab.press_in("Small at 10:00", "shift+right")
  tab.press("left")
  expect tab.is_focused("Small at 10:14")
}

// Where the percentage of the clip with this name is, or "nowhere".
fn label_of(tab: BrowserTab, name: Str) -> Text {
  figure = css("[aria-label='{name}'] b")
  if not tab.is_visible(figure) { return "nowhere" }
  (label, block) = (tab.bounding_box(figure), tab.bounding_box(name))
  gap_before = block.x - label.x - label.width
  gap_after = label.x - block.x - block.width
  if 0.0 <= gap_before < 5.0 {
    "before"
  } else if 0.0 <= gap_after < 5.0 {
    "after"
  } else {
    "on it"
  }
}

test "a narrow clip's percentage is beside it, where there's room" {
  starts = [0, 20, 480, 500, 520, 560, 1430]
  tab = open_wide(
    starts.map(minute => Clip { ..small_clip, id: minute, minute })
      + [Clip { ..long_clip, pen: 1, minute: 525 }]
  )
  expect starts.map(minute => label_of(tab, "Small at {day.minute_text(minute)}"))
    == ["nowhere", "after", "before", "nowhere", "after", "after", "before"]
  expect label_of(tab, "Far at 08:45") == "on it"

  tab.click("3 h")
  expect label_of(tab, "Small at 08:20") == "after"
}
