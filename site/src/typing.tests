// A setting that's typed, and then left without Enter.
import test_tabs { BrowserTab, css, role, wait }
import ./rules/clip { Clip }
import ./rules/day
import ./rules/fixtures { hours, small_clip }
import ./testing {
  drag_by, open_farm, open_sample, rows, sample_rows, sample_rows_with, saved_work, touch,
}

with test_tabs

test "a dragged clip keeps its pen when a typed rate takes planning's notice away" {
  set_time_limit(120s)
  tab = open_sample()
  tab.click("Plan the day")
  tab.type("Rate in figures", "350")
  drag_by(tab, "Inner at 07:00", 10.0)
  expect rows(tab)[..2] == ["06:20 Middle 350 64", "07:12 Inner 400 65"]
  expect tab.texts(css(".pen small"))
    == ["eats 495 of 500 kg", "eats 473 of 500 kg", "eats 606 of 600 kg"]
}

test "a dragged clip moves only as far as the mouse when a typed start is out of view" {
  tab = open_sample()
  tab.click("3 h")
  tab.type("Start time", "15:00")
  drag_by(tab, "Middle at 08:10", 30.0)
  expect rows(tab)[..4]
    == ["06:40 Inner 400 66", "08:15 Middle 400 66", "13:25 Inner 400 64", "15:00 Outer 400 78"]
}

test "a typed repeat doesn't go to the clip that a finger holds next" {
  tab = open_sample(width: 1024, height: 1366, has_touch: true)
  tab.tap("Inner at 06:40")
  tab.tap("Pin clip")
  tab.tap("Middle at 08:10")
  tab.type("Repeat in figures", "7")
  touch(tab, "Inner at 06:40", 1s)
  tab.tap(css("h1"))
  expect rows(tab) == sample_rows_with(1, "08:10 Middle 400 7")
}

test "a rate that's refused as another clip is clicked gets a toast, until that's dismissed" {
  tab = open_sample()
  tab.type("Rate in figures", "1001")
  said = "What you typed for Outer at 09:25 wasn't used."
    + " The rate has to be a whole number from 10 to 1000 g/s."
  for name in ["Inner at 06:40", "Middle at 08:10"] {
    tab.click(name)
    expect rows(tab) == sample_rows and name.ends_with(tab.value("Start time"))
    expect tab.has_text(css(".toast"), said) and tab.count(css(".inspector .alert")) == 0
  }

  tab.click(css(".toast button"))
  wait(1s)
  expect tab.count(css(".toast")) == 0 and tab.is_disabled("Undo")
}

const typed_for = Clip { ..small_clip, pulses: 20 }
const neighbor = Clip { ..typed_for, id: 2, pen: 1, minute: 660 }

// Each is a field, a good text for it, and the clip that this gives.
const settings: List<(Text, Text, Clip)> = [
  ("Start time", "15:00", Clip { ..typed_for, minute: 900 }),
  ("Rate in figures", "350", Clip { ..typed_for, rate: 350 }),
  ("Pulse in figures", "5", Clip { ..typed_for, pulse_seconds: 5 }),
  ("Pause in figures", "5", Clip { ..typed_for, pause_seconds: 5 }),
  ("Repeat in figures", "7", Clip { ..typed_for, pulses: 7 }),
]

// Here a change moves the lanes, since it takes the notice away, and a new start scrolls them.
fn open_unsteady() -> BrowserTab {
  tab = open_farm(clips: [typed_for, neighbor], hours: hours("00:00", "00:01"))
  tab.resize(1280, 1100)
  tab.click("3 h")
  tab.click("Small at 10:00")
  tab.click("Plan the day")
  expect tab.count(css(".notice")) == 1
  tab
}

type Gesture = click | drag | tap | hold

// Returns the clip as the gesture should leave it. A drag is ten minutes long.
fn make(tab: BrowserTab, gesture: Gesture, name: Str, clip: Clip) -> Clip {
  match gesture {
    :click => drag_by(tab, name, 0.0)
    :drag => drag_by(tab, name, tab.bounding_box(css("#lanes")).width / 144.0)
    :tap => touch(tab, name, 50ms)
    :hold => touch(tab, name, 1s)
  }

  if gesture == :drag { Clip { ..clip, minute: clip.minute + 10 } } else { clip }
}

test "whatever is typed goes to its own clip, and the next one moves only as the pointer does" {
  set_time_limit(120s)
  at = each(0..settings.size)
  (field, text, changed) = settings[at]
  tab = open_unsteady()
  tab.type(field, text)
  moved = make(tab, Gesture.all[each(0..Gesture.all.size)], "Far at 11:00", neighbor)
  expect saved_work(tab).plan.clips == [changed, moved] and tab.value("Pen to feed") == "1"
  expect tab.value(field) == [day.minute_text(moved.minute), "400", "10", "50", "20"][at]
  tab.click("Show the clip at {day.minute_text(changed.minute)}")
  expect tab.value(field) == text
}

test "a clip takes what was typed for it, and then moves as far as it's dragged" {
  set_time_limit(120s)
  (field, text, changed) = settings[each(0..settings.size)]
  tab = open_unsteady()
  tab.type(field, text)
  moved = make(tab, each(Gesture.drag, Gesture.hold), "Small at 10:00", changed)
  expect saved_work(tab).plan.clips == [moved, neighbor]
}

// Some browsers don't move the focus to a button that's tapped.
test "what's typed never goes to another clip, even one that's chosen with the field in focus" {
  (field, text, _) = settings[each(0..settings.size)]
  tab = open_farm(clips: [typed_for, neighbor])
  tab.click("Small at 10:00")
  tab.type(field, text)
  tab.fire_event("Far at 11:00", "click")
  tab.focus("Play")
  expect tab.value("Start time") == "11:00" and saved_work(tab).plan.clips[1] == neighbor
}

const mistakes: List<(Text, Text, Text)> = [
  ("Start time", "soon", "Write the start as a time"),
  ("Start time", "11:00", "Far has the blower from 11:00"),
  ("Repeat in figures", "121", "from 1 to 120 pulses"),
]

test "whatever is refused changes nothing, and its reason outlasts the gesture that left it" {
  set_time_limit(120s)
  (field, text, reason) = mistakes[each(0..mistakes.size)]
  tab = open_unsteady()
  tab.type(field, text)
  moved = make(tab, Gesture.all[each(0..Gesture.all.size)], "Far at 11:00", neighbor)
  wait(1m)
  expect saved_work(tab).plan.clips == [typed_for, moved] and tab.has_text(css("body"), reason)
}

test "a refusal also outlasts a press that changes the plan" {
  set_time_limit(120s)
  tab = open_unsteady()
  tab.type("Rate in figures", "1001")
  match each("Pin clip", "Duplicate clip", "Add a clip for Far", "Pause", "lane") {
    "lane" => {
      lane = role(:img, "What would drift out of Far")
      tab.point_at(lane, 630.0, 50.0)
      tab.double_click(lane)
    }
    control => tab.click(control)
  }

  expect tab.is_enabled("Undo") and tab.has_text(css("body"), "from 10 to 1000 g/s")
}

test "a refusal that she has gone on from isn't kept" {
  tab = open_farm(clips: [typed_for, neighbor])
  tab.click("Small at 10:00")
  tab.type("Rate in figures", "1001")
  match each("enter", "tab", "click") {
    "click" => {
      tab.click(css("h1"))
      wait(1s)
    }
    key => tab.press(key)
  }

  expect tab.has_text(css("body"), "from 10 to 1000 g/s")
  tab.click(each("Far at 11:00", "Pin clip"))
  expect not tab.has_text(css("body"), "from 10 to 1000 g/s")
}

test "a refusal that a slider's has covered still gets its toast" {
  tab = open_farm(clips: [typed_for, neighbor])
  tab.resize(1280, 1100)
  tab.click("Small at 10:00")
  tab.type("Rate in figures", "1001")
  width = tab.bounding_box("Repeat").width
  tab.point_at("Repeat", width - 2.0, 13.0)
  tab.pointer_down()
  expect tab.has_text(css(".inspector .alert"), "Far has the blower")
  expect tab.count(css(".toast")) == 0
  tab.point_at("Repeat", 2.0, 13.0)
  tab.pointer_up()
  expect tab.has_text(css(".toast"), "from 10 to 1000 g/s")
}
