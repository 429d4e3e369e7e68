// The first click of a double click may put something else under the second.
import test_tabs { BrowserTab, css, role, wait }
import ./testing { open_sample, rows, sample_rows, set_start }

with test_tabs

test "a double click on the pen form's button only closes the form" {
  tab = open_sample(width: 1920, height: 1080)
  tab.scroll_by(css("h1"), 0.0, 100.0)
  tab.click("Settings for Inner")
  button = each("Save", "Cancel")
  expect tab.bounding_box(button).overlaps(tab.bounding_box(css("#lanes")))
  tab.double_click(button)
  expect tab.count(css("dialog")) == 0 and rows(tab) == sample_rows
}

test "a double click on a clip at the timeline's edge only selects it" {
  tab = open_sample()
  tab.click("3 h")
  (frame, clip) = (tab.bounding_box(css("#scroller")), tab.bounding_box("Middle at 16:45"))
  tab.scroll_by(css("#scroller"), clip.x + 80.0 - frame.x - frame.width, 0.0)
  tab.point_at(css("#scroller"), frame.width - 40.0, clip.y + 15.0 - frame.y)
  tab.double_click(css("#scroller"))
  expect rows(tab) == sample_rows and tab.value("Start time") == "16:45"
}

test "a double click on Save doesn't set a slider that's behind it" {
  tab = open_sample(width: 900, height: 700)
  tab.click("Settings for Inner")
  (button, slider) = (tab.bounding_box("Save"), tab.bounding_box("Repeat"))
  tab.click("Cancel")
  tab.scroll_by("Settings for Inner", 0.0, slider.y - button.y)
  tab.press_in("Settings for Inner", "enter")
  expect tab.bounding_box("Save").overlaps(tab.bounding_box("Repeat"))
  tab.double_click("Save")
  expect tab.count(css("dialog")) == 0 and rows(tab) == sample_rows
}

test "a double click on the sample's lane still adds a clip there" {
  tab = open_sample()
  tab.double_click(role(:img, "What would drift out of Middle"))
  expect rows(tab).size == 7 and tab.is_visible("Middle at 12:00")
}

fn double_tap(tab: BrowserTab, target: Str) {
  (box, page) = (tab.bounding_box(target), tab.bounding_box(css("html")))
  tab.finger_down(target, box.width / 2.0, box.height / 2.0)
  tab.finger_up()
  wait(150ms)
  tab.finger_down(css("html"), box.x + box.width / 2.0 - page.x, box.y + box.height / 2.0 - page.y)
  tab.finger_up()
}

test "a double click or tap that closes a form changes nothing, whatever is behind it" {
  set_time_limit(120s)
  has_touch = each(false, true)
  tab = open_sample(width: 900, height: 600, has_touch: has_touch)
  (before, hours) = (tab.screen(), css("button", showing: "Hours "))
  tab.click(hours)
  button = tab.bounding_box("Cancel")
  tab.press("escape")
  for box in tab.bounding_boxes(css(".lane, [type=range], .choice")) {
    wanted = box.y + box.height / 2.0 - button.y - button.height / 2.0
    top = tab.bounding_box(css("html")).y
    tab.point_at(css("html"), 5.0, 5.0 - top)
    tab.scroll_by(css("html"), 0.0, wanted + top)
    tab.fire_event(hours, "click")
    if has_touch { double_tap(tab, "Cancel") } else { tab.double_click("Cancel") }
    expect tab.screen() == before
    wait(1s)
  }
}

test "an earlier click on a lane isn't the first of a double click that ends there" {
  tab = open_sample(width: 1920, height: 1080)
  tab.scroll_by(css("h1"), 0.0, 100.0)
  tab.click(role(:img, "What would drift out of Outer"))
  tab.press_in("Settings for Inner", "enter")
  tab.double_click("Cancel")
  expect rows(tab) == sample_rows
}

// The first click enters the setting, which takes the notice away or scrolls to the new start.
test "a double click adds nothing if the lanes move between its clicks" {
  set_time_limit(120s)
  tab = open_sample(height: 1100)
  tab.click("3 h")
  (field, text) = each(("Start time", "15:00"), ("Rate in figures", "350"))
  if field == "Rate in figures" { tab.click("Plan the day") }
  tab.type(field, text)
  (frame, lanes) = (tab.bounding_box(css("#scroller")), tab.bounding_box(css("#lanes")))
  tab.point_at(css("#scroller"), 300.0, lanes.y + 60.0 - frame.y)
  tab.double_click(css("#scroller"))
  expect tab.value(field) == text and rows(tab).size == 6
}

test "a double click or tap on a slider still sets it" {
  tab = open_sample(width: 1024, height: 1366, has_touch: true)
  if each(true, false) { tab.double_click("Repeat") } else { double_tap(tab, "Repeat") }
  expect tab.value("Repeat in figures") == "61"
}

test "a second click that slips doesn't drag a clip that has come under it" {
  tab = open_sample(width: 1920, height: 1080)
  tab.click("Outer at 09:25")
  set_start(tab, "15:05")
  tab.scroll_by(css("h1"), 0.0, 100.0)
  tab.click("Settings for Inner")
  button = tab.bounding_box("Save")
  expect button.overlaps(tab.bounding_box("Outer at 15:05"))
  tab.click("Save")
  tab.pointer_down()
  tab.point_at(css("html"), button.x + button.width, button.y + button.height / 2.0 + 100.0)
  wait(100ms)
  tab.pointer_up()
  expect tab.is_visible("Outer at 15:05")
}
