// The first click of a double click may put something else under the second.
import test_tabs { BrowserTab, css, role }
import ./testing { open_sample, rows, sample_rows }

with test_tabs

test "a double click on the pen form's button only closes the form" {
  tab = open_sample(width: 1920, height: 1080)
  tab.scroll_by(css("h1"), 0.0, 100.0)
  tab.click("Settings for Inner")
  button = each("Save", "Cancel")
  expect tab.bounding_box(button).overlaps(tab.bounding_box(css("#lanes")))
  tab.double_click(button)
  expect tab.count(css("dialog")) == 0 and rows(tab) == sample_rows
}

test "a double click on a clip at the timeline's edge only selects it" {
  tab = open_sample()
  tab.click("3 h")
  (frame, clip) = (tab.bounding_box(css("#scroller")), tab.bounding_box("Middle at 16:45"))
  tab.scroll_by(css("#scroller"), clip.x + 80.0 - frame.x - frame.width, 0.0)
  tab.point_at(css("#scroller"), frame.width - 40.0, clip.y + 15.0 - frame.y)
  tab.double_click(css("#scroller"))
  expect rows(tab) == sample_rows and tab.value("Start time") == "16:45"
}

test "a double click on Save doesn't set a slider that's behind it" {
  tab = open_sample(width: 900, height: 700)
  tab.click("Settings for Inner")
  (button, slider) = (tab.bounding_box("Save"), tab.bounding_box("Repeat"))
  tab.click("Cancel")
  tab.scroll_by("Settings for Inner", 0.0, slider.y - button.y)
  tab.press_in("Settings for Inner", "enter")
  expect tab.bounding_box("Save").overlaps(tab.bounding_box("Repeat"))
  tab.double_click("Save")
  expect tab.count(css("dialog")) == 0 and rows(tab) == sample_rows
}

test "a double click on the sample's lane still adds a clip there" {
  tab = open_sample()
  tab.double_click(role(:img, "What would drift out of Middle"))
  expect rows(tab).size == 7 and tab.is_visible("Middle at 12:00")
}
