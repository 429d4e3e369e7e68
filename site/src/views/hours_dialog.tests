import test_tabs { css, open_tab, role }
import ../testing { open_farm, set_hours }

with test_tabs

test "the hours are saved and undone, and move no clip" {
  tab = open_farm()
  set_hours(tab, "11:01", "18:30")
  expect tab.is_visible("Hours 11:01–18:30") and tab.is_visible("Small at 10:00")
  tab.click("Undo")
  expect tab.is_visible("Hours 00:00–24:00") and tab.is_disabled("Undo")
  tab.click("Redo")
  tab.reload()
  expect tab.is_visible("Hours 11:01–18:30")
}

test "hours that aren't times, or don't open before they close, are refused" {
  tab = open_farm()
  (opening, closing, reason) = each(
    ("12:00", "12:00", "Opening has to be before closing."),
    ("20:00", "06:00", "Opening has to be before closing."),
    ("dawn", "12:00", "Write each as a time from 00:00 to 24:00, such as 06:30."),
    ("06:00", "24:01", "Write each as a time from 00:00 to 24:00, such as 06:30."),
  )
  set_hours(tab, opening, closing)
  expect tab.texts(role(:alert)) == [reason]
  tab.click("Cancel")
  expect tab.is_disabled("Undo")
}

test "the timeline shades the time outside the hours, which are 06:00–20:00 in the sample" {
  tab = open_tab("/")
  tracks = tab.bounding_box(css("#tracks"))
  night = tab.bounding_box(role(:img, "Outside feeding hours, 00:00–06:00"))
  evening = tab.bounding_box(role(:img, "Outside feeding hours, 20:00–24:00"))
  expect (night.x - tracks.x).abs() < 1.0 and (night.width - tracks.width / 4.0).abs() < 1.0
  expect (evening.x - tracks.x - tracks.width * 20.0 / 24.0).abs() < 1.0
  expect (evening.width - tracks.width / 6.0).abs() < 1.0

  set_hours(tab, "00:00", "24:00")
  expect tab.count(css(".closed")) == 0
}
