// Shifts the currents on the page, and reads back all that follows from them.
import test_tabs { BrowserTab, css, open_tab, role }
import ./rules/clip { Clip }
import ./rules/day
import ./rules/fixtures { hours, keen_eaters, meal_at }
import ./rules/pen { Meals, Pen }
import ./state/desk { Log, Work }
import ./testing {
  column, daytime_log, file_column, go_to, open_farm, path_of, saved_work, set_shift, set_start,
  steady_log,
}

with test_tabs

// The water is still at 09:30 and 09:40. At any other time, a clip of ten pulses loses 12 kg.
fn open_with(clip: Clip) -> BrowserTab {
  open_farm(clips: [clip], readings: daytime_log, pens: [keen_eaters])
}

fn losses(tab: BrowserTab) -> Text {
  "{column(tab, "Start").join(", ")} loses {column(tab, "Lost (kg)").join(", ")}"
}

test "a shift moves the slack water, and leaves the clip where it was" {
  (shift, start, before, after, later) =
    each(("50", 570, "0.0", "12.0", "10:20"), ("7", 585, "6.4", "0.0", "09:52"))
  tab = open_with(meal_at(start / 60, start % 60))
  expect losses(tab) == "{day.minute_text(start)} loses {before}"
  set_shift(tab, shift)
  expect losses(tab) == "{day.minute_text(start)} loses {after}"
  set_start(tab, later)
  expect losses(tab) == "{later} loses {before}"
}

test "the top of the page, the schedule and its file say what the shift is" {
  (shift, said) = each(("50", "+50 min"), ("-60", "-60 min"))
  tab = open_farm(clips: [meal_at(3, 0), meal_at(9, 30)], readings: daytime_log)
  set_shift(tab, shift)
  expect tab.texts(css(".top .badge")) == ["Currents {said}"]
  expect column(tab, "Current") == ["unknown", "measured {said}"]
  expect file_column(tab, "Current") == ["unknown", "measured {said}"]

  set_shift(tab, "")
  expect tab.count(css(".top .badge")) == 0 and column(tab, "Current") == ["unknown", "measured"]
  tab.click("Undo")
  expect tab.texts(css(".top .badge")) == ["Currents {said}"]
}

test "the sample's readings aren't called measured once they're shifted" {
  set_time_limit(120s)
  tab = open_tab("/")
  tab.click("Paste currents")
  tab.click("Fill in the sample")
  tab.type("Shift (minutes)", "50")
  tab.click("Use these readings")
  expect tab.texts(css(".top .badge")) == ["Sample currents", "Currents +50 min"]
  expect column(tab, "Current") == ["sample", "sample", "sample", "unknown", "sample", "sample"]
}

test "the suggestions and Move all go by the shifted times" {
  (shift, hour, offered) = each(("+50", 11, "10:30"), ("-60", 10, "08:40"))
  tab = open_with(meal_at(hour, 0))
  set_shift(tab, shift)
  expect tab.texts(css(".choice b, .choice em")) == ["Move to {offered}", "saves 12.0 kg"]
  tab.click("Move all to slacker water")
  expect losses(tab) == "{offered} loses 0.0" and column(tab, "Current") == ["measured {shift} min"]
}

test "planning goes by the shifted times, and the hours stay" {
  (shift, start) = each(("", "09:25"), ("50", "10:15"))
  pen = Pen { ..keen_eaters, ration: 40, meals: Meals { count: 1 } }
  tab = open_farm(clips: [], readings: daytime_log, pens: [pen], hours: hours("08:00", "12:00"))
  set_shift(tab, shift)
  tab.click("Plan the day")
  expect column(tab, "Start") == [start] and column(tab, "Pulses") == ["10"]
  expect tab.is_visible("Hours 08:00–12:00")
}

test "the form's summary, the timeline and the side view go by the shifted times" {
  tab = open_with(meal_at(9, 30))
  tab.click("Paste currents")
  tab.type("Shift (minutes)", "50")
  expect tab.texts(css("dialog .alert")) == [
    "73 readings at 1 depth, up to 40 cm/s. Using an interval of 10 minutes, which is a guess from the rows."
      + " Unknown: 00:00–06:50, 18:50–24:00.",
  ]

  tab.click("Use these readings")
  expect tab.is_visible(role(:img, "Current unknown, 00:00–06:50"))
  expect tab.is_visible(role(:img, "Current unknown, 18:50–24:00"))
  expect path_of(tab, "path.band-0").starts_with("M619 0H632v1H619z")
  expect path_of(tab, ".lane .risk").starts_with("M412 ")

  go_to(tab, 6, 49)
  expect tab.count(css(".fog")) == 1 and tab.count(css(".arrow")) == 0
  for (hour, minute, speed) in [(6, 50, "40 cm/s"), (10, 15, "20 cm/s"), (10, 20, "0 cm/s")] {
    go_to(tab, hour, minute)
    expect tab.count(css(".fog")) == 0 and tab.texts(css(".depth .speed"))[0] == speed
  }
}

test "a shift is saved and undone with the readings, and doesn't add up" {
  tab = open_with(meal_at(10, 20))
  set_shift(tab, "50")
  tab.reload()
  tab.click("Paste currents")
  expect tab.value("Shift (minutes)") == "50" and tab.value("Readings") == daytime_log
  tab.click("Use these readings")
  expect losses(tab) == "10:20 loses 0.0" and tab.is_disabled("Undo")

  set_shift(tab, "")
  expect losses(tab) == "10:20 loses 12.0"
  tab.click("Undo")
  expect losses(tab) == "10:20 loses 0.0" and losses(open_tab("/")) == "10:20 loses 0.0"
  tab.click("Paste currents")
  expect tab.value("Shift (minutes)") == "50"
}

test "the shift stays as it's typed when the readings are cleared or replaced" {
  tab = open_with(meal_at(10, 20))
  tab.click("Paste currents")
  tab.type("Shift (minutes)", "+50")
  tab.click("Fill in the sample")
  tab.click("Clear")
  tab.paste("Readings", steady_log(0))
  expect tab.value("Shift (minutes)") == "+50"
  tab.click("Use these readings")
  expect tab.count(css(".gap")) == 1 and tab.is_visible(role(:img, "Current unknown, 00:00–00:50"))
}

test "no shift changes the saved text, clips or hours" {
  tab = open_farm(
    clips: [meal_at(0, 0), Clip { ..meal_at(9, 30), is_pinned: true }, meal_at(23, 50)],
    readings: daytime_log,
    hours: hours("08:00", "12:00"),
  )
  before = saved_work(tab)
  for (typed, shift) in [("720", 720), ("-720", -720), (" +1 ", 1), ("-0", 0)] {
    set_shift(tab, typed)
    expect saved_work(tab) == Work { plan: before.plan, log: Log { ..before.log, shift } }
  }
}

test "a shift that isn't a whole number from -720 to 720 is refused, with the limits" {
  tab = open_with(meal_at(9, 30))
  tab.click("Paste currents")
  for typed in ["721", "-721", "1.5", "an hour", "+", "+-5", "1:00", "99999999999999999999"] {
    tab.type("Shift (minutes)", typed)
    expect tab.texts(css("dialog .alert"))
      == ["The shift has to be a whole number of minutes from -720 to 720, or left blank."]
    tab.press("enter")
    expect tab.is_disabled("Use these readings")
  }

  tab.click("Cancel")
  expect losses(tab) == "09:30 loses 0.0" and tab.is_disabled("Undo")
}
