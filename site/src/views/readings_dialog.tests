import test_tabs { BrowserTab, css, open_tab, role }
import ../rules/clip { Clip }
import ../rules/fixtures { small_clip }
import ../testing { open_farm, open_sample, small_log }
import ../rules/day

with test_tabs

const slow_morning = "Time\t1 m\t3 m\n09:50\t0.05\t0.05\n10:00\t0.05\t0.05\n10:10\t0.05\t-0.05\n"

test "pasted readings are summed up, used, saved, and can be undone" {
  tab = open_farm()
  tab.click("Paste currents")
  tab.click("Clear")
  tab.paste("Readings", slow_morning)
  expect tab.has_text(css("dialog .alert"), "Is the unit right?")
  tab.type("Unit", "m/s")
  expect tab.texts(css("dialog .alert")) == [
    "3 readings at 2 depths, up to 5 cm/s. Using an interval of 10 minutes, which is a guess from the rows."
      + " Unknown: 00:00–09:50, 10:10–24:00.",
  ]

  tab.click("Use these readings")
  expect tab.texts(css(".clip")) == ["25%"] and open_tab("/").texts(css(".clip")) == ["25%"]
  expect tab.is_visible(role(:img, "Current unknown, 10:10–24:00"))
  tab.click("Undo")
  expect tab.texts(css(".clip")) == ["58%"]
}

test "readings with a mistake can't be used, and Cancel keeps the old ones" {
  tab = open_farm()
  tab.click("Paste currents")
  tab.click("Clear")
  expect tab.is_disabled("Use these readings")
  tab.paste("Readings", slow_morning.replace("10:00", "ten"))
  expect tab.is_visible("Line 3: “ten” isn't a time, such as 06:30.")
  expect tab.is_disabled("Use these readings")
  tab.click("Cancel")
  tab.click("Paste currents")
  expect tab.value("Readings") == small_log
}

test "the keys can leave the field without losing what was pasted" {
  tab = open_farm()
  tab.click("Paste currents")
  tab.press("escape")
  tab.press("tab")
  expect tab.is_focused("Unit")
}

test "the sample is labeled as one until it's replaced" {
  tab = open_tab("/")
  expect tab.is_visible("Sample currents")
  tab.click("Paste currents")
  tab.paste("Readings", slow_morning)
  tab.click("Use these readings")
  expect not tab.is_visible("Sample currents")
  tab.click("Paste currents")
  tab.click("Fill in the sample")
  tab.click("Use these readings")
  expect tab.is_visible("Sample currents")
}

test "gaps that aren't listed are counted" {
  holed = fixtures.water(minute => if minute % 180 == 10 { none } else { 0 })
  expect describe_gaps(holed).ends_with("12:00–12:20, 15:00–15:20 and 2 more.")
  expect describe_gaps(fixtures.water(_ => 0)) == "The whole day is covered."
}

// A ten-minute logger that skips most of its rows.
const patchy_times = "06:00 06:10 06:20 07:00 07:40 08:20 09:00"

fn fill_in(tab: BrowserTab, times: Str, interval: Str) {
  tab.click("Paste currents")
  tab.type("Readings", "time, 2 m\n{times.replace(" ", ", 10\n")}, 10")
  tab.type("Logger's interval (minutes)", interval)
}

fn has_marks(tab: BrowserTab, periods: [Str]) -> Bool {
  tab.count(css(".gap")) == periods.size
    and periods.all(period => tab.is_visible(role(:img, "Current unknown, {period}")))
}

test "a logger's silences are unknown once its interval is given, even after a reload" {
  tab = open_farm(clips: [Clip { ..small_clip, minute: 450 }])
  fill_in(tab, patchy_times, "10")
  expect tab.has_text(css("dialog .alert"), "Using your interval of 10 minutes.")
  tab.click("Use these readings")
  for _ in 0..2 {
    expect has_marks(tab, ["00:00–06:00", "06:20–24:00"])
    expect tab.texts(css(".choice b")) == ["Move to 06:15"]
    tab.reload()
  }

  tab.click("Paste currents")
  expect tab.value("Logger's interval (minutes)") == "10"
}

test "a blank interval is guessed, and the interval is undone with the readings" {
  tab = open_farm()
  fill_in(tab, patchy_times, "")
  expect tab.has_text(css("dialog .alert"), "Using an interval of 40 minutes, which is a guess")
  tab.click("Use these readings")
  expect has_marks(tab, ["00:00–06:00", "09:00–24:00"])

  fill_in(tab, patchy_times, "10")
  tab.click("Use these readings")
  expect has_marks(tab, ["00:00–06:00", "06:20–24:00"])
  tab.click("Undo")
  expect has_marks(tab, ["00:00–06:00", "09:00–24:00"])
  tab.click("Paste currents")
  expect tab.value("Logger's interval (minutes)") == ""
}

test "rows are joined across one and a half intervals, and never across more than an hour" {
  (times, interval, unknown) = each(
    ("06:00 06:15 06:31 06:41", "10", "00:00–06:00, 06:15–06:31, 06:41–24:00"),
    ("06:00 07:00 08:01", "60", "00:00–06:00, 07:00–24:00"),
    ("06:00 06:01 06:03", " 1 ", "00:00–06:00, 06:01–24:00"),
  )
  tab = open_farm()
  fill_in(tab, times, interval)
  expect tab.has_text(css("dialog .alert"), "Unknown: {unknown}.")
}

test "an interval that isn't a whole number from 1 to 60 is refused, with the reason" {
  tab = open_farm()
  fill_in(tab, patchy_times, "")
  for typed in ["0", "61", "2.5", "2,5", "-10", "1e1", "ten", "99999999999999999999"] {
    tab.type("Logger's interval (minutes)", typed)
    expect tab.texts(css("dialog .alert"))
      == ["The interval has to be a whole number of minutes from 1 to 60, or left blank."]
    tab.press("enter")
    expect tab.is_disabled("Use these readings")
  }
}

test "the interval and the shift may have a plus sign or a leading zero, but no decimal point" {
  tab = open_sample()
  tab.click("Paste currents")
  tab.click("Fill in the sample")
  tab.type("Logger's interval (minutes)", "+10")
  tab.type("Shift (minutes)", "050")
  expect tab.has_text(
    css("dialog .alert"),
    "Using your interval of 10 minutes. Unknown: 00:00–00:50, 13:10–14:30, 22:10–22:50.",
  )
  tab.type("Logger's interval (minutes)", "10.0")
  expect tab.texts(css("dialog .alert"))
    == ["The interval has to be a whole number of minutes from 1 to 60, or left blank."]
}

test "the form refuses the interval first, then the shift, and then the readings" {
  tab = open_sample()
  tab.click("Paste currents")
  tab.type("Logger's interval (minutes)", "0")
  tab.type("Shift (minutes)", "721")
  tab.paste("Readings", "time,Temp 5 m above seabed\n06:00,1\n06:10,1")
  expect tab.texts(css("dialog .alert"))
    == ["The interval has to be a whole number of minutes from 1 to 60, or left blank."]
  tab.type("Logger's interval (minutes)", "")
  expect tab.texts(css("dialog .alert"))
    == ["The shift has to be a whole number of minutes from -720 to 720, or left blank."]
  tab.type("Shift (minutes)", "")
  expect tab.texts(css("dialog .alert"))
    == ["Line 1: “Temp 5 m above seabed” isn't a column of speeds. Remove it."]
}

// All day, one column runs at 5 cm/s and the other at 40.
fn two_columns(headings: Str) -> Text {
  "time,{headings}\n{List.filled_by(49, i => "{day.minute_text(i * 30)},5,40").join("\n")}"
}

test "a height above the seabed is refused by name, and nothing changes" {
  set_time_limit(120s)
  tab = open_tab("/")
  tab.click("Paste currents")
  for heading in ["Speed 5 m above seabed", "Height 5 m", "Speed 5 m from BOTTOM"] {
    tab.click("Clear")
    tab.paste("Readings", two_columns("{heading},Speed 35 m above seabed"))
    expect tab.texts(css("dialog .alert"))
      == ["Line 1: “{heading}” may be a height. Give depths below the surface."]
    expect tab.is_disabled("Use these readings")
  }

  tab.click("Cancel")
  expect tab.is_visible("Sample currents") and tab.is_disabled("Undo")
}

test "the same water, given by depth, is accepted" {
  tab = open_tab("/")
  tab.click("Paste currents")
  tab.paste("Readings", two_columns(each("35 m,5 m", "35 m,Speed 5 m below surface")))
  tab.click("Use these readings")
  expect tab.texts(css(".timeline h2")) == ["The day loses 952.1 kg of 1,656.0 kg (57%)"]
}

test "saved readings with heights are kept to be mended, but not used" {
  pasted = two_columns("Speed 5 m above seabed,Speed 35 m above seabed")
  tab = open_farm(readings: pasted)
  expect tab.has_text(role(:alert), "Your saved currents couldn't be read")
  expect tab.is_visible(role(:img, "Current unknown, 00:00–24:00"))
  tab.click("Paste currents")
  expect tab.value("Readings") == pasted and tab.count(css(".clip")) == 1
}
