import test_tabs { BrowserTab, css, open_tab }
import ../rules/clip { Clip }
import ../rules/fixtures { big_pulse, hours, keen_eaters, meal_at, slow_eaters, small_clip }
import ../rules/pen { Pen }
import ../testing { column, file_column, open_farm, set_hours, steady_log }

with test_tabs

const headings = "Start,Pen,Rate (g/s),Pulses,Pulse (s),Pause (s),Pipe clear,"
  + "Sent (kg),Eaten (kg),Lost (kg),Current,Notes"

const in_the_gap = Clip { ..small_clip, id: 2, pen: 1, minute: 725, rate: 100, pulses: 3 }

test "the schedule lists the clips in the order that they run" {
  tab = open_farm(clips: [in_the_gap, small_clip])
  expect tab.texts(css("thead th")).join(",") == headings
  expect tab.texts(css("tbody tr:has(button)")) == [
    "10:00 Small 400 2 10 50 10:01:20 8.0 3.4 4.6 measured",
    "12:05 Far 100 3 10 50 12:08:10 3.0 0.0 3.0 unknown",
  ]
  tab.click("Show the clip at 12:05")
  expect tab.is_visible("Sends 3.0 kg")
}

test "the download has the same figures" {
  tab = open_farm()
  tab.click("Download CSV")
  row = "10:00,Small,400,2,10,50,10:01:20,8.0,3.4,4.6,measured,"
  expect tab.downloads()[0].body == "\u{feff}{headings}\r\n{row}\r\n".bytes
}

test "an empty schedule says so" {
  tab = open_farm(clips: [])
  expect tab.is_visible("Clips are listed here as you add them.")
    and tab.is_disabled("Download CSV")
}

fn open_in_still_water(clips: [Clip]) -> BrowserTab {
  open_farm(clips: clips, readings: steady_log(0), pens: [
    slow_eaters,
    Pen { ..slow_eaters, name: "Twin" },
  ])
}

test "ten pulses are eaten alike, as one clip or as ten" {
  (clips, rows) = each(
    ([Clip { ..big_pulse(480), pulses: 10 }].list(), "65.0"),
    (List.filled_by(10, i => big_pulse(480 + i)), "11.0{" 6.0".repeat(9)}"),
  )
  tab = open_in_still_water(clips)
  expect column(tab, "Eaten (kg)").join(" ") == rows
  expect tab.texts(css(".timeline h2")) == ["The day loses 185.0 kg of 250.0 kg (74%)"]
}

test "the pause is full again once the clip before is further off, in another pen or gone" {
  tab = open_in_still_water([big_pulse(480), big_pulse(481)])
  tab.click("Show the clip at 08:01")
  for (field, typed) in [("Start time", "08:02"), ("Pen to feed", "Twin")] {
    expect column(tab, "Eaten (kg)") == ["11.0", "6.0"]
    tab.type(field, typed)
    tab.focus("Play")
    expect column(tab, "Eaten (kg)") == ["11.0", "11.0"]
    tab.click("Undo")
  }

  tab.click("Show the clip at 08:00")
  tab.click("Delete clip")
  expect column(tab, "Eaten (kg)") == ["11.0"]
}

// A column that has to be the same in the table and in a new download.
fn in_both(tab: BrowserTab, heading: Str) -> List<Text> {
  cells = column(tab, heading)
  expect file_column(tab, heading) == cells
  cells
}

test "the schedule and its file say when the currents are the sample's" {
  set_time_limit(120s)
  tab = open_tab("/")
  expect in_both(tab, "Current").join(" ") == "sample sample sample unknown sample sample"

  tab.click("Paste currents")
  tab.click("Fill in the sample")
  tab.type("Logger's interval (minutes)", "10")
  tab.click("Use these readings")
  expect in_both(tab, "Current").join(" ") == "sample sample sample unknown sample sample"

  tab.click("Paste currents")
  tab.paste("Readings", steady_log(10))
  tab.click("Use these readings")
  expect in_both(tab, "Current") == List.filled(6, Text("measured"))
}

test "the schedule and its file note a clip that's outside the hours, short of rest or pinned" {
  tab = open_farm(
    clips: [meal_at(8, 0), meal_at(11, 5)],
    readings: steady_log(0),
    pens: [keen_eaters],
    hours: hours("08:00", "11:10"),
  )
  expect in_both(tab, "Notes") == ["", "outside hours, short rest"]
  expect tab.downloads()[0].text().ends_with(",measured,\"outside hours, short rest\"\r\n")

  tab.click("Show the clip at 11:05")
  tab.type("Start time", "11:06")
  set_hours(tab, "08:00", "11:12")
  expect in_both(tab, "Notes") == ["", ""]

  tab.click("Pin clip")
  set_hours(tab, "08:01", "11:12")
  expect in_both(tab, "Notes") == ["outside hours", "pinned"]
}
