import json
import test_tabs { BrowserTab, css, open_blank_tab, open_tab, role }
import ./rules/sample
import ./testing { column, open_farm, open_saved, set_start, small_log }

with test_tabs

test "a first visit shows the sample farm, with feed drifting out and a better time on offer" {
  tab = open_tab("/")
  expect tab.count(css(".clip")) == 6
  expect tab.count(css(".gap")) == 2
  expect tab.attribute(css(".pellets .drifted"), "d") != "" and tab.count(css(".choice")) == 3
}

test "nothing is called measured while the sample's readings are in use, however they're written" {
  set_time_limit(120s)
  (pasted, interval) = each(
    (sample.readings, ""),
    (sample.readings, "15"),
    (Text(sample.readings.trim().replace(", ", "\t")), ""),
  )
  tab = open_tab("/")
  tab.click("Paste currents")
  tab.paste("Readings", pasted)
  tab.type("Logger's interval (minutes)", interval)
  tab.click("Use these readings")
  expect tab.is_visible("Sample currents")

  // These are in the tide, in a gap and at slack water.
  for start in ["09:25", "13:25", "19:10"] {
    tab.click("Show the clip at {start}")
    expect not tab.has_text(css("main"), "measured")
  }
}

test "the keys do what the help says" {
  tab = open_farm()
  tab.press("d")
  expect tab.value("Start time") == "10:02"
  tab.press(",")
  expect tab.value("Start time") == "10:00"
  tab.press(".")
  tab.press("delete")
  expect tab.count(css(".clip")) == 1 and tab.is_visible("Small at 10:00")
  tab.press("ctrl+z")
  expect tab.count(css(".clip")) == 2
  tab.press("ctrl+shift+z")
  expect tab.count(css(".clip")) == 1
  tab.press("p")
  expect tab.is_visible("Pause the replay")
}

test "a key that's pressed in a field or a dialog leaves the clips alone" {
  tab = open_farm()
  tab.click("How it works")
  tab.press("delete")
  tab.click("Close")
  tab.press_in("Start time", "d")
  expect tab.count(css(".clip")) == 1
}

test "saved work that can't be read isn't passed over in silence" {
  tab = open_saved(`{"plan":7}`)
  expect tab.has_text(role(:alert), "Your saved plan couldn't be read")
}

// Saved work that's written out as JSON, so that it can lack fields or break limits as a Work
// can't.
fn open_written(
  pens: [Str],
  clips: [Str],
  readings: Str,
  more_plan: Str = "",
  more_log: Str = "",
) -> BrowserTab {
  plan = "\"pens\":[{pens.join(",")}],\"clips\":[{clips.join(",")}]{more_plan}"
  log = "\"text\":{json.quote(readings)},\"unit\":\"centimeters\"{more_log}"
  open_saved("\{\"plan\":\{{plan}},\"log\":\{{log}}}")
}

test "a saved pen opens at its limits, and not past them" {
  (width, depth, meals, is_read) =
    each((100, 50, 12, true), (101, 50, 12, false), (100, 51, 12, false), (100, 50, 13, false))
  pen = json.fill(`{"name":"Big","width":?,"net_depth":?,"meals":{"count":?}}`, width, depth, meals)
  tab = open_written([pen], [], small_log)
  expect tab.is_visible("Settings for Big") == is_read
  warning = "Your saved plan couldn't be read, so this is the sample farm."
  expect tab.texts(css("main > .alert")).join("") == if is_read { "" } else { warning }
}

test "work that was saved before there was an interval or a shift opens with them blank" {
  clip = `{"id":1,"pen":0,"minute":360,"pulses":2}`
  tab = open_written([`{"name":"Old"}`], [clip], "time,2 m\n06:00,10\n06:40,10")
  expect tab.count(css("main > .alert")) == 0 and tab.is_visible("Old at 06:00")
  expect tab.is_visible(role(:img, "Current unknown, 06:40–24:00"))
  tab.click("Paste currents")
  expect tab.value("Logger's interval (minutes)") == "" and tab.value("Shift (minutes)") == ""
}

// The sample farm, as the page saved it before there were rules.
fn open_old_sample() -> BrowserTab {
  pens = [
    `{"name":"Inner","pipe_length":180}`,
    `{"name":"Middle","pipe_length":320}`,
    `{"name":"Outer","pipe_length":540,"width":38,"net_depth":18,"ration":600}`,
  ]
  clips = [
    `{"id":1,"pen":0,"minute":400,"pulses":66},{"id":2,"pen":1,"minute":490,"pulses":66}`,
    `{"id":3,"pen":2,"minute":565,"pulses":78},{"id":4,"pen":0,"minute":805,"pulses":64}`,
    `{"id":5,"pen":1,"minute":1005,"pulses":64},{"id":6,"pen":2,"minute":1150,"pulses":76}`,
  ]
  open_written(pens, clips, sample.readings)
}

// These figures were taken from the page as it was then.
test "work that was saved before there were rules has none, and shows what it did" {
  set_time_limit(120s)
  tab = open_old_sample()
  expect tab.is_visible("Hours 00:00–24:00")
  expect tab.texts(css(".timeline h2")) == ["The day loses up to 361.9 kg of 1,656.0 kg (22%)"]
  for (start, offers) in [
    ("06:40", ""),
    ("08:10", "07:20 saves 46.5 kg 07:50 saves 24.6 kg"),
    ("09:25", "11:25 saves 71.3 kg 10:55 saves 42.3 kg 10:25 saves 12.3 kg"),
    ("13:25", "11:40 sample"),
    ("16:45", "18:10 saves 68.6 kg 17:40 saves 55.7 kg 17:10 saves 23.7 kg"),
    ("19:10", ""),
  ] {
    tab.click("Show the clip at {start}")
    expect tab.texts(css(".choice b, .choice em")).join(" ").replace("Move to ", "") == offers
    expect tab.attribute("Pin clip", "aria-pressed") == "false"
  }

  tab.click("Move all to slacker water")
  expect column(tab, "Start") == ["06:40", "07:20", "10:50", "11:40", "18:10", "19:10"]
  tab.click("Settings for Inner")
  expect (tab.value("Rest (minutes)"), tab.value("Meals a day")) == ("0", "2")
}

// These figures were taken from the page as it was then.
test "work that was saved before there was a shift shows what it did" {
  pen = `{"name":"Keen","pipe_length":60,"catch_rate":100,"ration":80,"meals":{"rest_minutes":30}}`
  clips = [
    `{"id":1,"pen":0,"minute":585,"pulses":10,"is_pinned":false}`,
    `{"id":2,"pen":0,"minute":1080,"pulses":10,"is_pinned":true}`,
  ]
  hours = `,"hours":{"opens":480,"closes":1200}`
  tab = open_written([pen], clips, testing.tide_log, more_plan: hours, more_log: `,"interval":10`)
  expect tab.count(css("main > .alert, .top .badge, .gap")) == 0
  expect tab.texts(css("tbody tr:has(button)")) == [
    "09:45 Keen 400 10 10 25 09:50:30 40.0 33.6 6.4 measured",
    "18:00 Keen 400 10 10 25 18:05:30 40.0 28.0 12.0 measured pinned",
  ]
  tab.click("Show the clip at 09:45")
  expect tab.texts(css(".choice b, .choice em")) == ["Move to 09:40", "saves 6.4 kg"]
}

test "saved currents that can't be read leave the day unknown, until they're mended" {
  set_time_limit(120s)
  tab = open_farm(readings: small_log.replace("2 m", "6 ft (cm/s)"))
  expect tab.has_text(role(:alert), "Your saved currents couldn't be read")
  expect tab.is_visible(role(:img, "Current unknown, 00:00–24:00"))
  expect tab.count(css(".choice")) == 0

  tab.click("Paste currents")
  expect tab.is_visible("Line 1: “6 ft (cm/s)” isn't a depth in meters.")
  tab.type("Readings", small_log)
  tab.click("Use these readings")
  expect tab.count(css("main > .alert")) == 0 and tab.count(css(".choice")) == 1
}

test "saved readings with a column of temperatures are kept, but not used" {
  pasted = "time, Speed 2 m, Temp 5 m\n09:50, 35, 6.5\n10:10, 35, 6.5"
  tab = open_farm(readings: pasted)
  expect tab.is_visible(role(:img, "Current unknown, 00:00–24:00"))
  expect tab.has_text(role(:alert), "Your saved currents couldn't be read")
  expect tab.is_visible("Small at 10:00") and tab.is_visible("Settings for Far")

  tab.click("Paste currents")
  expect tab.value("Readings") == pasted
  expect tab.is_visible("Line 1: “Temp 5 m” isn't a column of speeds. Remove it.")
}

test "the page fits a phone" {
  tab = open_blank_tab()
  tab.resize(360, 740)
  tab.visit("/")
  expect not tab.overflows_horizontally(css("html"))
  expect tab.bounding_box("Outer at 09:25").overlaps(tab.bounding_box(css("#scroller")))
}

test "using the page at random doesn't break it" {
  set_time_limit(120s)
  open_farm().run_random_steps(80)
}

test "whatever another tab puts out of date stays gone when that's undone" {
  set_time_limit(120s)
  tab = open_farm()
  other = open_tab("/")
  for leftover in ["dialog", ".inspector .alert"] {
    for button in ["Save", "Remove pen and its clips"] {
      set_start(tab, "soon")
      if leftover == "dialog" { tab.click("Settings for Small") }
      expect tab.count(css(leftover)) == 1

      other.click("Settings for Small")
      other.type("Width (m)", "40")
      other.click(button)
      other.click("Undo")
      expect tab.count(css("dialog, .inspector .alert")) == 0
    }
  }
}
