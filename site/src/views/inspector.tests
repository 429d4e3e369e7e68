import test_tabs { BrowserTab, css, open_tab, role }
import ../rules/clip { Clip }
import ../rules/fixtures { big_pulse, slow_eaters, small_clip }
import ../testing { clock, open_farm, open_sample, set_start }

with test_tabs

const next_clip = Clip { ..small_clip, id: 2, pen: 1, minute: 602, rate: 100 }

// The figures beside the sliders, with their units.
fn rhythm(tab: BrowserTab) -> List<Text> {
  (labels, units) = (["Rate", "Pulse", "Pause", "Repeat"], tab.texts(css(".rhythm small")))
  List.filled_by(4, i => "{tab.value("{labels[i]} in figures")} {units[i]}")
}

test "the outcome follows each setting" {
  tab = open_farm()
  expect tab.texts(css(".outcome li")) == ["3.4 kg eaten", "4.0 kg drifts out", "0.6 kg sinks past"]
  drifted = tab.bounding_box(css(".shares .drifted")).width
  expect (drifted * 2.0 - tab.bounding_box(css(".shares")).width).abs() < 1.0

  tab.type("Rate", "500")
  tab.type("Pulse", "20")
  tab.type("Pause", "30")
  tab.type("Repeat", "4")
  expect rhythm(tab) == ["500 g/s", "20 s", "30 s", "4 ×"]
  expect tab.is_visible("Sends 40.0 kg") and tab.is_visible("pipe clear at 10:03:00")
  expect tab.texts(css(".outcome li b")) == ["17.0 kg", "20.0 kg", "3.0 kg"]
}

test "a pulse that's more than the fish have room for is pointed out" {
  tab = open_farm(clips: [Clip { ..small_clip, minute: 660 }])
  expect tab.texts(css(".note")) == ["A pulse is 4,000 g, and the fish have room for 60,000 g."]
  tab.click("Settings for Small")
  tab.type("Appetite (g/s)", "20")
  tab.click("Save")
  expect tab.has_text(css(".note"), "room for 1,200 g. The rest is wasted.")
  expect tab.texts(css(".outcome li b")) == ["2.6 kg", "0.0 kg", "5.4 kg"]
}

test "the room for a first pulse follows the pen's last clip" {
  next = Clip { ..big_pulse(661), rate: 200, pause_seconds: 60 }
  tab = open_farm(clips: [big_pulse(660), next], pens: [slow_eaters])
  tab.click("Show the clip at 11:01")
  expect tab.texts(css(".note.warning"))
    == ["A pulse is 10,000 g, and the fish have room for 6,000 g. The rest is wasted."]
  tab.type("Repeat", "2")
  expect tab.has_text(
    css(".note.warning"),
    "room for 11,000 g, but only 6,000 g of the first. The rest is wasted.",
  )
  expect tab.texts(css(".outcome li b")) == ["16.0 kg", "0.0 kg", "4.0 kg"]
  set_start(tab, "11:02")
  expect tab.texts(css(".note.muted"))
    == ["A pulse is 10,000 g, and the fish have room for 11,000 g."]
}

test "every slider can go to both of its ends" {
  tab = open_farm()
  (key, shown) = each(("home", "10 g/s,2 s,0 s,1 ×"), ("end", "1000 g/s,60 s,180 s,120 ×"))
  for label in ["Rate", "Pulse", "Pause", "Repeat"] { tab.press_in(label, key) }
  expect rhythm(tab).join(",") == shown
}

test "the playhead rides on a clip that's moved, and comes back with Undo" {
  tab = open_farm()
  set_start(tab, "11:00")
  expect clock(tab) == "11:01:13" and tab.texts(css(".outcome li b"))[0] == "6.0 kg"
  tab.click("Undo")
  expect clock(tab) == "10:01:13" and tab.value("Start time") == "10:00"
  tab.click("Redo")
  expect tab.value("Start time") == "11:00"
}

test "no setting can run a clip into the next one" {
  tab = open_farm(clips: [small_clip, next_clip])
  (field, wanted, kept) = each(
    ("Start time", "10:01", "10:00"),
    ("Repeat", "3", "2"),
    ("Repeat in figures", "3", "2"),
    ("Pen to feed", "Far", "0"),
  )
  tab.type(field, wanted)
  tab.focus("Play")
  expect tab.texts(role(:alert))
    == ["Far has the blower from 10:02 until its pipe clears at 10:04:10."]
  expect tab.value(field) == kept and tab.is_disabled("Undo")
  tab.click("Far at 10:02")
  expect tab.count(css(".alert")) == 0
}

test "a start that isn't a time, or is too late, is refused" {
  tab = open_farm()
  set_start(tab, "soon")
  expect tab.is_visible("Write the start as a time, such as 06:30.")
  set_start(tab, "23:59")
  expect tab.is_visible("The pipe has to be clear by midnight.")
    and tab.value("Start time") == "10:00"
}

test "a run of changes with one slider is undone at once" {
  tab = open_farm()
  tab.type("Pause", "20")
  for rate in ["410", "420", "430"] { tab.type("Rate", rate) }
  tab.click("Undo")
  expect (tab.value("Rate"), tab.value("Pause")) == ("400", "20")
}

test "a clip can be duplicated and deleted, and that outlasts a reload" {
  tab = open_farm()
  tab.click("Duplicate clip")
  tab.click("Duplicate clip")
  tab.click("Small at 10:00")
  tab.click("Delete clip")
  expect tab.is_visible("No clip is selected")
  tab.reload()
  expect tab.count(css(".clip")) == 2
  expect tab.is_visible("Small at 10:02") and tab.is_visible("Small at 10:04")
}

test "two tabs share the plan, and neither can undo the other's work" {
  first = open_farm()
  second = open_tab("/")
  first.type("Rate", "100")
  second.type("Pause", "5")
  expect (first.value("Rate"), first.value("Pause")) == ("100", "5")
  expect first.is_disabled("Undo")
}

test "the plan can still be changed when it can't be saved" {
  tab = open_farm()
  tab.set_storage_full(true)
  tab.type("Rate", "100")
  expect tab.is_visible("Sends 2.0 kg")
}

fn is_pinned(tab: BrowserTab) -> Bool { tab.attribute("Pin clip", "aria-pressed") == "true" }

test "a pin is saved and undone" {
  tab = open_farm()
  tab.click("Pin clip")
  tab.click("Undo")
  expect not is_pinned(tab)
  tab.click("Redo")
  tab.reload()
  expect is_pinned(tab)
  tab.click("Pin clip")
  expect not is_pinned(tab)
}

test "a new clip or a copy isn't pinned" {
  tab = open_farm(clips: [Clip { ..small_clip, is_pinned: true }])
  expect is_pinned(tab)
  tab.click(each("Duplicate clip", "Add a clip for Far"))
  expect tab.value("Start time") == "10:02" and not is_pinned(tab)
}

test "the rate, pulse, pause and repeat can be typed, and each is a step to undo" {
  tab = open_farm()
  for (label, text) in [("Rate", "505"), ("Pulse", "20"), ("Pause", "30"), ("Repeat", "4")] {
    tab.type("{label} in figures", text)
    tab.press("enter")
  }

  expect tab.is_visible("Sends 40.4 kg") and tab.is_visible("pipe clear at 10:03:00")
  expect rhythm(tab) == ["505 g/s", "20 s", "30 s", "4 ×"] and tab.value("Pause") == "30"
  tab.click("Undo")
  expect rhythm(tab) == ["505 g/s", "20 s", "30 s", "2 ×"]
}

test "a typed setting that's past its limits is refused, with the reason" {
  tab = open_farm()
  for (label, text, reason) in [
    ("Rate", "1001", "The rate has to be a whole number from 10 to 1000 g/s."),
    ("Pulse", "2.5", "The pulse has to be a whole number from 2 to 60 seconds."),
    ("Pause", "", "The pause has to be a whole number from 0 to 180 seconds."),
    ("Repeat", "121", "The repeat has to be a whole number from 1 to 120 pulses."),
  ] {
    tab.type("{label} in figures", text)
    tab.press("enter")
    expect tab.texts(role(:alert)) == [reason]
    expect rhythm(tab) == ["400 g/s", "10 s", "50 s", "2 ×"] and tab.is_disabled("Undo")
  }
}

test "a typed number may have a plus sign, a leading zero or a comma for thousands" {
  tab = open_sample()
  limits = "The rate has to be a whole number from 10 to 1000 g/s."
  for (text, rate, reason) in [
    ("+350", "350", ""),
    ("0360", "360", ""),
    ("1,000", "1000", ""),
    ("1 000", "1000", limits),
    ("350.0", "1000", limits),
    ("1,00", "1000", limits),
  ] {
    tab.type("Rate in figures", text)
    tab.press("enter")
    expect tab.value("Rate in figures") == rate and tab.texts(role(:alert)).join("") == reason
  }
}
