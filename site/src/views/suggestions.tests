import test_tabs { BrowserTab, css, open_tab }
import ../rules/fixtures { big_pulse, keen_eaters, meal_at, slow_eaters, small_clip }
import ../testing { open_farm, set_hours, tide_log }

with test_tabs

test "a suggestion says what it saves, and taking it saves that" {
  tab = open_farm()
  expect tab.is_visible("this clip meets 40 cm/s")
  expect tab.texts(css(".timeline h2")) == ["The day loses 4.6 kg of 8.0 kg (58%)"]
  expect tab.texts(css(".choice > *")) == ["Move to 11:00", "0 cm/s · 25% lost", "saves 2.6 kg"]

  tab.click(css(".choice"))
  expect tab.value("Start time") == "11:00" and tab.count(css(".choice")) == 0
  expect tab.texts(css(".timeline h2")) == ["The day loses 2.0 kg of 8.0 kg (25%)"]
}

test "a clip in unknown water is only offered measured times, with no promise of a saving" {
  tab = open_farm(clips: [Clip { ..small_clip, minute: 280 }])
  expect tab.is_visible("this clip meets unknown water")
  expect tab.texts(css(".timeline h2")) == ["The day loses up to 8.0 kg of 8.0 kg (100%)"]
  expect tab.texts(css(".choice b")) == ["Move to 06:00", "Move to 06:30"]
  expect tab.texts(css(".choice em")) == ["measured", "measured"]
}

test "a double click takes one suggestion, and not the one that follows it" {
  tab = open_tab("/")
  offered = tab.texts(css(".choice b"))[0]
  tab.double_click(css(".choice:first-of-type"))
  expect "Move to {tab.value("Start time")}" == offered and tab.count(css(".choice")) > 0
}

test "all the clips can be moved at once, and that's one step to undo" {
  far = Clip { ..small_clip, id: 2, pen: 1, minute: 700 }
  tab = open_farm(clips: [small_clip, far, Clip { ..small_clip, id: 3, minute: 900 }])
  tab.click("Move all to slacker water")
  expect tab.is_visible("Moved 2 clips to slacker water.")
  expect tab.texts(css(".clip")) == ["25%", "25%", "58%"]
  tab.click("Move all to slacker water")
  expect tab.is_visible("No clip has a better time within two hours.")
  tab.click("Undo")
  expect tab.texts(css(".timeline h2")) == ["The day loses 13.8 kg of 24.0 kg (58%)"]
}

test "one pulse in unknown water is enough to withhold the promise of a saving" {
  tab = open_farm(clips: [Clip { ..small_clip, minute: 719 }])
  expect tab.texts(css(".timeline h2")) == ["The day loses up to 6.3 kg of 8.0 kg (79%)"]
  expect tab.texts(css(".choice em")) == ["measured", "measured", "measured"]
}

test "a move out of unknown water isn't reported as a move to slacker water" {
  clips = [Clip { ..small_clip, id: 2, minute: 280 }, small_clip]
  (count, report) = each(
    (1, "Moved 1 clip out of unknown water."),
    (2, "Moved 1 clip to slacker water, and 1 clip out of unknown water."),
  )
  tab = open_farm(clips: clips[..count])
  tab.click("Move all to slacker water")
  expect tab.is_visible(report)
}

test "a suggestion's saving includes the pause that it gives the pen's next clip" {
  tab = open_farm(clips: [big_pulse(600), big_pulse(601)], pens: [slow_eaters])
  tab.click("Show the clip at 10:00")

  // This clip's 7.7 kg eaten becomes 11.0, and the next one's 4.2 becomes 7.7.
  expect tab.texts(css(".timeline h2")) == ["The day loses 38.1 kg of 50.0 kg (76%)"]
  expect tab.texts(css(".choice > *")) == ["Move to 10:55", "18 cm/s · 56% lost", "saves 6.8 kg"]
  tab.click(css(".choice"))
  expect tab.texts(css(".timeline h2")) == ["The day loses 31.3 kg of 50.0 kg (63%)"]
}

test "a time isn't suggested if it takes more from the pen's next clip than it saves" {
  tab = open_farm(clips: [big_pulse(600), big_pulse(656)], pens: [slow_eaters])
  tab.click("Show the clip at 10:00")

  // At 10:55 this clip would gain 3.3 kg, but the one at 10:56 would lose 5.0.
  expect tab.texts(css(".choice > *")) == ["Move to 11:00", "0 cm/s · 56% lost", "saves 3.3 kg"]
  tab.click("Move all to slacker water")
  expect tab.is_visible("Small at 11:00")
}

test "a pinned clip is still offered a time, but Move all leaves it" {
  tab = open_farm()
  tab.click("Pin clip")
  tab.click("Move all to slacker water")
  expect tab.is_visible("No unpinned clip has a better time within two hours.")
  expect tab.value("Start time") == "10:00"
  tab.click(css(".choice"))
  expect tab.value("Start time") == "11:00" and tab.attribute("Pin clip", "aria-pressed") == "true"
}

fn offers(tab: BrowserTab) -> List<Text> { tab.texts(css(".choice b, .choice em")) }

test "no time before opening is offered, and a pin only stops Move all" {
  tab = open_farm(clips: [meal_at(11, 0)], readings: tide_log, pens: [keen_eaters])
  expect offers(tab) == ["Move to 09:40", "saves 12.0 kg"]
  tab.click("Pin clip")
  tab.click("Move all to slacker water")
  expect tab.is_visible("Keen at 11:00") and offers(tab) == ["Move to 09:40", "saves 12.0 kg"]
  set_hours(tab, "09:45", "24:00")
  expect offers(tab) == ["Move to 09:45", "saves 5.6 kg"]
  set_hours(tab, "09:46", "24:00")
  expect offers(tab).is_empty()
}

test "no time is offered that cuts the pen's rest, on either side" {
  (other, offered) = each(
    (meal_at(6, 30), "09:40"),
    (meal_at(6, 35), "09:45"),
    (meal_at(12, 46), "09:40"),
    (meal_at(12, 45), "09:35"),
  )
  tab = open_farm(clips: [meal_at(11, 0), other], readings: tide_log, pens: [keen_eaters])
  tab.click("Show the clip at 11:00")
  expect tab.texts(css(".choice b")) == ["Move to {offered}"]
}
