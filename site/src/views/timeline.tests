import test_tabs { css, role, wait }
import ../rules/clip { Clip }
import ../rules/fixtures { hours, keen_eaters, meal_at, small_clip }
import ../rules/pen { Pen }
import ../testing { daytime_log, go_to, open_farm, path_of, sheared_log }

with test_tabs

test "time without readings is marked unknown, where it falls in the day" {
  tab = open_farm()
  expect tab.count(css(".gap")) == 3
  expect tab.is_visible(role(:img, "Current unknown, 00:00–06:00"))
  expect tab.is_visible(role(:img, "Current unknown, 12:00–12:20"))

  tracks = tab.bounding_box(css("#tracks"))
  evening = tab.bounding_box(role(:img, "Current unknown, 18:00–24:00"))
  expect (evening.x - tracks.x - tracks.width * 0.75).abs() < 1.0
  expect (evening.width - tracks.width * 0.25).abs() < 1.0
}

test "the chart colors the water by its speed, and leaves out what's unknown" {
  tab = open_farm()
  expect path_of(tab, "path.band-0").starts_with("M659 0H672v1H659zM659 1H")
  expect path_of(tab, "path.band-8").starts_with("M360 0H651v1H360zM680 0H720v1H680zM740 0H1080v1")
}

test "the chart runs from the surface to the bottom of the net" {
  // Water of 20 to 25 cm/s is from 2 to 2.5 m down, which is rows 20 to 24 of the 40.
  rows = List.filled_by(5, i => "M590 {20 + i}H610v1H590z")
  expect path_of(open_farm(readings: sheared_log), "path.band-4") == rows.join("")
}

test "a lane shows how much would drift out at each time" {
  risk = path_of(open_farm(), `[aria-label="What would drift out of Small"] .risk`)
  expect risk.starts_with("M360 100v-50h4") and risk.contains("M700 100v-50h4")
  expect not risk.contains("M664 ") and not risk.contains("M728 ")
}

test "a lane doesn't look safe where feed would still be sinking when the readings stop" {
  // A pellet now takes 400 s to reach the bottom, and the gap begins at 12:00.
  tab = open_farm()
  tab.click("Settings for Small")
  tab.type("Depth (m)", "40")
  tab.click("Save")
  lane = `[aria-label="What would drift out of Small"]`
  expect tab.count(css("{lane} .risk[d*='M712 ']")) == 1
  expect tab.count(css("{lane} .unknown[d*='M716 ']")) == 1
}

test "a clip shows what it loses, or that this is unknown" {
  slack = Clip { ..small_clip, id: 2, pen: 1, minute: 660 }
  tab = open_farm(clips: [small_clip, slack, Clip { ..small_clip, id: 3, minute: 719 }])
  expect tab.texts(css(".clip")) == ["58%", "25%", "?"]
  expect path_of(tab, `[aria-label="Small at 11:59"] .lost`) == "M0 100v-57.5h1V100z"
  expect path_of(tab, `[aria-label="Small at 11:59"] .unknown`) == "M1 100v-100.0h1V100z"
}

test "a clip's block runs from its start until its pipe is clear" {
  tab = open_farm(clips: [
    Clip { ..small_clip, pen: 1, pulses: 59, pulse_seconds: 60, pause_seconds: 0 },
  ])
  tab.click("3 h")
  (tracks, block) = (tab.bounding_box(css("#tracks")), tab.bounding_box(css(".clip")))
  expect (block.x - tracks.x - tracks.width * 10.0 / 24.0).abs() < 1.0
  expect (block.width - tracks.width / 24.0).abs() < 1.0
}

test "zooming widens the clips, and keeps the playhead in view" {
  tab = open_farm(clips: [Clip { ..small_clip, minute: 1000, pulses: 60 }])
  narrow = tab.bounding_box(css(".clip")).width
  tab.click("3 h")
  expect (tab.bounding_box(css(".clip")).width - narrow * 8.0).abs() < 1.0
  expect tab.bounding_box(css(".clip")).overlaps(tab.bounding_box(css("#scroller")))
  go_to(tab, 2, 0)
  expect tab.bounding_box(css("#tracks .playhead")).overlaps(tab.bounding_box(css("#scroller")))
}

test "the timeline holds still for a drag and its end, but goes to a clip that's clicked" {
  tab = open_farm(clips: [Clip { ..small_clip, pulses: 60 }])
  tab.resize(1280, 1100)
  tab.click("3 h")

  // This leaves the start of the clip in view, and not the playhead, which is halfway through it.
  (frame, clip) = (tab.bounding_box(css("#scroller")), tab.bounding_box(css(".clip")))
  tab.scroll_by(css("#scroller"), clip.x + 80.0 - frame.x - frame.width, 0.0)
  (left, y) = (tab.bounding_box(css("#tracks")).x, clip.y + 15.0 - frame.y)
  tab.point_at(css("#scroller"), frame.width - 20.0, y)
  tab.pointer_down()
  tab.point_at(css("#scroller"), frame.width - 60.0, y)
  wait(100ms)
  expect tab.value("Start time") == "09:53"
  if each(true, false) { tab.press("escape") }
  tab.pointer_up()
  wait(1s)
  expect tab.bounding_box(css("#tracks")).x == left

  go_to(tab, 9, 0)
  expect tab.bounding_box(css("#tracks")).x == left
  tab.point_at(css("#scroller"), frame.width - 20.0, y)
  tab.pointer_down()
  tab.pointer_up()
  expect tab.bounding_box(css("#tracks")).x < left
}

test "a clip is marked if it's pinned, or breaks the hours or a rest" {
  clips = [
    meal_at(5, 0),
    Clip { ..meal_at(9, 0), is_pinned: true },
    Clip { ..meal_at(11, 0), is_pinned: true },
    meal_at(15, 0),
  ]
  tab = open_farm(clips: clips, pens: [keen_eaters], hours: hours("06:00", "20:00"))
  (start, pins, warnings, tip) = each(
    ("05:00", 0, 1, some("outside hours")),
    ("09:00", 1, 0, some("pinned")),
    ("11:00", 1, 1, some("short rest, pinned")),
    ("15:00", 0, 0, none),
  )
  block = `[aria-label="Keen at ` + start + `"]`
  expect tab.count(css("{block} .pinned")) == pins
  expect tab.count(css("{block} .rule-broken")) == warnings
  expect tab.attribute(css(block), "data-tip") == tip
}

test "each pen shows what its fish eat against their ration" {
  far = Clip { ..small_clip, id: 2, pen: 1, minute: 602, rate: 200 }
  tab = open_farm(clips: [small_clip, far, Clip { ..small_clip, id: 3, minute: 660 }])
  expect tab.texts(css(".pen small")) == ["eats 9 of 12 kg", "eats 2 of 12 kg"]
  expect tab.count(css(".pen .warning")) == 0
  tab.type("Rate", "1000")
  expect tab.texts(css(".pen .warning")) == ["eats 15 of 12 kg"]
}

test "a pen's figure is amber only when what it shows is more than 5% over the ration" {
  // Eight pulses give 22.4 kg, which is over 5% more than 21 kg, but is shown as 22.
  (pulses, ration, figure, ambers) = each(
    (30, 80, "eats 84 of 80 kg", 0),
    (31, 80, "eats 87 of 80 kg", 1),
    (3, 7, "eats 8 of 7 kg", 1),
    (8, 21, "eats 22 of 21 kg", 0),
  )
  pen = Pen { ..keen_eaters, ration }
  tab = open_farm(clips: [meal_at(14, 0, pulses: pulses)], readings: daytime_log, pens: [pen])
  expect tab.texts(css(".pen small")) == [figure] and tab.count(css(".pen .warning")) == ambers
}
