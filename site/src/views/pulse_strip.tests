import test_tabs { role }
import ../rules/clip { Clip }
import ../rules/fixtures { small_clip }
import ../testing { clock, open_farm, path_of }

with test_tabs

test "each pulse has a bar that's stacked by fate" {
  // The first pulse meets 40 cm/s, and the second a gap in the readings.
  tab = open_farm(clips: [Clip { ..small_clip, minute: 719 }])
  expect path_of(tab, ".strip .eaten") == "M0 0.0h10v42.5H0z"
  expect path_of(tab, ".strip .drifted") == "M0 42.5h10v50.0H0z"
  expect path_of(tab, ".strip .uneaten") == "M0 92.5h10v7.5H0z"
  expect path_of(tab, ".strip .unknown") == "M60 0.0h10v100.0H60z"
  expect tab.is_visible(role(:img, "1 of 2 pulses lose feed to drift"))
}

test "the strip scrubs through its own clip, and never slips into the next" {
  far = Clip { ..small_clip, pen: 1, pause_seconds: 40 }
  tab = open_farm(clips: [far, Clip { ..small_clip, id: 2, minute: 602, pulses: 1 }])
  tab.type("Seconds into the clip", "25")
  expect clock(tab) == "10:00:25"
  tab.press_in("Seconds into the clip", "end")
  expect clock(tab) == "10:01:59"
}
