import test_tabs { css }
import ../rules/clip { Clip }
import ../rules/fixtures { small_clip }
import ../testing { open_farm }

with test_tabs

const in_the_gap = Clip { ..small_clip, id: 2, pen: 1, minute: 725, rate: 100, pulses: 3 }

test "the schedule lists the clips in the order that they run" {
  tab = open_farm(clips: [in_the_gap, small_clip])
  expect tab.texts(css("tbody tr:has(button)")) == [
    "10:00 Small 400 2 10 50 10:01:20 8.0 3.4 4.6 measured",
    "12:05 Far 100 3 10 50 12:08:10 3.0 0.0 3.0 unknown",
  ]
  tab.click("Show the clip at 12:05")
  expect tab.is_visible("Sends 3.0 kg")
}

test "the download has the same figures" {
  tab = open_farm()
  tab.click("Download CSV")
  lines = [
    "\u{feff}Start,Pen,Rate (g/s),Pulses,Pulse (s),Pause (s),Pipe clear,Sent (kg),Eaten (kg),Lost (kg),Current",
    "10:00,Small,400,2,10,50,10:01:20,8.0,3.4,4.6,measured",
  ]
  expect tab.downloads()[0].body == "{lines.join("\r\n")}\r\n".bytes
}

test "an empty schedule says so" {
  tab = open_farm(clips: [])
  expect tab.is_visible("Clips are listed here as you add them.")
    and tab.is_disabled("Download CSV")
}
