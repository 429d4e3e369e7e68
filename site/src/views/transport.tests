import test_tabs { css, role, wait }
import ../rules/clip { Clip }
import ../rules/fixtures { small_clip }
import ../testing { clock, go_to, open_farm }

with test_tabs

test "the page opens on the clip that loses the most, and a click goes to another" {
  tab = open_farm(clips: [Clip { ..small_clip, id: 2, pen: 1, minute: 660 }, small_clip])
  expect clock(tab) == "10:01:13"
  tab.click("Far at 11:00")
  expect clock(tab) == "11:02:03"
  expect tab.attribute("Far at 11:00", "aria-pressed") == "true"
}

test "the replay runs at the chosen speed, until it's paused" {
  tab = open_farm()
  go_to(tab, 9, 0)
  tab.click("60×")
  tab.click("Play")
  wait(2500ms)
  tab.click("Pause the replay")
  wait(5s)
  expect clock(tab).starts_with("09:02:")
}

test "the replay stops at midnight, and then starts over" {
  tab = open_farm(clips: [])
  go_to(tab, 23, 59, second: 55)
  tab.click("Play")
  wait(1s)
  expect clock(tab) == "24:00:00"
  tab.click("Play")
  expect clock(tab) == "00:00:00"
}

test "a click on the currents moves the playhead there" {
  tab = open_farm()
  tracks = tab.bounding_box(css("#tracks"))
  tab.point_at(css("#tracks"), tracks.width * 15.25 / 24.0, 50.0)
  tab.pointer_down()
  tab.pointer_up()
  expect tab.has_text(role(:timer), "15:1")
  expect (
    tab.bounding_box(css("#tracks .playhead")).x - tracks.x - tracks.width * 15.25 / 24.0
  ).abs() < 3.0
}
