import test_tabs { BrowserTab, css }
import ../rules/clip { Clip }
import ../rules/fixtures { small_clip }
import ../testing { go_to, open_farm, path_of, sheared_log }

with test_tabs

// The x and y of each pellet that's drawn in this state.
fn drawn(tab: BrowserTab, state: Str) -> List<(F64, F64)> {
  path_of(tab, ".pellets .{state}").replace("h0", "").split('M').list().filter_map(point => {
    (x, y) = point.cut(' ')
    (try x.to_float(), try y?.to_float())
  })
}

test "there's a dot for every 25 grams, in the pipe and then in the water" {
  tab = open_farm()
  go_to(tab, 10, 0, second: 5)
  expect drawn(tab, "in-pipe").size == 80 and drawn(tab, "sinking").is_empty()

  // The pulse has all landed, and its first pellets are a meter down, of the net's four.
  go_to(tab, 10, 0, second: 20)
  depths = drawn(tab, "sinking").map(((_, y)) => (y - scene.surface) / scene.net_height)
  expect depths.size == 160 and drawn(tab, "in-pipe").is_empty()
  expect 0.24 < (depths.max() else 0.0) <= 0.251
}

test "pellets drift out downstream in a current, and not in slack water" {
  tab = open_farm(clips: [small_clip, Clip { ..small_clip, id: 2, minute: 660 }])
  go_to(tab, 10, 0, second: 55)
  expect path_of(tab, ".plume").starts_with("M385 72L469 131")
  expect path_of(tab, ".pellets + .depth .arrow").starts_with("M-44 0H44")
  expect drawn(tab, "drifted").size == 80
  expect drawn(tab, "drifted").all(((x, _)) => x > scene.middle + scene.radius)
  expect tab.texts(css(".depth .speed")) == List.filled(4, Text("40 cm/s"))

  go_to(tab, 11, 1)
  expect path_of(tab, ".plume").starts_with("M385 72L385 131")
  expect drawn(tab, "drifted").is_empty() and drawn(tab, "uneaten").size == 40
  expect tab.texts(css(".depth .speed"))[0] == "0 cm/s"
}

test "each arrow has the current at its own depth" {
  tab = open_farm(readings: sheared_log)
  expect tab.texts(css(".depth .speed")) == ["10 cm/s", "20 cm/s", "30 cm/s", "40 cm/s"]
}

test "feed that's still sinking in the last pen isn't drawn in the next" {
  first = Clip { ..small_clip, pause_seconds: 90 }
  tab = open_farm(clips: [first, Clip { ..small_clip, id: 2, pen: 1, minute: 602 }])
  go_to(tab, 10, 2, second: 1)
  expect tab.texts(css(".account .sinking dd")) == ["4,000 g"] and drawn(tab, "sinking").is_empty()
}

test "the view follows the blower from pen to pen" {
  tab = open_farm(clips: [small_clip, Clip { ..small_clip, id: 2, pen: 1, minute: 660 }])
  (hour, minute, second, status) = each(
    (10, 0, 9, "Small · Blowing pulse 1"),
    (10, 0, 10, "Small · Pausing after pulse 1"),
    (11, 1, 0, "Far · Blowing pulse 2"),
    (11, 1, 25, "Far · Clearing the pipe, 45 s to go"),
    (11, 2, 10, "Far · Blower idle"),
  )
  go_to(tab, hour, minute, second: second)
  expect tab.texts(css(".doing")) == [status]
}

test "unknown water has no arrows, and its pellets aren't shown as eaten" {
  tab = open_farm(clips: [Clip { ..small_clip, minute: 725 }])
  go_to(tab, 12, 5, second: 35)
  expect tab.is_visible("Current unknown: readings are missing") and tab.count(css(".arrow")) == 0
  expect drawn(tab, "unknown").size == 160 and drawn(tab, "eaten").is_empty()
  go_to(tab, 12, 20)
  expect not tab.is_visible("Current unknown: readings are missing")
}

test "the view says that the current is unknown from a gap's first second to its last" {
  tab = open_farm()
  for (hour, minute, second, fogs) in [(11, 59, 59, 0), (12, 0, 0, 1), (12, 19, 59, 1)] {
    go_to(tab, hour, minute, second: second)
    expect tab.count(css(".fog")) == fogs
  }
}

test "the caption is clear of the picture, where pellets sink past the net" {
  tab = open_farm(clips: [Clip { ..small_clip, minute: 660 }])
  tab.resize(each(390, 1280), 900)
  go_to(tab, 11, 1)
  expect drawn(tab, "uneaten").any(((_, y)) => y > scene.height - 20.0)
  expect tab.texts(css(".caption")) == ["100 m pipe · 20 m across · fish feed at 1–3 m"]
  picture = tab.bounding_box(css(".side-view > svg"))
  expect tab.bounding_box(css(".caption")).y > picture.y + picture.height - 0.5
}
