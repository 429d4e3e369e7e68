import random
import test_tabs { BrowserTab, css, role }
import ../rules/clip { Clip }
import ../rules/day
import ../rules/fixtures { small_clip }
import ../testing {
  open_farm, open_sample, rows, sample_rows, sample_rows_with, saved_work, set_start, touch,
}

with test_tabs

test "an arrow key moves the clip that a key has just selected" {
  tab = open_sample()
  tab.click("Inner at 06:40")
  tab.click("Pin clip")
  tab.click("Inner at 06:40")
  tab.press(".")
  tab.press("shift+right")
  expect rows(tab) == sample_rows_with(1, "08:25 Middle 400 66")
}

test "an arrow key moves a new copy, and not its original" {
  tab = open_sample()
  tab.click("Inner at 06:40")
  tab.press("d")
  expect tab.value("Start time") == "07:19"
  tab.press("right")
  expect rows(tab)[..2] == ["06:40 Inner 400 66", "07:20 Inner 400 66"]
}

test "a run of arrow keys stops at another clip, with the reason, and is one step to undo" {
  tab = open_sample()
  tab.click("Inner at 06:40")
  tab.click("Pin clip")
  tab.click("Inner at 06:40")
  for start in ["06:55", "07:10", "07:25", "07:25"] {
    tab.press("shift+right")
    expect rows(tab) == sample_rows_with(0, "{start} Inner 400 66")
  }

  expect tab.texts(role(:alert))
    == ["Middle has the blower from 08:10 until its pipe clears at 08:48:32."]
  tab.click("Undo")
  expect rows(tab) == sample_rows and tab.attribute("Pin clip", "aria-pressed") == "true"
}

test "the selection goes round midnight, but an arrow key doesn't take a clip past it" {
  tab = open_sample()
  tab.click("Inner at 06:40")
  for (key, name) in [(",", "Outer at 19:10"), (".", "Inner at 06:40")] {
    tab.press(key)
    expect tab.is_focused(name) and tab.attribute(name, "aria-pressed") == "true"
  }

  expect tab.is_disabled("Undo")
  set_start(tab, "00:05")
  tab.click("Inner at 00:05")
  tab.press("shift+left")
  expect tab.value("Start time") == "00:05" and tab.count(css(".alert, .toast")) == 0
  tab.press("left")
  expect tab.value("Start time") == "00:04"
}

test "Delete removes the clip that Tab has reached" {
  tab = open_sample()
  tab.click("Inner at 06:40")
  tab.press("tab")
  tab.press("tab")
  expect tab.is_focused("Outer at 09:25") and tab.value("Start time") == "09:25"
  tab.press("delete")
  expect rows(tab) == sample_rows.filter(row => not row.starts_with("09:25"))
}

fn press_until(tab: BrowserTab, key: Str, target: Str) {
  for _ in 0..60 {
    if tab.is_focused(target) { return }
    tab.press(key)
  }

  panic("{key} never reaches {target}")
}

test "keys alone reach any clip's settings, from the timeline or the schedule" {
  set_time_limit(120s)
  tab = open_sample()
  for name in ["Inner at 06:40", "Inner at 13:25", "Outer at 19:10"] {
    press_until(tab, "tab", name)
    tab.press("enter")
    press_until(tab, "shift+tab", "Repeat in figures")
    expect name.ends_with(tab.value("Start time"))
  }

  tab.press_in("Show the clip at 08:10", "enter")
  press_until(tab, "shift+tab", "Repeat in figures")
  expect tab.value("Start time") == "08:10" and rows(tab) == sample_rows
}

const steps: List<Text> = [
  "click", "hold", "tab", "tab", "shift+tab", ",", ".", "d", "delete", "left", "right", "ctrl+z",
]

fn name_of(clip: Clip) -> Text {
  "{if clip.pen == 0 { "Small" } else { "Far" }} at {day.minute_text(clip.minute)}"
}

test "whatever came before, a key changes only the clip that's shown, and no other has the focus" {
  set_time_limit(120s)
  var rng = random.new(each(1, 2, 3))
  tab = open_farm(clips: List.filled_by(6, i => Clip {
    ..small_clip,
    id: i,
    pen: i % 2,
    minute: 400 + i * 100,
    pulses: 20,
  }))

  tab.click("Small at 06:40")
  for _ in 0..60 {
    before = saved_work(tab).plan.clips
    if before.is_empty() { return }
    shown = if tab.is_visible("Start time") { tab.value("Start time") } else { "" }
    others = before.filter(clip => day.minute_text(clip.minute) != shown)
    is_on_clip = tab.count(css(".clip:focus")) == 1
    step = steps[rng.below(steps.size)]
    match step {
      "click" => tab.click(name_of(before[rng.below(before.size)]))
      "hold" => touch(tab, name_of(before[rng.below(before.size)]), 1s)
      key => tab.press(key)
    }

    after = saved_work(tab).plan.clips
    expect tab.count(css(".clip:focus[aria-pressed=false]")) == 0
    expect step == "ctrl+z" or others.all(clip => after.has(clip))
    if step is "click" | "hold" | "tab" | "shift+tab" | "," | "." { expect after == before }
    if is_on_clip and step == "delete" { expect after == others }
    if is_on_clip and step is "," | "." | "d" { expect tab.count(css(".clip:focus")) == 1 }
  }
}
