import test_tabs { BrowserTab, css, open_tab, wait }
import ../rules/clip { Clip }
import ../rules/fixtures { hours, keen_eaters, meal_at }
import ../rules/pen { Meals, Pen }
import ../testing { column, open_farm, rows, set_hours, steady_log, tide_log }

with test_tabs

const one_meal = Pen { ..keen_eaters, ration: 40, meals: Meals { count: 1 } }

fn open_from_eight(
  closes: Str,
  clips: [Clip] = [],
  pens: [Pen] = [keen_eaters],
  readings: Str = steady_log(0),
) -> BrowserTab {
  open_farm(clips: clips, readings: readings, pens: pens, hours: hours("08:00", closes))
}

fn meals(tab: BrowserTab) -> Text { rows(tab, headings: ["Start", "Pen", "Pulses"]).join(", ") }

fn notice(tab: BrowserTab) -> Text { tab.texts(css(".notice p")).join("") }

test "planning says how many meals it placed, and who is short" {
  tab = open_from_eight("11:16")
  tab.click("Plan the day")
  expect meals(tab) == "08:00 Keen 10, 11:10 Keen 10" and tab.value("Start time") == "08:00"
  expect notice(tab) == "Placed 2 meals. Every pen gets its ration."

  set_hours(tab, "08:00", "11:15")
  tab.click("Plan the day")
  expect meals(tab) == "08:00 Keen 10"
  expect notice(tab) == "Placed 1 meal. Keen is 40.0 kg short."
}

test "planning keeps a pinned clip, and is one step to undo" {
  (pulses, planned, placed) =
    each((5, "08:00 Keen 5, 11:05 Keen 15", "1 meal"), (20, "08:00 Keen 20", "0 meals"))
  pinned = Clip { ..meal_at(8, 0, pulses: pulses), is_pinned: true }
  tab = open_from_eight("11:15", clips: [pinned, meal_at(14, 0)])
  tab.click("Plan the day")
  expect meals(tab) == planned and notice(tab) == "Placed {placed}. Every pen gets its ration."
  tab.click("Undo")
  expect meals(tab) == "08:00 Keen {pulses}, 14:00 Keen 10" and tab.is_disabled("Undo")
}

test "a pen whose meals are all pinned is still named if it's short" {
  pinned = Clip { ..meal_at(8, 0, pulses: 4), is_pinned: true }
  tab = open_from_eight("20:00", clips: [pinned], pens: [one_meal])
  tab.click("Plan the day")
  expect notice(tab) == "Placed 0 meals. Keen is 24.0 kg short."
}

test "in the tide, feeding comes before saving feed" {
  (pen, heading) = each(
    (keen_eaters, "The day loses 36.0 kg of 120.0 kg (30%)"),
    (one_meal, "The day loses 0.0 kg of 40.0 kg (0%)"),
  )
  tab = open_from_eight("11:19", pens: [pen], readings: tide_log)
  tab.click("Plan the day")
  expect tab.texts(css(".timeline h2")) == [heading]
}

test "the pen that misses its turn is the one that's named" {
  (closes, planned, said) = each(
    ("08:16", "08:00 Keen 10, 08:10 Twin 10", "Placed 2 meals. Every pen gets its ration."),
    ("08:15", "08:00 Keen 10", "Placed 1 meal. Twin is 40.0 kg short."),
  )
  tab = open_from_eight(closes, pens: [one_meal, Pen { ..one_meal, name: "Twin" }])
  tab.click("Plan the day")
  expect meals(tab) == planned and notice(tab) == said
}

test "if no meal can be placed, nothing changes, and the page says so" {
  (readings, ration) = each((Text("time,2 m\n06:00,0\n06:10,0"), 80), (steady_log(0), 1000))
  pens = [Pen { ..keen_eaters, ration }]
  tab = open_from_eight("20:00", clips: [meal_at(14, 0)], pens: pens, readings: readings)
  tab.click("Plan the day")
  expect meals(tab) == "14:00 Keen 10" and tab.is_disabled("Undo")
  expect notice(tab).starts_with("No meal can be placed, so nothing has changed.")
}

test "the notice stays until it's dismissed or something changes, and then doesn't come back" {
  tab = open_from_eight("11:16")
  tab.click("Plan the day")
  wait(10m)
  tab.click("Show the clip at 11:10")
  expect notice(tab) != ""
  tab.click("Dismiss the notice")
  expect notice(tab) == ""

  tab.click("Plan the day")
  expect notice(tab) != ""
  changer = if each(true, false) { tab } else { open_tab("/") }
  changer.click("Pin clip")
  expect notice(tab) == ""
  changer.click("Undo")
  expect notice(tab) == ""
}

test "the sample is planned in full, and planning it again changes nothing" {
  set_time_limit(120s)
  tab = open_tab("/")
  tab.click("Plan the day")
  expect notice(tab) == "Placed 6 meals. Every pen gets its ration."
  expect column(tab, "Start").all(start => start >= "06:00")
  expect column(tab, "Pipe clear").all(cleared => cleared <= "20:00:00")
  expect column(tab, "Current") == List.filled(6, Text("sample"))
    and column(tab, "Notes").join("") == ""

  (planned, saved) = (meals(tab), tab.stored(:local, "feed-plan"))
  tab.reload()
  expect meals(tab) == planned
  tab.click("Plan the day")
  expect tab.stored(:local, "feed-plan") == saved and tab.is_disabled("Undo")
}
