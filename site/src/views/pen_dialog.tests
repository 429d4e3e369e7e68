import test_tabs { BrowserTab, css, open_tab, role }
import ../rules/clip { Clip }
import ../rules/fixtures { small_clip, small_pen }
import ../rules/pen { Pen }
import ../testing { open_farm, open_sample }

with test_tabs

const far_clip = Clip { ..small_clip, id: 2, pen: 1, minute: 602, rate: 200 }

test "a wider pen keeps more of its pellets" {
  tab = open_farm()
  tab.click("Settings for Small")
  tab.type("Width (m)", "40")
  tab.click("Save")

  // The spread widens too. Only the last spot, at 9 m, drifts out, and half of that is eaten first.
  expect tab.texts(css(".outcome li b")) == ["5.8 kg", "0.4 kg", "1.8 kg"]
}

test "a new pen keeps each of its fields" {
  labels = [
    "Name",
    "Width (m)",
    "Pipe length (m)",
    "Pipe speed (m/s)",
    "Spread (% of width)",
    "Sinking (cm/s)",
    "Feed from (m)",
    "Down to (m)",
    "Depth (m)",
    "Catch (%)",
    "Appetite (g/s)",
    "Ration (kg)",
    "Rest (minutes)",
    "Meal rate (g/s)",
    "Meal pulse (s)",
    "Meal pause (s)",
  ]
  tab = open_farm()
  tab.click("Add a pen")
  for i, label in labels { tab.type(label, "{10 + i}") }
  tab.type("Meals a day", "7")
  tab.click("Save")
  tab.reload()
  tab.click("Settings for 10")
  for i, label in labels { expect tab.value(label) == "{10 + i}" }
  expect tab.value("Meals a day") == "7"
}

test "a new pen's meals begin as the sample's do, whatever the last pen's are" {
  labels = ["Meals a day", "Rest (minutes)", "Meal rate (g/s)", "Meal pulse (s)", "Meal pause (s)"]
  tab = open_tab("/")
  tab.click("Settings for Outer")
  expect labels.map(label => tab.value(label)) == ["2", "180", "400", "10", "25"]
  for label in labels { tab.type(label, "12") }
  tab.click("Save")
  tab.click("Add a pen")
  expect labels.map(label => tab.value(label)) == ["2", "180", "400", "10", "25"]
}

test "a form with a mistake stays open, and saves nothing" {
  tab = open_farm()
  tab.click("Settings for Small")
  (label, text) =
    each(("Name", " "), ("Width (m)", ""), ("Sinking (cm/s)", "0"), ("Down to (m)", "5"))
  tab.type(label, text)
  tab.click("Save")
  tab.click("Cancel")
  expect tab.is_disabled("Undo")
}

// Types in one field and saves. It's blank if the form makes no complaint.
fn refusal(tab: BrowserTab, label: Str, text: Str) -> Text {
  tab.type(label, text)
  tab.click("Save")
  tab.texts(role(:alert)).join("")
}

test "each number is refused with its limits, and accepted at them" {
  set_time_limit(120s)
  (label, what, least, most, unit) = each(
    ("Width (m)", "width", 5, 100, " m"),
    ("Depth (m)", "net's depth", 1, 50, " m"),
    ("Pipe length (m)", "pipe length", 10, 2000, " m"),
    ("Pipe speed (m/s)", "pipe speed", 2, 40, " m/s"),
    ("Spread (% of width)", "spread", 0, 90, "%"),
    ("Sinking (cm/s)", "sinking speed", 3, 30, " cm/s"),
    ("Feed from (m)", "depth that the fish feed from", 0, 49, " m"),
    ("Down to (m)", "depth that the fish feed down to", 1, 50, " m"),
    ("Catch (%)", "catch", 1, 100, "%"),
    ("Appetite (g/s)", "appetite", 1, 5000, " g/s"),
    ("Ration (kg)", "ration", 1, 50_000, " kg"),
    ("Meals a day", "number of meals", 1, 12, ""),
    ("Rest (minutes)", "rest", 0, 720, " minutes"),
    ("Meal rate (g/s)", "rate", 10, 1000, " g/s"),
    ("Meal pulse (s)", "pulse", 2, 60, " seconds"),
    ("Meal pause (s)", "pause", 0, 180, " seconds"),
  )

  // Whichever depth is tried, the other two give it as much room as they can.
  feeding_bottom = if label == "Depth (m)" { 1 } else { 50 }
  tab = open_farm(pens: [Pen { ..small_pen, net_depth: 50, feeding_top: 0, feeding_bottom }])
  tab.click("Settings for Small")
  for refused in ["{least - 1}", "{most + 1}", "7.5", ""] {
    expect refusal(tab, label, refused)
      == "The {what} has to be a whole number from {least} to {most}{unit}."
  }

  for accepted in [least, most] {
    expect refusal(tab, label, accepted.with_commas()) == "" and tab.is_visible("Small at 10:00")
    tab.click("Settings for Small")
    expect tab.value(label) == "{accepted}"
  }
}

test "a name has 1 to 24 characters, and the fish feed no deeper than the net" {
  too_deep = "The feeding depths have to run downward, and end inside the net."
  (label, refused, reason, accepted) = each<(Text, Text, Text, Text)>(
    ("Name", "", "The name has to have 1 to 24 characters.", "A"),
    ("Name", "ø".repeat(25), "The name has to have 1 to 24 characters.", "ø".repeat(24)),
    ("Depth (m)", "49", too_deep, "50"),
  )
  tab = open_farm(pens: [Pen { ..small_pen, net_depth: 50, feeding_bottom: 50 }])
  tab.click("Settings for Small")
  expect refusal(tab, label, refused) == reason
  expect refusal(tab, label, accepted) == "" and tab.count(css("dialog")) == 0
}

test "a form with several mistakes gives one reason at a time" {
  tab = open_sample()
  tab.click("Settings for Inner")
  tab.type("Name", "")
  tab.type("Width (m)", "4")
  tab.type("Meals a day", "13")
  for (label, text, reason) in [
    ("Depth (m)", "51", "The net's depth has to be a whole number from 1 to 50 m."),
    ("Depth (m)", "10", "The feeding depths have to run downward, and end inside the net."),
    ("Depth (m)", "15", "The name has to have 1 to 24 characters."),
    ("Name", "outer", "The width has to be a whole number from 5 to 100 m."),
    ("Width (m)", "30", "The number of meals has to be a whole number from 1 to 12."),
    ("Meals a day", "2", "That doesn't fit the plan. Another pen has that name."),
    ("Name", "Inner", ""),
  ] {
    expect refusal(tab, label, text) == reason
  }

  expect tab.count(css("dialog")) == 0 and tab.is_disabled("Undo")
}

test "on a phone, a refusal is in sight from the top of the form" {
  tab = open_farm()
  tab.resize(360, 640)
  tab.click("Settings for Small")
  tab.type("Width (m)", "101")
  tab.press("enter")
  reason = tab.bounding_box(role(:alert))
  expect reason.y >= 0.0 and reason.y + reason.height <= 640.0
}

test "a pipe that wouldn't clear before the next clip is refused" {
  tab = open_farm(clips: [small_clip, far_clip])
  tab.click("Settings for Small")
  tab.type("Pipe length (m)", "501")
  tab.click("Save")
  expect tab.has_text(role(:alert), "Far has the blower from 10:02")
  tab.type("Pipe length (m)", "500")
  tab.click("Save")
  expect tab.is_visible("pipe clear at 10:02:00")
}

test "a pen is removed with its clips, but the last pen can't be" {
  tab = open_farm(clips: [small_clip, far_clip])
  other = open_tab("/")
  other.click("Settings for Small")
  tab.click("Settings for Small")
  tab.click("Remove pen and its clips")
  expect tab.count(css(".clip")) == 1 and tab.is_visible("Far at 10:02")
  expect other.count(css("dialog")) == 0
  tab.click("Settings for Far")
  expect not tab.is_visible("Remove pen and its clips")
}

test "a new pen isn't offered a name that another has" {
  tab = open_farm()
  tab.click("Add a pen")
  tab.click("Save")
  tab.click("Settings for Small")
  tab.click("Remove pen and its clips")
  tab.click("Add a pen")
  tab.click("Save")
  expect tab.texts(css(".pen b")) == ["Far", "Pen 3", "Pen 4"]
}

test "a pen can't be given another's name" {
  tab = open_farm()
  tab.click(each("Add a pen", "Settings for Small"))
  tab.type("Name", "far ")
  tab.click("Save")
  expect tab.texts(role(:alert)) == ["That doesn't fit the plan. Another pen has that name."]
}

test "a form that another tab has closed doesn't come back" {
  tab = open_farm()
  other = open_tab("/")
  tab.click("Settings for Small")
  other.click("Settings for Small")
  other.type("Width (m)", "40")
  other.click("Save")
  expect tab.count(css("dialog")) == 0
  other.click("Undo")
  expect tab.count(css("dialog")) == 0
}
