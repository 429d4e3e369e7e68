// Writes headings whose meaning is known, and checks that none is read as something else.
import ./readings { Unit, Unreadable, parse }

// Each is the text before and after the number 5, and whether that means five meters deep.
const places: List<(Text, Text, Bool)> = [
  ("", "", true),
  ("", " m", true),
  ("", "M", true),
  ("", " (m)", true),
  ("", " metres", true),
  ("", "\u{a0}m", true),
  ("-", "", true),
  ("Depth ", "", true),
  ("Depth (m) ", "", true),
  ("speed_", "m_avg", true),
  ("strøm ", " meter", true),
  ("", " ft", false),
  ("", " fot", false),
  ("", " yd", false),
  ("", " in", false),
  ("", " dm", false),
  ("", " mab", false),
  ("", " m (mm/sek)", false),
  ("ft ", " m", false),
  ("", "′", false),
  ("", "’", false),
  ("bin", "", false),
  ("Cell ", "", false),
  ("Speed", "", false),
  ("#", "", false),
]

// Each is a way to write a unit of speed, with its size in mm/s if the page has that unit.
const spellings: List<(Text, Int?)> = [
  ("cm/s", 10),
  ("CM/SEC", 10),
  ("cm per second", 10),
  ("cm_s", 10),
  ("m/s", 1000),
  ("meters per second", 1000),
  ("m s⁻¹", 1000),
  ("mps", 1000),
  ("knots", 514),
  ("kn", 514),
  ("kts", 514),
  ("mm/s", none),
  ("ft/s", none),
  ("km/h", none),
  ("m/min", none),
  ("mph", none),
]

// The depth, and what a speed of 1 is read as.
fn read_with(header: Str, unit: Unit) -> (Int, Int)? {
  water = parse("{header}\n0:00\t1\n0:10\t1", unit) catch _ { return none }
  (Int(water.depths[0]), Int(try water.readings[0].speeds[0]))
}

test "a heading gives a depth only if its number is meters" {
  for (before, after, is_meters) in places {
    for unit in ["", " (cm/s)"] {
      expected = if is_meters { some((500, 10)) } else { none }
      expect read_with("time\t{before}5{after}{unit}", :centimeters) == expected
    }
  }
}

test "a refusal says what to do about the unit" {
  (heading, reason) = each(
    ("5 m (kn)", "“5 m (kn)” has speeds in knots, not cm/s. Choose that unit."),
    ("5 m (mm/s)", "“5 m (mm/s)” has speeds in mm/s, not cm/s. Convert them."),
  )
  expect parse("t,{heading}\n0:00,1\n0:10,1", :centimeters) fails Unreadable { reason: given, .. }
    and given == reason
}

test "speeds are only read in the unit that their heading names" {
  (chosen, size) = each((Unit.centimeters, 10), (Unit.meters, 1000), (Unit.knots, 514))
  for (unit, named_size) in spellings {
    expected = if named_size == size { some((500, size)) } else { none }
    for header in ["t\t5 m ({unit})", "t\tspeed_{unit}_5m", "t\t5 [{unit}]", "time / {unit}\t5"] {
      expect read_with(header, chosen) == expected
    }
  }
}

const other_measures =
  "temp temperature dir direction bearing heading deg degrees oxygen salinity pressure"

// What may come before and after a word, in a heading that's otherwise good.
const frames: List<(Text, Text)> = [
  ("", " 5 m"),
  ("", "5m"),
  ("water_", "_5m"),
  ("5 m (", ")"),
  ("5 m ", ""),
  ("", ".5m (cm/s)"),
  ("", "\u{a0}5 m"),
  ("", "–5 m"),
  ("sjø·", " 5 m"),
]

// The same depth is beside it, on one side or the other, as in a logger's own file.
fn is_refused_by_name(heading: Str, why: Str = "isn't a column of speeds. Remove it.") -> Bool {
  ["t\t{heading}", "t\t{heading}\t5 m", "t\t5 m\t{heading}"].all(header => {
    _ = parse("{header}\n0:00\t1\n0:10\t1", :centimeters) catch problem {
      return problem.line == 1 and problem.reason == "“{heading}” {why}"
    }

    false
  })
}

// Each bit makes one letter a capital.
fn with_capitals(word: Str, capitals: u16) -> Text {
  var written = ""
  for i in 0..word.size {
    letter = word[i..=i]
    written.add(if (capitals >> i) & 1 == 1 { letter.upper_ascii() } else { letter })
  }

  written
}

test "a heading that names another measure is refused, in any capitals" (capitals: u16) {
  for word in other_measures.words() {
    (before, after) = frames[capitals % frames.size]
    expect is_refused_by_name("{before}{with_capitals(word, capitals)}{after}")
  }
}

const heights = "above height seabed bottom"

test "a heading that speaks of a height is refused, in any capitals and any place" (capitals: u16) {
  for word in heights.words() {
    for (before, after) in frames {
      heading = "{before}{with_capitals(word, capitals)}{after}"
      expect is_refused_by_name(heading, why: "may be a height. Give depths below the surface.")
    }
  }
}

test "a heading with degrees or a percentage is refused" {
  for (before, after) in frames {
    expect ["°", "°C", "%", "%sat"].all(sign => is_refused_by_name("{before}{sign}{after}"))
  }
}

test "those words don't count inside a longer one, or over the times" {
  for word in "{other_measures} {heights}".words() {
    for header in [
      "t\t{word}x 5 m",
      "t\tx{word} 5 m",
      "t\t{word}ø 5 m",
      "t\tå{word} 5 m",
      "{word} °%\t5 m",
    ] {
      expect read_with(header, :centimeters) == some((500, 10))
    }
  }
}
