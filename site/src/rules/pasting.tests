// Makes up a log, writes it as a spreadsheet or a logger might, and follows it through the reader
// to the unknown marks and the suggestions.
import random { Rng }
import ./advice
import ./clip { Clip }
import ./currents { Depth, Interval, Reading, Shift, Speed }
import ./fixtures { plan_with, small_clip }
import ./readings { Unit, parse }

data Log { depths: List<Depth>, rows: List<Reading> }
data Style { separator: Text, point: Text, unit: Unit, is_dated: Bool }

const blanks: List<Text> = [
  "", " ", "-", "--", "?", "NA", "n/a", "#N/A", "NaN", "NULL", "-999", "999", "9999",
]

// Now and then a speed is missing, or a row is late or skipped.
fn make_up_log(edit rng: Rng) -> Log {
  depths = rng.sample(List.filled_by(120, i => Depth(i * 25)), rng.between(1, 5)).sorted()
  interval = [1, 5, 10, 30, 60, 61][rng.below(6)]
  count = rng.between(2, 40)
  var rows = List<Reading>(), minute = if rng.chance(0.2) { 0 } else { rng.below(1200) }
  while minute <= 1440 and rows.size < count {
    var speeds = List<Speed?>()
    for _ in depths {
      speeds.push(if rng.chance(0.05) { none } else { make_up_speed(edit rng) })
    }

    rows.push(Reading { minute, speeds })
    minute += interval + if rng.chance(0.15) { rng.between(1, interval) } else { 0 }
  }

  Log { depths, rows }
}

fn make_up_speed(edit rng: Rng) -> Speed {
  limit = [0, 100, 500, 5000][rng.below(4)]
  rng.between(-limit, limit)
}

fn make_up_style(edit rng: Rng) -> Style {
  separator = [",", ", ", "\t", ";"][rng.below(4)]
  Style {
    separator,
    point: if separator.has(',') or rng.chance(0.5) { "." } else { "," },
    unit: Unit.all[rng.below(3)],
    is_dated: rng.chance(0.5),
  }
}

// The columns are shuffled, and so are rows that have dates. A row may leave off the blanks at its
// end.
fn write(log: Log, style: Style, edit rng: Rng) -> Text {
  order = rng.sample(List.filled_by(log.depths.size, i => i), log.depths.size)
  headings = order.map(sensor => "{decimal(F64(log.depths[sensor]) / 100.0, style)} m")
  var lines: List<Text> = ["time{style.separator}{headings.join(style.separator)}"]
  in_order = if rng.chance(0.5) { log.rows } else { log.rows.reversed() }
  for row in if style.is_dated { rng.sample(log.rows, log.rows.size) } else { in_order } {
    var cells: List<Text> = [stamp(row.minute, style)]
    for sensor in order {
      cells.push(
        row.speeds[sensor].map(it => speed_text(it, style)) else blanks[rng.below(blanks.size)]
      )
    }

    while cells.size > 1 and row.speeds[order[cells.size - 2]] is none and rng.chance(0.5) {
      _ = cells.pop()
    }

    lines.push(cells.join(style.separator))
  }

  lines.join(["\n", "\r\n", "\n\n"][rng.below(3)])
}

fn stamp(minute: Int, style: Style) -> Text {
  "{if style.is_dated { "2027-01-08T" } else { "" }}{minute / 60}:{(minute % 60).zero_pad(2)}"
}

fn speed_text(millimeters: Int, style: Style) -> Text {
  per_unit = match style.unit {
    :centimeters => 10.0
    :meters => 1000.0
    :knots => 1852.0 / 3.6
  }

  decimal(F64(millimeters) / per_unit, style)
}

fn decimal(number: F64, style: Style) -> Text {
  number.to_fixed(6).without_trailing_zeros().replace(".", style.point)
}

// In cm/s, a speed of just 99 or 99.9 can't be told from a filler.
fn without_lookalikes(take log: Log, unit: Unit) -> Log {
  for edit row in log.rows {
    for edit speed in row.speeds {
      if unit == :centimeters and speed?.abs() is some(990 | 999) { speed = none }
    }
  }

  log
}

// Whether each minute of the day is known, by the README's rules.
fn known_minutes(log: Log, interval: Interval? = none) -> List<Bool> {
  gaps = List.filled_by(log.rows.size - 1, i => log.rows[i + 1].minute - log.rows[i].minute)
  median = gaps.filter(gap => 2 * gaps.count(other => other <= gap) >= gaps.size).min() else 0
  var known = List.filled(1440, false)
  for i, gap in gaps {
    has_hole = (log.rows[i].speeds + log.rows[i + 1].speeds).any(speed => speed is none)
    if has_hole or gap > 60 or 2 * gap > 3 * (interval.map(it => Int(it)) else median) { continue }
    for minute in log.rows[i].minute..log.rows[i + 1].minute { known[minute] = true }
  }

  known
}

test "every cell arrives at its own time and depth, and a missing one stays missing" (seed: Int) {
  var rng = random.new(seed)
  measured = make_up_log(edit rng)
  style = make_up_style(edit rng)
  water = parse(write(measured, style, edit rng), style.unit)
  log = without_lookalikes(measured, style.unit)
  expect water.depths == log.depths
  expect water.readings == log.rows

  known = known_minutes(log)
  for row in log.rows {
    for sensor, depth in log.depths {
      expected = if known.get(row.minute) == true { row.speeds[sensor] } else { none }
      expect water.speed_at(row.minute, depth) == expected.map(speed => Int(speed))
    }
  }
}

test "what a pasted log lacks is marked unknown, and never suggested" (
  seed: Int,
  given: Interval,
  moved: Shift,
) {
  interval = each(none, some(given))
  shift = each(0, moved)
  var rng = random.new(seed)
  measured = make_up_log(edit rng)
  style = make_up_style(edit rng)
  water = parse(write(measured, style, edit rng), style.unit, interval: interval).with_shift(shift)
  log = without_lookalikes(measured, style.unit)
  as_written = known_minutes(log, interval: interval)
  known = List.filled_by(1440, minute => as_written.get(minute - shift) == true)
  marks = water.unknown_periods()
  expect List.filled_by(1440, minute => not marks.any(it => it.from <= minute < it.to)) == known

  // The small clip's feed is on its way for two minutes, and no plan has it start after 23:58.
  start = log.rows[rng.below(log.rows.size)].minute + shift
  clip = Clip { ..small_clip, minute: start.clamp(0, 1438) }
  for it in advice.suggest(water, plan_with([clip]), clip) {
    expect known[it.clip.minute] and known[it.clip.minute + 1]
  }
}

test "a filler in a steady tide isn't taken for the tide turning" {
  filler = each("-99", "-99.9", "-9,999")
  water = parse("t\t2 m\n10:00\t40\n10:10\t40\n10:20\t{filler}\n10:30\t40", :centimeters)
  expect advice.suggest(water, plan_with([small_clip]), small_clip).map(it => it.clip.minute) == []
  expect not water.is_known(615)
}

test "the tides of two days aren't joined to make slack water" {
  rows = each(
    "10:00,40\n10:10,40\n23:50,40\n0:00,40\n9:40,-40\n9:50,-40",
    "0:00,-40\n23:50,40\n23:40,40\n0:20,40\n0:10,40",
    "8/1/2027 23:40,40\n8/1/2027 23:50,40\n15/3/2027 0:00,-40",
  )
  expect parse("t,2 m\n{rows}", :centimeters) fails _
}
