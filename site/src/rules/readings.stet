// Reads a pasted table of currents, which has a column of times and then one for each depth.
import csv
import ./currents { Currents, Depth, Interval, Reading, Speed }
import ./dates
import ./day { Minute, minutes_in_day }
import ./headings

pub table Unit | label: Str | millimeters_a_second: F64 {
  centimeters  | "cm/s"     | 10.0
  meters       | "m/s"      | 1000.0
  knots        | "knots"    | 514.4
}

pub data Unreadable { line: Int, reason: Text }

const missing_marks: List<Text> = ["", "-", "--", "?", "na", "n/a", "#n/a", "nan", "null"]

// Loggers write a number such as -999 or 9999 when they have no reading.
const smallest_sure_filler = 999.0

// A tide could run at one of these, but a false gap costs less than false slack water. Those with
// three decimals are how a filler such as -9,999 reads when its thousands are grouped.
const likely_fillers: List<F64> = [99.0, 99.9, 99.99, 9.999, 99.999, 32.767, 32.768]

data Row { line: Int, cells: List<Text> }
data Column { position: Int, depth: Depth }

pub fn parse(text: Str, unit: Unit, interval: Interval? = none) -> Currents fails Unreadable {
  claim if succeeds { result.given_interval == interval }

  read_table(split_rows(text), unit, interval)
}

fn read_table(rows: [Row], unit: Unit, interval: Interval?) -> Currents {
  // There's a reading for each row and a depth for each column, and no others.
  claim if succeeds {
    result.readings.size == rows.size - 1 and result.depths.size == rows[0].cells.size - 1
  }

  // Each cell is at its row's time and its column's depth.
  claim if succeeds {
    every i in 1..rows.size {
      any reading in result.readings {
        rows[i].is_at(reading.minute)
          and has_cells(result.depths, reading.speeds, rows[0], rows[i], unit)
      }
    }
  }

  if rows.size < 3 {
    fail Unreadable { line: 1, reason: "Give a row of depths, and at least two rows of readings." }
  }

  columns = read_header(rows[0])
  check_unit(rows[0], unit)
  depths = columns.map(column => column.depth)
  minutes = read_times(rows[1..])
  var readings = List<Reading>()
  for i, row in rows[1..] {
    invariant readings.size == i
    invariant every j, done in readings {
      done.minute == minutes[j] and has_cells(depths, done.speeds, rows[0], rows[j + 1], unit)
    }

    speeds = read_speeds(row, columns, unit)
    readings.push(Reading { minute: minutes[i], speeds })
  }

  prove every i in 1..rows.size {
    rows[i].is_at(readings[i - 1].minute)
      and has_cells(depths, readings[i - 1].speeds, rows[0], rows[i], unit)
  }

  Currents(depths, readings.sorted_by(reading => reading.minute), interval: interval)
}

// Which end of the day 00:00 is at is left to the tests.
spec fn Row.is_at(self, minute: Minute) -> Bool {
  @cells.size > 0
    and day.parse_minute(split_stamp(@cells[0]).1) is some(written)
    and (minute == written or (written == 0 and minute == minutes_in_day))
}

spec fn has_cells(depths: [Depth], speeds: [Speed?], header: Row, row: Row, unit: Unit) -> Bool {
  if speeds.size != depths.size { return false }
  every position in 1..header.cells.size {
    any sensor in 0..depths.size {
      read_depth(header.cells[position]) is some(depth)
        and depth == depths[sensor]
        and read_speed(row, position, unit) returns speed
        and speed == speeds[sensor]
    }
  }
}

fn Row.problem(self, reason: Str) -> Unreadable { Unreadable { line: @line, reason } }

// Blank cells at the end of a row are dropped, and so is a row that has nothing else.
fn split_rows(text: Str) -> List<Row> {
  var reader = csv.reader(text, csv.guess_separator(text)), rows = List<Row>()
  loop {
    has_row = reader.next() catch e {
      fail Unreadable { line: e.line, reason: "This row has a stray quote or line break." }
    }

    if not has_row { return rows }
    last = reader.row.find_last_where(cell => not cell.is_blank()) else continue
    rows.push(Row { line: reader.line, cells: reader.row[..=last].map(cell => Text(cell.trim())) })
  }
}

// Returns the columns from the shallowest down.
fn read_header(row: Row) -> List<Column> {
  claim if succeeds { result.size == row.cells.size - 1 }
  claim if succeeds {
    every position in 1..row.cells.size {
      read_depth(row.cells[position]) is some(depth) and result.has(Column { position, depth })
    }
  }

  claim if succeeds {
    every j in 0..result.size {
      every i in 0..j { result[i].depth < result[j].depth }
    }
  }

  if row.cells.size < 2 or day.parse_minute(split_stamp(row.cells[0]).1) is not none {
    fail row.problem("The first row has to name the depths, as in “time, 2 m, 5 m, 10 m”.")
  }

  var columns = List<Column>()
  for position in 1..row.cells.size {
    invariant every j in 0..columns.size {
      every i in 0..j { columns[i].depth != columns[j].depth }
    }

    heading = row.cells[position]
    if headings.names_other_measure(heading) {
      fail row.problem("“{heading}” isn't a column of speeds. Remove it.")
    }

    if headings.names_height(heading) {
      fail row.problem("“{heading}” may be a height. Give depths below the surface.")
    }

    depth = read_depth(heading) else fail row.problem("“{heading}” isn't a depth in meters.")
    if columns.any(column => column.depth == depth) {
      fail row.problem("“{heading}” repeats a depth. Keep one column of speeds for each.")
    }

    columns.push(Column { position, depth })
  }

  columns.sorted_by(column => column.depth)
}

fn check_unit(header: Row, unit: Unit) {
  for heading in header.cells {
    named = headings.speed_units(heading).first_where(it => it != unit.label) else continue
    remedy = if Unit.all.any(it => it.label == named) { "Choose that unit" } else { "Convert them" }
    fail header.problem("“{heading}” has speeds in {named}, not {unit.label}. {remedy}.")
  }
}

// The heading has to hold just one number, which is in meters.
fn read_depth(heading: Str) -> Depth? {
  first = try heading.bytes.find_where(c => c.is_digit())
  last = try heading.bytes.find_last_where(c => c.is_digit())
  if not headings.means_meters(heading[..first], heading[last + 1..]) { return none }
  start = if ends_with_decimal_point(heading[..first]) { first - 1 } else { first }
  meters = try read_number(heading[start..=last])
  Depth.of(try (meters * 100.0).round().to_int())
}

// The point in “.5 m” begins the number, but the one in “Vel.5m” ends a word.
fn ends_with_decimal_point(text: Str) -> Bool {
  text.bytes.last() is some('.' | ',')
    and text.get(text.size - 2) is none | some(' ' | '_' | '(' | '-')
}

fn read_number(text: Str) -> F64? { text.replace(",", ".").replace("−", "-").to_float() }

// Splits a stamp such as 2027-01-08T06:30 into its date, which may be blank, and its time.
fn split_stamp(stamp: Str) -> (Str, Str) {
  plain = stamp.strip_suffix("Z") else stamp
  gap = plain.bytes.find_last_where(c => c is ' ' | 'T') else return ("", plain)
  (plain[..gap].trim(), plain[gap + 1..])
}

fn read_times(rows: [Row]) -> List<Minute> {
  claim if succeeds {
    result.size == rows.size and every i, row in rows { row.is_at(result[i]) }
  }

  claim if succeeds {
    every j in 0..result.size {
      every i in 0..j { result[i] != result[j] }
    }
  }

  (first_date, _) = split_stamp(rows[0].cells[0])
  var minutes = List<Minute>()
  for i, row in rows {
    (date, time) = split_stamp(row.cells[0])
    var minute =
      day.parse_minute(time) else fail row.problem("“{row.cells[0]}” isn't a time, such as 06:30.")

    // A log often ends with the next day's midnight.
    is_last = i == rows.size - 1
    if minute == 0 and is_last and is_next_day(first_date, date, minutes[0] < minutes[i - 1]) {
      minute = minutes_in_day
    } else if date != first_date {
      fail row.problem("This row is from another day. Paste one day at a time.")
    }

    if minutes.has(minute) {
      fail row.problem("There's already a reading for {day.minute_text(minute)}.")
    }

    if first_date.is_empty() and turns_back(minutes, minute) {
      fail row.problem("This row is out of order, or from another day. Paste one day, in order.")
    }

    minutes.push(minute)
  }

  minutes
}

fn is_next_day(first_date: Str, date: Str, runs_forward: Bool) -> Bool {
  if date.is_empty() { runs_forward } else { dates.is_day_after(first_date, date) }
}

// Without dates, only the order of the times can show that a log has passed midnight.
fn turns_back(earlier: [Minute], minute: Minute) -> Bool {
  [.., before, last] = earlier else return false
  (before < last) != (last < minute)
}

fn read_speeds(row: Row, columns: [Column], unit: Unit) -> List<Speed?> {
  if row.cells.size > columns.size + 1 {
    fail row.problem("This row has more speeds than there are depths.")
  }

  columns.map(column => read_speed(row, column.position, unit))
}

fn read_speed(row: Row, position: Int, unit: Unit) -> Speed? {
  // A cell that's left off, blank or marked as missing stays missing.
  claim if row.cells.get(position) is none | some("" | "-" | "NaN" | "N/A") {
    succeeds and result is none
  }

  // Only a number can become a speed.
  claim if succeeds and result is not none { read_number(row.cells[position]) is not none }

  cell = try row.cells.get(position)
  if missing_marks.has(cell.lower_ascii()) { return none }
  number = read_number(cell) else fail row.problem("“{cell}” isn't a speed.")
  if number.abs() >= smallest_sure_filler or likely_fillers.has(number.abs()) { return none }
  millimeters = (number * unit.millimeters_a_second).round().to_int()
    else fail row.problem("“{cell}” isn't a speed.")
  speed = Speed.of(millimeters)
    else fail row.problem("{cell} {unit.label} is too fast for a current. Is that the right unit?")
  speed
}
