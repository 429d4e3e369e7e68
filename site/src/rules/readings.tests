fn speeds_in(text: Str, unit: Unit = :centimeters) -> List<List<Speed?>> {
  parse(text, unit).readings.map(reading => reading.speeds)
}

fn minutes_in(text: Str) -> List<Minute> {
  parse(text, :centimeters).readings.map(reading => reading.minute)
}

fn problem_with(text: Str, unit: Unit = :centimeters) -> Text {
  _ = parse(text, unit) catch e { return "{e.line}: {e.reason}" }
  "none"
}

test "commas, tabs and semicolons all separate cells" {
  text = each(
    "time, 2 m, 7.5 m\n06:00, 12.5, -3\n06:10, 0, 4\n",
    "Time\tspeed_2m\tspeed_7.5m\r\n6:00\t12.5\t−3\r\n\t\t\r\n6:10\t0\t+4",
    "tid;2;7,5;\n06:00:00;12,5;-3;\n06:10:00;0;4;",
  )
  expect parse(text, :centimeters).depths == [200, 750]
  expect minutes_in(text) == [360, 370]
  expect speeds_in(text) == [[125, -30], [0, 40]]
}

test "speeds are converted from their unit" {
  expect speeds_in("t,2\n0:00,0.25\n0:10,1", unit: :meters) == [[250], [1000]]
  expect speeds_in("t,2\n0:00,0.5\n0:10,-1", unit: :knots) == [[257], [-514]]
}

test "depths and times may come in any order" {
  expect speeds_in("t,10,2\n0:20,5,6\n0:10,3,4\n0:00,1,2") == [[20, 10], [40, 30], [60, 50]]
}

test "a missing speed is never read as still water" {
  mark = each("", " ", "-", "NaN", "N/A", "-999", "9999.0")
  expect speeds_in("t,2,5\n0:00,{mark},1\n0:10,1") == [[none, 10], [10, none]]
}

test "times may have a date, and the log may end at the next midnight" {
  text = "t,2\n2027-01-08T23:40:00Z,1\n2027-01-08 23:50,1\n2027-01-09 00:00,1"
  expect minutes_in(text) == [1420, 1430, 1440]
}

test "a mistake is explained, with its line" {
  expect problem_with("") == "1: Give a row of depths, and at least two rows of readings."
  expect problem_with("0:00,1\n0:10,1\n0:20,1").starts_with("1: The first row has to name")
  expect problem_with("t,bin 1 (5 m)\n0:00,1\n0:10,1").contains("isn't a depth")
  expect problem_with("t,15 ft\n0:00,1\n0:10,1") == "1: “15 ft” isn't a depth in meters."
  expect problem_with("t,5 m,north 5 m\n0:00,1,90\n0:10,1,90").contains("repeats a depth")
  expect problem_with("t,5\n0:00,1\n\nnoon,1") == "4: “noon” isn't a time, such as 06:30."
  expect problem_with("t,5\n0:10,1\n0:10,2") == "3: There's already a reading for 00:10."
  expect problem_with("t,5\n0:00,fast\n0:10,1") == "2: “fast” isn't a speed."
  expect problem_with("t,5\n0:00,1\n0:10,1,5").starts_with("3: This row has more speeds")
  expect problem_with("t,5\n8/1 9:00,1\n9/1 9:10,1").starts_with("3: This row is from another day")
  expect problem_with("t,5\n0:00,1\n0:10,\"1").starts_with("3: This row has a stray quote")
  expect problem_with("t,5\n0:00,25\n0:10,1", unit: :meters).starts_with("2: 25 m/s is too fast")
}

test "no text in a cell can crash the reader" (heading: Text, time: Text, speed: Text) {
  _ = problem_with("t,{heading}\n0:00,1\n0:10,1")
  _ = problem_with("t,5\n0:00,1\n{time},1")
  _ = problem_with("t,5\n0:00,1\n0:10,{speed}")
}

test "a depth may begin with its decimal point" {
  expect read_depth(each(".5", ".5 m", ",5 m", "speed_.5m", "speed (.5 m)", "-.5")) == 50
  expect read_depth(each("Vel.5m", "speed, 5 m")) == 500
}

test "a depth in another unit isn't taken for meters, wherever the unit is written" {
  heading = each(
    "15 ft (m/s)",
    "15ft.",
    "15 (FT)",
    "depth_ft_15",
    "15'",
    "500 mm",
    "u_200cm_avg",
    "5 fathoms",
  )
  expect read_depth(heading) is none
}

test "a heading may name the unit of its speeds" {
  expect read_depth(each("2 m (cm/s)", "2 (mm/sec)", "speed_cm_s_2m", "2 m, cm per second")) == 200
}

test "the date of a last row at midnight says which end of the day it's at" {
  evening = "t,2\n2027-01-31 23:40,1\n2027-01-31 23:50,1\n"
  expect minutes_in("{evening}2027-01-31 00:00,1") == [0, 1420, 1430]
  expect minutes_in("t,2\n8/1 23:40,1\n8/1 23:50,1\n8/1 0:00,1") == [0, 1420, 1430]
  expect minutes_in("t,2\n8/1 23:40,1\n8/1 23:50,1\n9/1 0:00,1") == [1420, 1430, 1440]
  expect minutes_in("t,2\n2027-01-31 23:50,1\n2027-02-01 00:00,1") == [1430, 1440]
  expect problem_with("{evening}{each("2027-02-02", "2027-01-30", "2099-02-01")} 00:00,1")
    .starts_with("4: This row is from another day")
}

test "without dates, a last row at midnight ends a log that runs forward" {
  expect minutes_in("t,2\n0:00,1\n23:50,1\n0:00,1") == [0, 1430, 1440]
  expect minutes_in("t,2\n0:10,1\n0:00,1") == [0, 10]
}

// A spreadsheet may group the thousands, with a comma or a point.
fn filler_text(digits: Str, decimals: Str, grouping: Str) -> Text {
  if digits.size <= 3 { return "{digits}{decimals}" }
  "{digits[..digits.size - 3]}{grouping}{digits[digits.size - 3..]}"
}

test "a row of nines, or the end of a 16-bit range, is missing however it's written" {
  sign = each("", "-")
  unit = each(Unit.centimeters, Unit.meters, Unit.knots)
  for digits in ["99", "999", "9999", "99999", "999999", "32767", "32768"] {
    for decimals in ["", ".0", ".9", ",9", ".90", ".99", ".999"] {
      for grouping in ["", ",", "."] {
        row = Row { line: 1, cells: ["0:00", "{sign}{filler_text(digits, decimals, grouping)}"] }
        expect read_speed(row, 1, unit) is none
      }
    }
  }
}

test "in a log to a tenth of a cm/s, no other speed is taken for a filler" {
  for speed in -5000..=5000 {
    row = Row { line: 1, cells: ["0:00", (F64(speed) / 10.0).to_fixed(1)] }
    expect read_speed(row, 1, :centimeters) == speed or speed.abs() is 990 | 999
  }
}

test "what a heading says about its column isn't ignored" {
  (heading, unit) = each(
    ("2 m (knots)", Unit.centimeters),
    ("2 m (mm/s)", Unit.centimeters),
    ("bin1", Unit.centimeters),
    ("20′", Unit.meters),
  )
  expect parse("t,{heading}\n0:00,1\n0:10,4", unit) fails _
}

test "a column of something other than speeds is refused, by name" {
  heading = each("Temp 5 m", "DIR 5m", "5 m (°C)", "Oxygen 5 m")
  expect problem_with("time, Speed 2 m, {heading}\n0:00, 35, 6.5\n0:10, 35, 6.5")
    == "1: “{heading}” isn't a column of speeds. Remove it."
}

test "a second column of speeds is accepted" {
  heading = each("Strøm 5 m", "Current 5 m", "5 m (cm/s)")
  expect speeds_in("time, Speed 2 m, {heading}\n0:00, 35, 6.5\n0:10, 35, 6.5")[0] == [350, 65]
}
