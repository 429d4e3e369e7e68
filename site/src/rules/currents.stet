// A day of measured currents, and which of its minutes are unknown.
import ./day { Minute, minutes_in_day }

// However sparse the readings are, the current is never guessed across more minutes than this.
pub const longest_bridge = 60

// Millimeters a second along the tide's axis. The sign gives the direction.
pub type Speed = Int where -5000 <= it <= 5000

// Centimeters below the surface.
pub type Depth = Int where 0 <= it <= 100_000

// The minutes from one of the logger's readings to its next.
pub type Interval = Int where 1 <= it <= 60

// How many minutes later the water comes than the readings say.
pub type Shift = Int where -720 <= it <= 720

pub fn shift_text(shift: Shift) -> Text { "{if shift > 0 { "+" } else { "" }}{shift} min" }

// There's a speed for each depth, which is none if it's missing.
pub data Reading { minute: Minute, speeds: List<Speed?> }

// The minutes from `from` up to, but not including, `to`.
pub data Period { from: Int, to: Int }

// The readings keep the times that they were written with, and the methods go by shifted times. So
// water that's shifted past 24:00 is still there for a late clip's pellets to sink through.
pub type Currents {
  pub readonly depths: List<Depth>,
  pub readonly readings: List<Reading>,
  // It's none unless the operator has said what it is.
  pub readonly given_interval: Interval?,
  // The one that was given, or else a guess from the rows.
  pub readonly interval: Int,
  // Readings that are more minutes apart than this have one missing between them.
  pub readonly bridge: Int,
  pub readonly shift: Shift,
  // The speed at each depth, for each written minute that's known.
  profiles: List<List<Int>?>,
}
  claim is_table(@depths, @readings)
  claim @interval == if @given_interval is some(given) { given } else { median_interval(@readings) }
  claim @bridge == min(@interval * 3 / 2, 60)
  claim @profiles.size == minutes_in_day
  claim every minute in 0..minutes_in_day {
    (@profiles[minute] is not none) == is_measured(@readings, @bridge, minute)
  }

// The depths run downward, the readings are in order of time, and each has a place for every depth.
spec fn is_table(depths: [Depth], readings: [Reading]) -> Bool {
  (every j in 0..depths.size {
    every i in 0..j { depths[i] < depths[j] }
  })
    and (every j in 0..readings.size {
      every i in 0..j { readings[i].minute < readings[j].minute }
    })
    and (every reading in readings { reading.speeds.size == depths.size })
}

// Of two middle intervals, this is the shorter.
spec fn median_interval(readings: [Reading]) -> Int {
  if readings.size < 2 { return 0 }
  intervals = range_list(1, readings.size).map(i => readings[i].minute - readings[i - 1].minute)
  intervals.sorted()[readings.size / 2 - 1]
}

// A minute is measured if it's between two neighboring readings that are close together, and that
// both have a speed at every depth.
spec fn is_measured(readings: [Reading], bridge: Int, minute: Int) -> Bool {
  any i in 1..readings.size {
    readings[i - 1].minute <= minute < readings[i].minute
      and readings[i].minute - readings[i - 1].minute <= bridge
      and (every speed in readings[i - 1].speeds { speed is not none })
      and (every speed in readings[i].speeds { speed is not none })
  }
}

pub spec fn Currents.is_measured_at(self, minute: Int) -> Bool {
  is_measured(@readings, @bridge, minute - @shift)
}

pub fn Currents.new(
  take depths: List<Depth>,
  take readings: List<Reading>,
  interval: Interval? = none,
) -> Currents {
  proved require is_table(depths, readings)
  claim result.depths == depths and result.readings == readings
  claim result.given_interval == interval and result.shift == 0

  used: Int = interval else usual_interval(readings)

  // Half an interval of leeway allows for a logger whose clock wanders.
  bridge = min(used * 3 / 2, longest_bridge)
  profiles = List.filled_by(minutes_in_day, minute => profile_at(readings, bridge, minute))
  Currents {
    depths,
    readings,
    given_interval: interval,
    interval: used,
    bridge,
    shift: 0,
    profiles,
  }
}

// This takes the place of any earlier shift.
pub fn Currents.with_shift(take self, shift: Shift) -> Currents {
  claim result.shift == shift
  claim result.depths == old @depths and result.readings == old @readings
  claim result.given_interval == old @given_interval

  Currents { ..self, shift }
}

// The median number of minutes from one reading to the next.
fn usual_interval(readings: [Reading]) -> Int {
  if readings.size < 2 { return 0 }
  intervals = List.filled_by(readings.size - 1, i => readings[i + 1].minute - readings[i].minute)
  intervals.sorted()[(intervals.size - 1) / 2]
}

fn Reading.is_complete(self) -> Bool { @speeds.all(speed => speed is not none) }

fn profile_at(readings: [Reading], bridge: Int, minute: Int) -> List<Int>? {
  claim (result is not none) == is_measured(readings, bridge, minute)

  for i in 1..readings.size {
    before = readings[i - 1]
    after = readings[i]
    if before.minute <= minute < after.minute and after.minute - before.minute <= bridge {
      if before.is_complete() and after.is_complete() { return blend(before, after, minute) }
    }
  }

  none
}

fn blend(before: Reading, after: Reading, minute: Int) -> List<Int> {
  List.filled_by(before.speeds.size, i => {
    from = before.speeds[i] else panic("the reading is complete")
    to = after.speeds[i] else panic("the reading is complete")
    interpolate(from, to, minute - before.minute, after.minute - before.minute)
  })
}

fn interpolate(from: Int, to: Int, part: Int, whole: Int) -> Int {
  from + (to - from) * part / whole
}

pub fn Currents.is_known(self, minute: Int) -> Bool {
  claim result == @is_measured_at(minute)

  @shift <= minute < minutes_in_day + @shift and @profiles[minute - @shift] is not none
}

pub fn Currents.covers(self, period: Period) -> Bool {
  claim result == every minute in period.from..period.to { @is_measured_at(minute) }

  for minute in period.from..period.to {
    if not @is_known(minute) { return false }
  }

  true
}

// Above the top sensor and below the bottom one, the water moves as it does at that sensor.
pub fn Currents.speed_at(self, minute: Int, depth: Int) -> Int? {
  claim if not @is_measured_at(minute) { result is none }

  if minute < @shift or minute >= minutes_in_day + @shift { return none }
  some(speeds) = @profiles[minute - @shift] else return none
  below = @depths.find_where(sensor => sensor >= depth) else return speeds.last()
  if below == 0 { return speeds[0] }
  above = below - 1
  interpolate(speeds[above], speeds[below], depth - @depths[above], @depths[below] - @depths[above])
}

// How fast the top `meters` of water run on average, whichever way, in those of the period's
// minutes that are known. It's none if there are none.
pub fn Currents.mean_speed(self, period: Period, meters: Int) -> Int? {
  var total = 0, count = 0
  for minute in period.from..period.to {
    for meter in 0..meters {
      speed = @speed_at(minute, meter * 100 + 50) else continue
      total += speed.abs()
      count += 1
    }
  }

  if count == 0 { none } else { total / count }
}

pub fn Currents.unknown_periods(self) -> List<Period> {
  // A minute of the day is marked if it isn't measured, and only then.
  claim every minute in 0..minutes_in_day {
    is_marked(result, minute) == not @is_measured_at(minute)
  }

  claim every period in result { 0 <= period.from < period.to <= minutes_in_day }

  // The marks are in order, and each gap has just one.
  claim every i in 1..result.size { result[i - 1].to < result[i].from }

  var periods = List<Period>()
  for minute in 0..minutes_in_day {
    if @is_known(minute) { continue }
    if periods.last()?.to == minute {
      periods[periods.size - 1].to += 1
    } else {
      periods.push(Period { from: minute, to: minute + 1 })
    }
  }

  periods
}

// With a shift, each minute has the water that was written for that many minutes before.
pub proof fn a_shift_delays_the_water(written: Currents, shift: Shift, minute: Minute, depth: Int) {
  require written.shift == 0
  claim written.with_shift(shift).speed_at(minute, depth) == written.speed_at(minute - shift, depth)
}

// The harm that the marks are there to stop. If a sensor's speed is missing from a reading, no
// minute between the readings on either side of it passes for measured, wherever it's shifted to.
pub proof fn no_hole_is_bridged(currents: Currents, row: Size, sensor: Size, minute: Int) {
  spec readings = currents.readings
  spec written = minute - currents.shift

  require row < readings.size and sensor < currents.depths.size
  require readings[row].speeds.get(sensor) is not some(some(_))
  require row == 0 or readings[row - 1].minute <= written
  require row == readings.size - 1 or written < readings[row + 1].minute

  claim not currents.is_known(minute)
}

// Nor does any minute in a silence of over an hour, or one before the log begins or after it ends.
// Here and below, `from` and `to` are times as they're written.
pub proof fn no_silence_is_bridged(currents: Currents, from: Int, to: Int, minute: Int) {
  require from <= minute - currents.shift < to
    and (to - from > 60 or from < 0 or to > minutes_in_day)
  require every reading in currents.readings { reading.minute <= from or to <= reading.minute }
  claim not currents.is_known(minute)
}

// Once the logger's interval is given, nor does any silence that's long enough to have skipped a
// reading, whatever the other rows look like.
pub proof fn no_skipped_reading_is_bridged(currents: Currents, from: Int, to: Int, minute: Int) {
  require from <= minute - currents.shift < to
  require currents.given_interval is some(interval) and to - from >= 2 * interval
  require every reading in currents.readings { reading.minute <= from or to <= reading.minute }
  claim not currents.is_known(minute)
}

spec fn is_marked(periods: [Period], minute: Int) -> Bool {
  any period in periods { period.from <= minute < period.to }
}

pub fn Currents.peak_speed(self) -> Int {
  @readings.flat_map(reading => reading.speeds.filter_map(speed => speed?.abs())).max() else 0
}
