// The SVG paths of the charts. In those that cover the day, x is the minute.
import ../rules/clip { Clip }
import ../rules/currents { Currents }
import ../rules/day { minutes_in_day, seconds_in_day }
import ../rules/fall { Fall, Fate }
import ../rules/ledger { Ledger, kilogram }
import ../rules/pen { Pen }

pub const depth_rows = 40
pub const band_count = 9

// Each band of color covers this many millimeters a second, and the last has all the rest.
pub const band_width = 50

const risk_step = 4

// A number of seconds as a percentage of the timeline's width.
pub fn across(seconds: Int) -> F64 { F64(seconds) * 100.0 / F64(seconds_in_day) }

// A path for each band of speed, with y in rows from the surface down to `meters`.
pub fn speed_bands(currents: Currents, meters: Int) -> List<Text> {
  var paths = List.filled(band_count, Text(""))
  for row in 0..depth_rows {
    depth = (2 * row + 1) * meters * 50 / depth_rows
    var from = 0, band = band_at(currents, 0, depth)
    for minute in 1..=minutes_in_day {
      // Shifted water may run on past the end of the chart.
      next = if minute == minutes_in_day { none } else { band_at(currents, minute, depth) }
      if next == band { continue }
      if band is some(index) { paths[index].add("M{from} {row}H{minute}v1H{from}z") }
      (from, band) = (minute, next)
    }
  }

  paths
}

fn band_at(currents: Currents, minute: Int, depth: Int) -> Int? {
  min((try currents.speed_at(minute, depth)).abs() / band_width, band_count - 1)
}

// Two paths, with a bar for every few minutes. One rises from y = 100 by the percentage that would
// drift out. The other is full where the feed would sink into unknown water.
pub data Risk { drifting: Text = "", unknown: Text = "" }

pub fn drift_risk(currents: Currents, pen: Pen) -> Risk {
  var risk = Risk {}
  for minute in 0..minutes_in_day by risk_step {
    match percent_drifting(currents, pen, minute) {
      some(0) => continue
      some(height) => risk.drifting.add(risk_bar(minute, height))
      none => risk.unknown.add(risk_bar(minute, 100))
    }
  }

  risk
}

fn risk_bar(minute: Int, height: Int) -> Text { "M{minute} 100v-{height}h{risk_step}V100z" }

// This supposes fish that have room for everything, so that it only reflects the water.
fn percent_drifting(currents: Currents, pen: Pen, minute: Int) -> Int? {
  trial = Fall(pen, kilogram, kilogram, try fall.drift_from(currents, pen, minute * 60))
  trial.portions.filter(it => it.fate == :drifted).sum(it => it.amount) * 100 / kilogram
}

// A bar of width 1 for each share, which rises from y = 100.
pub fn bars(shares: [F64]) -> Text {
  var path = ""
  for index, share in shares {
    if share > 0.0 {
      path.add("M{index} 100v-{(share * 100.0).to_fixed(1)}h1V100z")
    }
  }

  path
}

// One fate's part of each pulse's bar. x is seconds into the clip, and the fates are stacked in
// order from y = 0 to 100.
pub fn pulse_bars(clip: Clip, outcomes: [Ledger], fate: Fate) -> Text {
  var path = ""
  for index, outcome in outcomes {
    if outcome.of(fate) == 0 { continue }
    x = clip.pulse_start(index) - clip.start()
    top = 100.0 * outcome.share(Fate.all[..Int(fate)].sum(above => outcome.of(above)))
    height = 100.0 * outcome.share(outcome.of(fate))
    path.add("M{x} {top.to_fixed(1)}h{clip.pulse_seconds}v{height.to_fixed(1)}H{x}z")
  }

  path
}
