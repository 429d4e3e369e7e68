// The made-up farm that a first visit shows.
import math { tau }
import ./clip { Clip }
import ./currents { Currents, Reading }
import ./day { minutes_in_day }
import ./pen { Meals, Pen }
import ./plan { Hours, Plan }
import ./readings as reader

const depths = [1, 4, 8, 12, 18]

// A tide turns twice in this many minutes.
const tide_period = 745.0

pub const readings: Text = write_readings()

const rows: List<Reading> = reader.parse(readings, :centimeters).readings

// Neither the interval nor the way that the text is laid out makes these readings real.
pub fn is_source_of(currents: Currents) -> Bool { currents.readings == rows }

// The logger is down over the midday slack, and one sensor drops out in the evening.
fn write_readings() -> Text {
  var text = "time, {depths.map(depth => "{depth} m").join(", ")}\n"
  for minute in 0..=minutes_in_day by 10 {
    if 740 < minute < 820 { continue }
    cells = depths.map(depth => {
      is_missing = depth == 8 and 1290 <= minute <= 1310
      if is_missing { "NaN" } else { speed(F64(minute), F64(depth)).to_fixed(1) }
    })

    text.add("{day.minute_text(minute)}, {cells.join(", ")}\n")
  }

  text
}

// In cm/s. The tide is weaker and turns sooner lower down, and the wind stirs the top.
fn speed(minute: F64, depth: F64) -> F64 {
  tide = (tau * (minute - 415.0 + depth * 2.5) / tide_period).sin()
  strength = (29.0 - depth * 0.8) * (1.0 + 0.14 * (tau * (minute - 200.0) / 1490.0).sin())
  gusts = 2.4 * (minute / 17.0 + depth * 0.3).sin() + 1.5 * (minute / 7.3 + depth).sin()
  tide * strength + gusts * 4.0 / (4.0 + depth)
}

pub fn plan() -> Plan {
  var farm = Plan(Pen { name: "Inner", pipe_length: 180, meals: Meals {} })
  farm.set_hours(Hours { opens: 6 * 60, closes: 20 * 60 })
  others = [
    Pen { name: "Middle", pipe_length: 320, meals: Meals {} },
    Pen { name: "Outer", pipe_length: 540, width: 38, net_depth: 18, ration: 600, meals: Meals {} },
  ]
  for pen in others {
    farm.add_pen(pen) catch _ { panic("the sample's pens have their own names") }
  }

  clips = [
    Clip { id: 1, pen: 0, minute: 400, pulses: 66 },
    Clip { id: 2, pen: 1, minute: 490, pulses: 66 },
    Clip { id: 3, pen: 2, minute: 565, pulses: 78 },
    Clip { id: 4, pen: 0, minute: 805, pulses: 64 },
    Clip { id: 5, pen: 1, minute: 1005, pulses: 64 },
    Clip { id: 6, pen: 2, minute: 1150, pulses: 76 },
  ]
  for clip in clips {
    farm.put(clip) catch _ { panic("the sample's clips take turns") }
  }

  farm
}
