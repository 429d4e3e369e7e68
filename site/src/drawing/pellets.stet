// The pellets to draw at one moment. They're an even sample of the portions in the account, so the
// picture and the figures tell the same story.
import ../rules/fall { Fall, Fate, Portion }
import ../rules/forecast { Forecast }
import ../rules/pen { Pen }

const grams_a_dot = 25
const most_dots = 1500

// How many seconds a pellet stays in the picture after it has met its fate.
const eaten_afterglow = 5
const lost_afterglow = 45

// `progress` runs from 0 to 1. `across` is -1 and 1 at the net's sides, and `down` is 1 at its
// bottom. In the pipe, `across` is where the pellet will land.
pub type Place = piped(progress: F64, across: F64) | wet(across: F64, down: F64)

// The fate is none while it's still to come.
pub data Dot { place: Place, fate: Fate? = none }

pub fn dots_at(shown: Forecast, time: F64) -> List<Dot> {
  count = dots_a_pulse(shown)
  var dots = List<Dot>()
  for index, pulse in shown.falls {
    since_start = time - F64(shown.clip.pulse_start(index))
    if since_start <= 0.0 or since_start > F64(lifetime(shown)) { continue }
    for number, portion in sample(pulse, count) {
      age = since_start - scatter(number, 0.618034) * F64(shown.clip.pulse_seconds)
      if dot_at(shown.pen, pulse, portion, number, age) is some(dot) { dots.push(dot) }
    }
  }

  dots
}

// The seconds for which any of a pulse is in the picture.
fn lifetime(shown: Forecast) -> Int {
  shown.clip.pulse_seconds + shown.settled_at() - shown.clip.end() + lost_afterglow
}

fn dots_a_pulse(shown: Forecast) -> Int {
  clip = shown.clip
  in_sight = min(clip.pulses, lifetime(shown).ceil_div(clip.pulse_seconds + clip.pause_seconds))
  min((clip.rate * clip.pulse_seconds).ceil_div(grams_a_dot), most_dots / in_sight)
}

// Picks `count` milligrams at even steps through the fall, and returns the portion of each.
fn sample(pulse: Fall, count: Int) -> List<Portion> {
  var picked = List<Portion>(), passed = 0
  for portion in pulse.portions {
    passed += portion.amount
    while (2 * picked.size + 1) * pulse.amount < 2 * count * passed { picked.push(portion) }
  }

  picked
}

// Steps of an irrational stride spread evenly from 0 to 1, and are the same in every frame.
pub fn scatter(number: Int, stride: F64) -> F64 {
  turns = F64(number + 1) * stride
  turns - turns.floor()
}

// Where a pellet is `age` seconds after it left the blower, if it's in the picture.
fn dot_at(pen: Pen, pulse: Fall, portion: Portion, number: Int, age: F64) -> Dot? {
  if age <= 0.0 { return none }
  delay = F64(pen.pipe_seconds())
  if age < delay {
    return Dot { place: :piped(age / delay, spread_out(pen, F64(portion.spot), number)) }
  }

  depth = (age - delay) * F64(pen.sink_speed)
  since_fate = (depth - F64(portion.depth)) / F64(pen.sink_speed)
  afterglow = if portion.fate == :eaten { eaten_afterglow } else { lost_afterglow }
  if since_fate > F64(afterglow) { return none }

  across = spread_out(pen, F64(portion.spot) + drift_at(pulse.drift, depth / 100.0), number)
  Dot {
    place: :wet(across, depth / 100.0 / F64(pen.net_depth)),
    fate: if since_fate >= 0.0 or portion.fate == :unknown { portion.fate } else { none },
  }
}

// Fills in the space between the landing spots. The nudge fades to nothing at the net, so a pellet
// is drawn on the same side of it as the account has it.
fn spread_out(pen: Pen, millimeters: F64, number: Int) -> F64 {
  radius = F64(pen.radius())
  leeway = min(F64(fall.spot_spacing(pen)), (radius - millimeters.abs()).abs())
  (millimeters + (scatter(number * number, 0.414214) - 0.5) * leeway) / radius
}

// Below the net, a pellet goes on as it was going.
fn drift_at(drift: [Int], meters: F64) -> F64 {
  above = meters.to_int_clamped(0, drift.size - 2)
  F64(drift[above]) + F64(drift[above + 1] - drift[above]) * (meters - F64(above))
}
