// A farm that's small enough to work out by hand.
import random { Rng }
import ./clip { Clip }
import ./currents { Currents, Reading, Speed }
import ./day { Minute }
import ./forecast { Forecast }
import ./pen { Meals, Pen }
import ./plan { Hours, Plan }
import ./pulses { full_pause }

// The pipe takes 10 s, and so does each meter of sinking. The net is 10 m from the middle, and the
// spots are a meter apart, from -4.5 m to 4.5 m. The fish catch half of what passes in each of two
// meters, so they eat 75% in still water, and 42.5% at 40 cm/s.
pub const small_pen = Pen {
  name: "Small",
  pipe_length: 100,
  pipe_speed: 10,
  width: 20,
  spread: 50,
  net_depth: 4,
  feeding_top: 1,
  feeding_bottom: 3,
  catch_rate: 50,
  appetite: 1000,
  ration: 12,
}

// Two pulses of 4 kg, at 10:00 and 10:01.
pub const small_clip = Clip {
  id: 1,
  pen: 0,
  minute: 600,
  rate: 400,
  pulses: 2,
  pulse_seconds: 10,
  pause_seconds: 50,
}

// These fish are limited only by their appetite. They take 11 kg of a big pulse after a full
// pause, and 6 kg after one of 10 s. At 40 cm/s, they get seven tenths of that.
pub const slow_eaters = Pen {
  ..small_pen,
  pipe_length: 60,
  pipe_speed: 12,
  catch_rate: 100,
  appetite: 100,
}

// One pulse of 25 kg, which ends 10 s before the next minute.
pub fn big_pulse(minute: Minute) -> Clip {
  Clip { id: minute, pen: 0, minute, rate: 500, pulses: 1, pulse_seconds: 50, pause_seconds: 10 }
}

// The pen of the cases for planning. In still water, its fish eat the whole of a 4 kg pulse, and at
// 40 cm/s they eat 2.8 kg. The pipe takes 5 s.
pub const keen_eaters = Pen {
  name: "Keen",
  pipe_length: 60,
  catch_rate: 100,
  ration: 80,
  meals: Meals {},
}

// Pulses of 4 kg, 35 s apart. Ten of them last 5 minutes and 25 seconds.
pub fn meal_at(hour: Int, minute: Int, pulses: Int = 10) -> Clip {
  Clip { id: hour * 60 + minute, pen: 0, minute: hour * 60 + minute, pulses }
}

pub fn hours(opens: Str, closes: Str) -> Hours {
  (some(from), some(to)) =
    (day.parse_minute(opens), day.parse_minute(closes)) else panic("those aren't times")
  Hours { opens: from, closes: to }
}

// The operator's rules, as README.md words them. The tests' models share this, and the code
// doesn't.
pub fn is_by_the_rules(plan: Plan, clip: Clip, least_gap: Int = 0) -> Bool {
  pen = plan.pens[clip.pen]
  own = plan.clips.filter(it => it.pen == clip.pen and it.id != clip.id)
  gaps = own.map(it => max(it.start(), clip.start()) - min(it.end(), clip.end()))
  clip.minute % 5 == 0
    and plan.has_room_for(clip)
    and clip.minute >= plan.hours.opens
    and (clip.end() + pen.pipe_seconds()).ceil_div(60) <= plan.hours.closes
    and gaps.all(gap => gap / 60 >= pen.meals.rest_minutes and gap >= least_gap)
}

pub fn plan_with(clips: [Clip]) -> Plan {
  var plan = Plan(small_pen)
  for clip in clips { plan.put(clip) }
  plan
}

// Clips for two pens of one kind. Many come straight after another, or after a five-minute mark.
pub fn crowded_plan(edit rng: Rng) -> Plan {
  var plan = Plan(slow_eaters)
  plan.add_pen(Pen { ..slow_eaters, name: "Twin" })
  for id in 0..rng.between(1, 8) {
    clip = Clip {
      id,
      pen: if rng.chance(0.75) { 0 } else { 1 },
      minute: 0,
      rate: rng.between(10, 100) * 10,
      pulses: rng.between(1, 2),
      pulse_seconds: rng.between(2, 60),
      pause_seconds: rng.between(0, 90),
    }

    plan.put(
      plan.place_near(clip, 600 + 5 * rng.below(4) + rng.below(3)) else panic("the day has room")
    )
  }

  plan
}

// The forecast for a pen's only clip.
pub fn alone(currents: Currents, pen: Pen, clip: Clip) -> Forecast {
  Forecast(currents, pen, clip, full_pause)
}

// A reading every ten minutes, at one depth.
pub fn water(speed_at: fn(Int) -> Speed?) -> Currents {
  Currents([200], List.filled_by(145, i => Reading { minute: i * 10, speeds: [speed_at(i * 10)] }))
}
